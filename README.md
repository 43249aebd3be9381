# Whose Turn to Reply

An HTTP service that follows a project's review discussions, and shows each person only the ones
where the next move is theirs.
