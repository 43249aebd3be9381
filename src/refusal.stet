// The reasons for which a move is refused. A client gets the case's name as the error's code.
pub table Refusal | status: u16 | message: Literal {
  bystander | 403 | "only the author and the reviewers can do that"
  not_reviewer | 403 | "only a reviewer can do that"
  finished | 409 | "the proposal has been merged or closed"
  no_such_entry | 400 | "the discussion has no such entry"
  files_changed | 409 | "your files have changed since that entry"
  not_ready | 409 | "an approval is missing, or a question or objection is open"
}
