// The reasons for which a move is refused. A client gets the case's name as the error's code.
pub table Refusal        | status: u16 | message: Literal {
  bystander              | 403         | "only the author and the reviewers can do that"
  not_reviewer           | 403         | "only a reviewer can do that"
  finished               | 409         | "the proposal has been merged or closed"
  no_such_entry          | 400         | "the discussion has no such entry"
  files_changed          | 409         | "your files have changed since that entry"
  not_ready              | 409         | "an approval is missing, or a question or objection is open"
  cannot_be_asked        | 400         | "a question goes to the author or a reviewer, other than yourself"
  nothing_to_answer      | 409         | "that entry isn't an open question or objection"
  not_yours_to_answer    | 403         | "that's between two other people"
  too_many_open          | 409         | "too many questions and objections are open"
  not_author             | 403         | "only the author can do that"
  nothing_changed        | 400         | "a revision has to change or remove a file"
  cannot_be_removed      | 400         | "a removed file has to be in the proposal, and not also be changed"
  file_count             | 400         | "a proposal has 1 to 1,000 files"
  not_yours_to_hand_over | 403         | "those files aren't yours to hand over"
  nothing_to_hand_over   | 409         | "no file would change hands"
  away                   | 409         | "the one who would take over is away"
}
