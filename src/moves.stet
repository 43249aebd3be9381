// The routes by which people take part in a proposal's discussion.
import json { Json }
import server/http { Created, Reply, Request, Response, SignedIn }
import server/verbs { Verbs }
import ./changes
import ./large_requests
import ./ownership { FilePath }
import ./people { name_of }
import ./proposal { Move }
import ./quotas
import ./review { EntryNumber, max_files, Revision, Status }
import ./state { database, EntryText, ProposalKey }

pub fn add_routes(edit router: http.Router<Text>) {
  router.write("POST /projects/:project/proposals/:number/comments", comment)
  router.write("POST /projects/:project/proposals/:number/questions", ask)
  router.write("POST /projects/:project/proposals/:number/objections", object)
  router.write("POST /projects/:project/proposals/:number/answers", answer)
  router.write("POST /projects/:project/proposals/:number/approvals", approve)
  router.write("POST /projects/:project/proposals/:number/merge", merge)
  router.write("POST /projects/:project/proposals/:number/close", close)
  router.write("POST /projects/:project/proposals/:number/handovers", hand_over)
  router.with(large_requests.options, group => {
    group.write("POST /projects/:project/proposals/:number/revisions", revise)
  })
}

type Caller = SignedIn<Text>
type Words = EntryText where not it.is_blank(), "can't be blank"
type Files = List<FilePath> where it.size <= max_files

data Remark is Json { text: Words }
data Question is Json { to: Text, text: Words }
data Answer is Json { entry: EntryNumber, text: Words }
data Approval is Json { seen: EntryNumber, text: EntryText = "" }

data NewRevision is Json {
  changed: Files = [],
  removed: Files = [],
  text: EntryText = "",
  reviewer: Text?,
}

data Handover is Json { from: Text, to: Text, text: EntryText = "" }
data Ending is Json { text: EntryText = "" }

fn comment(caller: Caller, request: Request, project: Str, number: Int, new: Remark) -> Response {
  make(caller, request, (project, number), :comment, new.text)
}

fn ask(caller: Caller, request: Request, project: Str, number: Int, new: Question) -> Response {
  to = people.named(database.members(), new.to, "to")
  make(caller, request, (project, number), :ask(to), new.text)
}

fn object(caller: Caller, request: Request, project: Str, number: Int, new: Remark) -> Response {
  make(caller, request, (project, number), :object, new.text)
}

fn answer(caller: Caller, request: Request, project: Str, number: Int, new: Answer) -> Response {
  make(caller, request, (project, number), :answer(new.entry), new.text)
}

fn approve(caller: Caller, request: Request, project: Str, number: Int, new: Approval) -> Response {
  make(caller, request, (project, number), :approve(new.seen), new.text)
}

fn revise(
  caller: Caller,
  request: Request,
  project: Str,
  number: Int,
  new: NewRevision,
) -> Response {
  asked_for = new.reviewer.map(name => people.named(database.members(), name, "reviewer"))
  revision = Revision { changed: Set.of(new.changed), removed: Set.of(new.removed), asked_for }
  make(caller, request, (project, number), :revise(revision), new.text)
}

fn merge(caller: Caller, request: Request, project: Str, number: Int, new: Ending) -> Response {
  make(caller, request, (project, number), :merge, new.text)
}

fn close(caller: Caller, request: Request, project: Str, number: Int, new: Ending) -> Response {
  make(caller, request, (project, number), :close, new.text)
}

fn hand_over(
  caller: Caller,
  request: Request,
  project: Str,
  number: Int,
  new: Handover,
) -> Response {
  from = people.named(database.members(), new.from, "from")
  to = people.named(database.members(), new.to, "to")
  make(caller, request, (project, number), :hand_over(from, to), new.text)
}

data Outcome is Json { entry: Int, status: Status, waiting_on: List<Text> }

fn make(caller: Caller, request: Request, key: ProposalKey, move: Move, text: Str) -> Response {
  quotas.write(request, caller, (state, tx) => {
    proposal = changes.make_move(edit state, tx, key, move, text)
    Created(Outcome {
      entry: proposal.last_entry,
      status: proposal.review.status,
      waiting_on: proposal.waits.people().map(person => name_of(tx.members, person)),
    }).respond()
  })
}
