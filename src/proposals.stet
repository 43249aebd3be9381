// The routes that post, show and list proposals.
import error
import json { Json }
import server/http { Created, Reply, Request, Response, SignedIn }
import server/members { Members }
import server/verbs { Verbs }
import ./changes
import ./large_requests
import ./ownership { FilePath }
import ./paging { Paging }
import ./people { name_of }
import ./proposal { Proposal }
import ./quotas
import ./review { max_files, Status, Task }
import ./state { database, EntryText, ProposalKey, snapshot, State }

pub fn add_routes(edit router: http.Router<Text>) {
  router.read("GET /projects/:project/proposals", list)
  router.read("GET /projects/:project/proposals/:number", show)
  router.with(large_requests.options, group => {
    group.write("POST /projects/:project/proposals", create)
  })
}

type Title = Text where 1 <= it.char_count() <= 200
type Files = List<FilePath> where 1 <= it.size <= max_files
data NewProposal is Json { title: Title, text: EntryText = "", files: Files, reviewer: Text? }

fn create(caller: SignedIn<Text>, request: Request, project: Str, new: NewProposal) -> Response {
  asked_for = new.reviewer.map(name => people.named(database.members(), name, "reviewer"))
  quotas.write(request, caller, (state, tx) => {
    key = changes.propose(
      edit state,
      tx,
      project,
      new.title,
      new.text,
      Set.of(new.files),
      asked_for,
    )
    proposal = state.proposals.get(key) else panic("it was just saved")
    Created(view(state, tx.members, key, proposal, tx.now)).respond()
  })
}

fn show(_: SignedIn<Text>, project: Str, number: Int) -> ProposalView {
  (state, members) = snapshot()
  key: ProposalKey = (project, number)
  view(state, members, key, error.found(state.proposals.get(key)), Clock.now())
}

data DutyView { name: Text, task: Task, entry: Int }
data ReviewerView { name: Text, away: Bool, approved: Bool, files: List<Text> }
data TimeView { name: Text, this_turn_seconds: Int, total_seconds: Int }

data ProposalView is Json {
  number: Int,
  title: Text,
  author: Text,
  status: Status,
  last_entry: Int,
  duties: List<DutyView>,
  reviewers: List<ReviewerView>,
  unreviewed_files: List<Text>,
  times: List<TimeView>,
}

fn view(
  state: State,
  members: Members,
  key: ProposalKey,
  proposal: Proposal,
  now: Moment,
) -> ProposalView {
  review = proposal.review
  ProposalView {
    number: key.1,
    title: proposal.title,
    author: name_of(members, review.author),
    status: review.status,
    last_entry: proposal.last_entry,
    duties: review.duties().map(duty => {
      DutyView { name: name_of(members, duty.person), task: duty.task, entry: duty.cause }
    }),
    reviewers: review.reviewers.map((person, reviewer) => ReviewerView {
      name: name_of(members, person),
      away: state.away.has(person),
      approved: reviewer.has_approved,
      files: review.files.filter_map(file => if file.reviewer == person {
        file.path
      } else {
        none
      }),
    }),
    unreviewed_files: review.files.filter(file => file.reviewer is none).map(file => file.path),
    times: proposal.waits.watches.map((person, watch) => TimeView {
      name: name_of(members, person),
      this_turn_seconds: watch.this_turn(now).seconds(),
      total_seconds: watch.total(now).seconds(),
    }),
  }
}

data Filter is http.Query { status: Status = :open }

data Summary {
  number: Int,
  title: Text,
  author: Text,
  waiting_on: List<Text>,
  waiting_on_away: List<Text>,
}

data Summaries { proposals: List<Summary>, next: Text? }
Summaries is Json { writes_null = true }

fn list(_: SignedIn<Text>, project: Str, filter: Filter, paging: Paging) -> Summaries {
  (state, members) = snapshot()
  if not state.projects.has(project) { fail error.not_found() }

  rows = state.proposals.all_with_key(it => it.status, (project, filter.status.name))
  page = rows.page(paging.from, paging.limit, ((_, number), proposal) => Summary {
    number,
    title: proposal.title,
    author: name_of(members, proposal.review.author),
    waiting_on: proposal.waits.people().map(person => name_of(members, person)),
    waiting_on_away: proposal.waits.people()
      .filter(person => state.away.has(person))
      .map(person => name_of(members, person)),
  })

  Summaries { proposals: page.items, next: page.next }
}
