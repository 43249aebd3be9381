// The list of what awaits one person.
import json { Json }
import server/http { Request, SignedIn }
import server/members { Members }
import server/verbs { Verbs }
import ./paging { Paging }
import ./people { name_of }
import ./proposal { Proposal }
import ./review { Duty, EntryNumber, Task }
import ./state { ProposalKey, snapshot, State }

pub fn add_routes(edit router: http.Router<Text>) { router.read("GET /inbox", list) }

data Comment { entry: EntryNumber, by: Text?, at: Moment, kind: Text, text: Text }

// A proposal appears once, with the oldest of the person's duties on it.
data Item {
  project: Text,
  number: Int,
  title: Text,
  task: Task,
  comment: Comment,
  other_duties: Int,
  last_entry: Int,
  since: Moment,
  this_turn_seconds: Int,
  total_seconds: Int,
}

data Inbox { items: List<Item>, next: Text? }
Inbox is Json { writes_null = true }

// The turn that began longest ago comes first.
fn list(caller: SignedIn<Text>, request: Request, paging: Paging) -> Inbox {
  (state, members) = snapshot()
  now = Clock.now()
  request.compute(() => {
    rows = state.proposals.all_by(it => it.turn).under(caller.id)
    page = rows.page(paging.from, paging.limit, (key, proposal) => {
      item(state, members, key, proposal, caller.id, now)
    })

    Inbox { items: page.items, next: page.next }
  })
}

fn item(
  state: State,
  members: Members,
  key: ProposalKey,
  proposal: Proposal,
  person: Str,
  now: Moment,
) -> Item {
  // It has the oldest of the person's duties, the words that caused it, and their own time.
  claim result.project == key.0 and result.number == key.1
  claim proposal.review.is_owed(Duty { person, task: result.task, cause: result.comment.entry })
  claim every duty: Duty {
    if duty.person == person and proposal.review.is_owed(duty) {
      result.comment.entry <= duty.cause
    }
  }

  claim state.entries.row((key.0, key.1, result.comment.entry)) is some(cause)
    and result.comment.text == cause.text
    and result.comment.at == cause.at
  claim result.this_turn_seconds == proposal.waits.of(person).this_turn(now).seconds()
  claim result.total_seconds == proposal.waits.of(person).total(now).seconds()

  (project, number) = key
  duties = proposal.review.duties().filter(duty => duty.person == person)
  oldest = duties.min_by(duty => duty.cause) else panic("a turn comes from a duty")
  entry = state.entries.get((project, number, oldest.cause)) else panic("entries are never removed")
  watch = proposal.waits.of(person)

  Item {
    project,
    number,
    title: proposal.title,
    task: oldest.task,
    comment: Comment {
      entry: oldest.cause,
      by: entry.by.map(writer => name_of(members, writer)),
      at: entry.at,
      kind: entry.event.kind(),
      text: entry.text,
    },
    other_duties: duties.size - 1,
    last_entry: proposal.last_entry,
    since: watch.running_since else panic("only running stopwatches are indexed"),
    this_turn_seconds: watch.this_turn(now).seconds(),
    total_seconds: watch.total(now).seconds(),
  }
}
