// The route that shows a proposal's discussion.
import error
import json { Json }
import server/http { SignedIn }
import server/members { Members }
import server/verbs { Verbs }
import ./paging { Paging }
import ./people { name_of }
import ./state { Entry, snapshot }

pub fn add_routes(edit router: http.Router<Text>) {
  router.read("GET /projects/:project/proposals/:number/entries", list)
}

// The optional fields are sent only for the kind of entry that has them.
data EntryView is Json {
  entry: Int,
  by: Text?,
  at: Moment,
  kind: Text,
  text: Text,
  from: Text? = none,
  to: Text? = none,
  answers: Int? = none,
  seen: Int? = none,
  changed: List<Text>? = none,
  removed: List<Text>? = none,
  reviewer: Text?,
}

data Entries { entries: List<EntryView>, next: Text? }
Entries is Json { writes_null = true }

fn list(_: SignedIn<Text>, project: Str, number: Int, paging: Paging) -> Entries {
  (state, members) = snapshot()
  if not state.proposals.has((project, number)) { fail error.not_found() }

  rows = state.entries.all().under((project, number))
  page = rows.page(paging.from, paging.limit, (key, entry) => view(members, key.2, entry))
  Entries { entries: page.items, next: page.next }
}

fn view(members: Members, number: Int, entry: Entry) -> EntryView {
  var shown = EntryView {
    entry: number,
    by: entry.by.map(writer => name_of(members, writer)),
    at: entry.at,
    kind: entry.event.kind(),
    text: entry.text,
    reviewer: entry.asked_for.map(person => name_of(members, person)),
  }

  :moved(move) = entry.event else return shown
  match move {
    :ask(to) => shown.to = name_of(members, to)
    :answer(to) => shown.answers = to
    :approve(seen) => shown.seen = seen
    :revise(changed, removed) => {
      shown.changed = changed.map<Text>(path => path)
      shown.removed = removed.map<Text>(path => path)
    }
    :hand_over(from, to) => {
      shown.from = name_of(members, from)
      shown.to = name_of(members, to)
    }
    :comment | :object | :merge | :close => {}
  }

  shown
}
