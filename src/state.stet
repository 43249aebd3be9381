// The stored data, and the rules that every change to it has to pass.
import server/members { Members }
import server/saved_state { Tx }
import server/store
import ./ownership { FilePath, Ownership }
import ./people { Person }
import ./proposal { Move, Proposal }
import ./proved_rules
import ./quotas { Usage }
import ./review { EntryNumber }

const name_characters = ascii_set("abcdefghijklmnopqrstuvwxyz0123456789-_")

pub type ProjectName = Text
  where 1 <= it.size <= 64 and it.bytes.all(byte => name_characters.has(byte)),
    "must be 1 to 64 lower-case letters, digits, dashes or underscores"

pub data Project { ownership: Ownership }

pub data ProjectIndexes { lead: store.Index<Person> }

pub ProjectIndexes is store.Indexes<Text, Project> {
  fn add_keys(edit self, _name: Text, project: Project) { @lead.add(project.ownership.lead) }
}

// The project's name and the proposal's number.
pub type ProposalKey = (Text, Int)

pub data ProposalIndexes {
  status: store.Index<(Text, Text)>,    // By project, and then the status's name.
  reviewer: store.Index<Person>,        // This has only open proposals.
  turn: store.Index<(Person, Moment)>,  // By whose turn it is, and then since when.
}

pub ProposalIndexes is store.Indexes<ProposalKey, Proposal> {
  fn add_keys(edit self, key: ProposalKey, proposal: Proposal) {
    // A person's list is read from `turn`, which has the proposal just if it's their turn.
    claim every person: Person {
      every since: Moment {
        is_listed =
          proposal.review.is_turn_of(person) and proposal.waits.of(person).running_since == since
        @turn.has((person, since)) == (is_listed or (old @turn).has((person, since)))
      }
    }

    @status.add((key.0, proposal.review.status.name))
    if proposal.review.status is not :open { return }
    for person, _ in proposal.review.reviewers { @reviewer.add(person) }
    for person, watch in proposal.waits.watches {
      invariant every other: Person {
        every since: Moment {
          is_added = not _rest.has(other) and proposal.waits.of(other).running_since == since
          @turn.has((other, since)) == (is_added or (old @turn).has((other, since)))
        }
      }

      if watch.running_since is some(start) { @turn.add((person, start)) }
    }
  }
}

pub type EntryText = Text where it.size <= 16_000

pub type Event = proposed | reassigned | moved(SavedMove)

// A Move as an Entry keeps it. A saved case can't gain a value, so the reviewer whom a revision
// asks for is a field of the Entry.
pub type SavedMove =
  | comment
  | ask(to: Person)
  | object
  | answer(to: EntryNumber)
  | approve(seen: EntryNumber)
  | revise(changed: Set<FilePath>, removed: Set<FilePath>)
  | merge
  | close
  | hand_over(from: Person, to: Person)

pub fn SavedMove.new(move: Move) -> SavedMove {
  match move {
    :comment => :comment
    :ask(to) => :ask(to)
    :object => :object
    :answer(to) => :answer(to)
    :approve(seen) => :approve(seen)
    :revise(revision) => :revise(revision.changed, revision.removed)
    :merge => :merge
    :close => :close
    :hand_over(from, to) => :hand_over(from, to)
  }
}

// What the API calls an entry.
pub table Event.kind(self) -> Str {
  :proposed                => "proposal"
  :reassigned              => "reassignment"
  :moved(:comment)         => "comment"
  :moved(:ask(_))          => "question"
  :moved(:object)          => "objection"
  :moved(:answer(_))       => "answer"
  :moved(:approve(_))      => "approval"
  :moved(:revise(_, _))    => "revision"
  :moved(:merge)           => "merge"
  :moved(:close)           => "close"
  :moved(:hand_over(_, _)) => "handover"
}

// One step in a proposal's discussion. A reassignment is by nobody.
pub data Entry {
  by: Person?,
  at: Moment,
  event: Event,
  text: Text,
  asked_for: Person? = none,  // The reviewer that a proposal or a revision named.
  is_close_by_author: Bool = false,
}

// The project's name, the proposal's number and the entry's number.
pub type EntryKey = (Text, Int, Int)

// This has only the entries that count against their writers.
pub data EntryIndexes { writer: store.Index<(Person, Moment)> }

pub EntryIndexes is store.Indexes<EntryKey, Entry> {
  fn add_keys(edit self, _key: EntryKey, entry: Entry) {
    if quotas.counts_against(entry) is some(writer) { @writer.add((writer, entry.at)) }
  }
}

// A project's open proposals are being brought into line with its new ownership table, and that's
// been done up to the one numbered `after`.
pub data Sweep { due: Moment, after: Int = 0 }

pub data SweepIndexes { due: store.Due }

pub SweepIndexes is store.Indexes<Text, Sweep> {
  fn add_keys(edit self, _project: Text, sweep: Sweep) {
    @due.add(sweep.due)

    // This time is long past, so the sweep goes on even if the clock is set back. It's not enough
    // alone, since `jobs.when_due` is slow to notice a time that's before those it has run.
    @due.add(Moment.epoch() + Duration.from_ms(sweep.after))
  }
}

// A person has one of these for as long as they're away.
pub data Absence {}

pub type State {
  pub projects: store.Table<Text, Project, store.InMemory, ProjectIndexes> = store.Table(),
  pub proposals: store.Table<ProposalKey, Proposal, store.InMemory, ProposalIndexes> =
    store.Table(),
  pub entries: store.Table<EntryKey, Entry, store.InMemory, EntryIndexes> = store.Table(),
  pub sweeps: store.Table<Text, Sweep, store.InMemory, SweepIndexes> = store.Table(),
  pub away: store.Table<Person, Absence> = store.Table(),
  pub usage: store.Table<Person, Usage, store.Unsaved> = store.Table(),
}

pub State is store.Tables

pub const database = saved_state.Database<State>.new()

// The accounts are read second, so that they include everyone whom the State names.
pub fn snapshot() -> (Frozen<State>, Frozen<Members>) {
  state = database.state()
  (state, database.members())
}

pub State is saved_state.Stored {
  keeps_members = true

  fn add_to_change(before: State, edit after: State, edit tx: Tx) {
    quotas.charge(before, edit after, tx)
  }

  fn rules(before: State, after: State, edit tx: Tx) {
    // A new table won't compile until it's listed here.
    State { projects, proposals, entries, sweeps: _, away, usage: _ } = after

    only_lead = projects.all_old_rows(
      before.projects,
      project => project.ownership.lead == tx.user_id,
    )
      and projects.all_new_values(
        before.projects,
        project => project.ownership.lead,
        id => id == tx.user_id,
      )
    kept_only_lead = tx.keeps_rule("only its lead sets up a project", only_lead)
    proved require kept_only_lead

    is_recorded = proposals.all_changes(before.proposals, ((project, number), _, _) => {
      entries.count_under((project, number)) > before.entries.count_under((project, number))
    })

    kept_is_recorded = tx.keeps_rule("each change to a proposal is in its discussion", is_recorded)
    proved require kept_is_recorded

    is_fixed = entries.all_old_rows(before.entries, _ => false)
    kept_is_fixed = tx.keeps_rule("an entry is never changed", is_fixed)
    proved require kept_is_fixed

    is_signed = entries.all_changes(before.entries, (_, _, new) => {
      entry = new else return true
      if entry.event is :reassigned { entry.by is none } else { entry.by == tx.user_id }
    })

    kept_is_signed = tx.keeps_rule("nobody writes in another's name", is_signed)
    proved require kept_is_signed

    is_own = away.all_changes(before.away, (person, _, _) => person == tx.user_id)
    kept_is_own = tx.keeps_rule("nobody says whether another is away", is_own)
    proved require kept_is_own

    quotas.enforce(before, after, edit tx)

    // Only the tests that break a rule on purpose skip these.
    if not tx.skips_proof {
      proved require proved_rules.merges_are_approved(before, after)
      proved require proved_rules.reviews_follow_the_table(before, after)
      proved require proved_rules.approvals_are_not_forged(before, after, tx.user_id)
      proved require proved_rules.approvals_are_not_lost(before, after)
      proved require proved_rules.objectors_are_remembered(before, after, tx.user_id)
      proved require proved_rules.objectors_are_not_shed(before, after)
      proved require proved_rules.handovers_are_not_undone(before, after)
      proved require proved_rules.names_are_honored(before, after)
      proved require proved_rules.revisions_move_no_file(before, after)
      proved require proved_rules.those_away_are_spared(before, after)
      proved require proved_rules.going_away_moves_nothing(before, after)
      proved require proved_rules.handovers_only_move_work(before, after)
      proved require proved_rules.authors_are_not_forged(before, after, tx.user_id)
      proved require proved_rules.time_is_kept(before, after, tx.now)
      proved require proved_rules.comments_change_nothing(before, after)
      proved require proved_rules.endings_are_final(before, after)
      proved require proved_rules.new_tables_start_a_sweep(before, after, tx.now)
      proved require proved_rules.projects_keep_their_leads(before, after)
    }
  }
}
