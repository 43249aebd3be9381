// How long each person has kept one proposal waiting.
import server/store
import ./people { Person }

// One person's time, which runs during their turns.
pub data Stopwatch { earlier_turns: Duration = 0s, running_since: Moment? = none }

// This is never negative, even if the machine's clock has been set back.
pub fn Stopwatch.this_turn(self, now: Moment) -> Duration {
  if @running_since is some(start) and start < now { now - start } else { 0s }
}

pub fn Stopwatch.total(self, now: Moment) -> Duration { @earlier_turns + @this_turn(now) }

fn Stopwatch.set_running(self, is_running: Bool, now: Moment) -> Stopwatch {
  if not is_running { return Stopwatch { earlier_turns: @total(now) } }
  Stopwatch { ..self, running_since: @running_since else now }
}

// Time passes one for one during a turn, and not at all outside it.
pub proof fn time_builds_up_only_in_a_turn(watch: Stopwatch, from: Moment, until: Moment) {
  require from <= until

  claim if watch.running_since is none { watch.total(until) == watch.total(from) }
  claim if watch.running_since is some(start) and start <= from {
    watch.this_turn(until) == watch.this_turn(from) + (until - from)
      and watch.total(until) == watch.total(from) + (until - from)
  }

  claim watch.total(until) >= watch.total(from)
}

pub type Waits { pub readonly watches: Map<Person, Stopwatch> = Map() }
pub Waits is store.Row

pub fn Waits.new() -> Waits { Waits {} }

pub fn Waits.of(self, person: Str) -> Stopwatch { @watches.get(person) else Stopwatch {} }

pub fn Waits.is_running(self, person: Str) -> Bool { @of(person).running_since is not none }

// Returns those whose turn it is.
pub fn Waits.people(self) -> List<Person> {
  claim every person: Person { result.has(person) == @is_running(person) }

  @watches.keys().filter(person => @is_running(person))
}

// From `now` on, it's the turn of these people and of nobody else.
pub fn Waits.hand_to(edit self, people: Set<Person>, now: Moment) {
  claim every person: Person {
    (before, after) = ((old self).of(person), @of(person))
    start = if people.has(person) { some(before.running_since else now) } else { none }
    after.running_since == start and after.total(now) == before.total(now)
  }

  var watches = Map<Person, Stopwatch>()
  for person in people.keys() + @watches.keys() {
    watches[person] = @of(person).set_running(people.has(person), now)
  }

  @watches = watches
}
