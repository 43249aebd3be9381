// Picks a small set of reviewers that covers some files. Finding the smallest is set cover, which
// is too slow in general, so this is greedy and then drops whoever turned out to be spare.
import ./people { Person }

// Those who may review one file.
pub type Candidates = List<Person>

// Returns a reviewer for each file, or none for one that has no candidates. Those in `seated` have
// to review anyway, so they take all that they can. A file costs those in `approved` their
// approval, so they take one only to save adding a reviewer. `load` counts a person's other
// reviews.
pub fn choose(
  files: [Candidates],
  seated: [Person],
  approved: Set<Person>,
  load: fn(Str) -> Int,
) -> List<Person?> {
  claim result.size == files.size
  claim every at in 0..files.size { suits(result[at], files[at]) }

  var team = Set.of(seated)
  team.add_all(small_team(not_covered(files, team.union(approved)), load))
  left = not_covered(files, team).map(file => file.filter(person => approved.has(person)))
  team.add_all(small_team(left, load))
  files.map(file => first_on_team(file, team))
}

pub spec fn suits(reviewer: Person?, file: [Person]) -> Bool {
  if reviewer is some(person) { file.has(person) } else { file.is_empty() }
}

fn not_covered(files: [Candidates], team: Set<Person>) -> List<Candidates> {
  files.filter(file => not file.is_empty() and not file.any(person => team.has(person)))
}

fn small_team(files: [Candidates], load: fn(Str) -> Int) -> Set<Person> {
  without_spares(files, cover(files, load))
}

// Preferring those who joined the team first keeps files with the seated reviewers.
fn first_on_team(file: [Person], team: Set<Person>) -> Person? {
  claim suits(result, file)

  if file.is_empty() { return none }
  on_team = file.filter(person => team.has(person))
  on_team.min_by(person => team.position(person) else panic("they're on the team"))
    else panic("the team covers every file")
}

// Keeps adding whoever covers the most of what's left. A tie goes to the one with the least load,
// and then to the one who's listed first.
fn cover(files: [Candidates], load: fn(Str) -> Int) -> Set<Person> {
  var team = Set<Person>(), left = copy files, loads = Map<Person, Int>()
  while not left.is_empty() {
    var gains = Map<Person, Int>()
    for file in left {
      for person in file { gains.increment(person) }
    }

    for person, _ in gains {
      if not loads.has(person) { loads[person] = load(person) }
    }

    entries = gains.entry_list()
    best =
      entries.min_by(gain => (-gain.value, loads[gain.key])) else panic("each file has a candidate")
    team.add(best.key)
    left.retain(file => not file.has(best.key))
  }

  team
}

// An early choice is spare if later ones happen to cover all of their files.
fn without_spares(files: [Candidates], take team: Set<Person>) -> Set<Person> {
  for person in reverse team.keys() {
    is_needed = files.any(file => {
      file.has(person) and not file.any(other => other != person and team.has(other))
    })

    if not is_needed { team.retain(other => other != person) }
  }

  team
}
