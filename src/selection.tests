// Each file's candidates are written as one word, with a letter for each person.
fn chosen(files: Str, seated: Str = "", approved: Str = "", busy: Str = "") -> Text {
  candidates = files.split(' ').map(letters)
  reviewers =
    choose(candidates, letters(seated), Set.of(letters(approved)), person => busy.count(person))
  reviewers.map(reviewer => reviewer else "-").join("")
}

fn letters(word: Str) -> List<Person> { word.char_list().map(letter => "{letter}") }

test "one person who covers everything is asked alone" { expect chosen("ab bc db") == "bbb" }

test "a file without candidates gets nobody" { expect chosen("a  b") == "a-b" }

test "a tie goes to the least busy, and then to the first listed" {
  expect chosen("ba") == "b"
  expect chosen("bac", busy: "bba") == "c"
  expect chosen("ab ac", busy: "aaa") == "aa"
}

test "a seated reviewer takes what they can" {
  expect chosen("ab ac ad", seated: "b") == "baa"
  expect chosen("ab ac", seated: "cb") == "bc"
}

test "one who has approved takes a file only to save adding a reviewer" {
  expect chosen("ba", approved: "a") == "a"
  expect chosen("ab b", approved: "a") == "bb"
  expect chosen("ab b", approved: "ab") == "bb"
}

test "a first choice that turns out to be spare is dropped" {
  expect chosen("ab ab ac ac b c") == "bbccbc"
}

type Maintainer = a | b | c | d | e

test "everyone who's added is needed" (names: List<List<Maintainer>>, seats: List<Maintainer>) {
  files = names.map(file => file.map<Person>(maintainer => maintainer.name))
  seated = seats.first_items(2).map<Person>(maintainer => maintainer.name)
  added = choose(files, seated, Set(), _ => 0)
    .filter_map(reviewer => reviewer)
    .filter(person => not seated.has(person))

  team = seated + added
  for person in added {
    expect files.any(file => file.has(person) and file.all(x => x == person or not team.has(x)))
  }
}
