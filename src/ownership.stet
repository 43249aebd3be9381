// A project's ownership table, which says who may review each file.
import ./people { Person }

// A path has only one spelling, so that "src//a" or "docs/../src/a" can't get past the maintainers
// of src/.
pub type FilePath = Text where is_file_path(it), "must be a relative path such as src/main.c"

pub type Folder = Text where is_folder(it), "must be a folder such as src/net/, or / for the top"

const max_path_bytes = 1_024

fn is_file_path(path: Str) -> Bool {
  path.size <= max_path_bytes
    and path.bytes.all(byte => byte >= ' ' and byte != '\\')
    and path.split('/').all(part => part != "" and part != "." and part != "..")
}

fn is_folder(folder: Str) -> Bool {
  folder == "/" or (folder.strip_suffix("/") is some(path) and is_file_path(path))
}

// The lead edits the table, and maintains whatever it leaves out. A key is a Folder, but has the
// type Text, or each lookup would test its spelling again.
pub data Ownership { lead: Person, folders: Map<Text, List<Person>> = Map() }

// Returns those who may review a file of this author's: the maintainers of the nearest folder that
// has any besides the author. It's empty only if the author is the lead, and has nobody to ask.
pub fn Ownership.reviewers_for(self, path: Str, author: Str) -> List<Person> {
  claim every person: Person { result.has(person) == @may_review(person, path, author) }
  claim not result.has(author)
  claim if author != @lead { not result.is_empty() }

  for folder in folders_around(path) {
    maintainers = @folders.get(folder) else continue
    others = maintainers.filter(person => person != author)
    if not others.is_empty() { return others }
  }

  if author == @lead { [] } else { [@lead] }
}

// The rule for who may review a file, as README.md gives it.
pub spec fn Ownership.may_review(self, person: Str, path: Str, author: Str) -> Bool {
  is_maintainer = any folder, maintainers in @folders {
    holds(folder, path) and maintainers.has(person) and @has_nobody_below(folder.size, path, author)
  }

  person != author and (is_maintainer or (person == @lead and @has_nobody_below(0, path, author)))
}

// Of the folders that hold the file, none with a longer name has a maintainer besides the author.
spec fn Ownership.has_nobody_below(self, name_size: Int, path: Str, author: Str) -> Bool {
  every folder, maintainers in @folders {
    if holds(folder, path) and folder.size > name_size {
      every person in maintainers { person == author }
    }
  }
}

spec fn holds(folder: Str, path: Str) -> Bool {
  folder == "/" or (folder.ends_with("/") and path.starts_with(folder))
}

// Returns the folders that hold a file, from the nearest to the top.
fn folders_around(path: Str) -> List<Str> {
  claim every folder: Text { result.has(folder) == holds(folder, path) }
  claim is_longest_first(result)

  var folders = List<Str>()
  for at in reverse 0..path.size {
    invariant every folder in folders { holds(folder, path) and folder.size > at }
    invariant every folder: Text {
      if folder != "/" and holds(folder, path) and folder.size > at { folders.has(folder) }
    }

    if path[at] == '/' { folders.push(path[..at + 1]) }
  }

  folders.push("/")
  folders
}

spec fn is_longest_first(folders: [Str]) -> Bool {
  every later in 0..folders.size {
    every earlier in 0..later { folders[earlier].size >= folders[later].size }
  }
}
