// The routes for projects and their ownership tables.
import error
import json { Json }
import server/http { Created, Reply, Request, Response, SignedIn }
import server/jobs
import server/members { Members }
import server/verbs { Verbs }
import ./changes
import ./large_requests
import ./ownership { Folder, Ownership }
import ./people { Person }
import ./quotas
import ./state { database, Project, ProjectName, State }
import ./table_cost

const max_folders = 2_000
const max_maintainers_per_folder = 20
const max_maintainers = 1_000

pub fn add_routes(edit router: http.Router<Text>) {
  router.write("POST /projects", create)
  router.read("GET /projects/:project", show)
  router.with(large_requests.options, group => {
    group.write("PUT /projects/:project/owners", set_owners)
  })

  router.background(
    () => jobs.when_due(database, state => state.sweeps.times(it => it.due), changes.sweep)
  )
}

type Maintainers = List<Text> where 1 <= it.size <= max_maintainers_per_folder
data Owners is Json { folder: Folder, maintainers: Maintainers }
data ProjectView is Json { name: Text, lead: Text, owners: List<Owners> }

fn view(members: Members, name: Str, ownership: Ownership) -> ProjectView {
  owners = ownership.folders.map((folder, maintainers) => {
    Owners { folder, maintainers: maintainers.map(person => people.name_of(members, person)) }
  })

  ProjectView { name, lead: people.name_of(members, ownership.lead), owners }
}

data NewProject is Json { name: ProjectName }

fn create(caller: SignedIn<Text>, request: Request, new: NewProject) -> Response {
  quotas.write(request, caller, (state, tx) => {
    if state.projects.has(new.name) { fail error.conflict("that name is taken", code: "taken") }
    ownership = Ownership { lead: tx.user_id }
    state.projects.insert(new.name, Project { ownership })
    Created(view(tx.members, new.name, ownership)).respond()
  })
}

fn show(_: SignedIn<Text>, project: Str) -> ProjectView {
  found = error.found(database.state().projects.get(project))
  view(database.members(), project, found.ownership)
}

type OwnersTable = List<Owners> where it.size <= max_folders
data NewOwners is Json { owners: OwnersTable }

fn set_owners(caller: SignedIn<Text>, request: Request, project: Str, new: NewOwners) -> Response {
  // Other writers wait for a change, so the slow part is done first. If the request is bad, it's
  // left to the change to say so, after the store has looked at its key.
  members = database.members()
  measured = database.read(request, state => {
    found = with_table(state, members, caller.id, project, new.owners) catch _ { return Map() }
    table_cost.measure(state, project, found.ownership)
  })

  quotas.write(request, caller, (state, tx) => {
    found = with_table(state, tx.members, tx.user_id, project, new.owners)
    changes.set_table(edit state, tx, project, found, measured)
    http.json_of(200, view(tx.members, project, found.ownership))
  })
}

// Returns the project as it would be with this table, or fails if `by` can't give it that.
fn with_table(state: State, members: Members, by: Str, project: Str, rows: [Owners]) -> Project {
  var found = error.found(state.projects.get(project))
  if found.ownership.lead != by {
    fail error.forbidden("only the project's lead can do that", code: "not_lead")
  }

  found.ownership.folders = look_up(members, rows)
  found
}

fn look_up(members: Members, rows: [Owners]) -> Map<Text, List<Person>> {
  var folders = Map<Text, List<Person>>(), everyone = Set<Person>()
  for at, row in rows {
    error.check(not folders.has(row.folder), "owners[{at}] repeats a folder")
    var maintainers = List<Person>()
    for place, name in row.maintainers {
      _ = maintainers.push_unique(people.named(members, name, "owners[{at}].maintainers[{place}]"))
    }

    everyone.extend(maintainers)
    folders[row.folder] = maintainers
  }

  error.check(everyone.size <= max_maintainers, "a table may name {max_maintainers} people")
  folders
}
