// The routes for projects.
import error
import json { Json }
import server/http { Created, Reply, Request, Response, SignedIn }
import server/verbs { Verbs }
import ./people
import ./state { database, Project, ProjectName }

pub fn add_routes(edit router: http.Router<Text>) { router.write("POST /projects", create) }

data ProjectView is Json { name: Text, lead: Text }

data NewProject is Json { name: ProjectName }

fn create(caller: SignedIn<Text>, request: Request, new: NewProject) -> Response {
  database.write(request, caller, (state, tx) => {
    if state.projects.has(new.name) { fail error.conflict("that name is taken", code: "taken") }
    state.projects.insert(new.name, Project { lead: tx.user_id })
    Created(ProjectView { name: new.name, lead: people.name_of(tx.members, tx.user_id) }).respond()
  })
}
