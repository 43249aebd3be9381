// The routes by which a person says whether they're away.
import json { Json }
import server/http { Request, Response, SignedIn }
import server/verbs { Verbs }
import ./quotas
import ./state { Absence, database }

pub fn add_routes(edit router: http.Router<Text>) {
  router.read("GET /away", show)
  router.write("PUT /away", set)
}

data Setting is Json { away: Bool }

fn show(caller: SignedIn<Text>) -> Setting {
  Setting { away: database.state().away.has(caller.id) }
}

fn set(caller: SignedIn<Text>, request: Request, new: Setting) -> Response {
  quotas.write(request, caller, (state, tx) => {
    if new.away { state.away.put(tx.user_id, Absence {}) } else { state.away.remove(tx.user_id) }
    http.json_of(200, new)
  })
}
