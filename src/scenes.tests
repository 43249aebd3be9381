// Helpers for the tests that run the real server on a simulated network, disk and clock.
import json { Json }
import server/scenarios { TestClient, anonymous, as_user }

pub fn sign_up(name: Str) -> TestClient {
  as_user(name).with_login(anonymous().post("/join", "name={name}&password={name}+password", :form))
}

pub fn log_in(name: Str) -> TestClient {
  as_user(name)
    .with_login(anonymous().post("/login", "name={name}&password={name}+password", :form))
}

data Owners is Json { folder: Text, maintainers: List<Text> }

// Each row is a folder and then its maintainers, as in "src/ ann bo".
pub fn owners_table(rows: [Str]) -> Text {
  owners = rows.map(row => {
    words = row.words().map<Text>(word => word)
    Owners { folder: words[0], maintainers: copy words[1..] }
  })

  json.object().put("owners", owners).finish()
}
