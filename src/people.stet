// People are stored by the id of their account, and are known by its name in the API.
import server/members { Members }

pub type Person = Text

pub fn name_of(members: Members, person: Str) -> Text {
  member = members.get(person) else panic("accounts are never removed")
  member.name
}
