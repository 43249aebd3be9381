// People are stored by the id of their account, and are known by its name in the API.
import error
import server/members { Members }

pub type Person = Text

pub fn name_of(members: Members, person: Str) -> Text {
  member = members.get(person) else panic("accounts are never removed")
  member.name
}

// If nobody has that name, this fails with a 400 that points to the request's `field`.
pub fn named(members: Members, name: Str, field: Str) -> Person {
  // The service sends no mail, so a name that's an e-mail address is never confirmed.
  member = error.check_field(field, members.any_by_name(name), "is nobody's name")
  member.id
}
