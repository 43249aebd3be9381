// The stored data, and the rules that every change to it has to pass.
import server/saved_state { Tx }
import server/store
import ./ownership { Ownership }
import ./people { Person }

const max_projects_per_lead = 100

const name_characters = ascii_set("abcdefghijklmnopqrstuvwxyz0123456789-_")

pub type ProjectName = Text
  where 1 <= it.size <= 64 and it.bytes.all(byte => name_characters.has(byte)),
    "must be 1 to 64 lower-case letters, digits, dashes or underscores"

pub data Project { ownership: Ownership }

pub data ProjectIndexes { lead: store.Index<Person> }

pub ProjectIndexes is store.Indexes<Text, Project> {
  fn add_keys(edit self, _name: Text, project: Project) { @lead.add(project.ownership.lead) }
}

pub type State {
  pub projects: store.Table<Text, Project, store.InMemory, ProjectIndexes> = store.Table(),
}

pub State is store.Tables

pub const database = saved_state.Database<State>.new()

pub State is saved_state.Stored {
  keeps_members = true

  fn rules(before: State, after: State, edit tx: Tx) {
    State { projects } = after  // A new table won't compile until it's listed here.

    only_lead = projects.all_old_rows(
      before.projects,
      project => project.ownership.lead == tx.user_id,
    )
      and projects.all_new_values(
        before.projects,
        project => project.ownership.lead,
        id => id == tx.user_id,
      )
    tx.guard_rule("only its lead sets up a project", only_lead)

    tx.guard_rule(
      "a person leads a limited number of projects",
      projects.count_by(it => it.lead, tx.user_id) <= max_projects_per_lead,
      message: "You lead too many projects.",
    )
  }
}
