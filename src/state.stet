// What the server saves, and the rules that it follows. Rows are held in memory, and each change is
// synced to a log on disk before the reply is sent.
import server/members
import server/private_rows { Private }
import server/saved_state
import server/store
import ./colleague { Colleague }
import ./roles { Role }
import ./topic { Topic }
import ./words { Subject }

pub type State {
  pub colleagues: store.Table<Text, Colleague> = store.Table(),  // by account id
  pub topics: store.Table<Text, Topic> = store.Table(),          // by id

  // By topic id, which is also each row's owner. Only access.stet can look inside one.
  pub subjects: store.Table<Text, Private<Subject>> = store.Table(),
}

pub State is store.Tables

pub fn State.name_of(self, person: Str) -> Text { @colleagues.get(person)?.name else "" }

pub fn State.is_on_team(self, person: Str) -> Bool { @colleagues.get(person)?.has_left == false }

pub const database = saved_state.Database<State>.new()

// Users sign in with an email address that they've shown is theirs. Their session is in a cookie.
pub const store_options: saved_state.Options = saved_state.Options {
  members: members.Options {
    token_transport: :cookie,
    names: :confirmed_emails,
    // So that an admin who leaves can be removed by another.
    top_role: Role.admin.rank(),
  },
}

pub State is saved_state.Stored {
  keeps_members = true
  keeps_jobs = true
  staff_role = Role.coordinator.rank()  // The lowest rank for an export that takes `Staff`.

  // This runs after every change, whichever mutation, job or sign-up made it. If a rule is broken,
  // nothing is saved.
  fn rules(before: State, after: State, edit tx: saved_state.Tx) {
    State { colleagues, topics, subjects } = after

    only_own_details = colleagues.all_changes(before.colleagues, (id, _, _) => id == tx.user_id)
    tx.guard_rule(
      "only a coordinator can change someone else's details",
      only_own_details or tx.role >= Role.coordinator.rank(),
    )

    edited_by_owner =
      subjects.all_changes(before.subjects, (id, _, _) => topics.get(id)?.owner == tx.user_id)
    kept_subjects = tx.keeps_rule("only its owner can say what a topic is about", edited_by_owner)
    proved require kept_subjects
  }
}
