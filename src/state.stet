// What the server saves, and the rules that it follows. Rows are held in memory, and each change is
// synced to a log on disk before the reply is sent.
import server/members
import server/saved_state
import server/store
import ./matter { Matter }
import ./roles { Role }

// A form shows the message that follows each `where`.
pub type UserName = Text
  where not it.is_blank() and it.char_count() <= 100, "Enter a name of up to 100 characters."

// `email` is the address that they sign in with, in lower case. Invitations go by it.
pub data Profile { name: UserName, email: Text }

pub data MatterIndexes { member: store.Index<Text> }

pub MatterIndexes is store.Indexes<Text, Matter> {
  fn add_keys(edit self, _id: Text, matter: Matter) { @member.add(matter.mediator_id) }
}

pub type State {
  pub profiles: store.Table<Text, Profile> = store.Table(),  // by user id
  pub matters: store.Table<Text, Matter, store.InMemory, MatterIndexes> = store.Table(),
}

pub State is store.Tables

pub const database = saved_state.Database<State>.new()

// Users sign in with an email address that they've shown is theirs. Their session is in a cookie.
pub const store_options: saved_state.Options = saved_state.Options {
  members: members.Options {
    token_transport: :cookie,
    names: :confirmed_emails,
    // So that an admin who leaves can be removed by another. Any admin can then demote or disable
    // the rest, so say that in your README.
    top_role: Role.admin.rank(),
  },
}

pub State is saved_state.Stored {
  keeps_members = true
  keeps_jobs = true
  staff_role = Role.staff.rank()  // The lowest rank for an export that takes `Staff`.

  // This runs after every change, whichever mutation, job or sign-up made it. If a rule is broken,
  // nothing is saved. Each `proved require` has `stet prove` show that no mutation breaks its rule.
  fn rules(before: State, after: State, edit tx: saved_state.Tx) {
    State { profiles, matters } = after

    only_own_profile = profiles.all_changes(before.profiles, (id, _, _) => id == tx.user_id)
    tx.guard_rule(
      "only staff can set someone else's name or address",
      only_own_profile or tx.role >= Role.staff.rank(),
    )

    is_opener = matters.all_new_values(before.matters, it => it.mediator_id, id => id == tx.user_id)
    kept_mediator = tx.keeps_rule("a matter's mediator is whoever opened it", is_opener)
    proved require kept_mediator
  }
}
