// Joining, signing in, and a user's own account.
import calls
import server/backend { Password, Session, User }
import ../share/joining { anyone_may_join }
import ./account_mail
import ./legible
import ./roles { Role }
import ./state { database, Profile, State }

pub type UserName = state.UserName

pub fn profile(db: State, user_id: Str) -> Profile {
  db.profiles.get(user_id) else panic("every account is added with a profile")
}

pub fn save_profile(edit db: State, user_id: Str, name: UserName, email: Str) {
  db.profiles.put(user_id, Profile { name, email: email.lower_ascii() })
}

export query my_name(user: User, db: State) -> Text { profile(db, user.id).name }

export query is_staff(user: User) -> Bool { user.role >= Role.staff.rank() }
export query is_admin(user: User) -> Bool { user.role >= Role.admin.rank() }

// The page calls this twice: the first call mails a code, and the second brings it. Without that, a
// stranger could take someone's address, and be given their records by staff who go by it. The
// function that's passed last runs in the transaction that adds the user. It can refuse them or
// save rows.
export mutation join(
  edit session: Session,
  name: UserName,
  email: Text,
  password: Password,
  code: Text?,
) by anyone {
  safe to repeat

  if not anyone_may_join { fail calls.forbidden("You need an invitation to join.") }
  legible.check_line(name, "The name")
  account_mail.check_can_send()
  backend.sign_up_with_code(edit session, email, password, code, database, (draft, user) => {
    member = draft.tx.members.get(user.id) else panic("this change has just added them")
    save_profile(edit draft.state, user.id, name, member.name)
  })
}

export mutation sign_in(edit session: Session, email: Text, password: Password) by anyone {
  safe to repeat

  backend.sign_in(edit session, email, password, database)
}

export mutation change_password(
  edit session: Session,
  user: User,
  old_password: Password,
  new_password: Password,
) {
  backend.change_password(edit session, user, old_password, new_password, database, (_, _) => {})
}
