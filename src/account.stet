// Signing in, and a user's own account.
import calls
import server/backend { Password, Session, User }
import ./roles { Role }
import ./state { database, State }

pub type PersonName = state.PersonName

pub fn name_of(db: State, user_id: Str) -> Text { db.names.get(user_id) else "" }

pub data Me { name: Text, role: Role }

export query me(user: User, db: State) -> Me {
  Me { name: name_of(db, user.id), role: roles.with_rank(user.role) }
}

// `login` is a username or an email address. A tablet's keyboard may add a space after it.
export mutation sign_in(edit session: Session, login: Text, password: Password) by anyone {
  safe to repeat

  backend.sign_in(edit session, login.trim(), password, database)
}

// This ends their other sessions. It's also how a pupil gets rid of a temporary password.
export mutation change_password(
  edit session: Session,
  user: User,
  old_password: Password,
  new_password: Password,
) {
  if database.state().temporary_passwords.has(user.id) { check_is_new(session, user, new_password) }
  backend.change_password(edit session, user, old_password, new_password, database, (draft, _) => {
    draft.state.temporary_passwords.remove(draft.tx.user_id)
  })
}

// Two spellings can be the same password, so this tries it as a sign-in would. Only "That isn't
// your password" shows that it's new, and not a refusal for too many tries.
fn check_is_new(session: Session, user: User, password: Password) {
  backend.confirm_password(
    session.request, user, password, database,
  ) catch calls.CallError(refusal) {
    if refusal.field == "password" { return }
    fail refusal
  }

  fail calls.invalid("Choose a password that isn't the temporary one.", field: "new_password")
}
