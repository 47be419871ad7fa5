// How a pupil gets into a class. Children seldom have email, so she has a username instead.
import calls
import error
import server/backend { Password, Session, User }
import server/private_rows { Private }
import ./access
import ./account { PersonName }
import ./progress { Progress }
import ./state { database, State }

const max_pupils = 100

// It has no @, so a pupil can't take an address that a teacher will need.
pub type Username = Text
  where 2 <= it.char_count() <= 30 and not it.has('@') and not it.has(' '),
    "Choose 2 to 30 letters or numbers, with no spaces and no @."

export mutation sign_up(
  edit session: Session,
  code: Text,
  name: PersonName,
  username: Username,
  password: Password,
) by anyone {
  // This comes first so that only someone who has a code can learn which usernames are taken.
  _ = class_with_room(database.state(), code)
  backend.sign_up(edit session, username, password, database, (draft, _) => {
    draft.state.names.insert(draft.tx.user_id, name)
    enroll(edit draft.state, draft.tx.user_id, code) catch _ {
      fail error.bad_request("That code has just stopped working. Check it with your teacher.")
    }
  }) catch calls.CallError(refusal) {
    if refusal.code != "taken" { fail refusal }
    fail calls.invalid(
      "Someone has that username. If it's you, sign in. If not, try another.",
      field: "username",
    )
  }
}

// For a pupil who already has an account.
export mutation join(user: User, edit db: State, code: Text) {
  access.check_is_pupil(user)
  enroll(edit db, user.id, code)
}

fn enroll(edit db: State, pupil_id: Str, code: Str) {
  access.check_has_own_password(db, pupil_id)
  class_id = class_with_room(db, code)
  if db.progress.has((class_id, pupil_id)) {
    fail calls.invalid("You're already in that class.", field: "code")
  }

  db.progress.insert((class_id, pupil_id), Private(pupil_id, Progress {}))
}

fn class_with_room(db: State, code: Str) -> Text {
  class_id = access.class_with_code(db, code)
  if db.progress.count_under(class_id) >= max_pupils {
    fail calls.invalid("That class is full. Tell your teacher.", field: "code")
  }

  class_id
}
