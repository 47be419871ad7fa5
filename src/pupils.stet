// What a teacher does for the pupils in a class.
import calls { Seen }
import server/backend { After, Password, Staff, Tx, User }
import server/members
import server/private_rows { Private }
import ../share/curriculum { SkillId }
import ./access
import ./roles { Role }
import ./state { database, State }

// Takes her straight back to the skill that she chose, as after the teacher has helped her in
// person.
export mutation end_detours(
  user: User,
  edit db: State,
  class_id: Text,
  pupil_id: Text,
  seen_trail: Seen<List<SkillId>>,
) {
  var (class, work) = access.taught_work(db, user, class_id, pupil_id)
  seen_trail.check_unchanged(work.journey.trail)
  if not work.journey.is_on_detour() { fail calls.invalid("That pupil isn't on a detour.") }
  work.journey.trail.truncate(1)
  work.ask_next(class.curriculum)
  db.progress.put((class_id, pupil_id), Private(pupil_id, work))
}

// Deletes her work in this class, and takes her off its assignments. She keeps her account.
export mutation remove(user: User, edit db: State, class_id: Text, pupil_id: Text) {
  _ = access.taught_work(db, user, class_id, pupil_id)
  db.progress.remove((class_id, pupil_id))
  _ = db.attempts.remove_range(:under((class_id, pupil_id)))
  for (_, id) in db.assignments.keys_in(:under(class_id)) {
    db.tallies.remove((class_id, id, pupil_id))
  }
}

export query username(user: User, class_id: Text, pupil_id: Text) -> Text {
  _ = access.taught_work(database.state(), user, class_id, pupil_id)
  database.members().get(pupil_id)?.name else fail calls.not_found()
}

export mutation set_password(
  staff: Staff,
  class_id: Text?,
  pupil_id: Text,
  password: Password,
) -> After<NewPassword, ()> {
  access.check_may_replace_password(database.state(), User.of_staff(staff), class_id, pupil_id)
  After(NewPassword { class_id, pupil_id, hash: backend.hash_password(password, database) })
}

data NewPassword { class_id: Text?, pupil_id: Text, hash: members.PasswordHash }

NewPassword is backend.Change {
  fn save(self, staff: Staff, edit db: State, edit tx: Tx) {
    claim if succeeds {
      access.may_replace_password(old db, User.of_staff(staff), @pupil_id)
    }

    claim if succeeds { db.temporary_passwords.has(@pupil_id) }

    // She may have left, or joined another class, while the password was being hashed.
    access.check_may_replace_password(db, User.of_staff(staff), @class_id, @pupil_id)
    if tx.members.get(@pupil_id)?.role != Role.pupil.rank() {
      fail calls.forbidden("They're no longer a pupil, so only they can change their password.")
    }

    members.set_password(edit tx, @pupil_id, @hash, members.as_staff(staff), database)
    db.temporary_passwords.put(@pupil_id, ())
  }
}
