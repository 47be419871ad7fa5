// A teacher's classes.
import calls { Edit }
import server/backend { Tx, User }
import ../share/record { Pace }
import ./access
import ./account
import ./class_code
import ./reports
import ./state { Class, State }

pub type ClassName = state.ClassName

pub data ClassCard {
  key id: Text,
  name: Text,
  teacher: Text,
  skill_count: Int,
  pupil_count: Int,
  troubled_count: Int,
}

export query list(user: User, db: State) -> List<ClassCard> {
  access.taught_classes(db, user).map(((id, class)) => {
    pupils = reports.summaries(db, user, id)
    ClassCard {
      id,
      name: class.name,
      teacher: account.name_of(db, class.teacher_id),
      skill_count: class.curriculum.skills.size,
      pupil_count: pupils.size,
      troubled_count: pupils.count(pupil => not pupil.roots.is_empty()),
    }
  })
}

// Returns the new class's id.
export mutation create(user: User, edit db: State, edit tx: Tx, name: ClassName) -> Text {
  access.check_is_teacher(db, user)
  id = tx.new_id()
  db.classes.insert(id, Class { teacher_id: user.id, name, code: class_code.generate() })
  id
}

pub data ClassHeading { name: Text, code: Text }

export query heading(user: User, db: State, class_id: Text) -> ClassHeading {
  class = access.taught_class(db, user, class_id)
  ClassHeading { name: class.name, code: class.code }
}

pub data Settings { name: ClassName, pace: Pace }

export query settings(user: User, db: State, class_id: Text) -> Settings {
  class = access.taught_class(db, user, class_id)
  Settings { name: class.name, pace: class.pace }
}

export mutation change_settings(
  user: User,
  edit db: State,
  class_id: Text,
  edited: Edit<Settings>,
) -> Settings {
  class = access.taught_class(db, user, class_id)
  Settings { name, pace } = edited.over(Settings { name: class.name, pace: class.pace })
  db.classes.put(class_id, Class { ..class, name, pace })
  Settings { name, pace }
}

export mutation change_code(user: User, edit db: State, class_id: Text) {
  class = access.taught_class(db, user, class_id)
  db.classes.put(class_id, Class { ..class, code: class_code.generate() })
}

export mutation delete(user: User, edit db: State, class_id: Text) {
  _ = access.taught_class(db, user, class_id)
  db.classes.remove(class_id)
  _ = db.progress.remove_range(:under(class_id))
  _ = db.attempts.remove_range(:under(class_id))
  _ = db.assignments.remove_range(:under(class_id))
  _ = db.tallies.remove_range(:under(class_id))
}
