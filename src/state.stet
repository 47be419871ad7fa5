// What the server saves, and the rules that it follows. Rows are held in memory, and each change is
// synced to a log on disk before the reply is sent.
import calls
import server/members
import server/private_rows { Private }
import server/saved_state
import server/store
import ../share/curriculum { Curriculum, Skill, SkillId }
import ../share/record { Pace }
import ./progress { Attempt, Progress }
import ./roles { Role }

// A form shows the message that follows each `where`.
pub type PersonName = Text
  where not it.is_blank() and it.char_count() <= 40, "Enter a name of up to 40 characters."

pub type ClassName = Text
  where not it.is_blank() and it.char_count() <= 40, "Enter a name of up to 40 characters."

pub data Class {
  teacher_id: Text,
  name: ClassName,
  code: Text,
  pace: Pace = Pace {},
  curriculum: Curriculum = Curriculum {},
  next_skill_id: SkillId = 1,  // A deleted skill's id isn't used again.
  focus: SkillId? = none,      // the skill that the teacher would like everyone to practice
}

pub fn Class.skill(self, id: SkillId) -> Skill {
  @curriculum.get(id) else fail calls.invalid("That skill has been deleted.")
}

pub data ClassIndexes { code: store.Index<Text> }

pub ClassIndexes is store.Indexes<Text, Class> {
  fn add_keys(edit self, _id: Text, class: Class) { @code.add_unique(class.code) }
}

pub data ProgressIndexes { pupil: store.Index<Text> }

pub ProgressIndexes is store.Indexes<(Text, Text), Private<Progress>> {
  fn add_keys(edit self, _key: (Text, Text), row: Private<Progress>) { @pupil.add(row.owner) }
}

pub type State {
  pub names: store.Table<Text, PersonName> = store.Table(),  // by user id
  pub classes: store.Table<Text, Class, store.InMemory, ClassIndexes> = store.Table(),  // by id

  // By class and pupil. A pupil is in a class if she has a row here.
  pub progress: store.Table<(Text, Text), Private<Progress>, store.InMemory, ProgressIndexes> =
    store.Table(),

  // By class, pupil and the problem's number.
  pub attempts: store.Table<(Text, Text, Int), Private<Attempt>> = store.Table(),
}

pub State is store.Tables

pub const database = saved_state.Database<State>.new()

// A pupil signs in with a username, and anyone who was invited with their email address. Their
// session is in a cookie.
pub const store_options: saved_state.Options = saved_state.Options {
  members: members.Options {
    token_transport: :cookie,
    names: :custom,
    // So that an admin who leaves can be removed by another.
    top_role: Role.admin.rank(),
  },
}

pub State is saved_state.Stored {
  keeps_members = true
  keeps_jobs = true
  staff_role = Role.teacher.rank()  // The lowest rank for an export that takes `Staff`.

  // This runs after every change, whichever mutation, job or sign-up made it. If a rule is broken,
  // nothing is saved.
  fn rules(before: State, after: State, edit tx: saved_state.Tx) {
    State { names, classes, progress: _, attempts: _ } = after

    only_own_name = names.all_changes(before.names, (member_id, _, _) => member_id == tx.user_id)
    tx.guard_rule(
      "only an admin can set someone else's name",
      only_own_name or tx.role >= Role.admin.rank(),
    )

    only_own_classes = classes.all_changes(before.classes, (_, old_class, new_class) => {
      (old_class is none or is_by_teacher(tx, old_class))
        and (new_class is none or is_by_teacher(tx, new_class))
    })

    tx.guard_rule("only its teacher can set up a class", only_own_classes)
  }
}

// This doesn't call access.stet, so that a mistake there isn't in the rules too.
fn is_by_teacher(tx: saved_state.Tx, class: Class?) -> Bool {
  tx.role >= Role.admin.rank()
    or (tx.role >= Role.teacher.rank() and class?.teacher_id == tx.user_id)
}
