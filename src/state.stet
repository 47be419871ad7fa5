// What the server saves. Rows are held in memory, and each change is synced to a log on disk before
// the reply is sent.
part rules

import calls
import server/members
import server/private_rows { Private }
import server/saved_state { Tx }
import server/store
import ../share/assignment { Assignment, Tally }
import ../share/curriculum { Curriculum, Skill, SkillId }
import ../share/record { Pace }
import ./practice_rules {
  counts_once, counts_toward, follows_skills, has_fitting_problem, is_fair_move, is_read_as_meant,
  keeps_need_for_help, keeps_problems, keeps_records, keeps_trail,
}
import ./progress { Attempt, Progress, kept_attempts }
import ./roles { Role }

// A form shows the message that follows each `where`.
pub type PersonName = Text
  where not it.is_blank() and it.char_count() <= 40, "Enter a name of up to 40 characters."

pub type ClassName = Text
  where not it.is_blank() and it.char_count() <= 40, "Enter a name of up to 40 characters."

pub data Class {
  teacher_id: Text,
  name: ClassName,
  code: Text,
  pace: Pace = Pace {},
  curriculum: Curriculum = Curriculum {},
  next_skill_id: SkillId = 1,  // A deleted skill's id isn't used again.
  focus: SkillId? = none,      // the skill that the teacher would like everyone to practice
}

pub fn Class.skill(self, id: SkillId) -> Skill {
  @curriculum.get(id) else fail calls.invalid("That skill has been deleted.")
}

pub data ClassIndexes { code: store.Index<Text> }

pub ClassIndexes is store.Indexes<Text, Class> {
  fn add_keys(edit self, _id: Text, class: Class) { @code.add_unique(class.code) }
}

pub data ProgressIndexes { pupil: store.Index<Text> }

pub ProgressIndexes is store.Indexes<(Text, Text), Private<Progress>> {
  fn add_keys(edit self, _key: (Text, Text), row: Private<Progress>) { @pupil.add(row.owner) }
}

pub type State {
  pub names: store.Table<Text, PersonName> = store.Table(),  // by user id
  pub classes: store.Table<Text, Class, store.InMemory, ClassIndexes> = store.Table(),  // by id

  // By class and pupil. A pupil is in a class if she has a row here.
  pub progress: store.Table<(Text, Text), Private<Progress>, store.InMemory, ProgressIndexes> =
    store.Table(),

  // By class, pupil and the problem's number.
  pub attempts: store.Table<(Text, Text, Int), Private<Attempt>> = store.Table(),

  // By class and id. A later one has a greater id.
  pub assignments: store.Table<(Text, Text), Assignment> = store.Table(),

  // By class, assignment and pupil. She has an assignment if she has a row here.
  pub tallies: store.Table<(Text, Text, Text), Private<Tally>> = store.Table(),

  // The ids of those whose password was replaced for them, until they choose their own.
  pub temporary_passwords: store.Table<Text, ()> = store.Table(),
}

pub State is store.Tables

pub const database = saved_state.Database<State>.new()

// A pupil signs in with a username, and anyone who was invited with their email address. Their
// session is in a cookie.
pub const store_options: saved_state.Options = saved_state.Options {
  members: members.Options {
    token_transport: :cookie,
    names: :custom,
    // So that an admin who leaves can be removed by another.
    top_role: Role.admin.rank(),
  },
}
