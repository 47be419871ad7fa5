// Setting up a class's skills.
import calls { Edit, Seen }
import unicode
import server/backend { User }
import server/private_rows { Private }
import ../share/curriculum { Curriculum, Details, Skill, SkillId, max_skills }
import ../share/kind { Recipe }
import ./access
import ./assignments
import ./ready_made
import ./state { Class, State }

// `assigned` has each assignment's skill.
pub data SkillList { curriculum: Curriculum, focus: SkillId?, assigned: List<SkillId> }

export query list(user: User, db: State, class_id: Text) -> SkillList {
  class = access.taught_class(db, user, class_id)
  assigned = access.taught_assignments(db, user, class_id).map(((_, saved)) => saved.skill)
  SkillList { curriculum: class.curriculum, focus: class.focus, assigned }
}

export mutation add(user: User, edit db: State, class_id: Text, details: Details) -> SkillId {
  var class = access.taught_class(db, user, class_id)
  if class.curriculum.skills.size >= max_skills {
    fail calls.invalid("A class can have up to {max_skills} skills.")
  }

  id = class.next_skill_id
  class.curriculum = with_details(class.curriculum, id, details)
  class.next_skill_id += 1
  save(edit db, user, class_id, class)
  id
}

export mutation change(
  user: User,
  edit db: State,
  class_id: Text,
  id: SkillId,
  edited: Edit<Details>,
) -> Details {
  var class = access.taught_class(db, user, class_id)
  saved = class.skill(id).details()
  details = edited.over(saved)
  if details.kind != saved.kind {
    fail calls.invalid("A skill's kind of problem can't be changed. Add a new skill instead.")
  }

  class.curriculum = with_details(class.curriculum, id, details)
  save(edit db, user, class_id, class)
  class.skill(id).details()
}

// The skill's assignments go too. `warned_of` is how many the teacher was told that it has.
export mutation remove(
  user: User,
  edit db: State,
  class_id: Text,
  seen: Seen<Skill>,
  warned_of: Int = 0,
) {
  var class = access.taught_class(db, user, class_id)
  skill = class.curriculum.get(seen.value.id) else return
  seen.check_unchanged(skill)
  assigned = access.taught_assignments(db, user, class_id).filter(((_, it)) => it.skill == skill.id)
  if assigned.size != warned_of {
    fail calls.invalid("That skill's assignments have just changed, so it hasn't been deleted.")
  }

  for (id, _) in assigned { assignments.discard(edit db, class_id, id) }
  class.curriculum = class.curriculum.without(skill)
  if class.focus == skill.id { class.focus = none }
  save(edit db, user, class_id, class)
}

export mutation set_focus(user: User, edit db: State, class_id: Text, focus: SkillId?) {
  var class = access.taught_class(db, user, class_id)
  if focus is some(id) { _ = class.skill(id) }
  class.focus = focus
  db.classes.put(class_id, class)
}

export mutation add_ready_made(user: User, edit db: State, class_id: Text) {
  var class = access.taught_class(db, user, class_id)
  if not class.curriculum.skills.is_empty() {
    fail calls.invalid("The ready-made set is only for a class that has no skills yet.")
  }

  class.curriculum = ready_made.fractions(first_id: class.next_skill_id)
  class.next_skill_id += class.curriculum.skills.size
  save(edit db, user, class_id, class)
}

// Pupils may be in the middle of the skills that have changed. For the rule about detours, the
// proof steps show that each row is edited once, and that the rule reads just what's edited here.
fn save(edit db: State, user: User, class_id: Str, class: Class) {
  db.classes.put(class_id, class)
  spec original = db.progress
  keys = db.progress.keys_in(:under(class_id))
  for done, key in keys {
    invariant every i in done..keys.size {
      identical(db.progress.row(keys[i]), original.row(keys[i]))
    }

    if key.0 != class_id { panic("that key is another class's") }
    row = db.progress.get(key) else continue
    var work = access.open(db, user, class, row)
    prove identical(work, state.contents(row))
    work.fit_to(class.curriculum)
    spec fitted = work
    db.progress.put(key, Private(key.1, work))
    prove identical(fitted, state.contents(db.progress.row(key)))
  }
}

// Returns the curriculum with this skill in it, or else tells the teacher what's wrong with it.
fn with_details(saved: Curriculum, id: SkillId, details: Details) -> Curriculum {
  Details { name, kind, low, high, prerequisites } = details
  name_key = unicode.name_key(name)
  if saved.skills.any(other => other.id != id and unicode.name_key(other.name) == name_key) {
    fail calls.invalid("Another skill has that name.", field: "name")
  }

  if not kind.allows(low, high) {
    fail calls.invalid(
      "Choose two different numbers from {kind.least} to {kind.most}, with the smaller first."
    )
  }

  if not prerequisites.all(earlier => saved.has(earlier)) {
    fail calls.invalid("One of the skills that come first has been deleted.")
  }

  each_once = saved.skills.map(other => other.id).filter(other => prerequisites.has(other))
  saved.with_skill(Skill { id, name, recipe: Recipe { kind, low, high }, prerequisites: each_once })
    else fail calls.invalid("That would go in a circle, with this skill coming before itself.")
}
