// A class's skills, and which of them come first.
import ./kind { Kind, Recipe }

pub const max_skills = 30

pub type SkillId = Int

pub type SkillName = Text
  where not it.is_blank() and it.char_count() <= 32, "Enter a name of up to 32 characters."

pub data Skill { key id: SkillId, name: SkillName, recipe: Recipe, prerequisites: List<SkillId> }

// A skill as a teacher types it, before its range and its prerequisites have been checked.
pub data Details { name: SkillName, kind: Kind, low: Int, high: Int, prerequisites: List<SkillId> }

pub fn Skill.details(self) -> Details {
  Recipe { kind, low, high } = @recipe
  Details { name: @name, kind, low, high, prerequisites: @prerequisites }
}

// Each skill is listed after all of its prerequisites. So none of those is missing, and no skill
// can come before itself.
pub data Curriculum { skills: List<Skill> = [] } where is_in_order(skills)

fn is_in_order(skills: [Skill]) -> Bool {
  claim result == every at, skill in skills { can_follow(skill, skills[..at]) }

  for position, skill in skills {
    if not can_follow(skill, skills[..position]) { return false }
  }

  true
}

fn can_follow(skill: Skill, earlier: [Skill]) -> Bool {
  earlier.all(other => other.id != skill.id)
    and skill.prerequisites.all(id => earlier.any(other => other.id == id))
}

// Puts skills in order, oldest first where there's a choice. Returns none if they go in a circle,
// or if a prerequisite is missing.
pub fn arrange(skills: [Skill]) -> Curriculum? {
  var waiting = skills.sorted_by(skill => skill.id), placed = List<Skill>()
  while not waiting.is_empty() {
    next = try waiting.find_where(skill => can_follow(skill, placed))
    placed.push(waiting.remove(next))
  }

  Curriculum { skills: placed }
}

pub fn Curriculum.get(self, id: SkillId) -> Skill? { @skills.first_where(skill => skill.id == id) }

pub fn Curriculum.has(self, id: SkillId) -> Bool { @skills.any(skill => skill.id == id) }

pub fn Curriculum.name_of(self, id: SkillId) -> Text { @get(id)?.name else "A deleted skill" }

pub fn Curriculum.names_of(self, ids: [SkillId]) -> List<Text> { ids.map(id => @name_of(id)) }

pub fn Curriculum.is_prerequisite(self, earlier: SkillId, later: SkillId) -> Bool {
  @skills.any(skill => skill.id == later and skill.prerequisites.has(earlier))
}

// Every skill that this one rests on, directly or through others.
pub fn Curriculum.beneath(self, id: SkillId) -> Set<SkillId> {
  var found = Set<SkillId>()
  for skill in reverse @skills {
    if skill.id != id and not found.has(skill.id) { continue }
    for earlier in skill.prerequisites { found.add(earlier) }
  }

  found
}

// Adds a skill, or replaces the one that has its id. Returns none as `arrange` does.
pub fn Curriculum.with_skill(self, skill: Skill) -> Curriculum? {
  arrange(@skills.filter(other => other.id != skill.id) + [skill])
}

// The skills that rested on this one take over its prerequisites, so that a detour can still reach
// the basics.
pub fn Curriculum.without(self, removed: Skill) -> Curriculum {
  var skills = @skills.filter(skill => skill.id != removed.id)
  for edit skill in skills {
    if not skill.prerequisites.has(removed.id) { continue }
    inherited = removed.prerequisites.filter(id => not skill.prerequisites.has(id))
    skill.prerequisites = skill.prerequisites.filter(id => id != removed.id) + inherited
  }

  Curriculum { skills }
}

// No skill comes before itself, however long the chain of prerequisites.
pub proof fn has_no_circle(curriculum: Curriculum, chain: [SkillId]) {
  require chain.size >= 2
  require every i in 1..chain.size { curriculum.is_prerequisite(chain[i], chain[i - 1]) }
  claim chain[chain.size - 1] != chain[0]

  prove every i in 1..chain.size {
    position_of(curriculum, chain[i]) < position_of(curriculum, chain[i - 1])
  } by {
    is_listed_earlier(curriculum, chain[i], chain[i - 1])
  }
}

proof fn is_listed_earlier(curriculum: Curriculum, earlier: SkillId, later: SkillId) {
  require curriculum.is_prerequisite(earlier, later)
  claim position_of(curriculum, earlier) < position_of(curriculum, later)
}

spec fn position_of(curriculum: Curriculum, id: SkillId) -> Int {
  curriculum.skills.find_where(skill => skill.id == id) else -1
}
