pub fn skill_of(id: SkillId, prerequisites: [SkillId], kind: Kind = :addition) -> Skill {
  Skill { id, name: "Skill {id}", recipe: Recipe { kind, low: 2, high: 9 }, prerequisites }
}

// Skills 0 to 7. Each link puts the lower of two skills before the higher.
pub fn linked(links: [(u8, u8)]) -> Curriculum {
  skills = List.filled_by(8, id => {
    earlier = List.filled_by(id, other => other)
    skill_of(
      id,
      earlier.filter(
        other => links.any(((a, b)) => min(a % 8, b % 8) == other and max(a % 8, b % 8) == id)
      ),
    )
  })

  Curriculum { skills }
}

// 4 rests on 2 and 3, which both rest on 1.
pub fn diamond() -> Curriculum {
  Curriculum {
    skills: [
      skill_of(1, [], :multiplication),
      skill_of(2, [1], :common_multiples),
      skill_of(3, [1], :equivalent_fractions),
      skill_of(4, [2, 3], :adding_fractions),
    ],
  }
}

test "a skill can rest on one that was added after it" {
  changed = diamond().with_skill(skill_of(2, [3])) else panic("that isn't a circle")
  expect changed.skills.map(skill => skill.id) == [1, 3, 2, 4]
}

test "a skill can't come before itself, or rest on one that isn't there" {
  expect diamond().with_skill(skill_of(1, [each(1, 2, 4, 9)])) is none
}

test "what's beneath a skill includes its prerequisites' own" {
  expect diamond().beneath(4) == Set.of([1, 2, 3])
  expect diamond().beneath(3) == Set.of([1])
  expect diamond().beneath(1).size == 0
}

test "a deleted skill hands on its prerequisites, once each" {
  without_two = diamond().without(diamond().skills[1])
  expect without_two.skills.map(skill => skill.prerequisites) == [[], [1], [3, 1]]
  expect without_two.without(diamond().skills[2]).skills[1].prerequisites == [1]
}

test "a new link is refused just when it would close a circle" (
  links: List<(u8, u8)>,
  a: u8,
  b: u8,
) {
  (all, earlier, later) = (linked(links), Int(a % 8), Int(b % 8))
  var changed = copy all.skills[later]
  changed.prerequisites.push(earlier)
  expect (all.with_skill(changed) is none) == (earlier == later or all.beneath(earlier).has(later))
}
