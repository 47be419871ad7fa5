// A set of skills that a teacher can start from, which goes from adding up to fractions.
import ../share/curriculum { Curriculum, Skill, SkillId }
import ../share/kind { Kind, Recipe }

const plan: List<(Kind, List<Kind>)> = [
  (:addition, []),
  (:subtraction, [:addition]),
  (:adding_like_fractions, [:addition]),
  (:multiplication, [:addition]),
  (:common_multiples, [:multiplication]),
  (:equivalent_fractions, [:multiplication]),
  (:division, [:multiplication]),
  (:adding_fractions, [:adding_like_fractions, :common_multiples, :equivalent_fractions]),
  (:simplifying_fractions, [:equivalent_fractions, :division]),
  (:subtracting_fractions, [:subtraction, :adding_fractions]),
]

pub fn fractions(first_id: SkillId) -> Curriculum {
  var skills = List<Skill>()
  for position, (kind, earlier) in plan {
    prerequisites = skills.filter(skill => earlier.has(skill.recipe.kind)).map(skill => skill.id)
    recipe = Recipe { kind, low: 2, high: kind.usual_high }
    skills.push(Skill { id: first_id + position, name: kind.label, recipe, prerequisites })
  }

  Curriculum { skills }
}
