// Where the diagram puts each skill and each line. The basics are at the bottom, and every skill is
// on a level above all of its prerequisites. Lengths are in pixels, at full size, and x is 0 in the
// middle.
import ../../share/curriculum { Curriculum, SkillId }

pub const node_width = 190

// A node has to hold a name on two lines and a line of small type, which take 55 in diagram.css.
// The overview has less padding than a pupil's report, since it also has names to fit in.
pub const overview_node_height = 60
pub const report_node_height = 64

// A row of pupils' names is 20 tall in overview_screen.css, and has a gap of 4 above it.
pub const name_row_height = 24

const gap = 18
const level_gap = 28

// `middle` is halfway across it.
pub data Node { key skill: SkillId, middle: Int, top: Int, height: Int }
pub data Point { x: Int, y: Int }

// It runs up from the top of `earlier` to the bottom of `later`.
pub data Line { earlier: SkillId, later: SkillId, points: List<Point> }

pub data Layout { width: Int, height: Int, nodes: List<Node>, lines: List<Line> }

// `heights` has the height of each skill's node.
pub fn lay_out(curriculum: Curriculum, heights: Map<SkillId, Int>) -> Layout {
  level_of = levels_by_skill(curriculum)
  levels = stack_levels(curriculum, level_of, heights)
  nodes = Map.of(
    curriculum.skills,
    skill => (skill.id, levels[level_of[skill.id]].node(skill.id, heights[skill.id])),
  )
  lines = curriculum.skills.flat_map(skill => skill.prerequisites.map(earlier => {
    connect(nodes[earlier], nodes[skill.id], levels[level_of[earlier]..=level_of[skill.id]])
  }))

  width = levels.map(level => level.width).max() else 0
  height = levels.sum(level => level.height + level_gap)
  Layout { width: width + gap, height, nodes: nodes.values(), lines }
}

// `middles` has a place for each of the level's own skills. It also has a narrow lane for each
// lower skill whose lines pass through, so that no line goes behind a node.
data Level { middles: Map<SkillId, Int>, width: Int, height: Int, top: Int = 0 }

fn Level.node(self, skill: SkillId, height: Int) -> Node {
  Node { skill, middle: @middles[skill], top: @top + (@height - height) / 2, height }
}

fn levels_by_skill(curriculum: Curriculum) -> Map<SkillId, Int> {
  var level_of = Map<SkillId, Int>()
  for skill in curriculum.skills {
    level_of[skill.id] = skill.prerequisites.map(id => level_of[id] + 1).max() else 0
  }

  level_of
}

// Returns the levels from the lowest up.
fn stack_levels(
  curriculum: Curriculum,
  level_of: Map<SkillId, Int>,
  heights: Map<SkillId, Int>,
) -> List<Level> {
  var levels = List<Level>()
  for number in 0..=(level_of.values().max() else -1) {
    slots = slots_on(number, curriculum, level_of, below: levels.last()?.middles else Map())
    own_skills = level_of.keys().filter(id => level_of[id] == number)
    levels.push(spread(slots, height: own_skills.map(id => heights[id]).max() else 0))
  }

  var top = level_gap / 2
  for edit level in reverse levels {
    level.top = top
    top += level.height + level_gap
  }

  levels
}

// Room for a node or a lane. `ideal` is the x that's straight above what it's joined to.
data Slot { skill: SkillId, width: Int, ideal: Int }

fn slots_on(
  number: Int,
  curriculum: Curriculum,
  level_of: Map<SkillId, Int>,
  below: Map<SkillId, Int>,
) -> List<Slot> {
  higher = curriculum.skills.filter(skill => level_of[skill.id] > number)
  var slots = List<Slot>()
  for skill in curriculum.skills {
    if level_of[skill.id] == number {
      ideal = skill.prerequisites.sum(id => below[id]) / max(1, skill.prerequisites.size)
      slots.push(Slot { skill: skill.id, width: node_width + gap, ideal })
    } else if level_of[skill.id] < number and higher.any(it => it.prerequisites.has(skill.id)) {
      slots.push(Slot { skill: skill.id, width: gap, ideal: below[skill.id] })
    }
  }

  slots
}

// The slots go in the order of their ideal places, so that few lines cross.
fn spread(slots: [Slot], height: Int) -> Level {
  width = slots.sum(slot => slot.width)
  var middles = Map<SkillId, Int>(), left = -width / 2
  for slot in slots.sorted_by(it => it.ideal) {
    middles[slot.skill] = left + slot.width / 2
    left += slot.width
  }

  Level { middles, width, height }
}

// A line is upright within each of the `levels` that it spans, and only bends between them.
fn connect(earlier: Node, later: Node, levels: [Level]) -> Line {
  var points = List<Point>()
  for position, level in levels {
    (is_first, is_last) = (position == 0, position == levels.size - 1)
    x = if is_last { later.middle } else { level.middles[earlier.skill] }
    points.push(Point { x, y: if is_first { earlier.top } else { level.top + level.height } })
    points.push(Point { x, y: if is_last { later.top + later.height } else { level.top } })
  }

  Line { earlier: earlier.skill, later: later.skill, points }
}
