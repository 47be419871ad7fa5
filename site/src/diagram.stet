// Draws a class's skills, with a line from each up to those that rest on it.
import extra/zoomable { Zoomable }
import ../../share/curriculum { Curriculum, Skill, SkillId }
import ./diagram_layout { Line, node_width }

// The diagram is scaled to fill its frame, so without this a narrow one would be huge.
const min_width = 720

// The lines that `trails` follow stand out. `node` draws a skill.
pub view Diagram(
  curriculum: Curriculum,
  heights: Map<SkillId, Int>,
  trails: [List<SkillId>],
  node: view(Skill),
) {
  live layout = diagram_layout.lay_out(curriculum, heights)
  live width = max(min_width, @layout.width)

  <Zoomable label="Diagram of skills" class="frame">
    <div class="paper">
      <div class="diagram" style.--across={in_ems(@width)} style.--down={in_ems(@layout.height)}>
        <svg viewBox="{-@width / 2} 0 {@width} {@layout.height}" aria-hidden="true">
          for line in @layout.lines key (line.earlier, line.later) {
            <path d={curve(line)} class.detour={trails.any(trail => follows(trail, line))}>
              <title>
                "{curriculum.name_of(line.earlier)} comes before {curriculum.name_of(line.later)}"
              </title>
            </path>
          }
        </svg>
        for place in @layout.nodes {
          skill = curriculum.get(place.skill) else continue
          <div
            class="place"
            style.left="{in_ems(place.middle + (@width - node_width) / 2)}em"
            style.top="{in_ems(place.top)}em"
            style.width="{in_ems(node_width)}em"
            style.height="{in_ems(place.height)}em"
          >
            node(skill)
          </div>
        }
      </div>
    </div>
  </Zoomable>
}

fn in_ems(pixels: Int) -> F64 { F64(pixels) / 16.0 }

fn follows(trail: [SkillId], line: Line) -> Bool {
  trail.find(line.later) is some(depth) and trail.get(depth + 1) == line.earlier
}

fn curve(line: Line) -> Text {
  var path: Text = "M{line.points[0].x} {line.points[0].y}"
  for i in 1..line.points.size {
    (start, end) = (line.points[i - 1], line.points[i])
    halfway = (start.y + end.y) / 2
    path.add(" C{start.x} {halfway} {end.x} {halfway} {end.x} {end.y}")
  }

  path
}
