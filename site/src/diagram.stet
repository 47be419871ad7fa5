// Draws a class's skills, with a line from each up to those that rest on it.
import browser
import icons { Icon }
import extra/zoomable { Zoom, Zoomable }
import ../../share/curriculum { Curriculum, Skill, SkillId }
import ./diagram_layout { Layout, Line, node_width }

// The lines that `trails` follow stand out. `node` draws a skill.
pub view Diagram(
  curriculum: Curriculum,
  heights: Map<SkillId, Int>,
  trails: [List<SkillId>],
  node: view(Skill),
) {
  live layout = diagram_layout.lay_out(curriculum, heights)
  var zoom = Zoom.new()
  var is_too_wide = false

  // The zoom buttons fit beside a lone skill on the lowest level.
  live has_free_corner =
    not @is_too_wide and curriculum.skills.count(skill => skill.prerequisites.is_empty()) == 1

  // Every level is centered, so it opens on its middle.
  fn watch(scroller: HTMLElement) {
    scroller.scroll_left = F64(scroller.scroll_width - scroller.client_width) / 2.0
    observer = ResizeObserver(_ => @is_too_wide = scroller.scroll_width > scroller.client_width)
    observer.observe(scroller)
    if scroller.first_element_child is some(drawing) { observer.observe(drawing) }
  }

  <div>
    if @is_too_wide {
      <p class="more">
        <Icon name={icons.move_horizontal}/>"Scroll sideways to see all the skills."
      </p>
    }
    <Zoomable label="Diagram of skills" class="frame" zoom={edit @zoom}>
      <div class="paper" class.free-corner={@has_free_corner}>
        <div
          class="scroller"
          class.zoomed={@zoom.scale > 1.0}
          role="group"
          aria-label="All the skills"
          tabindex={if @is_too_wide { "0" }}
          on.mount={watch(element)}
        >
          <Drawing curriculum={curriculum} layout={@layout} trails={trails} node={node}/>
        </div>
      </div>
    </Zoomable>
  </div>
}

view Drawing(curriculum: Curriculum, layout: Layout, trails: [List<SkillId>], node: view(Skill)) {
  <div class="diagram" style.--across={in_ems(layout.width)} style.--down={in_ems(layout.height)}>
    <svg viewBox="{-layout.width / 2} 0 {layout.width} {layout.height}" aria-hidden="true">
      for line in layout.lines key (line.earlier, line.later) {
        <path d={curve(line)} class.detour={trails.any(trail => follows(trail, line))}>
          <title>
            "{curriculum.name_of(line.earlier)} comes before {curriculum.name_of(line.later)}"
          </title>
        </path>
      }
    </svg>
    for place in layout.nodes {
      skill = curriculum.get(place.skill) else continue
      <div
        class="place"
        style.left="{in_ems(place.middle + (layout.width - node_width) / 2)}em"
        style.top="{in_ems(place.top)}em"
        style.width="{in_ems(node_width)}em"
        style.height="{in_ems(place.height)}em"
      >
        node(skill)
      </div>
    }
  </div>
}

fn in_ems(pixels: Int) -> F64 { F64(pixels) / 16.0 }

fn follows(trail: [SkillId], line: Line) -> Bool {
  trail.find(line.later) is some(depth) and trail.get(depth + 1) == line.earlier
}

fn curve(line: Line) -> Text {
  var path: Text = "M{line.points[0].x} {line.points[0].y}"
  for i in 1..line.points.size {
    (start, end) = (line.points[i - 1], line.points[i])
    halfway = (start.y + end.y) / 2
    path.add(" C{start.x} {halfway} {end.x} {halfway} {end.x} {end.y}")
  }

  path
}
