// The diagram that shows a teacher where each pupil's trouble begins.
import avatar { Avatar }
import ../../share/curriculum { Curriculum, Skill, SkillId }
import ../../share/journey { has_detour }
import ../../src/reports { Overview, Summary }
import ./class_layout { ClassLayout }
import ./diagram { Diagram }
import ./diagram_layout { name_row_height, overview_node_height }

view OverviewScreen(class_id: Text) at "/classes/{class_id}/overview" in ClassLayout {
  live overview = await Server.reports.overview(class_id)
  live heights = Map.of(@overview.curriculum.skills, skill => {
    (skill.id, node_height(rooted_at(@overview.pupils, skill.id).size))
  })

  if @overview.curriculum.skills.is_empty() {
    <div class="empty">
      <p>"The diagram will appear once this class has some skills."</p>
      <a class="button primary" href="/classes/{class_id}/skills">"Set up skills"</a>
    </div>
  } else {
    <div class="with-aside">
      <figure>
        <Diagram
          curriculum={@overview.curriculum}
          heights={@heights}
          trails={@overview.pupils.map(pupil => pupil.trail)}
        >
          view node(skill) { <SkillNode skill={skill} overview={@overview}/> }
        </Diagram>
        <figcaption>
          "Each skill rests on those below it. Pupils' names are where their trouble begins, in red if they need your help. A thick line is a detour that someone is on now."
        </figcaption>
      </figure>
      <TroubleList class_id={class_id} overview={@overview}/>
    </div>
  }
}

fn rooted_at(pupils: [Summary], skill: SkillId) -> List<Summary> {
  pupils.filter(pupil => pupil.roots.has(skill))
}

// The names go two to a row.
fn node_height(name_count: Int) -> Int {
  overview_node_height + name_row_height * name_count.ceil_div(2)
}

view SkillNode(skill: Skill, overview: Overview) {
  live troubled = rooted_at(overview.pupils, skill.id)
  live mastered = overview.pupils.count(pupil => pupil.mastered.has(skill.id))
  live is_done = @mastered > 0 and @mastered == overview.pupils.size

  <div
    class="node"
    role="group"
    aria-label={skill.name}
    data-tone={
      if not @troubled.is_empty() { "warning" } else if @is_done { "success" } else { "neutral" }
    }
  >
    <strong>
      if overview.focus == skill.id {
        <span class="focus" role="img" aria-label="Starred">"★ "</span>
      }
      {skill.name}
    </strong>
    <small>"Mastered by {@mastered} of {overview.pupils.size}"</small>
    if not @troubled.is_empty() {
      <div class="names">
        for pupil in @troubled {
          <span class.stuck={pupil.needs_help} data-tip={pupil.name}>{short_name(pupil.name)}</span>
        }
      </div>
    }
  </div>
}

fn short_name(name: Str) -> Text {
  (first, some(rest)) = name.trim().cut(' ') else return name
  for initial in rest.trim().chars { return "{first} {initial}." }
  first
}

view TroubleList(class_id: Text, overview: Overview) {
  live troubled = overview.pupils
    .filter(pupil => not pupil.roots.is_empty())
    .sorted_by(pupil => not pupil.needs_help)

  <aside class="stack">
    <h2>"Where trouble begins"</h2>
    if overview.pupils.is_empty() {
      <p class="empty">
        "Nobody has joined yet. Give your pupils this site's address and the code above."
      </p>
    } else if @troubled.is_empty() {
      <p class="empty">"Nobody is having trouble right now."</p>
    }
    <ul class="list">
      for pupil in @troubled {
        <li>
          <Avatar name={pupil.name}/>
          <div>
            <a href="/classes/{class_id}/pupils/{pupil.id}">{pupil.name}</a>
            <small>{overview.curriculum.names_of(pupil.roots).join(", ")}</small>
          </div>
          if pupil.needs_help {
            <span class="badge danger">"Needs help"</span>
          } else if has_detour(pupil.trail) {
            <span class="badge warning">"On a detour"</span>
          }
        </li>
      }
    </ul>
  </aside>
}
