// Where a teacher sets up a class's skills.
import calls { Seen }
import fields
import icons { Icon }
import extra/data_table
import widgets/dialog
import ../../share/curriculum { Curriculum, Skill, SkillId }
import ../../src/skills
import ./class_layout { ClassLayout }
import ./skill_editor { EditSkillDialog, NewSkillDialog }

view SkillsScreen(class_id: Text) at "/classes/{class_id}/skills" in ClassLayout {
  live list = await Server.skills.list(class_id)
  var is_adding = false
  var edited_id: SkillId? = none

  if @list.curriculum.skills.is_empty() {
    <div class="empty">
      <h2>"This class has no skills yet"</h2>
      <p>
        "Start with ten that lead from adding up to fractions, and change them as you like. Or build your own."
      </p>
      <div class="row">
        <button class="primary" on.click={await Server.skills.add_ready_made(class_id)}>
          "Use the ready-made set"
        </button>
        <button on.click={@is_adding = true}>"New skill"</button>
      </div>
    </div>
  } else {
    <div class="row">
      <p class="muted">"Star a skill to make it the one that pupils are asked to practice."</p>
      <button class="primary end" on.click={@is_adding = true}>
        <Icon name={icons.plus}/>"New skill"
      </button>
    </div>
    <SkillTable class_id={class_id} list={@list} on.pick={@edited_id = value}/>
  }
  if @is_adding {
    <NewSkillDialog
      class_id={class_id}
      curriculum={@list.curriculum}
      on.close={@is_adding = false}
    />
  }
  if @edited_id is some(id) and @list.curriculum.get(id) is some(skill) {
    <EditSkillDialog
      class_id={class_id}
      curriculum={@list.curriculum}
      skill={skill}
      on.close={@edited_id = none}
    />
  }
}

data Row { id: SkillId, name: Text, kind: Text, range: Text, prerequisites: Text }
Row is fields.Fields

fn rows_of(curriculum: Curriculum) -> List<Row> {
  curriculum.skills.map(skill => Row {
    id: skill.id,
    name: skill.name,
    kind: skill.recipe.kind.label,
    range: skill.recipe.range_text(),
    prerequisites: curriculum.names_of(skill.prerequisites).join(", "),
  })
}

view SkillTable(class_id: Text, list: skills.SkillList, on.pick: SkillId) {
  live columns = [
    data_table.column("name", "Skill"),
    data_table.column("range", "Range", sortable: false),
    data_table.column("prerequisites", "Comes after", sortable: false, cell_class: "wraps"),
    data_table.actions_column("Actions", 150),
  ]
  live table =
    data_table.table(rows_of(list.curriculum), row => "{row.id}", @columns, is_paged: false)

  <data_table.Table table={@table} label="Skills">
    view cell(row, field) {
      match field {
        "name" => {
          <strong>{row.name}</strong>
          if row.kind != row.name { <small class="muted">" ({row.kind})"</small> }
        }
        "range" | "prerequisites" => "{@table.cell_text(row, field)}"
        else => if list.curriculum.get(row.id) is some(skill) {
          <SkillButtons
            class_id={class_id}
            skill={skill}
            is_focus={list.focus == row.id}
            on.pick={on.pick(row.id)}
          />
        }
      }
    }
  </data_table.Table>
}

view SkillButtons(class_id: Text, skill: Skill, is_focus: Bool, on.pick) {
  // They confirm the skill as it's saved when Delete is pressed, which the table may not show yet.
  fn remove() {
    list = await Server.skills.list(class_id)
    saved = list.curriculum.get(skill.id) else return
    warned_of = list.assigned.count(id => id == saved.id)
    var detail: Text =
      "Pupils lose their progress in it. The skills that come after it take over its prerequisites."
    if warned_of > 0 {
      detail.add(" Its {warned_of.with_noun("assignment", "assignments")} will be deleted too.")
    }

    if await dialog.confirm(
      "Delete {saved.name}?",
      detail,
      accept: "Delete",
      is_destructive: true,
    ) {
      // allow(unchecked-edit): No refresh changes `saved`, and earlier changes mustn't stop them.
      await Server.skills.remove(class_id, Seen.of(saved), warned_of: warned_of)
    }
  }

  <div class="skill-buttons">
    <button
      class="ghost icon star"
      aria-label="Ask the class to practice {skill.name}"
      data-tip="Ask the class to practice this"
      aria-pressed={is_focus}
      on.click={await Server.skills.set_focus(class_id, if is_focus { none } else { skill.id })}
    >
      <Icon name={icons.star}/>
    </button>
    <button class="ghost icon" aria-label="Edit {skill.name}" data-tip="Edit" on.click={on.pick()}>
      <Icon name={icons.pencil}/>
    </button>
    <button
      class="ghost icon"
      aria-label="Delete {skill.name}"
      data-tip="Delete"
      on.click={await remove()}
    >
      <Icon name={icons.trash_2}/>
    </button>
  </div>
}
