// A table of a class's assignments, with how many pupils have done each.
import fields
import icons { Icon }
import locale
import extra/data_table
import ../../share/curriculum { Curriculum }
import ../../src/assignments { AssignmentHeading }
import ../../src/reports
import ./assignment_editor { NewAssignmentDialog }
import ./class_layout { ClassLayout }

view AssignmentsScreen(class_id: Text) at "/classes/{class_id}/assignments" in ClassLayout {
  live overview = await Server.reports.overview(class_id)
  live headings = await Server.assignments.list(class_id)
  live current = @headings.filter(it => not it.assignment.is_away)
  live away = @headings.filter(it => it.assignment.is_away)
  var is_adding = false

  if @overview.curriculum.skills.is_empty() {
    <div class="empty">
      <p>"You can set assignments once this class has some skills."</p>
      <a class="button primary" href="/classes/{class_id}/skills">"Set up skills"</a>
    </div>
  } else {
    <div class="row">
      <p class="muted">"Ask some pupils for a number of right answers in one skill."</p>
      <button class="primary end" on.click={@is_adding = true}>
        <Icon name={icons.plus}/>"New assignment"
      </button>
    </div>
    if @current.is_empty() and not @away.is_empty() {
      <p class="empty">"Every assignment has been put away."</p>
    } else {
      <AssignmentTable
        class_id={class_id}
        label="Assignments"
        rows={rows_of(@current, @overview.curriculum)}
      />
    }
    if not @away.is_empty() {
      <details class="put-away">
        <summary>"Put away ({@away.size})"</summary>
        <AssignmentTable
          class_id={class_id}
          label="Assignments that are put away"
          rows={rows_of(@away, @overview.curriculum)}
        />
      </details>
    }
  }
  if @is_adding {
    <NewAssignmentDialog class_id={class_id} overview={@overview} on.close={@is_adding = false}/>
  }
}

data Row { id: Text, skill: Text, target: Text, due: Moment, done: Text }
Row is fields.Fields

fn rows_of(headings: [AssignmentHeading], curriculum: Curriculum) -> List<Row> {
  headings.map(heading => Row {
    id: heading.id,
    skill: curriculum.name_of(heading.assignment.skill),
    target: target_text(heading),
    due: heading.assignment.due,
    done: done_text(heading),
  })
}

pub fn target_text(heading: AssignmentHeading) -> Text {
  heading.assignment.target.with_noun("right answer", "right answers")
}

pub fn done_text(heading: AssignmentHeading) -> Text {
  "{heading.done_count} of {heading.pupil_count} done"
}

view AssignmentTable(class_id: Text, label: Str, rows: List<Row>) {
  live columns = [
    data_table.column("skill", "Skill", cell_class: "wraps"),
    data_table.column("target", "Target", sortable: false),
    data_table.column("due", "Due"),
    data_table.column("done", "Pupils", sortable: false),
  ]
  live table = data_table.table(rows, row => row.id, @columns, is_paged: false)

  <data_table.Table table={@table} label={label} empty="There are no assignments yet.">
    view cell(row, field) {
      match field {
        "skill" => <a
          class="row-link assignment-link"
          href="/classes/{class_id}/assignments/{row.id}"
        >
          {row.skill}
        </a>
        "due" => "{locale.date_time(row.due)}"
        else => "{@table.cell_text(row, field)}"
      }
    }
  </data_table.Table>
}
