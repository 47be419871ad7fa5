// One assignment, with how each of its pupils is doing.
import calls
import fields
import icons { Icon }
import locale
import router
import extra/data_table
import widgets/dialog
import widgets/menus { Menu, MenuItem }
import ../../share/assignment { Status }
import ../../share/curriculum { Curriculum }
import ../../share/journey { has_detour }
import ../../src/assignments { AssignmentHeading, Report, Terms }
import ../../src/reports
import ./assignment_editor { AddPupilsDialog, DueDialog }
import ./assignments_screen { done_text, target_text }
import ./class_layout { ClassLayout }
import ./standing_badge { StatusBadge }

view AssignmentScreen(
  class_id: Text,
  id: Text,
) at "/classes/{class_id}/assignments/{id}" in ClassLayout {
  live overview = await Server.reports.overview(class_id)
  live report = await Server.assignments.report(class_id, id)
  live heading = @report.heading
  var is_changing_due = false
  var is_adding = false

  <div class="row">
    <a
      class="button ghost icon"
      href="/classes/{class_id}/assignments"
      aria-label="All assignments"
      data-tip="All assignments"
    >
      <Icon name={icons.arrow_left}/>
    </a>
    <hgroup>
      <h2>{@overview.curriculum.name_of(@heading.assignment.skill)}</h2>
      <p>
        "{target_text(@heading)} · Due {locale.date_time(@heading.assignment.due)} · {done_text(@heading)}"
      </p>
    </hgroup>
    <div class="row end">
      <button on.click={@is_changing_due = true}>"Change the due time"</button>
      <button on.click={@is_adding = true}>"Add pupils"</button>
      if not @heading.assignment.is_away {
        <button on.click={await Server.assignments.set_away(class_id, id, true)}>"Put away"</button>
      }
      <MoreMenu class_id={class_id} heading={@heading}/>
    </div>
  </div>

  // "Bring back" has its own place, so that a second press of "Put away" can't undo the first.
  if @heading.assignment.is_away {
    <div class="alert row" role="status">
      <span>"This assignment is put away, so its pupils don't see it."</span>
      <button class="end" on.click={await Server.assignments.set_away(class_id, id, false)}>
        "Bring back"
      </button>
    </div>
  }
  <EntryTable class_id={class_id} id={id} rows={rows_of(@report, @overview.curriculum)}/>
  if @is_changing_due {
    <DueDialog class_id={class_id} heading={@heading} on.close={@is_changing_due = false}/>
  }
  if @is_adding {
    <AddPupilsDialog
      class_id={class_id}
      heading={@heading}
      pupils={@overview.pupils}
      assigned_ids={@report.entries.map(entry => entry.pupil.id)}
      on.close={@is_adding = false}
    />
  }
}

view MoreMenu(class_id: Text, heading: AssignmentHeading) {
  live decision = calls.deciding_on(Terms {
    id: heading.id,
    due: heading.assignment.due,
    pupil_count: heading.pupil_count,
  })

  fn delete() {
    detail = "Its counts will be lost. Pupils keep their practice."
    if await dialog.confirm(
      "Delete this assignment?",
      detail,
      accept: "Delete",
      is_destructive: true,
    ) {
      await Server.assignments.delete(class_id, @decision.seen)
      router.replace("/classes/{class_id}/assignments")
    }
  }

  <Menu aria-label="More" class="icon">
    view label() { <Icon name={icons.ellipsis}/> }
    <MenuItem on.click={await delete()}>"Delete the assignment"</MenuItem>
  </Menu>
}

data Row {
  id: Text,
  name: Text,
  status: Status,
  right: Int,
  answered: Int,
  finished_at: Moment?,
  trouble: Text,
  is_on_detour: Bool,
}

Row is fields.Fields

fn rows_of(report: Report, curriculum: Curriculum) -> List<Row> {
  report.entries.map(entry => Row {
    id: entry.pupil.id,
    name: entry.pupil.name,
    status: entry.status,
    right: entry.tally.right,
    answered: entry.tally.answered,
    finished_at: entry.tally.finished_at,
    trouble: curriculum.names_of(entry.pupil.roots).join(", "),
    is_on_detour: has_detour(entry.pupil.trail),
  })
}

view EntryTable(class_id: Text, id: Text, rows: List<Row>) {
  live columns = [
    data_table.column("name", "Pupil", cell_class: "wraps"),
    data_table.column("status", "Status", width: 130),
    data_table.column("right", "Right", width: 85, numeric: true),
    data_table.column("answered", "Answers", width: 110, numeric: true),
    data_table.column("finished_at", "Finished", cell_class: "wraps"),
    data_table.column("trouble", "Trouble begins at", cell_class: "wraps"),
    data_table.actions_column("Actions"),
  ]
  live table = data_table.table(rows, row => row.id, @columns, is_paged: false)

  fn take_off(row: Row) {
    detail =
      "Their counts for this assignment will be lost. If they're added back, they start from 0."
    if await dialog.confirm(
      "Take {row.name} off?",
      detail,
      accept: "Take off",
      is_destructive: true,
    ) {
      await Server.assignments.take_off(class_id, id, row.id)
    }
  }

  <data_table.Table table={@table} label="Pupils" empty="Nobody has this assignment.">
    view cell(row, field) {
      match field {
        "name" => <a href="/classes/{class_id}/pupils/{row.id}">{row.name}</a>
        "status" => <StatusBadge status={row.status}/>
        "right" | "answered" => "{@table.cell_text(row, field)}"
        "finished_at" => if row.finished_at is some(at) { "{locale.date_time(at)}" }
        "trouble" => <div class="row">
          <span>{row.trouble}</span>
          if row.is_on_detour { <span class="badge warning">"On a detour"</span> }
        </div>
        else => <button
          class="ghost icon"
          aria-label="Take {row.name} off"
          data-tip="Take off"
          on.click={await take_off(row)}
        >
          <Icon name={icons.user_minus}/>
        </button>
      }
    }
  </data_table.Table>
}
