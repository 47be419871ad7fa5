// A table of everyone in a class.
import fields
import extra/data_table
import widgets/relative_time { RelativeTime }
import ../../src/reports { Overview }
import ./class_layout { ClassLayout }

data Row {
  id: Text,
  name: Text,
  practicing: Text,
  trouble: Text,
  mastered: Int,
  answered: Int,
  right: Int,
  last_answer: Moment?,
}

Row is fields.Fields

fn rows_of(overview: Overview) -> List<Row> {
  overview.pupils.map(pupil => Row {
    id: pupil.id,
    name: pupil.name,
    practicing: overview.curriculum.names_of(pupil.trail).last() else "",
    trouble: overview.curriculum.names_of(pupil.roots).join(", "),
    mastered: pupil.mastered.size,
    answered: pupil.answered,
    right: pupil.right,
    last_answer: pupil.last_answer,
  })
}

view PupilsScreen(class_id: Text) at "/classes/{class_id}/pupils" in ClassLayout {
  live overview = await Server.reports.overview(class_id)
  live columns = [
    data_table.column("name", "Pupil", cell_class: "wraps"),
    data_table.column("practicing", "Practicing", cell_class: "wraps"),
    data_table.column("trouble", "Trouble begins at", cell_class: "wraps"),
    data_table.column("mastered", "Mastered", width: 115, numeric: true),
    data_table.column("answered", "Answers", width: 110, numeric: true),
    data_table.column("right", "Right", width: 85, numeric: true),
    data_table.column("last_answer", "Last answer", width: 150, searchable: false),
  ]
  live table = data_table.table(rows_of(@overview), row => row.id, @columns, is_paged: false)

  <data_table.Table table={@table} label="Pupils" empty="Nobody has joined yet.">
    view cell(row, field) {
      match field {
        "name" => <a class="row-link" href="/classes/{class_id}/pupils/{row.id}">{row.name}</a>
        "last_answer" if row.last_answer is some(at) => <RelativeTime at={at} is_past={true}/>
        else => "{@table.cell_text(row, field)}"
      }
    }
  </data_table.Table>
}
