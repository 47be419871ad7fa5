// One pupil's work, as both she and her teacher see it.
import fields
import extra/data_table
import widgets/relative_time { RelativeTime }
import ../../share/curriculum { Skill }
import ../../share/record { Record }
import ../../share/slip { Slip }
import ../../src/reports { Work }
import ./diagram { Diagram }
import ./diagram_layout { report_node_height }
import ./standing_badge { tone }

pub view WorkReport(work: Work) {
  live heights = Map.of(work.curriculum.skills, skill => (skill.id, report_node_height))

  <div class="with-aside">
    if not work.curriculum.skills.is_empty() {
      <Diagram curriculum={work.curriculum} heights={@heights} trails={[work.journey.trail]}>
        view node(skill) {
          <RecordNode skill={skill} record={work.journey.record(skill.id)}/>
        }
      </Diagram>
    }
    <Facts work={work}/>
  </div>
  <h2>"Latest answers"</h2>
  <AnswerTable work={work}/>
}

view RecordNode(skill: Skill, record: Record) {
  <div class="node" role="group" aria-label={skill.name} data-tone={tone(record.standing)}>
    <strong>{skill.name}</strong>
    <small>
      {record.standing.label}
      if record.answered > 0 { " · {record.right} of {record.answered} right" }
    </small>
  </div>
}

view Facts(work: Work) {
  live roots = work.curriculum.names_of(work.journey.roots_of_trouble(work.curriculum))
  live trail = work.curriculum.names_of(work.journey.trail)
  live slips = commonest_slips(work)

  <dl class="card facts">
    <dt>"Trouble begins at"</dt>
    <dd>
      if @roots.is_empty() { "No trouble right now" } else { {@roots.join(", ")} }
    </dd>
    <dt>
      if work.journey.is_on_detour() { "On a detour" } else { "Practicing" }
    </dt>
    <dd>
      if @trail.is_empty() { "Nothing yet" } else { {@trail.join(" → ")} }
    </dd>
    if not @slips.is_empty() { <dt>"Likely mistakes in the latest answers"</dt> }
    for (slip, count) in @slips key slip { <dd>"{slip.label()} ({count})"</dd> }
  </dl>
}

fn commonest_slips(work: Work) -> List<(Slip, Int)> {
  var counts = Map<Slip, Int>()
  for attempt in work.attempts {
    if attempt.slip is some(slip) { counts.get_or_insert(slip, 0) += 1 }
  }

  counts.map((slip, count) => (slip, count)).sorted_by(((_, count)) => -count)
}

data Row {
  position: Int,
  at: Moment,
  skill: Text,
  problem: Text,
  typed: Text,
  is_right: Bool,
  notes: Text,
}

Row is fields.Fields

fn rows_of(work: Work) -> List<Row> {
  var rows = List<Row>()
  for position, attempt in work.attempts {
    var notes = List<Text>()
    if not attempt.is_right { notes.push("It's {attempt.problem.answer().written()}.") }
    if attempt.slip is some(slip) { notes.push("{slip.label()}.") }
    match attempt.turn {
      :carry_on => {}
      :detour(_) => notes.push("Detour to {attempt.next_skill}.")
      :back(_) => notes.push("Back to {attempt.next_skill}.")
      :no_earlier_skill => notes.push("No earlier skill to go to.")
      :mended => notes.push("Mended.")
      :mastered => notes.push("Mastered.")
    }

    rows.push(Row {
      position,
      at: attempt.at,
      skill: attempt.skill,
      problem: attempt.problem.written(),
      typed: attempt.typed,
      is_right: attempt.is_right,
      notes: notes.join(" "),
    })
  }

  rows
}

view AnswerTable(work: Work) {
  live columns = [
    data_table.column("problem", "Problem", sortable: false, cell_class: "wraps"),
    data_table.column("typed", "Answer", sortable: false, width: 130),
    data_table.column("notes", "Notes", sortable: false, cell_class: "wraps"),
    data_table.column("skill", "Skill", filter: true, width: 210),
    data_table.column("at", "When", width: 150, searchable: false),
  ]
  live table = data_table.table(rows_of(work), row => "{row.position}", @columns)

  <data_table.DataTable
    table={@table}
    label="Latest answers"
    empty="No problems have been answered yet."
  >
    view cell(row, field) {
      match field {
        "at" => <RelativeTime at={row.at} is_past={true}/>
        "typed" if row.is_right => <span class="badge success">"✓ {row.typed}"</span>
        "typed" => <span class="badge danger">"✗ {row.typed}"</span>
        else => "{@table.cell_text(row, field)}"
      }
    }
  </data_table.DataTable>
}
