// A pupil's assignments in one class.
import locale
import ../../share/curriculum { Curriculum }
import ../../src/home { Course }
import ../../src/homework { Homework }
import ./standing_badge { StatusBadge }

pub view HomeworkList(course: Course) {
  live unfinished = course.homework.filter(it => not it.status.is_finished)
  live finished = course.homework.filter(it => it.status.is_finished)

  if not course.homework.is_empty() { <h3>"Assignments"</h3> }
  if not @unfinished.is_empty() {
    <Rows homework={@unfinished} curriculum={course.curriculum}/>
  }
  if not @finished.is_empty() {
    <details>
      <summary>"Finished ({@finished.size})"</summary>
      <Rows homework={@finished} curriculum={course.curriculum}/>
    </details>
  }
}

view Rows(homework: [Homework], curriculum: Curriculum) {
  <ul class="list homework">
    for position, row in homework key position {
      <li>
        <div>
          <strong>{curriculum.name_of(row.assignment.skill)}</strong>
          <small>"Due {locale.date_time(row.assignment.due)}"</small>
        </div>
        <span class="number">"{row.tally.right} of {row.assignment.target}"</span>
        <StatusBadge status={row.status}/>
      </li>
    }
  </ul>
}
