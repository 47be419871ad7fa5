// Where a pupil answers problems, one at a time.
import icons { Icon }
import locale
import ../../share/journey { has_detour }
import ../../src/homework { Homework }
import ../../src/practice { Desk, Marked, TypedAnswer }
import ./answer_form { AnswerForm, AnswerMessages }
import ./feedback { Feedback }
import ./layout { Shell }
import ./problem_view { ProblemView }

view PracticeScreen(class_id: Text) at "/practice/{class_id}" in Shell {
  live latest = await Server.practice.desk(class_id)

  // The server moves on as soon as it has marked an answer. This keeps the desk as it was, until
  // she has read her mark.
  var reviewing: (Desk, Marked)? = none

  fn submit(desk: Desk, typed: TypedAnswer) {
    marked = await Server.practice.answer(class_id, desk.question, typed)
    @reviewing = (desk, marked)
  }

  <title>"Practice"</title>
  <div class="stack practice">
    <a class="back" href="/"><Icon name={icons.chevron_left}/>"All skills"</a>
    if @reviewing is some((desk, marked)) {
      <TrailAndRun
        desk={desk}
        successes={if marked.attempt.is_right { desk.record.successes + 1 } else { 0 }}
      />
      if marked.credit.first is some(homework) { <Goal homework={homework}/> }
      <div class="sheet"><ProblemView problem={desk.question.problem}/></div>
      <Feedback marked={marked} is_on_detour={has_detour(desk.trail)} on.next={@reviewing = none}/>
    } else if @latest is some(desk) {
      <TrailAndRun desk={desk} successes={desk.record.successes}/>
      if desk.homework is some(homework) { <Goal homework={homework}/> }
      <div class="sheet" id="question"><ProblemView problem={desk.question.problem}/></div>
      <AnswerMessages/>
      <AnswerForm key={desk.question.number} on.answer={await submit(desk, value)}/>
    } else {
      <p class="empty">"Go back and choose a skill to practice."</p>
    }
  </div>
}

view TrailAndRun(desk: Desk, successes: Int) {
  <div class="trail-and-run">
    <ol class="trail">
      for depth, name in desk.trail key depth {
        <li style.margin-inline-start="{max(0, depth - 1) * 16}px">
          if depth > 0 { <Icon name={icons.corner_down_right}/> }
          if depth == desk.trail.size - 1 { <h1>{name}</h1> } else { {name} }
        </li>
      }
    </ol>
    if has_detour(desk.trail) {
      <Run successes={successes} needed={desk.pace.successes_to_return} goal="to go back up"/>
    } else if desk.record.standing is :mastered {
      <p class="run">"Mastered, and {successes} in a row"</p>
    } else {
      <Run successes={successes} needed={desk.pace.successes_to_master} goal="to master it"/>
    }
  </div>
}

view Run(successes: Int, needed: Int, goal: Str) {
  <p class="run">
    <span class="stars" aria-hidden="true">
      for i in 0..needed {
        <span class.earned={i < successes}><Icon name={icons.star}/></span>
      }
    </span>
    "{min(successes, needed)} of {needed} in a row {goal}"
  </p>
}

view Goal(homework: Homework) {
  live right = homework.tally.right
  live target = homework.assignment.target

  <div class="goal">
    <span>"Assignment: {@right} of {@target}"</span>
    <progress aria-label="Assignment" value={@right} max={@target}></progress>
    <small class="muted">"Due {locale.date_time(homework.assignment.due)}"</small>
  </div>
}
