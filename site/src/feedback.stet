// What a pupil is told once her answer has been marked.
import icons { Icon }
import ../../share/working
import ../../src/practice { Marked }

pub view Feedback(marked: Marked, is_on_detour: Bool, on.next) {
  live attempt = marked.attempt
  live answer = @attempt.problem.answer().written()
  live finished_count = marked.credit.finished_count

  <div class="stack" id="feedback">
    if marked.is_repeat {
      <p class="alert">
        "You've answered this one already, so your first answer is the one that counts."
      </p>
    }
    if @attempt.is_right {
      <div class="verdict right">
        <h2><Icon name={icons.circle_check}/>"Yes, it's {@attempt.typed}!"</h2>
        if @attempt.typed != @answer { <p>"That can also be written as {@answer}."</p> }
      </div>
    } else {
      <div class="verdict">
        <h2>"Not quite. You wrote {@attempt.typed}, and it's {@answer}."</h2>
        if @attempt.slip is some(slip) { <p>{slip.advice()}</p> }
        <ul>
          for i, step in working.steps(@attempt.problem) key i { <li>{step}</li> }
        </ul>
      </div>
    }
    if @finished_count > 0 {
      <p class="news">
        <Icon name={icons.clipboard_check}/>
        if @finished_count == 1 {
          "You've finished an assignment!"
        } else {
          "You've finished {@finished_count} assignments!"
        }
      </p>
    }
    if news(marked) is some(text) { <p class="news"><Icon name={icons.signpost}/>{text}</p> }
  </div>
  <button class="primary large" aria-describedby="feedback" autofocus on.click={on.next()}>
    "Next problem"
  </button>
  if (@attempt.turn is :mastered | :no_earlier_skill or @finished_count > 0) and not is_on_detour {
    <a class="button large" href="/">"Choose another skill"</a>
  }
}

fn news(marked: Marked) -> Text? {
  (skill, next_skill) = (marked.attempt.skill, marked.attempt.next_skill)
  match marked.attempt.turn {
    :carry_on => none
    :detour(_) => "Let's take a detour. A little practice at {next_skill} should help, and then you'll come back to {skill}."
    :back(_) => "Detour finished! Now it's back up to {next_skill}, where you left off."
    :no_earlier_skill => "This is a tough one. Your teacher can see that you could use a hand."
    :mended => "You're getting the hang of {skill}!"
    :mastered => "You've mastered {skill}!"
  }
}
