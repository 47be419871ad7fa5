// What a visitor sees.
import icons { Icon }
import ../../share/fraction { Fraction, whole }
import ../../share/problem { Problem }
import ./problem_view { ProblemView }
import ./sign_in { SignInForm }

const stairs: List<Problem> = [
  :calculate(Fraction { top: 3, bottom: 4 }, :plus, Fraction { top: 1, bottom: 6 }),
  :least_common_multiple(4, 6),
  :calculate(whole(4), :times, whole(3)),
]

pub view Welcome() {
  <main class="welcome">
    <div class="stack">
      <h1>"Practice Down to Basics"</h1>
      <p class="muted">
        "Stuck on something? Step down to the skill beneath it, mend that, and climb back up."
      </p>
      <div class="stairs wide-only" aria-hidden="true">
        for depth, problem in stairs key depth {
          <div class="stair">
            if depth > 0 { <Icon name={icons.corner_down_right}/> }
            <div><ProblemView problem={problem}/></div>
          </div>
        }
      </div>
    </div>
    <SignInForm/>
  </main>
}
