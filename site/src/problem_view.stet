// A problem as it would be printed in a workbook.
import ../../share/fraction { Fraction }
import ../../share/problem { Problem }

pub view ProblemView(problem: Problem) {
  <span class="problem" role="math" aria-label={problem.written()}>
    match problem {
      :calculate(left, operation, right) => {
        <Number value={left}/>
        <span>{operation.sign}</span>
        <Number value={right}/>
      }
      :least_common_multiple(first, second) => {
        <span class="words">"Least common multiple of"</span>
        <span>"{first} and {second}"</span>
      }
      :greatest_common_factor(first, second) => {
        <span class="words">"Greatest common factor of"</span>
        <span>"{first} and {second}"</span>
      }
      :missing_top(start, bottom) => {
        <Number value={start}/>
        <span>"="</span>
        <span class="fraction"><span><mark>"?"</mark></span><span>"{bottom}"</span></span>
      }
    }
  </span>
}

view Number(value: Fraction) {
  if value.bottom == 1 {
    <span>"{value.top}"</span>
  } else {
    <span class="fraction"><span>"{value.top}"</span><span>"{value.bottom}"</span></span>
  }
}
