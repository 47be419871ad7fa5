import icons { Icon }
import ../../share/record { Standing }

pub table tone(standing: Standing) -> Literal {
  :stuck                  => "danger"
  :struggling             => "warning"
  :mended or :mastered    => "success"
  :practicing or :untried => "neutral"
}

pub view StandingBadge(standing: Standing) {
  <span class="badge {tone(standing)}">
    if standing is :mastered { <Icon name={icons.award}/> }
    {standing.label}
  </span>
}
