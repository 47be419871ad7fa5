import icons { Icon }
import ../../share/assignment { Status }
import ../../share/record { Standing }

pub table tone(standing: Standing) -> Literal {
  :stuck                  => "danger"
  :struggling             => "warning"
  :mended or :mastered    => "success"
  :practicing or :untried => "neutral"
}

pub view StandingBadge(standing: Standing) {
  <span class="badge {tone(standing)}">
    if standing is :mastered { <Icon name={icons.award}/> }
    {standing.label}
  </span>
}

table status_tone(status: Status) -> Literal {
  :overdue                 => "danger"
  :done_late               => "warning"
  :done                    => "success"
  :not_started or :started => "neutral"
}

pub view StatusBadge(status: Status) {
  <span class="badge {status_tone(status)}">{status.label}</span>
}
