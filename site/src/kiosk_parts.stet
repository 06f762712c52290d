// Small facts about a kiosk that several screens draw.
import widgets/relative_time { RelativeTime }
import ../../src/coverage { Progress }

table tone(progress: Progress) -> Literal {
  :waiting    => "muted"
  :second_try => "warning"
  :follow_up  => "hue-1"
  :resting    => "hue-4"
  :assigned   => "primary"
  :taken_out  => "muted"
}

pub view ProgressBadge(progress: Progress) {
  <span class="badge {tone(progress)}">{progress.label}</span>
}

pub view LastChecked(at: Moment?) {
  if at is some(checked) { <RelativeTime at={checked} is_past={true}/> } else { "Never" }
}
