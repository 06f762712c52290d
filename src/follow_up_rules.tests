// These tests break each rule about follow-ups on purpose, and try the fair change beside it.
import ./problem_rules { broken_by_edit, fee_problem }
import ./rows/problem { FollowUp, Problem, Resolution }

// The tests' changes are all made at this time.
const today = Moment.epoch()

const confirmed = fee_problem(:confirmed("chebet"))

fn fixed(follow_up: FollowUp?) -> Problem {
  resolution = Resolution { coordinator_id: "wanjiru", remedy: "Retrained", follow_up }
  Problem { ..confirmed, resolution }
}

fn due_in(time: Duration) -> FollowUp { FollowUp { resolved_at: today, due: today + time } }

test "resolving a problem starts a follow-up, which is due within 30 days" {
  rule = "resolving a problem starts a follow-up, which is due within 30 days"
  expect broken_by_edit("wanjiru", confirmed, fixed(due_in(each(0h, 720h)))) is none
  expect broken_by_edit("wanjiru", confirmed, fixed(none)) == rule
  for unfair in [due_in(-1ms), due_in(721h), FollowUp { ..due_in(0h), resolved_at: today - 1h }] {
    expect broken_by_edit("wanjiru", confirmed, fixed(unfair)) == rule
  }
}

test "nobody moves or drops a follow-up, or gives one to an earlier build's fix" {
  rule = "a problem is never deleted, and never goes back a stage"
  expect broken_by_edit("wanjiru", fixed(due_in(24h)), fixed(due_in(each(0h, 48h)))) == rule
  expect broken_by_edit("wanjiru", fixed(due_in(24h)), fixed(none)) == rule
  expect broken_by_edit("wanjiru", fixed(none), fixed(due_in(24h))) == rule
}
