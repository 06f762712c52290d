// These tests break each rule about follow-ups on purpose, and try the fair change beside it.
import ./rows/problem { Resolution }
import ./rows/report { Verdict }
import ./rows/visit { Status, Visit }
import ./rule_samples {
  broken_by_edit, broken_from, due_in, fee_problem, fixed, force_problem, force_report, state_with,
  visit_that_is,
}

// Every change here is made at this time, which is also when Brian was given Baraka.
const today = Moment.epoch()

const confirmed = fee_problem(:confirmed("chebet"))

const due = due_in(0h, already_sent: [])

fn FollowUp.tried(self, tester_id: Str, outcome: Outcome) -> FollowUp {
  FollowUp { ..self, tried_by: @tried_by + [tester_id], outcome }
}

test "resolving a problem starts a follow-up, which is due within 30 days" {
  rule = "resolving a problem starts a follow-up, which is due within 30 days"
  expect broken_by_edit("wanjiru", confirmed, fixed(due_in(each(0h, 720h)))) is none
  unfair: FollowUp? = each(
    none,
    due_in(-1ms),
    due_in(721h),
    due_in(0h, already_sent: []),
    due_in(0h).tried("daudi", :awaited),
    FollowUp { ..due_in(0h), resolved_at: today - 1h },
    FollowUp { ..due_in(0h), outcome: :not_checked },
  )
  expect broken_by_edit("wanjiru", confirmed, fixed(unfair)) == rule

  // Daudi's time there ran out, and he may yet be given an extra day.
  var before = state_with(confirmed)
  before.visits.put(("baraka", "daudi"), visit_that_is(:ran_out))
  (without_him, with_him) = (fixed(due_in(0h)), fixed(due_in(0h, already_sent: ["brian", "daudi"])))
  expect broken_from(before, "wanjiru", db => force_problem(edit db, without_him)) == rule
  expect broken_from(before, "wanjiru", db => force_problem(edit db, with_him)) is none
}

test "nobody moves or drops a follow-up" {
  changed: FollowUp? = each(none, due_in(0h), due_in(48h), due_in(24h, already_sent: []))
  expect broken_by_edit("wanjiru", fixed(due_in(24h)), fixed(changed))
    == "nobody moves or drops a follow-up"
}

test "a remedy and a follow-up's result are final, and an earlier build's fix gets no follow-up" {
  rule = "a problem is never deleted, and never goes back a stage"
  expect broken_by_edit("wanjiru", fixed(due), fixed(due, remedy: "Warned")) == rule
  expect broken_by_edit("wanjiru", fixed(none), fixed(due)) == rule

  decided = due.tried("daudi", each(:held, :failed, :not_checked))
  expect broken_by_edit("wanjiru", fixed(decided), fixed(due)) == rule
  expect broken_by_verdict(decided, :yes, decided.tried("brian", :held)) == rule
}

// Returns the rule that's broken if Brian gives this verdict, and the follow-up goes from `was` to
// `next`. His failure also raises a new problem.
fn broken_by_verdict(
  was: FollowUp,
  verdict: Verdict,
  next: FollowUp,
  question: Str = "Right fee?",
) -> Text? {
  broken_from(state_with(fixed(was)), "brian", db => {
    force_report(edit db, "brian", verdict, question)
    force_problem(edit db, fixed(next))
    if verdict is :no {
      force_problem(edit db, fee_problem(:suspected), ("baraka", "brian", 0))
    }
  })
}

fn broken_by_hand_back(was: FollowUp, status: Status, next: FollowUp) -> Text? {
  broken_from(state_with(fixed(was)), "brian", db => {
    db.visits.put(("baraka", "brian"), visit_that_is(status))
    force_problem(edit db, fixed(next))
  })
}

test "a fix is marked as held only by a pass, from a tester sent once its follow-up was due" {
  rule = "a fix is marked as held only by a pass, from a tester sent once its follow-up was due"
  held = due.tried("brian", :held)
  expect broken_by_verdict(due, :yes, held) is none
  expect broken_by_verdict(due, each(:no, :unsure), held) == rule
  expect broken_by_verdict(due, :yes, held, "Poster up?") == rule
  expect broken_by_edit("wanjiru", fixed(due), fixed(held)) == rule
  for too_early in [due_in(1ms, already_sent: []), due_in(0h, already_sent: ["brian"])] {
    expect broken_by_verdict(too_early, :yes, too_early.tried("brian", :held)) == rule
    expect broken_by_verdict(too_early, :yes, too_early) is none
  }
}

test "only a pass, a failure or two unsettled tries end a follow-up, on visits that count" {
  rule = "only a pass, a failure or two unsettled tries end a follow-up, on visits that count"
  expect broken_by_verdict(due, :no, due.tried("brian", :failed)) is none
  expect broken_by_verdict(due, each(:yes, :unsure), due.tried("brian", :failed)) == rule
  expect broken_by_verdict(due, :no, due.tried("daudi", :failed)) == rule
  expect broken_by_verdict(due, :unsure, due.tried("brian", :not_checked)) == rule

  once = due.tried("daudi", :awaited)
  twice = once.tried("brian", :not_checked)
  expect broken_by_verdict(once, :unsure, twice) is none
  expect broken_by_hand_back(once, :handed_back(:impossible), twice) is none
  expect broken_by_hand_back(once, :handed_back(:closed), twice) == rule
  expect broken_by_verdict(once, :unsure, once.tried("brian", :awaited)) == rule
  expect broken_by_edit("wanjiru", fixed(once), fixed(due)) == rule
}

test "a visit counts for each follow-up that was due when it was handed out" {
  rule = "a visit counts for each follow-up that was due when it was handed out"
  expect broken_by_verdict(due, each(:yes, :no, :unsure), due) == rule
  expect broken_by_hand_back(due, :handed_back(:impossible), due) == rule
  expect broken_by_hand_back(due, :handed_back(:too_far), due) is none
}

// Returns the rule that's broken if Brian's visit ends in this way, and the follow-up of a question
// that he wasn't asked goes from `due` to `next`.
fn broken_without_asking(status: Status, next: FollowUp) -> Text? {
  question = "Polite?"
  broken_from(state_with(Problem { ..fixed(due), question }), "brian", db => {
    db.visits.put(("baraka", "brian"), visit_that_is(status))
    if status is :reported { force_report(edit db, "brian", :yes) }
    force_problem(edit db, Problem { ..fixed(next), question })
  })
}

test "a visit on its errand that lacks its question is an unsettled try of a follow-up" {
  status: Status = each(:reported, :handed_back(:impossible))
  expect broken_without_asking(status, due.tried("brian", :awaited)) is none
  expect broken_without_asking(status, due)
    == "a visit counts for each follow-up that was due when it was handed out"
  expect broken_without_asking(:handed_back(:closed), due.tried("brian", :awaited))
    == "only a pass, a failure or two unsettled tries end a follow-up, on visits that count"
}
