// These tests break each rule about problems on purpose, and try the fair change beside it.
import ./rows/problem { Finding, FollowUp, Resolution }
import ./rows/visit { Status, Visit }
import ./rule_samples {
  broken_by, broken_by_edit, broken_from, fee_problem, first_key, force_past_visit, force_problem,
  force_report, sample_state, state_with, visit_that_is,
}
import ./samples { script_titled }

// As Brian would raise it in the sample state, where Amina's time ran out.
fn first_failure() -> Problem {
  Problem { ..fee_problem(:suspected), already_sent: ["amina"] }
}

fn resolved_by(coordinator_id: Str, finding: Finding = :confirmed("chebet")) -> Problem {
  follow_up = FollowUp { resolved_at: Moment.epoch(), due: Moment.epoch(), already_sent: ["brian"] }
  resolution = Resolution { coordinator_id, remedy: "Retrained", follow_up }
  Problem { ..fee_problem(finding), resolution }
}

fn tried_by(unsettled_testers: List<Text>, finding: Finding = :suspected) -> Problem {
  Problem { ..fee_problem(finding), unsettled_testers }
}

fn given_up() -> Problem { tried_by(["chebet", "daudi"], :not_settled) }

// Returns the rule that's broken if Brian gives this verdict, and Amina's problem becomes `next`.
fn broken_by_verdict(
  before: State,
  verdict: Verdict,
  next: Problem,
  question: Str = "Right fee?",
) -> Text? {
  broken_from(before, "brian", db => {
    force_report(edit db, "brian", verdict, question)
    force_problem(edit db, next)
  })
}

test "no failed item is overlooked" {
  rule = "no failed item is overlooked"
  expect broken_by("brian", db => force_report(edit db, "brian", :no)) == rule
  expect broken_by("brian", db => {
    force_report(edit db, "brian", :no)
    force_problem(edit db, first_failure(), ("baraka", "brian", 0))
  }) is none

  // It isn't covered by a problem that's closed, or with another item, errand or kiosk.
  suspected = fee_problem(:suspected)
  (other, kiosk_id) = each(
    (fee_problem(:not_repeated("chebet")), "baraka"),
    (resolved_by("wanjiru"), "baraka"),
    (given_up(), "baraka"),
    (Problem { ..suspected, question: "Poster up?" }, "baraka"),
    (Problem { ..suspected, errand_id: "deposit" }, "baraka"),
    (suspected, "neema"),
  )
  var before = sample_state()
  force_problem(edit before, other, (kiosk_id, "amina", 0))
  expect broken_from(before, "brian", db => force_report(edit db, "brian", :no)) == rule
}

test "a second tester's failure confirms a problem, and their pass closes it" {
  rule = "a second tester's failure confirms a problem, and their pass closes it"
  (suspected, confirmed) = (fee_problem(:suspected), fee_problem(:confirmed("chebet")))
  expect broken_by_verdict(state_with(suspected), :no, fee_problem(:confirmed("brian"))) is none
  expect broken_by_verdict(state_with(suspected), each(:no, :yes), suspected) == rule
  expect broken_by_verdict(state_with(suspected), :unsure, tried_by(["brian"])) is none

  expect broken_by_verdict(state_with(confirmed), :no, confirmed) == rule
  expect broken_by_verdict(state_with(confirmed), :yes, confirmed) is none
}

// Whether the invariant lets Amina's doubt about Baraka's fee be confirmed in this tester's name.
// It's asked alone, as at a start, since in a change the other rules would refuse first.
fn may_confirm(before: State, second_tester: Str) -> Bool {
  var after = copy before
  force_problem(edit after, fee_problem(:confirmed(second_tester)))
  each_has_evidence(before, after)
}

test "a problem is confirmed only when two different testers fail the same item on the same errand" {
  var db = sample_state()
  for tester_id in ["amina", "brian"] { force_report(edit db, tester_id, :no) }
  expect may_confirm(db, "brian")
  expect not may_confirm(db, "amina") and not may_confirm(db, "chebet")

  witness = each("amina", "brian")
  match each("verdict", "item", "errand") {
    "verdict" => force_report(edit db, witness, each(:yes, :unsure))
    "item" => force_report(edit db, witness, :no, "Poster up?")
    else =>
      db.visits.put(("baraka", witness), Visit { ..visit_that_is(:reported), errand_id: "deposit" })
  }

  expect not may_confirm(db, "brian")
}

test "a tester can't confirm their own failure" {
  expect broken_by("brian", db => {
    force_report(edit db, "brian", :no)
    force_problem(
      edit db,
      Problem { ..first_failure(), finding: :confirmed("brian") },
      ("baraka", "brian", 0),
    )
  })
    == "a problem is confirmed only when two different testers fail the same item on the same errand"
}

test "a problem is never deleted, and never goes back a stage" {
  rule = "a problem is never deleted, and never goes back a stage"
  (suspected, confirmed) = (fee_problem(:suspected), fee_problem(:confirmed("chebet")))
  (cleared, resolved) = (fee_problem(:not_repeated("chebet")), resolved_by("wanjiru"))
  for was in [suspected, confirmed, cleared, resolved, given_up()] {
    expect broken_from(state_with(was), "wanjiru", db => db.problems.remove(first_key)) == rule
    expect broken_by_edit("wanjiru", was, Problem { ..was, question: "Poster up?" }) == rule
    expect broken_by_edit("wanjiru", was, Problem { ..was, errand_id: "deposit" }) == rule
  }

  for was in [confirmed, cleared, resolved, given_up()] {
    expect broken_by_edit("wanjiru", was, suspected) == rule
  }

  expect broken_by_edit("wanjiru", resolved, confirmed) == rule
  expect broken_by_verdict(state_with(confirmed), :yes, fee_problem(:not_repeated("brian"))) == rule
  expect broken_by_verdict(state_with(cleared), :no, fee_problem(:confirmed("brian"))) == rule
}

test "only a coordinator resolves a problem, once it's confirmed" {
  rule = "only a coordinator resolves a problem, once it's confirmed"
  confirmed = fee_problem(:confirmed("chebet"))
  expect broken_by_edit("wanjiru", confirmed, resolved_by("wanjiru")) is none
  expect broken_by_edit("brian", confirmed, resolved_by(each("brian", "wanjiru"))) == rule
  expect broken_by_edit("wanjiru", confirmed, resolved_by("otieno")) == rule
  expect broken_by_edit("wanjiru", fee_problem(:suspected), resolved_by("wanjiru", :suspected))
    == rule
}

const needs_a_report =
  "only a new report on its item raises a problem, settles it or adds a witness"

test "a problem is closed as not repeated only by another tester's pass of its item" {
  (before, cleared) = (state_with(fee_problem(:suspected)), fee_problem(:not_repeated("brian")))
  expect broken_by_verdict(before, :yes, cleared) is none
  expect broken_by_verdict(before, each(:no, :unsure), cleared) == needs_a_report
  expect broken_by_verdict(before, :yes, cleared, "Poster up?") == needs_a_report
  expect broken_by_verdict(before, :yes, fee_problem(:not_repeated("chebet"))) == needs_a_report
  expect broken_by_edit(each("brian", "wanjiru"), fee_problem(:suspected), cleared)
    == needs_a_report
}

test "an older report neither decides a problem nor raises it again" {
  (verdict, finding) =
    each((Verdict.yes, Finding.not_repeated("chebet")), (:no, :confirmed("chebet")))
  var before = state_with(fee_problem(:suspected))
  force_past_visit(edit before, "chebet", verdict)
  expect broken_from(before, "chebet", db => force_problem(edit db, fee_problem(finding)))
    == needs_a_report
  again = Problem { ..fee_problem(:suspected), already_sent: ["brian"] }
  expect broken_from(before, "amina", db => force_problem(edit db, again, ("baraka", "amina", 1)))
    == needs_a_report
}

test "only a tester who has failed its item is added to a problem, and none is taken off" {
  (confirmed, added_to) =
    (fee_problem(:confirmed("chebet")), fee_problem(:confirmed("chebet"), ["brian"]))
  expect broken_by_verdict(state_with(confirmed), :no, added_to) is none
  expect broken_by_verdict(state_with(confirmed), each(:yes, :unsure), added_to) == needs_a_report
  expect broken_by_edit("wanjiru", added_to, confirmed) == needs_a_report
}

test "an item has one live problem at a kiosk, so no failure outlasts its fix" {
  rule = "an item has one live problem at a kiosk, so no failure outlasts its fix"
  (suspected, confirmed) = (fee_problem(:suspected), fee_problem(:confirmed("chebet")))
  expect broken_from(state_with(confirmed), "brian", db => {
    force_report(edit db, "brian", :no)
    force_problem(edit db, fee_problem(:confirmed("chebet"), ["brian"]))
    force_problem(edit db, suspected, ("baraka", "brian", 0))
  }) == rule

  expect broken_by("brian", db => {
    force_report(edit db, "brian", :no)
    for place in 0..2 {
      force_problem(edit db, first_failure(), ("baraka", "brian", place))
    }
  }) == rule

  expect broken_from(state_with(resolved_by("wanjiru")), "brian", db => {
    force_report(edit db, "brian", :no)
    force_problem(edit db, suspected, ("baraka", "brian", 0))
  }) is none
}

// ## Tries that settle nothing

const needs_two_tries = "only two unsettled tries close a problem as not settled"

// Returns the rule that's broken if Brian's visit ends in this way, and Amina's problem goes from
// `was` to `next`. If he reports, he couldn't tell.
fn broken_by_try(was: Problem, status: Status, next: Problem) -> Text? {
  broken_from(state_with(was), if status is :called_off { "wanjiru" } else { "brian" }, db => {
    db.visits.put(("baraka", "brian"), visit_that_is(status))
    if status is :reported { force_report(edit db, "brian", :unsure) }
    force_problem(edit db, next)
  })
}

test "each unsettled try counts, and the second closes its problem" {
  rule = "each unsettled try counts, and the second closes its problem"
  status: Status = each(:reported, :handed_back(:impossible))
  (untried, tried) = (tried_by([]), tried_by(["chebet"]))
  expect broken_by_try(untried, status, tried_by(["brian"])) is none
  expect broken_by_try(untried, status, untried) == rule
  expect broken_by_try(tried, status, tried_by(["chebet", "brian"], :not_settled)) is none
  expect broken_by_try(tried, status, tried_by(["chebet", "brian"])) == rule
}

test "only two unsettled tries close a problem as not settled" {
  (tried, closed) = (tried_by(["chebet"]), tried_by(["chebet", "brian"], :not_settled))
  impossible = Status.handed_back(:impossible)
  expect broken_by_try(tried_by([]), impossible, tried_by(["brian"], :not_settled))
    == needs_two_tries
  expect broken_by_try(tried_by([]), impossible, closed) == needs_two_tries
  expect broken_by_edit("wanjiru", tried, tried_by(["chebet"], :not_settled)) == needs_two_tries
  expect broken_by_edit("wanjiru", tried, tried_by([])) == needs_two_tries

  other: Status = each(
    :called_off,
    :handed_back(:closed),
    :handed_back(:not_found),
    :handed_back(:recognised),
    :handed_back(:too_far),
  )
  expect broken_by_try(tried, other, tried) is none
  expect broken_by_try(tried, other, closed) == needs_two_tries
}

test "an errand that couldn't be done is no try of another errand's item, or another wording's" {
  fee = visit_that_is(:open)
  held = each(
    Visit { ..fee, errand_id: "deposit" },
    Visit { ..fee, script: script_titled("Fee", ["Polite?"]) },
  )

  var before = state_with(tried_by([]))
  before.visits.put(("baraka", "brian"), held)
  expect broken_from(before, "brian", db => {
    db.visits.put(("baraka", "brian"), Visit { ..held, status: :handed_back(:impossible) })
    force_problem(edit db, tried_by(["brian"]))
  }) == needs_two_tries
}

// ## Which visits are second tries

test "a failure is saved with those who had already been sent, and that never changes" {
  rule = "a failure is saved with those who had already been sent, and that never changes"
  already_sent: List<Text>? = each(none, some([]), ["amina", "chebet"])
  expect broken_by("brian", db => {
    force_report(edit db, "brian", :no)
    force_problem(edit db, Problem { ..first_failure(), already_sent }, ("baraka", "brian", 0))
  }) == rule

  was = first_failure()
  expect broken_by_edit("wanjiru", was, Problem { ..was, already_sent }) == rule
  expect broken_by_edit("wanjiru", was, Problem { ..was, changed_at: was.changed_at - 1h }) == rule
}

test "only a visit that was handed out after a failure helps to close it" {
  rule = "only a visit that was handed out after a failure helps to close it"
  impossible = Status.handed_back(:impossible)

  // Brian came first, by the list or, for an earlier build's problem, by the times.
  was = each(
    Problem { ..tried_by([]), already_sent: ["brian"] },
    Problem { ..tried_by([]), already_sent: none, changed_at: Moment.epoch() + 1ms },
  )
  expect broken_by_verdict(state_with(was), each(:yes, :unsure), was) is none
  expect broken_by_verdict(state_with(was), :no, Problem { ..was, finding: :confirmed("brian") })
    is none
  expect broken_by_verdict(state_with(was), :yes, Problem {
    ..was,
    finding: :not_repeated("brian"),
  }) == rule

  expect broken_by_try(was, impossible, Problem { ..was, unsettled_testers: ["brian"] }) == rule

  // Here it was Chebet who came first.
  tried = Problem { ..tried_by(["chebet"]), already_sent: ["chebet"] }
  tried_again = Problem { ..tried, unsettled_testers: ["chebet", "brian"] }
  expect broken_by_try(tried, impossible, tried_again) is none
  expect broken_by_try(tried, impossible, Problem { ..tried_again, finding: :not_settled }) == rule
}
