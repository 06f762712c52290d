import ./rows/errand { Errand }
import ./rows/problem { FollowUp, Problem }
import ./rows/visit { Visit }
import ./rule_samples { broken_from, due_in, fee_problem, fixed, state_with, visit_that_is }
import ./samples { script_titled }

const rule =
  "an assignment has the errand that's needed, as it's worded now unless that would drop a failure"

const as_it_was = script_titled("Fee")

// The fee's question is on the first of these, and not on the second.
const reworded = script_titled("Fee", ["Right fee?", "Polite?"])
const without_it = script_titled("Fee", ["Correct fee?", "Poster up?"])

// Returns the rule that's broken by sending Daudi to Baraka, where Amina's failure on the errand
// "fee" has come to this. That errand has since become `fee_now`.
fn broken_by_sending(
  saved: Problem,
  errand_id: Str,
  script: Script,
  fee_now: Errand = Errand { script: reworded, is_in_use: true },
) -> Text? {
  var before = state_with(saved)
  before.visits.put(("baraka", "brian"), visit_that_is(:ran_out))
  before.errands.put("fee", fee_now)
  before.errands.put("twin", Errand { script: as_it_was, is_in_use: true })
  before.errands.put("retired", Errand { script: script_titled("Old"), is_in_use: false })
  given = Visit { ..visit_that_is(:open), errand_id, script }
  broken_from(before, "daudi", db => db.visits.insert(("baraka", "daudi"), given))
}

test "a second try or a follow-up has the failed visit's errand, as it's worded now" {
  saved = each(fee_problem(:suspected), fixed(due_in(0h)))
  expect broken_by_sending(saved, "fee", reworded) is none
  expect broken_by_sending(saved, each("fee", "twin"), as_it_was) == rule
}

test "a second try keeps the old wording if its question has gone, or its errand is retired" {
  fee_now = each(
    Errand { script: without_it, is_in_use: true },
    Errand { script: reworded, is_in_use: false },
  )
  doubt = fee_problem(:suspected)
  expect broken_by_sending(doubt, "fee", as_it_was, fee_now: fee_now) is none
  expect broken_by_sending(doubt, "fee", fee_now.script, fee_now: fee_now) == rule
  expect broken_by_sending(doubt, "twin", as_it_was, fee_now: fee_now) == rule
}

test "a follow-up never does, and gives way to other errands only while its own is retired" {
  (due, fee_now) = (fixed(due_in(0h)), Errand { script: without_it, is_in_use: each(true, false) })
  expect broken_by_sending(due, "fee", as_it_was, fee_now: fee_now) == rule
  expect (broken_by_sending(due, "fee", without_it, fee_now: fee_now) is none) == fee_now.is_in_use
  expect (broken_by_sending(due, "twin", as_it_was, fee_now: fee_now) is none) != fee_now.is_in_use
}

test "any other assignment has an errand that's in use, as it's worded now" {
  saved = each(
    fee_problem(:confirmed("chebet")),
    fee_problem(:not_repeated("chebet")),
    fee_problem(:not_settled),
    fixed(none),
    fixed(due_in(1ms)),
    fixed(FollowUp { ..due_in(0h), outcome: :held }),
  )
  expect broken_by_sending(saved, "fee", reworded) is none
  expect broken_by_sending(saved, "fee", as_it_was) == rule
  expect broken_by_sending(saved, each("retired", "missing"), script_titled("Old")) == rule
}
