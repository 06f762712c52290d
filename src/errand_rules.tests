import ./follow_up_rules { due_in, fixed }
import ./problem_rules { fee_problem, state_with }
import ./rows/errand { Errand }
import ./rows/problem { FollowUp, Problem }
import ./rows/visit { Visit }
import ./samples { script_titled }
import ./state { broken_from, visit_that_is }

const rule =
  "a second try or a follow-up repeats the failed visit, and any other has a current errand"

const reworded = script_titled("Fee", ["Right fee?", "Polite?"])

// Returns the rule that's broken by sending Daudi to Baraka, where Amina's failure on the errand
// "fee" has come to this. That errand has since been reworded.
fn broken_by_sending(saved: Problem, errand_id: Str, script: Script) -> Text? {
  var before = state_with(saved)
  before.visits.put(("baraka", "brian"), visit_that_is(:ran_out))
  before.errands.put("fee", Errand { script: reworded, is_in_use: true })
  before.errands.put("twin", Errand { script: script_titled("Fee"), is_in_use: true })
  before.errands.put("retired", Errand { script: script_titled("Old"), is_in_use: false })
  given = Visit { ..visit_that_is(:open), errand_id, script }
  broken_from(before, "daudi", db => db.visits.insert(("baraka", "daudi"), given))
}

test "a second try has the failed visit's errand and wording" {
  expect broken_by_sending(fee_problem(:suspected), "fee", script_titled("Fee")) is none
  expect broken_by_sending(fee_problem(:suspected), "fee", reworded) == rule
  expect broken_by_sending(fee_problem(:suspected), "twin", script_titled("Fee")) == rule
}

test "so does a follow-up that's due" {
  expect broken_by_sending(fixed(due_in(0h)), "fee", script_titled("Fee")) is none
  expect broken_by_sending(fixed(due_in(0h)), "fee", reworded) == rule
  expect broken_by_sending(fixed(due_in(0h)), "twin", script_titled("Fee")) == rule
}

test "any other assignment has an errand that's in use, as it's worded now" {
  saved = each(
    fee_problem(:confirmed("chebet")),
    fee_problem(:not_repeated("chebet")),
    fee_problem(:not_settled),
    fixed(none),
    fixed(due_in(1ms)),
    fixed(FollowUp { ..due_in(0h), outcome: :held }),
  )
  expect broken_by_sending(saved, "fee", reworded) is none
  expect broken_by_sending(saved, "fee", script_titled("Fee")) == rule
  expect broken_by_sending(saved, each("retired", "missing"), script_titled("Old")) == rule
}
