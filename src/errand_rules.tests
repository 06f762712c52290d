import ./problem_rules { fee_problem, state_with }
import ./rows/errand { Errand }
import ./rows/problem { Finding }
import ./rows/visit { Visit }
import ./samples { script_titled }
import ./state { broken_from, visit_that_is }

const rule = "a second try repeats the failed visit, and any other assignment has a current errand"

const reworded = script_titled("Fee", ["Right fee?", "Polite?"])

// Returns the rule that's broken by sending Daudi to Baraka, where Amina's failure on the errand
// "fee" has this finding. That errand has since been reworded.
fn broken_by_sending(finding: Finding, errand_id: Str, script: Script) -> Text? {
  var before = state_with(fee_problem(finding))
  before.visits.put(("baraka", "brian"), visit_that_is(:ran_out))
  before.errands.put("fee", Errand { script: reworded, is_in_use: true })
  before.errands.put("twin", Errand { script: script_titled("Fee"), is_in_use: true })
  before.errands.put("retired", Errand { script: script_titled("Old"), is_in_use: false })
  given = Visit { ..visit_that_is(:open), errand_id, script }
  broken_from(before, "daudi", db => db.visits.insert(("baraka", "daudi"), given))
}

test "a second try has the failed visit's errand and wording" {
  expect broken_by_sending(:suspected, "fee", script_titled("Fee")) is none
  expect broken_by_sending(:suspected, "fee", reworded) == rule
  expect broken_by_sending(:suspected, "twin", script_titled("Fee")) == rule
}

test "any other assignment has an errand that's in use, as it's worded now" {
  finding: Finding = each(:confirmed("chebet"), :not_repeated("chebet"), :not_settled)
  expect broken_by_sending(finding, "fee", reworded) is none
  expect broken_by_sending(finding, "fee", script_titled("Fee")) == rule
  expect broken_by_sending(finding, each("retired", "missing"), script_titled("Old")) == rule
}
