// These tests break each rule about the extra day on purpose, and try the fair change beside it.
import server/members
import ./rows/kiosk { Kiosk }
import ./rows/visit { Visit }
import ./rule_samples { broken_by, broken_from, sample_state, visit_that_is }
import ./state { database }

// Every change here is made at this time.
const today = Moment.epoch()

const held = visit_that_is(:open)

fn with_the_day(was: Visit) -> Visit {
  Visit { ..was, status: :open, due: was.due + 24h, has_extra_day: true }
}

// Returns the rule that's broken if Brian's visit to Baraka goes from `was` to `next`.
fn broken_by_changing(was: Visit, next: Visit, user_id: Str = "wanjiru") -> Text? {
  var before = sample_state()
  before.visits.put(("baraka", "brian"), was)
  broken_from(before, user_id, db => db.visits.put(("baraka", "brian"), next))
}

test "only a coordinator gives an extra day, and no assignment gets more than one" {
  rule = "only a coordinator gives an extra day, and no assignment gets more than one"
  given = with_the_day(held)
  expect broken_by_changing(held, given) is none
  expect broken_by_changing(held, given, each("brian", "amina", "")) == rule
  expect broken_by_changing(given, with_the_day(given)) == rule
  expect broken_by_changing(given, Visit { ..given, has_extra_day: false }) == rule
  expect broken_by_changing(held, Visit { ..given, has_extra_day: false }) == rule

  marked = Visit { ..held, has_extra_day: true }
  expect broken_by("amina", db => db.visits.put(("neema", "amina"), marked)) == rule
}

test "an extra day is the 24 hours after the deadline, and is given before they're over" {
  rule = "an extra day is the 24 hours after the deadline, and is given before they're over"
  mistimed = Visit { ..with_the_day(held), due: held.due + each(0h, 24h - 1ms, 24h + 1ms) }
  expect broken_by_changing(held, mistimed) == rule

  (late, too_late) = (Visit { ..held, due: today - 24h + 1ms }, Visit { ..held, due: today - 24h })
  expect broken_by_changing(late, with_the_day(late)) is none
  expect broken_by_changing(too_late, with_the_day(too_late)) == rule
}

test "an extra day doesn't change the errand, or undo a report, a hand-back or a call-off" {
  rule = "no tester gets the same kiosk twice"
  expect broken_by_changing(held, Visit { ..with_the_day(held), errand_id: "deposit" }) == rule

  ended = visit_that_is(each(:reported, :handed_back(:too_far), :called_off))
  expect broken_by_changing(ended, with_the_day(ended)) == rule
}

// ## After running out

const ran_out = visit_that_is(:ran_out)

type Account = active | disabled | promoted

// Returns the rule that's broken if a visit to Neema that ran out carries on as `next`. `meanwhile`
// is given the id of its tester.
fn broken_by_carrying_on(
  meanwhile: fn(edit State, Str),
  account: Account = :active,
  next: Visit = with_the_day(ran_out),
) -> Text? {
  var admin = saved_state.fake_tx("admin", today, Role.admin.rank())
  id = members.add_account(edit admin, "daudi", members.no_password(), database).id
  match account {
    :active => {}
    :disabled => members.disable(edit admin, id, members.allowed_by_app(), database)
    :promoted =>
      members.set_role(edit admin, id, Role.coordinator.rank(), members.allowed_by_app(), database)
  }

  var before = sample_state()
  before.visits.put(("neema", id), ran_out)
  meanwhile(edit before, id)
  var after = copy before
  after.visits.put(("neema", id), next)
  saved_state.run_rules(before, after, edit admin)
  admin.broken_rule.map(rule => "{rule.text()}")
}

test "an assignment that ran out never carries on for someone who is disabled or promoted" {
  expect broken_by_carrying_on((_, _) => {}) is none
  expect broken_by_carrying_on((_, _) => {}, each(:disabled, :promoted))
    == "an assignment that ran out never carries on for someone who is disabled or promoted"
}

test "one that ran out isn't reopened without its extra day" {
  expect broken_by_carrying_on((_, _) => {}, next: held) == "no tester gets the same kiosk twice"
}

test "one that carries on keeps the rules about its kiosk" {
  expect broken_by_carrying_on((db, _) => db.visits.put(("neema", "amina"), held))
    == "a kiosk has only one open assignment"

  shut = visit_that_is(:handed_back(:closed))
  expect broken_by_carrying_on((db, _) => db.visits.put(("neema", "amina"), shut))
    == "nobody is given a resting kiosk"

  taken_out = Kiosk { details: sample_state().kiosk_details("neema"), is_in_rotation: false }
  expect broken_by_carrying_on((db, _) => db.kiosks.put("neema", taken_out))
    == "a kiosk that's out of the rotation has no open assignment"
}

test "one that carries on keeps the rules about its tester" {
  expect broken_by_carrying_on((db, id) => db.visits.put(("pwani", id), held))
    == "a tester has only one open assignment"

  expect broken_by_carrying_on((db, id) => {
    for kiosk_id in ["a", "b", "c"] {
      db.visits.put((kiosk_id, id), visit_that_is(:handed_back(:too_far)))
    }
  }) == "a tester who has made three hand-backs in 24 hours gets no assignment"
}
