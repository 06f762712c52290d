// These tests break each rule in `State.rules` on purpose. The mutations never do, so nothing else
// would notice if a rule were weakened or removed.
import ./samples { kiosk_named, script_titled }

const baraka = Kiosk { details: kiosk_named("Baraka", 1001), is_in_rotation: true }

// Returns the name of the rule that this edit breaks, if it's made by `user_id`. Only "wanjiru" is
// a coordinator.
fn broken_by(user_id: Str, make_edit: fn(edit State)) -> Text? {
  var before = State {}
  before.kiosks.insert("baraka", baraka)
  role: Role = if user_id == "wanjiru" { :coordinator } else { :tester }
  var after = copy before, tx = saved_state.fake_tx(user_id, Moment.epoch(), role.rank())
  make_edit(edit after)
  saved_state.run_rules(before, after, edit tx)
  tx.broken_rule.map(rule => "{rule.text()}")
}

test "only a coordinator can set someone else's name" {
  expect broken_by(each("amina", "wanjiru"), db => db.names.put("amina", "Amina")) is none
  expect broken_by("brian", db => db.names.put("amina", "Amina")) is not none
}

test "only a coordinator can change a kiosk or an errand" {
  paused = Kiosk { ..baraka, is_in_rotation: false }
  expect broken_by("wanjiru", db => db.kiosks.put("baraka", paused)) is none
  expect broken_by("amina", db => db.kiosks.put("baraka", paused)) is not none

  deposit = Errand { script: script_titled("Deposit"), is_in_use: true }
  expect broken_by("wanjiru", db => db.errands.put("deposit", deposit)) is none
  expect broken_by("amina", db => db.errands.put("deposit", deposit)) is not none
}
