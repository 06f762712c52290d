// These tests break each rule about roles on purpose, and try the fair change beside it.
import system { Disk, FakeDisk, Fs }
import unix { FileControl, FileInfo }
import server/members
import ./rows/invitation { Sending }
import ./state { database, State }

with Fs, Disk, FileInfo, FileControl = FakeDisk.new()

fn set_role(edit tx: Tx, id: Str, role: Role) {
  members.set_role(edit tx, id, role.rank(), members.allowed_by_app(), database)
}

test "someone who has been promoted since their request began isn't a tester" {
  var promotion = saved_state.fake_tx("admin", Moment.epoch())
  id = members.add_account(edit promotion, "amina", members.no_password(), database).id
  set_role(edit promotion, id, :coordinator)

  var tx = saved_state.fake_tx(id, Moment.epoch(), Role.tester.rank())
  expect is_by_a_tester(tx)
  tx.members = promotion.members
  expect not is_by_a_tester(tx)
}

// Only an open store can hash a password.
fn chosen_password() -> members.PasswordHash {
  with saved_state.Store = database.open_in("data") {
    members.hash_password("a-password", database)
  }
}

// Returns the rule that's broken if someone with the role `by` gives an account this role.
fn broken_by_giving(by: Role, role: Role, has_accepted: Bool) -> Text? {
  var tx = saved_state.fake_tx("wanjiru", Moment.epoch(), by.rank())
  password = if has_accepted { chosen_password() } else { members.no_password() }

  id = members.add_account(edit tx, "otieno", password, database).id
  set_role(edit tx, id, role)
  saved_state.run_rules(State {}, State {}, edit tx)
  tx.broken_rule.map(rule => "{rule.text()}")
}

test "a coordinator never becomes a tester" {
  expect broken_by_giving(:admin, :tester, has_accepted: true)
    == "a coordinator never becomes a tester"
  expect broken_by_giving(each(:admin, :coordinator), :tester, has_accepted: false) is none
}

test "only an admin makes a coordinator or an admin" {
  role: Role = each(:coordinator, :admin)
  expect broken_by_giving(:admin, role, has_accepted: true) is none
  expect broken_by_giving(each(:coordinator, :tester), role, has_accepted: each(true, false))
    == "only an admin makes a coordinator or an admin"
}

// Returns the rule that's broken if an admin leaves the sender of a saved invitation in this state.
fn broken_by_leaving(sender: Role, is_disabled: Bool, sent: Role) -> Text? {
  var db = State {}, tx = saved_state.fake_tx("wanjiru", Moment.epoch(), Role.admin.rank())
  sender_id = members.add_account(edit tx, "otieno", members.no_password(), database).id
  set_role(edit tx, sender_id, sender)
  if is_disabled {
    members.disable(edit tx, sender_id, members.allowed_by_app(), database)
  }

  db.invitations.put("amina", Sending { sender_id, role: sent })
  saved_state.run_rules(db, db, edit tx)
  tx.broken_rule.map(rule => "{rule.text()}")
}

test "an invitation never outlasts its sender's right to send it" {
  rule = "an invitation never outlasts its sender's right to send it"
  sent: Role = each(:tester, :coordinator, :admin)
  expect broken_by_leaving(:admin, false, sent) is none
  expect broken_by_leaving(:admin, true, sent) == rule
  expect broken_by_leaving(:coordinator, false, sent)
    == if sent is :tester { none } else { some(rule) }
}

test "an invitation is saved with its sender, and keeps one until it's accepted or withdrawn" {
  var before = State {}, tx = saved_state.fake_tx("wanjiru", Moment.epoch(), Role.admin.rank())
  id = members.add_account(edit tx, "amina", members.no_password(), database).id
  before.invitations.put(id, Sending { sender_id: "wanjiru", role: :tester })
  var after = copy before
  if each(true, false) {
    after.invitations.remove(id)
  } else {
    after.invitations.put(id, Sending { sender_id: "otieno", role: :tester })
  }

  saved_state.run_rules(before, after, edit tx)
  expect tx.broken_rule.map(rule => "{rule.text()}")
    == "an invitation is saved with its sender, and keeps one until it's accepted or withdrawn"
}
