// A coordinator gives an assignment one more day.
import calls
import server/backend { Staff, Tx }
import ../share/limits { hours_of_rest, max_hand_backs }
import ./account
import ./extra_day_rules
import ./roles
import ./rotation
import ./rows/visit { extra_day, Status, Visit }
import ./state { State }
import ./wait_rules
import ./waits

export mutation give(_: Staff, edit db: State, edit tx: Tx, kiosk_id: Text, tester_id: Text) {
  // The rules would be content if nobody were given the day.
  claim succeeds == extra_day_rules.may_be_given(old db, old tx, (kiosk_id, tester_id))
  claim if succeeds { db.visits.row((kiosk_id, tester_id))?.has_extra_day == true }
  claim if wait_rules.all_keep_to_three(old db, (old tx).now) {
    wait_rules.all_keep_to_three(db, (old tx).now)
  }

  key = (kiosk_id, tester_id)
  var saved = db.visits.get(key) else fail calls.not_found("There's no such assignment.")
  if why_not(saved, tx.now) is some(reason) { fail calls.invalid(reason) }
  if saved.status is :ran_out {
    check_kiosk_is_free(db, kiosk_id, tx.now)
    check_tester_is_free(db, tx, tester_id)
    saved = Visit { ..saved, status: :open, changed_at: tx.now }
  }

  due = saved.due + extra_day
  if due - saved.due != extra_day {
    panic("no deadline is in the last day that a Moment can hold")
  }

  db.visits.put(key, Visit { ..saved, due, has_extra_day: true })

  proof wait_rules.carrying_on_keeps_to_three(old db, db, key, tx.now)
}

// This goes by the deadline, since a server that was down marks a visit as run out late.
pub fn why_not(saved: Visit, now: Moment) -> Str? {
  refusal(saved.status, saved.has_extra_day, is_too_late: now >= saved.due + extra_day)
}

table refusal(status: Status, has_extra_day: Bool, is_too_late: Bool) -> Str? {
  :reported         | _    | _    => "That assignment has already been reported on."
  :handed_back(_)   | _    | _    => "That assignment has been handed back."
  :called_off       | _    | _    => "That assignment has been called off."
  _                 | true | _    => "That assignment has already had its extra day."
  _                 | _    | true => "It's too late, since that assignment ran out a day or more ago."
  :open or :ran_out | _    | _    => none
}

// ## What may have happened since it ran out

fn check_kiosk_is_free(db: State, kiosk_id: Str, now: Moment) {
  name = db.kiosk_details(kiosk_id).name
  if db.kiosks.get(kiosk_id)?.is_in_rotation != true { refuse("{name} is out of the rotation") }
  if rotation.is_assigned(db, kiosk_id) { refuse("{name} has gone to another tester") }
  if waits.rests_until(db, kiosk_id, now) is not none {
    refuse("{name} is resting after another tester found it closed, or couldn't find it")
  }
}

fn check_tester_is_free(db: State, tx: Tx, tester_id: Str) {
  claim succeeds == extra_day_rules.may_take_one_up(db, tx, tester_id)

  name = account.name_of(db, tester_id)
  member = tx.members.get(tester_id) else panic("an account that's been used is never removed")
  if roles.is_coordinator(member.role) { refuse("{name} is no longer a tester") }
  if member.disabled { refuse("{name}'s account is disabled") }
  if db.visits.count_by(it => it.open_for_tester, tester_id) > 0 {
    refuse("{name} has another assignment")
  }

  // They could hand this one back too, which would make a fourth.
  if waits.tester_waits_until(db, tester_id, tx.now) is not none {
    refuse("{name} has handed back {max_hand_backs} assignments in {hours_of_rest} hours")
  }
}

fn refuse(reason: Str) {
  fail calls.invalid("That assignment can't carry on, since {reason}.")
}
