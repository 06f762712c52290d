// What the rule about an assignment's errand in state.stet means. It shares no code with
// rotation.stet.
import server/saved_state { Tx }
import ./rotation_rules { awaits_second_try, has_follow_up_due, is_due, is_due_by, is_suspected }
import ./rows/errand { Errand, Script }
import ./rows/problem { ProblemKey }
import ./rows/visit { Visit }
import ./state { State }

// While a kiosk has an item that awaits a second try, nothing else is handed out there. After
// those, the same goes for a follow-up that's due.
pub spec fn may_hand_out(
  db: State,
  kiosk_id: Str,
  errand_id: Str,
  script: Script,
  now: Moment,
) -> Bool {
  if awaits_second_try(db, kiosk_id) {
    any key: ProblemKey {
      key.0 == kiosk_id
        and is_suspected(db, key)
        and repeats(db.visits.row((key.0, key.1)), errand_id, script)
    }
  } else if has_follow_up_due(db, kiosk_id, now) {
    any key: ProblemKey {
      key.0 == kiosk_id
        and is_due(db, key, now)
        and repeats(db.visits.row((key.0, key.1)), errand_id, script)
    }
  } else {
    is_current(db.errands.row(errand_id), script)
  }
}

fn repeats(row: Visit?, errand_id: Str, script: Script) -> Bool {
  row is some(failed) and failed.errand_id == errand_id and failed.script == script
}

fn is_current(row: Errand?, script: Script) -> Bool {
  row is some(saved) and saved.is_in_use and saved.script == script
}

pub fn each_has_the_right_errand(before: State, after: State, tx: Tx) -> Bool {
  after.visits.all_changes(before.visits, (key, old_visit, new_visit) => {
    given = new_visit else return true
    old_visit is not none or is_right_errand(before, key.0, given.errand_id, given.script, tx.now)
  })
}

fn is_right_errand(db: State, kiosk_id: Str, errand_id: Str, script: Script, now: Moment) -> Bool {
  claim result == may_hand_out(db, kiosk_id, errand_id, script, now)

  suspected = suspected_at(db, kiosk_id)
  waiting = if suspected.is_empty() { due_at(db, kiosk_id, now) } else { suspected }
  if waiting.is_empty() { return is_current(db.errands.get(errand_id), script) }
  waiting.any(key => repeats(db.visits.get((key.0, key.1)), errand_id, script))
}

fn suspected_at(db: State, kiosk_id: Str) -> List<ProblemKey> {
  claim every key: ProblemKey {
    result.has(key) == (key.0 == kiosk_id and is_suspected(db, key))
  }

  db.problems.all_with_key(it => it.suspected_at_kiosk, kiosk_id).keys()
}

fn due_at(db: State, kiosk_id: Str, now: Moment) -> List<ProblemKey> {
  claim every key: ProblemKey {
    result.has(key) == (key.0 == kiosk_id and is_due(db, key, now))
  }

  db.problems.all().under(kiosk_id).keys().filter(key => is_due_by(db.problems.get(key), now))
}
