// What the rule about an assignment's errand in state.stet means. It shares no code with
// rotation.stet.
import ./rotation_rules { awaits_second_try, is_suspected }
import ./rows/errand { Errand, Script }
import ./rows/problem { ProblemKey }
import ./rows/visit { Visit }
import ./state { State }

// While a kiosk has an item that awaits a second try, nothing else is handed out there.
pub spec fn may_hand_out(db: State, kiosk_id: Str, errand_id: Str, script: Script) -> Bool {
  if awaits_second_try(db, kiosk_id) {
    any key: ProblemKey {
      key.0 == kiosk_id
        and is_suspected(db, key)
        and repeats(db.visits.row((key.0, key.1)), errand_id, script)
    }
  } else {
    is_current(db.errands.row(errand_id), script)
  }
}

fn repeats(row: Visit?, errand_id: Str, script: Script) -> Bool {
  row is some(failed) and failed.errand_id == errand_id and failed.script == script
}

fn is_current(row: Errand?, script: Script) -> Bool {
  row is some(saved) and saved.is_in_use and saved.script == script
}

pub fn each_has_the_right_errand(before: State, after: State) -> Bool {
  after.visits.all_changes(before.visits, (key, old_visit, new_visit) => {
    given = new_visit else return true
    old_visit is not none or is_right_errand(before, key.0, given.errand_id, given.script)
  })
}

fn is_right_errand(db: State, kiosk_id: Str, errand_id: Str, script: Script) -> Bool {
  claim result == may_hand_out(db, kiosk_id, errand_id, script)

  waiting = suspected_at(db, kiosk_id)
  if waiting.is_empty() { return is_current(db.errands.get(errand_id), script) }
  waiting.any(key => repeats(db.visits.get((key.0, key.1)), errand_id, script))
}

fn suspected_at(db: State, kiosk_id: Str) -> List<ProblemKey> {
  claim every key: ProblemKey {
    result.has(key) == (key.0 == kiosk_id and is_suspected(db, key))
  }

  db.problems.all_with_key(it => it.suspected_at_kiosk, kiosk_id).keys()
}
