// What the rules about errands in state.stet mean. They share no code with rotation.stet.
import server/saved_state { Tx }
import ./problem_rules { problem_in }
import ./rotation_rules {
  awaits_second_try, has_follow_up_due, is_due_and_in_use, has_fallen_due, is_suspected,
}
import ./rows/errand { Errand, Script }
import ./rows/problem { ProblemKey }
import ./state { State }

pub fn none_is_deleted(before: State, after: State) -> Bool {
  after.errands.all_changes(before.errands, (_, _, new_errand) => new_errand is not none)
}

// ## An assignment's errand

// While a kiosk has an item that awaits a second try, nothing else is handed out there. After
// those, the same goes for a follow-up that's due.
pub spec fn may_hand_out(
  db: State,
  kiosk_id: Str,
  errand_id: Str,
  script: Script,
  now: Moment,
) -> Bool {
  if awaits_second_try(db, kiosk_id) {
    any key: ProblemKey {
      key.0 == kiosk_id
        and is_suspected(db, key)
        and has_errand_and_wording_to_retry(db, key, errand_id, script)
    }
  } else if has_follow_up_due(db, kiosk_id, now) {
    is_current(db.errands.row(errand_id), script) and any key: ProblemKey {
      key.0 == kiosk_id and is_due_and_in_use(db, key, now) and is_on_errand(db, key, errand_id)
    }
  } else {
    is_current(db.errands.row(errand_id), script)
  }
}

fn has_errand_and_wording_to_retry(
  db: State,
  key: ProblemKey,
  errand_id: Str,
  script: Script,
) -> Bool {
  is_on_errand(db, key, errand_id)
    and if is_still_asked(db, key, errand_id) {
      is_current(db.errands.get(errand_id), script)
    } else {
      db.visits.get((key.0, key.1))?.script == script
    }
}

fn is_on_errand(db: State, key: ProblemKey, errand_id: Str) -> Bool {
  db.visits.get((key.0, key.1))?.errand_id == errand_id
}

// Whether the errand is in use, and has the problem's question in the same words.
fn is_still_asked(db: State, key: ProblemKey, errand_id: Str) -> Bool {
  db.errands.get(errand_id) is some(saved)
    and saved.is_in_use
    and problem_in(db.problems.get(key)) is some(doubt)
    and saved.script.checklist.any(item => item.question == doubt.question)
}

fn is_current(row: Errand?, script: Script) -> Bool {
  row is some(saved) and saved.is_in_use and saved.script == script
}

pub fn each_has_the_right_errand(before: State, after: State, tx: Tx) -> Bool {
  after.visits.all_changes(before.visits, (key, old_visit, new_visit) => {
    given = new_visit else return true
    old_visit is not none or is_right_errand(before, key.0, given.errand_id, given.script, tx.now)
  })
}

fn is_right_errand(db: State, kiosk_id: Str, errand_id: Str, script: Script, now: Moment) -> Bool {
  claim result == may_hand_out(db, kiosk_id, errand_id, script, now)

  suspected = suspected_at(db, kiosk_id)
  if not suspected.is_empty() {
    return suspected.any(key => has_errand_and_wording_to_retry(db, key, errand_id, script))
  }

  due = due_at(db, kiosk_id, now)
  is_current(db.errands.get(errand_id), script)
    and (due.is_empty() or due.any(key => is_on_errand(db, key, errand_id)))
}

fn suspected_at(db: State, kiosk_id: Str) -> List<ProblemKey> {
  claim every key: ProblemKey {
    result.has(key) == (key.0 == kiosk_id and is_suspected(db, key))
  }

  db.problems.all_with_key(it => it.suspected_at_kiosk, kiosk_id).keys()
}

fn due_at(db: State, kiosk_id: Str, now: Moment) -> List<ProblemKey> {
  claim every key: ProblemKey {
    result.has(key) == (key.0 == kiosk_id and is_due_and_in_use(db, key, now))
  }

  db.problems.all()
    .under(kiosk_id)
    .keys()
    .filter(
      key => has_fallen_due(db.problems.get(key), now)
        and db.visits.get((key.0, key.1)) is some(failed)
        and db.errands.get(failed.errand_id)?.is_in_use == true
    )
}

// ## What must never happen

// An agent is only held to a retired errand or old wording while a failure there couldn't be tried
// again in any other way.
pub proof fn old_wording_is_a_last_resort(
  db: State,
  kiosk_id: Str,
  errand_id: Str,
  script: Script,
  now: Moment,
) {
  require may_hand_out(db, kiosk_id, errand_id, script, now)
  claim is_current(db.errands.row(errand_id), script) or any key: ProblemKey {
    key.0 == kiosk_id
      and is_suspected(db, key)
      and is_on_errand(db, key, errand_id)
      and not is_still_asked(db, key, errand_id)
  }
}
