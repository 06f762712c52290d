// The ways that an assignment ends. Each frees its kiosk and its tester.
import server/jobs
import server/saved_state { Tx }
import ./follow_up_rules
import ./rows/visit { Status, Visit, VisitKey }
import ./state { database, State }

// Does nothing if the visit has already ended.
pub fn end_visit(edit db: State, key: VisitKey, status: Status, now: Moment) {
  require status is not :open

  if db.visits.get(key) is some(saved) and saved.status is :open {
    db.visits.put(key, Visit { ..saved, status, changed_at: now })
  }
}

pub fn call_off_at_kiosk(edit db: State, kiosk_id: Str, now: Moment) {
  while db.visits.all_with_key(it => it.open_at_kiosk, kiosk_id).keys().first() is some(key) {
    invariant has_only_called_off(old db, db, now)

    end_visit(edit db, key, :called_off, now)
  }
}

pub fn call_off_for_tester(edit db: State, tester_id: Str, now: Moment) {
  for key in db.visits.all_with_key(it => it.open_for_tester, tester_id).keys() {
    invariant has_only_called_off(old db, db, now)

    end_visit(edit db, key, :called_off, now)
  }
}

spec fn has_only_called_off(before: State, after: State, now: Moment) -> Bool {
  every key: VisitKey {
    identical(after.visits.row(key), before.visits.row(key))
      or (before.visits.row(key) is some(was)
        and was.status is :open
        and identical(
          after.visits.row(key),
          some(Visit { ..was, status: :called_off, changed_at: now }),
        ))
  }
}

// Ends each assignment when it's due, until the server stops.
pub fn watch_deadlines() {
  jobs.when_due(database, db => db.visits.times(it => it.deadline), run_out)
}

// If the clock has just been set back, this does nothing, and the row is tried again.
fn run_out(edit db: State, edit tx: Tx, key: VisitKey) {
  if db.visits.get(key) is some(saved) and tx.now >= saved.due {
    end_visit(edit db, key, :ran_out, tx.now)
  }
}
