// The ways that an assignment ends. Each frees its kiosk and its tester.
import ./rows/visit { Status, Visit, VisitKey }
import ./state { State }

// Does nothing if the visit has already ended.
pub fn end_visit(edit db: State, key: VisitKey, status: Status, now: Moment) {
  require status is not :open

  if db.visits.get(key) is some(saved) and saved.status is :open {
    db.visits.put(key, Visit { ..saved, status, changed_at: now })
  }
}

pub fn call_off_at_kiosk(edit db: State, kiosk_id: Str, now: Moment) {
  for key in db.visits.all_with_key(it => it.open_at_kiosk, kiosk_id).keys() {
    end_visit(edit db, key, :called_off, now)
  }
}
