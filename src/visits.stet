// Visits and their reports, as people read them. A coordinator can also call one off.
import calls
import server/backend { Now, Staff, Tx, User }
import ./access
import ./account
import ./ending
import ./extra_days
import ./rows/report { Answer }
import ./rows/visit { Status, Visit, VisitKey }
import ./state { State }

pub data ListedVisit {
  kiosk_id: Text,
  kiosk: Text,
  tester_id: Text,
  tester: Text,
  errand: Text,
  status: Status,
  changed_at: Moment,
  due: Moment,
  has_extra_day: Bool,
  is_extra_day_offered: Bool,  // One that ran out may still find something in its way.
  answers: List<Answer>,       // empty unless it was reported on
  note: Text,
}

fn listed(db: State, user: User, key: VisitKey, saved: Visit, now: Moment) -> ListedVisit {
  (kiosk_id, tester_id) = key
  sent = access.report_of(db, user, key)
  ListedVisit {
    kiosk_id,
    kiosk: db.kiosk_details(kiosk_id).name,
    tester_id,
    tester: account.name_of(db, tester_id),
    errand: saved.script.title,
    status: saved.status,
    changed_at: saved.changed_at,
    due: saved.due,
    has_extra_day: saved.has_extra_day,
    is_extra_day_offered: extra_days.why_not(saved, now) is none,
    answers: sent?.answers else [],
    note: sent?.note else "",
  }
}

fn newest_first(
  db: State,
  user: User,
  rows: [(VisitKey, Visit)],
  now: Moment,
) -> List<ListedVisit> {
  rows
    .map(((key, saved)) => listed(db, user, key, saved, now))
    .sorted_by(it => it.changed_at)
    .reversed()
}

export query mine(user: User, db: State, now: Now) -> List<ListedVisit> {
  newest_first(db, user, access.own_visits(db, user), now)
}

export query at_kiosk(staff: Staff, db: State, now: Now, kiosk_id: Text) -> List<ListedVisit> {
  newest_first(db, User.of_staff(staff), access.visits_at(db, staff, kiosk_id), now)
}

// The one that's due soonest comes first.
export query open(staff: Staff, db: State, now: Now) -> List<ListedVisit> {
  user = User.of_staff(staff)
  access.open_visits(db, staff)
    .map(((key, saved)) => listed(db, user, key, saved, now))
    .sorted_by(it => it.due)
}

export query latest(staff: Staff, db: State, now: Now) -> List<ListedVisit> {
  newest_first(db, User.of_staff(staff), access.last_ended_visits(db, staff, 8), now)
}

// Naming the tester keeps a screen that's out of date from calling off the next one's visit.
export mutation call_off(_: Staff, edit db: State, edit tx: Tx, kiosk_id: Text, tester_id: Text) {
  key = (kiosk_id, tester_id)
  if db.visits.get(key)?.status is not some(:open) {
    fail calls.invalid("That assignment has already ended.")
  }

  ending.end_visit(edit db, key, :called_off, tx.now)
}
