// Visits and their reports, as people read them.
import server/backend { User }
import ./access
import ./account
import ./rows/report { Answer }
import ./rows/visit { Status, Visit, VisitKey }
import ./state { State }

pub data ListedVisit {
  kiosk_id: Text,
  kiosk: Text,
  tester_id: Text,
  tester: Text,
  errand: Text,
  status: Status,
  changed_at: Moment,
  due: Moment,
  answers: List<Answer>,  // empty unless it was reported on
  note: Text,
}

fn listed(db: State, user: User, key: VisitKey, saved: Visit) -> ListedVisit {
  (kiosk_id, tester_id) = key
  sent = access.report_of(db, user, key)
  ListedVisit {
    kiosk_id,
    kiosk: db.kiosk_details(kiosk_id).name,
    tester_id,
    tester: account.name_of(db, tester_id),
    errand: saved.script.title,
    status: saved.status,
    changed_at: saved.changed_at,
    due: saved.due,
    answers: sent?.answers else [],
    note: sent?.note else "",
  }
}

fn newest_first(db: State, user: User, rows: [(VisitKey, Visit)]) -> List<ListedVisit> {
  rows.map(((key, saved)) => listed(db, user, key, saved)).sorted_by(it => it.changed_at).reversed()
}

export query mine(user: User, db: State) -> List<ListedVisit> {
  newest_first(db, user, access.own_visits(db, user))
}
