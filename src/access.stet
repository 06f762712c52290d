// Who may see what. Queries and mutations get their rows from these functions. One that takes a
// `Staff` can only be reached by a coordinator or an admin.
import calls
import server/backend { Staff, Tx, User }
import server/private_rows { Private }
import ./roles
import ./rows/errand { Errand }
import ./rows/kiosk { Kiosk }
import ./rows/problem { coordinators, Problem, ProblemKey, Stage }
import ./rows/report { Report }
import ./rows/visit { Status, Visit, VisitKey }
import ./state { State }

// ## Private rows

// This is how every query looks inside a private row. It returns none if the user may not.
pub fn open<T>(user: User, stored: Private<T>) -> read T? {
  from stored

  claim (result is not none) == (stored.owner == user.id or user.role > roles.Role.tester.rank())

  reader_id = if roles.is_coordinator(user.role) { stored.owner } else { user.id }
  stored.read(private_rows.read_as(reader_id))
}

pub fn report_of(db: State, user: User, key: VisitKey) -> Report? {
  stored = try db.reports.get(key)
  copy try open(user, stored)
}

// ## Testers

// `tx.role` is from when the request began, and they may have been promoted since.
pub fn check_is_tester(tx: Tx) {
  role_now = tx.members.get(tx.user_id)?.role else tx.role
  if roles.is_coordinator(tx.role) or roles.is_coordinator(role_now) {
    fail calls.forbidden("Coordinators read the reports, so they can't take assignments.")
  }
}

pub fn own_visits(db: State, user: User) -> List<(VisitKey, Visit)> {
  db.visits.all_with_key(it => it.tester, user.id).to_list()
}

// Returns the visit with its kiosk's id.
pub fn own_open_visit(db: State, user: User) -> (Text, Visit)? {
  (key, saved) = try db.visits.all_with_key(it => it.open_for_tester, user.id).to_list().first()
  (key.0, saved)
}

// Returns the caller's visit to this kiosk, if they may still report on it or hand it back.
pub fn visit_to_finish(db: State, tx: Tx, kiosk_id: Str) -> Visit {
  saved =
    db.visits.get((kiosk_id, tx.user_id)) else fail calls.not_found("That isn't your assignment.")
  if why_it_is_over(saved.status, is_late: tx.now >= saved.due) is some(reason) {
    fail calls.invalid(reason)
  }

  saved
}

table why_it_is_over(status: Status, is_late: Bool) -> Str? {
  :open             | false => none
  :open or :ran_out | _     => "The time for that assignment has run out."
  :reported         | _     => "You've already reported on that kiosk."
  :handed_back(_)   | _     => "You've already handed that assignment back."
  :called_off       | _     => "A coordinator has called that assignment off."
}

// ## Coordinators

pub fn kiosks(db: State, _: Staff) -> List<(Text, Kiosk)> { db.kiosks.all().to_list() }

pub fn kiosk_with_id(db: State, _: Staff, id: Str) -> Kiosk {
  db.kiosks.get(id) else fail calls.not_found("There's no such kiosk.")
}

pub fn errands(db: State, _: Staff) -> List<(Text, Errand)> { db.errands.all().to_list() }

pub fn errand_with_id(db: State, _: Staff, id: Str) -> Errand {
  db.errands.get(id) else fail calls.not_found("There's no such errand.")
}

pub fn problem_at(db: State, staff: Staff, key: ProblemKey) -> Problem {
  stored = db.problems.get(key) else fail calls.not_found("There's no such problem.")
  if stored.owner != coordinators { panic("every problem belongs to the coordinators") }
  copy (open(User.of_staff(staff), stored) else panic("a coordinator may open any row"))
}

pub fn count_problems(db: State, _: Staff, stage: Stage) -> Int {
  db.problems.all_by(it => it.stage).under(stage.name).count()
}

// Those that reached the stage last come first.
pub fn problem_keys(db: State, _: Staff, stage: Stage, limit: Int) -> List<ProblemKey> {
  db.problems.all_by(it => it.stage).under(stage.name).reversed().limit(limit).keys()
}

pub fn problem_keys_at(db: State, _: Staff, kiosk_id: Str) -> List<ProblemKey> {
  db.problems.all().under(kiosk_id).keys()
}

pub fn visits_at(db: State, _: Staff, kiosk_id: Str) -> List<(VisitKey, Visit)> {
  db.visits.all().under(kiosk_id).to_list()
}

pub fn open_visits(db: State, _: Staff) -> List<(VisitKey, Visit)> {
  db.visits.all_by(it => it.open_at_kiosk).to_list()
}

pub fn last_ended_visits(db: State, _: Staff, limit: Int) -> List<(VisitKey, Visit)> {
  db.visits.all_by(it => it.ended).reversed().limit(limit).to_list()
}

pub fn visits_ended_since(db: State, _: Staff, since: Moment) -> List<(VisitKey, Visit)> {
  db.visits.all_by(it => it.ended).from(since).to_list()
}
