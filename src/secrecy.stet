// Proofs that a tester's screens give nothing away. Nothing calls these. Each takes what a tester
// is shown, changes a secret, and claims that they're shown the same.
import server/backend { User }
import server/private_rows { Private }
import ./assignments { Assignment }
import ./rows/problem { Problems }
import ./rows/report { Report }
import ./rows/visit { VisitKey }
import ./state { State }
import ./visits { ListedVisit }

// These are the only queries about kiosks that a tester may call. This is none if either is
// refused.
fn shown_to(user: User, db: State) -> (Assignment?, List<ListedVisit>)? {
  (assignments.current(user, db), visits.mine(user, db)) catch _ { return none }
}

// Adding or replacing someone else's report makes no difference.
pub fn hides_other_reports(
  edit db: State,
  user: User,
  key: VisitKey,
  other: Private<Report>,
) -> Bool fails nothing {
  claim result

  if key.1 == user.id { return true }
  before = shown_to(user, db)
  db.reports.put(key, other)
  before is not none and before == shown_to(user, db)
}

// Nor does replacing every problem, so nothing marks a visit as a second try.
pub fn hides_problems(edit db: State, user: User, take others: Problems) -> Bool fails nothing {
  claim result

  before = shown_to(user, db)
  db.problems = others
  before is not none and before == shown_to(user, db)
}
