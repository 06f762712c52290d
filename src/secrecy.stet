// Proofs that a tester's calls give nothing away. Nothing calls these. Each takes what a tester
// is shown, changes a secret, and claims that they're shown the same.
import server/backend { Now, Tx, User }
import server/private_rows { Private }
import ./assignments { Assignment }
import ./reports
import ./rows/problem { Problems }
import ./rows/report { Note, Report, Verdict }
import ./rows/visit { Reason, VisitKey }
import ./state { State }
import ./visits { ListedVisit }

// These are the only queries about kiosks that a tester may call. This is none if either is
// refused.
fn shown_to(user: User, db: State, now: Now) -> (Assignment?, Moment?, List<ListedVisit>)? {
  (
    assignments.current(user, db),
    assignments.wait_ends(user, db, now),
    visits.mine(user, db, now),
  ) catch _ {
    return none
  }
}

// Adding or replacing someone else's report makes no difference.
pub fn hides_other_reports(
  edit db: State,
  user: User,
  now: Now,
  key: VisitKey,
  other: Private<Report>,
) -> Bool fails nothing {
  claim result

  if key.1 == user.id { return true }
  before = shown_to(user, db, now)
  db.reports.put(key, other)
  before is not none and before == shown_to(user, db, now)
}

// Nor does replacing every problem, with its remedy and its follow-up. So nothing marks a visit as
// a second try or a follow-up.
pub fn hides_problems(edit db: State, user: User, now: Now, take others: Problems) -> Bool
    fails nothing {
  claim result

  before = shown_to(user, db, now)
  db.problems = others
  before is not none and before == shown_to(user, db, now)
}

pub type Ending = report(verdicts: List<Verdict>, note: Note) | hand_back(Reason)

// allow(lost-edit): each world gets a copy, and only its refusal is compared.
fn finish(take db: State, take tx: Tx, kiosk_id: Text, ending: Ending) {
  match ending {
    :report(verdicts, note) => reports.send(edit db, edit tx, kiosk_id, verdicts, note)
    :hand_back(reason) => assignments.hand_back(edit db, edit tx, kiosk_id, reason)
  }
}

// Those calls return nothing, so only a refusal could tell.
fn refusal_of<E>(call: fn() fails E) -> E? {
  call() catch refusal { return refusal }
  none
}

// Neither secret changes whether a report or a hand-back is refused, or in what words.
pub fn refusals_hide_both(
  edit db: State,
  tx: Tx,
  kiosk_id: Text,
  ending: Ending,
  key: VisitKey,
  other: Private<Report>,
  take others: Problems,
) -> ProofOnly<Bool> fails nothing {
  claim result

  before = refusal_of(() => finish(copy db, copy tx, kiosk_id, ending))
  if key.1 != tx.user_id { db.reports.put(key, other) }
  db.problems = others
  after = refusal_of(() => finish(copy db, copy tx, kiosk_id, ending))
  proof_only(identical(before, after))
}
