// What the rules about problems in state.stet mean. They go by the saved reports, and share no code
// with second_tries.stet.
import server/private_rows { Private, Reader }
import ./rows/problem { coordinators, Problem, ProblemKey }
import ./rows/report { Answer }
import ./rows/visit { VisitKey }
import ./state { State }

// Only `State.rules` and `State.invariants` may make a Reader, so they lend these the means.
type ReadAs = fn(Str) -> Reader

// Whether this visit was on the problem's errand, and its report failed the problem's item.
fn has_failed(db: State, key: VisitKey, about: Problem, read_as: ReadAs) -> Bool {
  db.visits.get(key)?.errand_id == about.errand_id
    and db.reports.get(key) is some(stored)
    and stored.read(read_as(key.1)) is some(sent)
    and sent.answers.has(Answer { question: about.question, verdict: :no })
}

// One tester has failed the problem's item, and if it's confirmed then so has another.
fn has_evidence(db: State, key: ProblemKey, stored: Private<Problem>, read_as: ReadAs) -> Bool {
  (kiosk_id, first_tester, _) = key
  saved = stored.read(read_as(coordinators)) else return false
  if not has_failed(db, (kiosk_id, first_tester), saved, read_as) { return false }
  :confirmed(second_tester) = saved.finding else return true
  second_tester != first_tester and has_failed(db, (kiosk_id, second_tester), saved, read_as)
}

// A problem starts with its evidence, and no edit loses it. Other rules keep that evidence from
// changing. A proof starts from any rows at all, so this has to excuse one that never had any.
pub fn each_has_evidence(before: State, after: State, read_as: ReadAs) -> Bool {
  after.problems.all_changes(before.problems, (key, old_row, new_row) => {
    stored = new_row else return true
    has_evidence(after, key, stored, read_as)
      or (old_row is some(was) and not has_evidence(after, key, was, read_as))
  })
}

// Each item that a new report fails is either waiting for a second try, or confirmed.
pub fn no_failure_is_overlooked(before: State, after: State, read_as: ReadAs) -> Bool {
  after.reports.all_changes(before.reports, (key, _, new_row) => {
    stored = new_row else return true
    sent = stored.read(read_as(key.1)) else return false
    at_kiosk = after.problems.all().under(key.0).values()
    sent.answers.all(
      answer => answer.verdict is not :no or at_kiosk.any(row => {
        row.read(read_as(coordinators)) is some(known)
          and known.is_live()
          and known.question == answer.question
          and after.visits.get(key)?.errand_id == known.errand_id
      })
    )
  })
}
