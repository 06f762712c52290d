// Problems that are confirmed again after a fix. It's worked out from the kiosk's other problems,
// so those that an earlier build resolved count too.
import server/backend { Staff }
import ./access
import ./rows/problem { Problem }
import ./state { State }

// A kiosk's problems that a coordinator has resolved, oldest fix first.
pub fn fixed_at(db: State, staff: Staff, kiosk_id: Str) -> List<Problem> {
  access.problem_keys_at(db, staff, kiosk_id)
    .map(key => access.problem_at(db, staff, key))
    .filter(it => it.resolution is not none)
    .sorted_by(it => it.resolved_at())
}

// Those of its kiosk's `fixed` problems that this one repeats. If there are any, it came back.
pub fn repeated_by(saved: Problem, fixed: [Problem]) -> List<Problem> {
  if saved.finding is not :confirmed(_) { return [] }
  fixed.filter(
    earlier => earlier.errand_id == saved.errand_id
      and earlier.question == saved.question
      and (saved.resolution is none or earlier.resolved_at() < saved.resolved_at())
  )
}

// The ids of the kiosks where a problem has come back, and is yet to be resolved. The latest
// comes first.
pub fn kiosk_ids(db: State, staff: Staff) -> List<Text> {
  var ids = Set<Text>()
  count = access.count_problems(db, staff, :confirmed)
  for key in access.problem_keys(db, staff, :confirmed, count) {
    if ids.has(key.0) { continue }
    repeated = repeated_by(access.problem_at(db, staff, key), fixed_at(db, staff, key.0))
    if not repeated.is_empty() { ids.add(key.0) }
  }

  ids.keys()
}
