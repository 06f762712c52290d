// What the rules about follow-ups in state.stet mean.
import server/saved_state { Tx }
import ./problem_rules { problem_in }
import ./state { State }

// Another rule keeps it from being moved or dropped afterwards.
pub fn each_fix_gets_one(before: State, after: State, tx: Tx) -> Bool {
  after.problems.all_changes(before.problems, (_, old_row, new_row) => {
    if problem_in(old_row)?.resolution is not none { return true }
    resolution = problem_in(new_row)?.resolution else return true
    started = resolution.follow_up else return false
    started.resolved_at == tx.now and tx.now <= started.due <= tx.now + 24h * 30
  })
}
