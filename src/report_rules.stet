// What the rules about reports in state.stet mean. Each compares the State before a change with the
// one after it.
import server/saved_state { Tx }
import ./state { State }

pub fn each_is_by_its_tester(before: State, after: State, tx: Tx) -> Bool {
  after.reports.all_changes(before.reports, (key, _, new_report) => {
    key.1 == tx.user_id
      and new_report?.owner == tx.user_id
      and before.visits.get(key) is some(assigned)
      and assigned.status is :open
      and tx.now < assigned.due
  })
}
