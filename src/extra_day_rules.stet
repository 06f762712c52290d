// What the rules about the extra day in state.stet mean. They share no code with extra_days.stet.
import server/saved_state { Tx }
import ./roles { Role }
import ./state { State }

// The mark goes on once and stays on, and a deadline only moves as it does.
pub fn each_is_given_once_by_a_coordinator(before: State, after: State, tx: Tx) -> Bool {
  after.visits.all_changes(before.visits, (_, old_visit, new_visit) => {
    now = new_visit else return true
    was = old_visit else return not now.has_extra_day
    (now.has_extra_day == was.has_extra_day and now.due == was.due)
      or (roles.is_coordinator(tx.role) and not was.has_extra_day and now.has_extra_day)
  })
}

pub fn each_is_the_day_after_the_deadline(before: State, after: State, tx: Tx) -> Bool {
  after.visits.all_changes(before.visits, (_, old_visit, new_visit) => {
    was = old_visit else return true
    now = new_visit else return true
    now.has_extra_day == was.has_extra_day or (now.due == was.due + 24h and tx.now < now.due)
  })
}

// ## What must never happen

// An open assignment is called off when its tester is disabled or promoted, but one that had run
// out wasn't. Someone who has been promoted has read the kiosk's reports.
pub fn only_a_tester_carries_on(before: State, after: State, tx: Tx) -> Bool {
  after.visits.all_changes(before.visits, (key, old_visit, new_visit) => {
    if old_visit?.status is not some(:ran_out) or new_visit?.status is not some(:open) {
      return true
    }

    tx.members.get(key.1) is some(member)
      and member.role <= Role.tester.rank()
      and not member.disabled
  })
}

// This goes by when the assignment was handed out, which another rule keeps from changing.
pub fn no_report_is_overdue(before: State, after: State, tx: Tx) -> Bool {
  after.reports.all_changes(before.reports, (key, _, _) => {
    assigned = before.visits.get(key) else return false
    tx.now < assigned.handed_out_at() + if assigned.has_extra_day { 96h } else { 72h }
  })
}
