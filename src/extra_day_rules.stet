// What the rules about the extra day in state.stet mean. They share no code with extra_days.stet.
import server/saved_state { Tx }
import ./roles { Role }
import ./rotation_rules { has_assignment, is_taken }
import ./rows/visit { VisitKey }
import ./state { State }
import ./wait_rules { is_resting, must_wait }

pub spec fn may_be_given(db: State, tx: Tx, key: VisitKey) -> Bool {
  db.visits.row(key) is some(saved)
    and not saved.has_extra_day
    and tx.now < saved.due + 24h
    and (saved.status is :open
      or (saved.status is :ran_out and has_nothing_in_its_way(db, tx, key)))
}

spec fn has_nothing_in_its_way(db: State, tx: Tx, key: VisitKey) -> Bool {
  db.kiosks.row(key.0)?.is_in_rotation == true
    and not is_taken(db, key.0)
    and not is_resting(db, key.0, tx.now)
    and may_take_one_up(db, tx, key.1)
}

pub spec fn may_take_one_up(db: State, tx: Tx, tester_id: Str) -> Bool {
  is_active_tester(tx, tester_id)
    and not has_assignment(db, tester_id)
    and not must_wait(db, tester_id, tx.now)
}

fn is_active_tester(tx: Tx, id: Str) -> Bool {
  tx.members.get(id) is some(member) and member.role <= Role.tester.rank() and not member.disabled
}

// The mark goes on once and stays on, and a deadline only moves as it does.
pub fn each_is_given_once_by_a_coordinator(before: State, after: State, tx: Tx) -> Bool {
  after.visits.all_changes(before.visits, (_, old_visit, new_visit) => {
    now = new_visit else return true
    was = old_visit else return not now.has_extra_day
    (now.has_extra_day == was.has_extra_day and now.due == was.due)
      or (roles.is_coordinator(tx.role) and not was.has_extra_day and now.has_extra_day)
  })
}

pub fn each_is_the_day_after_the_deadline(before: State, after: State, tx: Tx) -> Bool {
  after.visits.all_changes(before.visits, (_, old_visit, new_visit) => {
    was = old_visit else return true
    now = new_visit else return true
    now.has_extra_day == was.has_extra_day or (now.due == was.due + 24h and tx.now < now.due)
  })
}

// ## What must never happen

// An open assignment is called off when its tester is disabled or promoted, but one that had run
// out wasn't. Someone who has been promoted has read the kiosk's reports.
pub fn only_a_tester_carries_on(before: State, after: State, tx: Tx) -> Bool {
  after.visits.all_changes(before.visits, (key, old_visit, new_visit) => {
    has_carried_on = old_visit?.status is some(:ran_out) and new_visit?.status is some(:open)
    not has_carried_on or is_active_tester(tx, key.1)
  })
}
