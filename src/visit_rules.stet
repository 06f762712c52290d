// What the rules about visits in state.stet mean. Each compares the State before a change with the
// one after it.
import server/saved_state { Tx }
import ./role_rules
import ./roles
import ./rows/visit { Visit }
import ./state { State }

// A visit's key has its kiosk and its tester, so the only ways to get a kiosk twice are to remove
// the first visit, reopen it or write over it. All that may happen to one is that it ends,
// or carries on for an extra day.
pub fn none_is_redone(before: State, after: State) -> Bool {
  after.visits.all_changes(before.visits, (_, old_visit, new_visit) => {
    was = old_visit else return true
    now = new_visit else return false
    has_ended(was, now) or has_carried_on(was, now)
  })
}

fn has_ended(was: Visit, now: Visit) -> Bool {
  was.status is :open
    and now.status is not :open
    and now == Visit { ..was, status: now.status, changed_at: now.changed_at }
}

// extra_day_rules.stet says who may do this, and what becomes of the deadline.
fn has_carried_on(was: Visit, now: Visit) -> Bool {
  was.status is :open | :ran_out
    and not was.has_extra_day
    and now == Visit {
      ..was,
      status: :open,
      changed_at: now.changed_at,
      due: now.due,
      has_extra_day: true,
    }
}

// Whether a visit has just been handed out, or has carried on after running out.
pub fn is_started(old_visit: Visit?, new_visit: Visit?) -> Bool {
  old_visit is none or is_opened(old_visit, new_visit)
}

pub fn each_is_asked_for(before: State, after: State, tx: Tx) -> Bool {
  after.visits.all_changes(before.visits, (key, old_visit, new_visit) => {
    old_visit is not none
      or (key.1 == tx.user_id and role_rules.is_by_a_tester(tx) and is_open(new_visit))
  })
}

pub fn each_gets_three_days(before: State, after: State, tx: Tx) -> Bool {
  after.visits.all_changes(before.visits, (_, old_visit, new_visit) => {
    now = new_visit else return true
    if old_visit is none {
      now.due == tx.now + 72h
    } else {
      now.status is not :ran_out or tx.now >= now.due
    }
  })
}

// Whether a visit counts for a follow-up goes by this time, and so does the limit on its report.
pub fn each_is_dated(before: State, after: State, tx: Tx) -> Bool {
  after.visits.all_changes(before.visits, (_, old_visit, new_visit) => {
    now = new_visit else return true
    was = old_visit else return now.changed_at == tx.now and now.handed_out_at() == tx.now
    now.handed_out_at() == was.handed_out_at()
  })
}

pub fn each_is_ended_by_the_right_person(before: State, after: State, tx: Tx) -> Bool {
  after.visits.all_changes(before.visits, (key, _, new_visit) => {
    now = new_visit else return true
    match now.status {
      :reported | :handed_back(_) => key.1 == tx.user_id
      :called_off => roles.is_coordinator(tx.role)
      :open | :ran_out => true
    }
  })
}

pub fn one_open_per_kiosk(before: State, after: State) -> Bool {
  after.visits.all_changes(before.visits, (key, old_visit, new_visit) => {
    not is_opened(old_visit, new_visit) or after.visits.count_by(it => it.open_at_kiosk, key.0) <= 1
  })
}

pub fn one_open_per_tester(before: State, after: State) -> Bool {
  after.visits.all_changes(before.visits, (key, old_visit, new_visit) => {
    not is_opened(old_visit, new_visit)
      or after.visits.count_by(it => it.open_for_tester, key.1) <= 1
  })
}

// This can be broken by opening a visit, or by taking a kiosk out.
pub fn open_only_in_rotation(before: State, after: State) -> Bool {
  after.visits.all_changes(before.visits, (key, old_visit, new_visit) => {
    not is_opened(old_visit, new_visit) or after.kiosks.get(key.0)?.is_in_rotation == true
  })
    and after.kiosks.all_changes(before.kiosks, (id, old_kiosk, new_kiosk) => {
      is_taken_out = old_kiosk?.is_in_rotation == true and new_kiosk?.is_in_rotation != true
      not is_taken_out or after.visits.count_by(it => it.open_at_kiosk, id) == 0
    })
}

// A visit that stays open can't break a rule that it kept before. At a start, every row is new.
fn is_opened(old_visit: Visit?, new_visit: Visit?) -> Bool {
  is_open(new_visit) and not is_open(old_visit)
}

fn is_open(row: Visit?) -> Bool { row?.status is some(:open) }
