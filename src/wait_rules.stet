// What the rules in state.stet about waiting after a hand-back mean. They go by the saved visits,
// and share no code with waits.stet.
import server/saved_state { Tx }
import ./rotation_rules
import ./rows/visit { Visit, VisitKey }
import ./state { State }
import ./visit_rules { is_started }

// The waits are counted from this time. Another rule keeps it from changing afterwards.
pub fn each_hand_back_is_dated(before: State, after: State, tx: Tx) -> Bool {
  after.visits.all_changes(before.visits, (_, _, new_visit) => {
    given = new_visit else return true
    given.status is not :handed_back(_) or given.changed_at == tx.now
  })
}

// ## Kiosks

fn starts_a_rest(row: Visit?, now: Moment) -> Bool {
  row is some(past)
    and past.status is :handed_back(:closed) | :handed_back(:not_found)
    and now < past.changed_at + 24h
}

pub spec fn is_resting(db: State, kiosk_id: Str, now: Moment) -> Bool {
  any key: VisitKey { key.0 == kiosk_id and starts_a_rest(db.visits.row(key), now) }
}

pub fn no_resting_kiosk_is_given(before: State, after: State, tx: Tx) -> Bool {
  after.visits.all_changes(before.visits, (key, old_visit, new_visit) => {
    not is_started(old_visit, new_visit) or not was_just_shut(before, key.0, tx.now)
  })
}

fn was_just_shut(db: State, kiosk_id: Str, now: Moment) -> Bool {
  claim result == is_resting(db, kiosk_id, now)

  db.visits.all().under(kiosk_id).keys().any(key => starts_a_rest(db.visits.get(key), now))
}

// ## Testers

fn is_recent_hand_back(row: Visit?, now: Moment) -> Bool {
  row is some(past) and past.status is :handed_back(_) and now < past.changed_at + 24h
}

// They've made three hand-backs in the last 24 hours.
pub spec fn must_wait(db: State, tester_id: Str, now: Moment) -> Bool {
  any a: Text, b: Text, c: Text { are_three_recent(db, tester_id, now, a, b, c) }
}

// `a`, `b` and `c` are kiosks' ids.
pub spec fn are_three_recent(
  db: State,
  tester_id: Str,
  now: Moment,
  a: Str,
  b: Str,
  c: Str,
) -> Bool {
  a != b
    and a != c
    and b != c
    and is_recent_hand_back(db.visits.row((a, tester_id)), now)
    and is_recent_hand_back(db.visits.row((b, tester_id)), now)
    and is_recent_hand_back(db.visits.row((c, tester_id)), now)
}

pub fn no_waiting_tester_is_given_one(before: State, after: State, tx: Tx) -> Bool {
  after.visits.all_changes(before.visits, (key, old_visit, new_visit) => {
    not is_started(old_visit, new_visit) or not has_just_handed_back_three(before, key.1, tx.now)
  })
}

fn has_just_handed_back_three(db: State, tester_id: Str, now: Moment) -> Bool {
  claim result == must_wait(db, tester_id, now)

  own = db.visits.all_with_key(it => it.tester, tester_id).keys()
  recent = own.filter(key => is_recent_hand_back(db.visits.get(key), now))
  prove every key: VisitKey {
    recent.has(key) == (key.1 == tester_id and is_recent_hand_back(db.visits.row(key), now))
  }

  if recent.size < 3 { return false }
  prove recent.has(recent[0]) and recent.has(recent[1]) and recent.has(recent[2])
  prove recent[0] < recent[1] < recent[2]
  prove are_three_recent(db, tester_id, now, recent[0].0, recent[1].0, recent[2].0)
  true
}

// A hand-back is never refused, so an open assignment counts as one that may yet be made.
spec fn is_or_may_be_recent(row: Visit?, now: Moment) -> Bool {
  is_recent_hand_back(row, now) or row?.status is some(:open)
}

spec fn are_four(db: State, tester_id: Str, now: Moment, a: Str, b: Str, c: Str, d: Str) -> Bool {
  (a != b and a != c and a != d and b != c and b != d and c != d)
    and is_or_may_be_recent(db.visits.row((a, tester_id)), now)
    and is_or_may_be_recent(db.visits.row((b, tester_id)), now)
    and is_or_may_be_recent(db.visits.row((c, tester_id)), now)
    and is_or_may_be_recent(db.visits.row((d, tester_id)), now)
}

// Nobody has made four hand-backs in the last 24 hours, or is in a position to.
pub spec fn all_keep_to_three(db: State, now: Moment) -> Bool {
  every tester_id: Text, a: Text, b: Text, c: Text, d: Text {
    not are_four(db, tester_id, now, a, b, c, d)
  }
}

// `State.rules` proves that no change breaks that. It's also true of a new server, and stays true
// as time passes.
pub proof fn keeping_to_three_lasts(db: State, now: Moment, later: Moment) {
  claim all_keep_to_three(State {}, now)
  claim if now <= later and all_keep_to_three(db, now) { all_keep_to_three(db, later) }
}

// If a new assignment were one of four, the other three would have made its tester wait.
pub proof fn assigning_keeps_to_three(before: State, after: State, key: VisitKey, now: Moment) {
  require after.visits.differs_only_at(before.visits, key)
  require not rotation_rules.has_assignment(before, key.1) and not must_wait(before, key.1, now)
  claim if all_keep_to_three(before, now) { all_keep_to_three(after, now) }

  prove every tester_id: Text, a: Text, b: Text, c: Text, d: Text {
    if are_four(after, tester_id, now, a, b, c, d) {
      are_four(before, tester_id, now, a, b, c, d)
        or are_three_recent(before, key.1, now, b, c, d)
        or are_three_recent(before, key.1, now, a, c, d)
        or are_three_recent(before, key.1, now, a, b, d)
        or are_three_recent(before, key.1, now, a, b, c)
    }
  }
}

// An assignment that was open already counted, and one that had run out is like a new one.
pub proof fn carrying_on_keeps_to_three(before: State, after: State, key: VisitKey, now: Moment) {
  require after.visits.differs_only_at(before.visits, key)
  require before.visits.row(key)?.status is some(:open)
    or (not rotation_rules.has_assignment(before, key.1) and not must_wait(before, key.1, now))
  claim if all_keep_to_three(before, now) { all_keep_to_three(after, now) }

  if before.visits.row(key)?.status is some(:open) {
    prove every tester_id: Text, a: Text, b: Text, c: Text, d: Text {
      if are_four(after, tester_id, now, a, b, c, d) {
        are_four(before, tester_id, now, a, b, c, d)
      }
    }
  } else {
    assigning_keeps_to_three(before, after, key, now)
  }
}
