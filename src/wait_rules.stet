// What the rules in state.stet about waiting after a hand-back mean. They go by the saved visits,
// and share no code with waits.stet.
import server/saved_state { Tx }
import ./rows/visit { Visit, VisitKey }
import ./state { State }

// The waits are counted from this time. Another rule keeps it from changing afterwards.
pub fn each_hand_back_is_dated(before: State, after: State, tx: Tx) -> Bool {
  after.visits.all_changes(before.visits, (_, _, new_visit) => {
    given = new_visit else return true
    given.status is not :handed_back(_) or given.changed_at == tx.now
  })
}

fn starts_a_rest(row: Visit?, now: Moment) -> Bool {
  row is some(past)
    and past.status is :handed_back(:closed) | :handed_back(:not_found)
    and now < past.changed_at + 24h
}

pub spec fn is_resting(db: State, kiosk_id: Str, now: Moment) -> Bool {
  any key: VisitKey { key.0 == kiosk_id and starts_a_rest(db.visits.row(key), now) }
}

pub fn no_resting_kiosk_is_given(before: State, after: State, tx: Tx) -> Bool {
  after.visits.all_changes(before.visits, (key, old_visit, _) => {
    old_visit is not none or not was_just_shut(before, key.0, tx.now)
  })
}

fn was_just_shut(db: State, kiosk_id: Str, now: Moment) -> Bool {
  claim result == is_resting(db, kiosk_id, now)

  db.visits.all().under(kiosk_id).keys().any(key => starts_a_rest(db.visits.get(key), now))
}
