// How long a kiosk or a tester waits after a hand-back. It's worked out from the visits, which
// never change once they've ended, so nothing can cut it short.
import ../share/limits { hours_of_rest, max_hand_backs }
import ./rotation
import ./rows/visit { VisitKey }
import ./state { State }
import ./wait_rules

const rest = 1h * hours_of_rest

// Returns none if the kiosk isn't resting.
pub fn rests_until(db: State, kiosk_id: Str, now: Moment) -> Moment? {
  claim (result is not none) == wait_rules.is_resting(db, kiosk_id, now)
  claim if result is some(told) {
    every at: Moment { wait_rules.is_resting(db, kiosk_id, at) == (at < told) }
  }

  latest = db.visits.all_by(it => it.found_shut).under(kiosk_id).reversed().limit(1).keys()
  prove every key: VisitKey {
    if key.0 == kiosk_id
        and db.visits.row(key) is some(saved)
        and saved.status is :handed_back(:closed | :not_found) {
      latest.size > 0
        and db.visits.row(latest[0]) is some(last)
        and saved.changed_at <= last.changed_at
    }
  }

  shut = try db.visits.get(try latest.first())
  end = shut.changed_at + rest
  if now < end { end } else { none }
}

// By kiosk id, how often it has been handed back as closed or not found since its last report.
pub fn times_found_shut(db: State) -> Map<Text, Int> {
  var times = Map<Text, Int>()
  for key in db.visits.all_by(it => it.found_shut).keys() {
    if rotation.last_checked(db, key.0) is some(checked) and ended_at(db, key) < checked {
      continue
    }

    times.get_or_insert(key.0, 0) += 1
  }

  times
}

// Returns none if the tester needn't wait for an assignment.
pub fn tester_waits_until(db: State, tester_id: Str, now: Moment) -> Moment? {
  claim (result is not none) == wait_rules.must_wait(db, tester_id, now)
  claim if result is some(told) {
    every at: Moment { wait_rules.must_wait(db, tester_id, at) == (at < told) }
  }

  own = db.visits.all_with_key(it => it.tester, tester_id).keys()
  made = own.filter(key => db.visits.get(key)?.status is some(:handed_back(_)))
  oldest_first = made.sorted_by(key => ended_at(db, key))
  prove every key: VisitKey {
    oldest_first.has(key)
      == (key.1 == tester_id and db.visits.row(key)?.status is some(:handed_back(_)))
  }

  if oldest_first.size < max_hand_backs { return none }
  first = oldest_first.size - max_hand_backs
  end = ended_at(db, oldest_first[first]) + rest

  // Their last three make them wait until then, and every other hand-back is older.
  spec (a, b, c) = (oldest_first[first], oldest_first[first + 1], oldest_first[first + 2])
  prove a != b and a != c and b != c
  prove oldest_first.has(a) and oldest_first.has(b) and oldest_first.has(c)
  prove every key in oldest_first { key == b or key == c or ended_at(db, key) <= ended_at(db, a) }
  prove every at: Moment {
    if at < end {
      wait_rules.are_three_recent(db, tester_id, at, a.0, b.0, c.0)
    }
  }

  if now < end { end } else { none }
}

fn ended_at(db: State, key: VisitKey) -> Moment {
  db.visits.get(key)?.changed_at else panic("it came from the table")
}
