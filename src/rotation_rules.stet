// Which kiosk a tester should get, in terms of the saved rows. This uses no index, and shares no
// code with rotation.stet.
import server/private_rows { Private }
import ./rows/problem { Problem, ProblemKey }
import ./rows/visit { VisitKey }
import ./state { State }
import ./wait_rules

pub spec fn is_taken(db: State, kiosk_id: Str) -> Bool {
  any key: VisitKey {
    key.0 == kiosk_id and db.visits.row(key)?.status is some(:open)
  }
}

pub spec fn is_eligible(db: State, kiosk_id: Str, tester_id: Str, now: Moment) -> Bool {
  db.kiosks.row(kiosk_id) is some(saved)
    and saved.is_in_rotation
    and not is_taken(db, kiosk_id)
    and not wait_rules.is_resting(db, kiosk_id, now)
    and db.visits.row((kiosk_id, tester_id)) is none
    and if db.tester_counties.row(tester_id) is some(counties) and counties.size > 0 {
      counties.has(saved.details.county)
    }
}

pub spec fn is_suspected(db: State, key: ProblemKey) -> Bool {
  db.problems.row(key) is some(stored)
    and stored.read(private_rows.read_as(stored.owner))?.finding is some(:suspected)
}

pub spec fn awaits_second_try(db: State, kiosk_id: Str) -> Bool {
  any key: ProblemKey { key.0 == kiosk_id and is_suspected(db, key) }
}

// A follow-up waits while its errand is retired.
pub spec fn is_due_and_in_use(db: State, key: ProblemKey, now: Moment) -> Bool {
  has_fallen_due(db.problems.row(key), now)
    and db.visits.row((key.0, key.1)) is some(failed)
    and db.errands.row(failed.errand_id)?.is_in_use == true
}

pub fn has_fallen_due(row: Private<Problem>?, now: Moment) -> Bool {
  row is some(stored)
    and stored.read(private_rows.read_as(stored.owner))?.resolution?.follow_up is some(planned)
    and planned.outcome is :awaited
    and planned.due <= now
}

// Coordinators see this as "Follow-up due", which leaves out one whose errand is retired.
pub spec fn has_follow_up_due(db: State, kiosk_id: Str, now: Moment) -> Bool {
  any key: ProblemKey { key.0 == kiosk_id and is_due_and_in_use(db, key, now) }
}

pub spec fn reported_at(db: State, key: VisitKey) -> Moment? {
  stored = try db.reports.row(key)
  stored.read(private_rows.read_as(key.1))?.sent_at
}

// `other` has a report that was sent after every report on `one`, which may have none.
pub spec fn is_longer_unchecked(db: State, one: Str, other: Str) -> Bool {
  any latest: VisitKey {
    latest.0 == other and reported_at(db, latest) is some(later) and every key: VisitKey {
      if key.0 == one and reported_at(db, key) is some(earlier) { earlier < later }
    }
  }
}

// Second tries go first, then follow-ups that are due, and then the rest. In each group it's the
// longest unchecked. A tie goes to the lower id, which is the kiosk that was added first.
pub spec fn goes_before(db: State, one: Str, other: Str, now: Moment) -> Bool {
  if awaits_second_try(db, one) != awaits_second_try(db, other) {
    return awaits_second_try(db, one)
  }

  if not awaits_second_try(db, one)
      and has_follow_up_due(db, one, now) != has_follow_up_due(db, other, now) {
    return has_follow_up_due(db, one, now)
  }

  is_longer_unchecked(db, one, other) or (not is_longer_unchecked(db, other, one) and one < other)
}

pub spec fn is_next_for(db: State, kiosk_id: Str, tester_id: Str, now: Moment) -> Bool {
  is_eligible(db, kiosk_id, tester_id, now) and every other: Text {
    if is_eligible(db, other, tester_id, now) { not goes_before(db, other, kiosk_id, now) }
  }
}

pub spec fn each_is_next_in_line(before: State, after: State, now: Moment) -> Bool {
  every key: VisitKey {
    if before.visits.row(key) is none and after.visits.row(key) is not none {
      is_next_for(before, key.0, key.1, now)
    }
  }
}

pub spec fn has_errand_in_use(db: State) -> Bool {
  any id: Text { db.errands.row(id)?.is_in_use == true }
}

pub spec fn has_assignment(db: State, tester_id: Str) -> Bool {
  any key: VisitKey {
    key.1 == tester_id and db.visits.row(key)?.status is some(:open)
  }
}

pub spec fn has_work_for(db: State, tester_id: Str, now: Moment) -> Bool {
  not has_assignment(db, tester_id)
    and not wait_rules.must_wait(db, tester_id, now)
    and has_errand_in_use(db)
    and any id: Text { is_eligible(db, id, tester_id, now) }
}
