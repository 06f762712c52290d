// How long a kiosk waits after a hand-back. It's worked out from the visits, which never change
// once they've ended, so nothing can cut it short.
import ./state { State }
import ./wait_rules

const rest = 24h

// Returns none if the kiosk isn't resting.
pub fn rests_until(db: State, kiosk_id: Str, now: Moment) -> Moment? {
  claim (result is not none) == wait_rules.is_resting(db, kiosk_id, now)

  latest = db.visits.all_by(it => it.found_shut).under(kiosk_id).reversed().limit(1).values()
  end = (try latest.first()).changed_at + rest
  if now < end { end } else { none }
}

// How often it has been handed back as closed or not found, from this time on.
pub fn times_found_shut(db: State, kiosk_id: Str, since: Moment?) -> Int {
  ever = db.visits.all_by(it => it.found_shut).under(kiosk_id)
  if since is some(start) { ever.from((kiosk_id, start)).count() } else { ever.count() }
}
