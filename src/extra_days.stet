// A coordinator gives an assignment one more day.
import calls
import server/backend { Staff, Tx }
import ./rows/visit { extra_day, Status, Visit }
import ./state { State }

export mutation give(_: Staff, edit db: State, edit tx: Tx, kiosk_id: Text, tester_id: Text) {
  key = (kiosk_id, tester_id)
  saved = db.visits.get(key) else fail calls.not_found("There's no such assignment.")
  if why_not(saved, tx.now) is some(reason) { fail calls.invalid(reason) }
  db.visits.put(key, Visit { ..saved, due: saved.due + extra_day, has_extra_day: true })
}

// This goes by the deadline, since a server that was down marks a visit as run out late.
fn why_not(saved: Visit, now: Moment) -> Str? {
  refusal(saved.status, saved.has_extra_day, is_too_late: now >= saved.due + extra_day)
}

table refusal(status: Status, has_extra_day: Bool, is_too_late: Bool) -> Str? {
  :reported       | _    | _    => "That assignment has already been reported on."
  :handed_back(_) | _    | _    => "That assignment has been handed back."
  :called_off     | _    | _    => "That assignment has been called off."
  _               | true | _    => "That assignment has already had its extra day."
  _               | _    | true => "It's too late, since that assignment ran out a day or more ago."
  :ran_out        | _    | _    => "That assignment has run out."
  :open           | _    | _    => none
}
