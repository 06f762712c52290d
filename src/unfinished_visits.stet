// Who may yet report on a kiosk. A failure or a fix is saved with their ids, since a report of
// theirs would come after it, and be about a visit that was handed out before.
import ./follow_up_rules
import ./state { State }

// The testers who have the kiosk, or whose time there ran out and may be given an extra day.
pub fn yet_to_report(db: State, kiosk_id: Str) -> List<Text> {
  claim every id: Text {
    result.has(id) == follow_up_rules.may_yet_report(db, (kiosk_id, id))
  }

  sent = db.visits.all().under(kiosk_id).keys()
  unfinished = sent.filter(key => db.visits.get(key)?.status is some(:open | :ran_out))
  prove every id: Text {
    unfinished.has((kiosk_id, id)) == follow_up_rules.may_yet_report(db, (kiosk_id, id))
  }

  unfinished.map(key => key.1)
}
