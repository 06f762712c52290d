// Who may see what. Queries and mutations get their rows from these functions. One that takes a
// `Staff` can only be reached by a coordinator or an admin.
import calls
import server/backend { Staff }
import ./rows/errand { Errand }
import ./rows/kiosk { Kiosk }
import ./state { State }

pub fn kiosks(db: State, _: Staff) -> List<(Text, Kiosk)> { db.kiosks.all().to_list() }

pub fn kiosk_with_id(db: State, _: Staff, id: Str) -> Kiosk {
  db.kiosks.get(id) else fail calls.not_found("There's no such kiosk.")
}

pub fn errands(db: State, _: Staff) -> List<(Text, Errand)> { db.errands.all().to_list() }

pub fn errand_with_id(db: State, _: Staff, id: Str) -> Errand {
  db.errands.get(id) else fail calls.not_found("There's no such errand.")
}
