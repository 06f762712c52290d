// The coordinators' list of kiosks.
import server/backend { Staff }
import ./rows/kiosk { KioskDetails }
import ./state { State }

pub data ListedKiosk { key id: Text, details: KioskDetails, is_in_rotation: Bool }

export query list(_: Staff, db: State) -> List<ListedKiosk> {
  db.kiosks.all().to_list().map(((id, saved)) => ListedKiosk {
    id,
    details: saved.details,
    is_in_rotation: saved.is_in_rotation,
  })
}
