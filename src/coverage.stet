// How each kiosk stands: when it was checked, what it's waiting for, and who is left to send.
import server/backend { Staff }
import ../share/counties { County }
import ./access
import ./roles
import ./rotation { Need }
import ./rows/kiosk { Kiosk, KioskDetails }
import ./state { database, State }
import ./waits

pub table Progress | label: Str {
  waiting          | "In line"
  second_try       | "Second try due"
  follow_up        | "Follow-up due"
  resting          | "Resting"
  assigned         | "Tester assigned"
  taken_out        | "Out of rotation"
}

pub data ListedKiosk {
  key id: Text,
  details: KioskDetails,
  progress: Progress,
  rests_until: Moment?,
  last_checked: Moment?,
  confirmed_problems: Int,
  new_faces: Int,  // how many testers could still be sent there
}

// The ids of the testers who can sign in, under each county that they go to.
pub type Roster = Map<County, Set<Text>>

pub fn roster(db: State) -> Roster {
  active = database.members()
    .list().items
    .filter(it => not (it.disabled or it.invited or roles.is_coordinator(it.role)))
  ids = active.map(it => it.id)
  Map.of(County.all, county => (county, Set.of(ids.filter(id => rotation.goes_to(db, id, county)))))
}

pub fn of_kiosk(
  db: State,
  staff: Staff,
  testers: Roster,
  id: Str,
  saved: Kiosk,
  now: Moment,
) -> ListedKiosk {
  rests_until = waits.rests_until(db, id, now)
  ListedKiosk {
    id,
    details: saved.details,
    progress: progress_of(
      saved.is_in_rotation,
      rotation.is_assigned(db, id),
      rests_until is not none,
      rotation.need_of(db, id, now),
    ),
    rests_until,
    last_checked: rotation.last_checked(db, id),
    confirmed_problems: access.problem_keys_at(db, staff, id)
      .count(key => access.problem_at(db, staff, key).stage() is :confirmed),
    new_faces: count_new_faces(db, testers, id, saved.details.county),
  }
}

table progress_of(
  is_in_rotation: Bool,
  is_assigned: Bool,
  is_resting: Bool,
  need: Need,
) -> Progress {
  false | _    | _    | _           => :taken_out
  _     | true | _    | _           => :assigned
  _     | _    | true | _           => :resting
  _     | _    | _    | :second_try => :second_try
  _     | _    | _    | :follow_up  => :follow_up
  _     | _    | _    | :ordinary   => :waiting
}

fn count_new_faces(db: State, testers: Roster, kiosk_id: Str, county: County) -> Int {
  nearby = testers.get(county) else panic("a roster has every county")
  nearby.size - db.visits.all().under(kiosk_id).keys().count(key => nearby.has(key.1))
}
