// The figures on the coordinators' first screen.
import server/backend { Now, Staff }
import ./access
import ./came_back
import ./coverage { ListedKiosk }
import ./rotation
import ./state { database }
import ./waits

// How lately a kiosk has been checked.
pub table Freshness | label: Str {
  week              | "In the last 7 days"
  month             | "7 to 30 days ago"
  older             | "Over 30 days ago"
  unchecked         | "Never"
}

fn freshness(last_checked: Moment?, now: Moment) -> Freshness {
  checked = last_checked else return :unchecked
  if now - checked <= 24h * 7 { :week } else if now - checked <= 24h * 30 { :month } else { :older }
}

// Only kiosks that are in the rotation are counted or listed, but problems count everywhere.
pub data Overview {
  kiosk_counts: List<Int>,  // one for each Freshness, in order
  suspected_problems: Int,
  confirmed_problems: Int,
  awaited_follow_ups: Int,
  next_in_line: List<ListedKiosk>,
  out_of_faces: List<ListedKiosk>,  // They're in line, but there's nobody left to send.
  often_shut: List<ListedKiosk>,    // closed or not found twice or more since their last report
  came_back: List<ListedKiosk>,     // A problem has come back there, and isn't resolved yet.
  has_errands: Bool,
  has_testers: Bool,
}

const line_length = 5

export query get(staff: Staff, now: Now) -> Overview {
  db = database.state()
  testers = coverage.roster(db)
  in_rotation = access.kiosks(db, staff).filter(((_, saved)) => saved.is_in_rotation)
  ages = in_rotation.map(((id, _)) => freshness(rotation.last_checked(db, id), now))
  times_shut = waits.times_found_shut(db)
  often_shut = in_rotation
    .filter(((id, _)) => (times_shut.get(id) else 0) >= 2)
    .map(((id, saved)) => coverage.of_kiosk(db, staff, testers, id, saved, now))
  line = rotation.line(db, now)
    .map(id => coverage.of_kiosk(db, staff, testers, id, access.kiosk_with_id(db, staff, id), now))
  var next_in_line = line.filter(it => it.new_faces > 0 and it.progress is not :resting)
  next_in_line.truncate(line_length)

  Overview {
    kiosk_counts: Freshness.all.map(band => ages.count(age => age == band)),
    suspected_problems: access.count_problems(db, staff, :suspected),
    confirmed_problems: access.count_problems(db, staff, :confirmed),
    awaited_follow_ups: access.count_problems(db, staff, :follow_up),
    next_in_line,
    out_of_faces: line.filter(it => it.new_faces == 0),
    often_shut,
    came_back: came_back.kiosk_ids(db, staff).map(
      id => coverage.of_kiosk(db, staff, testers, id, access.kiosk_with_id(db, staff, id), now)
    ),
    has_errands: access.errands(db, staff).any(((_, saved)) => saved.is_in_use),
    has_testers: testers.any((_, ids) => ids.size > 0),
  }
}
