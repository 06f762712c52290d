// Which kiosk comes next, and which errand it gets.
import ../share/counties { County }
import ./rows/errand { Script }
import ./state { State }

// What decides a kiosk's place in the line. `last_checked` is the time of its latest report.
data Standing { needs_second_try: Bool, last_checked: Moment? }

// Second tries go first, and then the longest unchecked. A kiosk that has never been checked has
// waited longest.
spec fn is_more_urgent(one: Standing, other: Standing) -> Bool {
  if one.needs_second_try != other.needs_second_try { return one.needs_second_try }
  match (one.last_checked, other.last_checked) {
    (_, none) => false
    (none, some(_)) => true
    (some(checked), some(other_checked)) => checked < other_checked
  }
}

// The lowest goes first.
fn Standing.rank(self) -> (Bool, Bool, Moment) {
  (not @needs_second_try, @last_checked is not none, @last_checked else Moment.epoch())
}

pub fn last_checked(db: State, kiosk_id: Str) -> Moment? {
  latest = db.visits.all_by(it => it.checked).under(kiosk_id).reversed().limit(1).values()
  latest.first()?.changed_at
}

pub fn needs_second_try(db: State, kiosk_id: Str) -> Bool {
  db.problems.count_by(it => it.suspected_at_kiosk, kiosk_id) > 0
}

pub fn is_assigned(db: State, kiosk_id: Str) -> Bool {
  db.visits.count_by(it => it.open_at_kiosk, kiosk_id) > 0
}

pub fn goes_to(db: State, tester_id: Str, county: County) -> Bool {
  counties = db.tester_counties.get(tester_id) else []
  counties.is_empty() or counties.has(county)
}

fn standing_of(db: State, kiosk_id: Str) -> Standing {
  Standing {
    needs_second_try: needs_second_try(db, kiosk_id),
    last_checked: last_checked(db, kiosk_id),
  }
}

fn may_get(db: State, kiosk_id: Str, tester_id: Str) -> Bool {
  db.kiosks.get(kiosk_id) is some(saved)
    and saved.is_in_rotation
    and goes_to(db, tester_id, saved.details.county)
    and not is_assigned(db, kiosk_id)
    and not db.visits.has((kiosk_id, tester_id))
}

// In a tie, the kiosk that was added first wins.
pub fn next_kiosk(db: State, tester_id: Str) -> Text? {
  claim if result is some(chosen) { may_get(db, chosen, tester_id) }

  // Whatever `may_get` says, no kiosk sees a face that it has seen before.
  claim if result is some(chosen) { db.visits.row((chosen, tester_id)) is none }

  // Nobody is turned away while there's a kiosk for them, and none is passed over for a less urgent
  // one.
  claim every id: Text {
    if may_get(db, id, tester_id) {
      result is some(chosen) and not is_more_urgent(standing_of(db, id), standing_of(db, chosen))
    }
  }

  choices = db.kiosks.all().keys().filter(id => may_get(db, id, tester_id))
  choices.min_by(id => standing_of(db, id).rank())
}

// The free kiosks, in the order that someone who had been nowhere would get them.
pub fn line(db: State) -> List<Text> {
  free = db.kiosks.all()
    .to_list()
    .filter(((id, saved)) => saved.is_in_rotation and not is_assigned(db, id))
  free.map(((id, _)) => (standing_of(db, id).rank(), id)).sorted().map(((_, id)) => id)
}

// Returns an errand's id, and its script. A second try repeats the failed visit word for word, even
// if its errand has since been edited or retired.
pub fn next_errand(db: State, kiosk_id: Str) -> (Text, Script)? {
  if db.problems.all_with_key(it => it.suspected_at_kiosk, kiosk_id).keys().first() is some(key) {
    failed = db.visits.get((kiosk_id, key.1)) else panic("a problem comes from a visit")
    return (failed.errand_id, failed.script)
  }

  errand_id = try longest_unused_errand(db, kiosk_id)
  (errand_id, try db.errands.get(errand_id)?.script)
}

// Returns the id of the errand that this kiosk has gone longest without. A tie goes to the one that
// has been handed out least, so that new kiosks don't all get the same.
fn longest_unused_errand(db: State, kiosk_id: Str) -> Text? {
  oldest_first = db.visits.all_by(it => it.checked).under(kiosk_id).values()
  in_use = db.errands.all().keys().filter(id => db.errands.get(id)?.is_in_use == true)
  in_use.min_by(id => {
    last_run = oldest_first.find_last_where(past => past.errand_id == id) else -1
    (last_run, db.visits.count_by(it => it.errand, id))
  })
}
