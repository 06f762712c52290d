// Which kiosk comes next, and which errand it gets.
import server/private_rows
import ../share/counties { County }
import ./errand_rules
import ./follow_ups
import ./rotation_rules {
  awaits_second_try, goes_before, has_errand_in_use, has_follow_up_due, is_due_and_in_use,
  is_eligible, is_next_for, is_suspected, is_taken, reported_at,
}
import ./rows/errand { Script }
import ./rows/problem { coordinators, ProblemKey, Problems }
import ./rows/visit { Visit, VisitKey }
import ./state { State }
import ./waits

// The groups in the line, from its front.
pub type Need = second_try | follow_up | ordinary

// What decides a kiosk's place in the line. `last_checked` is the time of its latest report.
data Standing { need: Need, last_checked: Moment? }

// In each group, the longest unchecked goes first. A kiosk that has never been checked has waited
// longest.
spec fn is_more_urgent(one: Standing, other: Standing) -> Bool {
  if one.need != other.need { return one.need is :second_try or other.need is :ordinary }
  match (one.last_checked, other.last_checked) {
    (_, none) => false
    (none, some(_)) => true
    (some(checked), some(other_checked)) => checked < other_checked
  }
}

// The lowest goes first.
fn Standing.rank(self) -> (Int, Bool, Moment) {
  (Int(@need), @last_checked is not none, @last_checked else Moment.epoch())
}

pub fn last_checked(db: State, kiosk_id: Str) -> Moment? {
  claim if db.is_valid() { is_latest_report(db, kiosk_id, result) }

  latest = db.visits.all_by(it => it.checked).under(kiosk_id).reversed().limit(1).keys()
  prove every key: VisitKey {
    if key.0 == kiosk_id and db.visits.row(key) is some(saved) and saved.status is :reported {
      latest.size > 0
        and db.visits.row(latest[0]) is some(last)
        and saved.changed_at <= last.changed_at
    }
  }

  db.visits.get(try latest.first())?.changed_at
}

fn needs_second_try(db: State, kiosk_id: Str) -> Bool {
  claim result == awaits_second_try(db, kiosk_id)

  spec waiting = db.problems.rows_with(it => it.suspected_at_kiosk, kiosk_id)
  prove every key: ProblemKey {
    if waiting.has(key) { key.0 == kiosk_id and is_suspected(db, key) }
  }

  db.problems.count_by(it => it.suspected_at_kiosk, kiosk_id) > 0
}

// The problems at this kiosk whose follow-ups are due, in the order that they fell due. One whose
// errand is retired waits.
fn due_follow_ups(db: State, kiosk_id: Str, now: Moment) -> List<ProblemKey> {
  claim every key: ProblemKey {
    result.has(key) == (key.0 == kiosk_id and is_due_and_in_use(db, key, now))
  }

  waiting = db.problems.all_with_key(it => it.waiting_at_kiosk, kiosk_id).keys()
  prove every key: ProblemKey {
    if key.0 == kiosk_id and is_due_and_in_use(db, key, now) { waiting.has(key) }
  }

  due = waiting.filter(
    key => follow_ups.due_time(db.problems, key) is some(time)
      and time <= now
      and errand_in_use(db, key) is not none
  )
  prove every key: ProblemKey {
    due.has(key) == (key.0 == kiosk_id and is_due_and_in_use(db, key, now))
  }

  due.sorted_by(key => follow_ups.due_time(db.problems, key) else panic("it's due"))
}

pub fn need_of(db: State, kiosk_id: Str, now: Moment) -> Need {
  claim is_need_of(db, kiosk_id, now, result)

  // This is asked of every kiosk, and one count is enough for most.
  if db.problems.count_by(it => it.waiting_at_kiosk, kiosk_id) == 0 { return :ordinary }
  if needs_second_try(db, kiosk_id) { return :second_try }
  if due_follow_ups(db, kiosk_id, now).is_empty() { :ordinary } else { :follow_up }
}

pub fn is_assigned(db: State, kiosk_id: Str) -> Bool {
  claim result == is_taken(db, kiosk_id)

  db.visits.count_by(it => it.open_at_kiosk, kiosk_id) > 0
}

pub fn goes_to(db: State, tester_id: Str, county: County) -> Bool {
  counties = db.tester_counties.get(tester_id) else []
  counties.is_empty() or counties.has(county)
}

fn standing_of(db: State, kiosk_id: Str, now: Moment) -> Standing {
  claim if db.is_valid() { is_standing_of(db, kiosk_id, now, result) }

  Standing { need: need_of(db, kiosk_id, now), last_checked: last_checked(db, kiosk_id) }
}

fn may_get(db: State, kiosk_id: Str, tester_id: Str, now: Moment) -> Bool {
  claim result == is_eligible(db, kiosk_id, tester_id, now)

  db.kiosks.get(kiosk_id) is some(saved)
    and saved.is_in_rotation
    and goes_to(db, tester_id, saved.details.county)
    and not is_assigned(db, kiosk_id)
    and not db.visits.has((kiosk_id, tester_id))
    and waits.rests_until(db, kiosk_id, now) is none
}

// In a tie, the kiosk that was added first wins.
pub fn next_kiosk(db: State, tester_id: Str, now: Moment) -> Text? {
  claim if result is some(chosen) { may_get(db, chosen, tester_id, now) }

  // Whatever `may_get` says, no kiosk sees a face that it has seen before.
  claim if result is some(chosen) { db.visits.row((chosen, tester_id)) is none }

  // Nobody is turned away while there's a kiosk for them, and none is passed over for a less urgent
  // one.
  claim every id: Text {
    if may_get(db, id, tester_id, now) {
      result is some(chosen)
        and not is_more_urgent(standing_of(db, id, now), standing_of(db, chosen, now))
    }
  }

  // The same in terms of the saved rows, with ties too.
  claim if db.is_valid() and result is some(chosen) { is_next_for(db, chosen, tester_id, now) }
  claim if result is none {
    every id: Text { not is_eligible(db, id, tester_id, now) }
  }

  choices = db.kiosks.all().keys().filter(id => may_get(db, id, tester_id, now))
  chosen = try choices.min_by(id => standing_of(db, id, now).rank())
  prove every id: Text { is_eligible(db, id, tester_id, now) == choices.has(id) }
  prove every id in choices {
    not is_more_urgent(standing_of(db, id, now), standing_of(db, chosen, now))
  }

  prove every id in choices {
    if id < chosen {
      is_more_urgent(standing_of(db, chosen, now), standing_of(db, id, now))
    }
  }

  prove every id in choices {
    if db.is_valid() { not goes_before(db, id, chosen, now) }
  } by {
    standings_agree(db, id, standing_of(db, id, now), chosen, standing_of(db, chosen, now), now)
  }

  chosen
}

// The free kiosks, in the order that someone who had been nowhere would get them if none were
// resting.
pub fn line(db: State, now: Moment) -> List<Text> {
  free = db.kiosks.all()
    .to_list()
    .filter(((id, saved)) => saved.is_in_rotation and not is_assigned(db, id))
  free.map(((id, _)) => (standing_of(db, id, now).rank(), id)).sorted().map(((_, id)) => id)
}

// Returns an errand's id, and its script as it's worded now. A second try whose question is no
// longer asked gets the failed visit's wording instead, or that failure would be dropped.
pub fn next_errand(db: State, kiosk_id: Str, now: Moment) -> (Text, Script)? {
  claim if has_errand_in_use(db) { result is not none }
  claim if result is some((errand_id, script)) {
    errand_rules.may_hand_out(db, kiosk_id, errand_id, script, now)
  }

  waiting = db.problems.all_with_key(it => it.suspected_at_kiosk, kiosk_id).keys()
  prove every key: ProblemKey {
    waiting.has(key) == (key.0 == kiosk_id and is_suspected(db, key))
  }

  // They can be on different errands, if an assignment carried on after the kiosk's next report. Of
  // one report's failures, any that needs the old wording goes first, since that tries them all.
  oldest = waiting.min_by(key => (failed_visit(db, key).changed_at, is_still_asked(db, key)))
  if oldest is some(key) and not is_still_asked(db, key) {
    failed = failed_visit(db, key)
    return (failed.errand_id, failed.script)
  }

  errand_id = if (oldest else due_follow_ups(db, kiosk_id, now).first()) is some(key) {
    failed_visit(db, key).errand_id
  } else {
    try longest_unused_errand(db, kiosk_id)
  }

  (errand_id, try db.errands.get(errand_id)?.script)
}

fn is_still_asked(db: State, key: ProblemKey) -> Bool {
  errand_in_use(db, key) is some(script) and is_on_checklist(db.problems, key, script)
}

// Whether the script has the problem's question. This runs in a tester's call, to choose their
// assignment, so it gives out nothing else.
pub fn is_on_checklist(problems: Problems, key: ProblemKey, script: Script) -> Bool {
  problems.get(key) is some(stored)
    and stored.read(private_rows.read_as(coordinators)) is some(known)
    and script.checklist.any(item => item.question == known.question)
}

// The problem's errand as it's worded now, or none if that's retired.
fn errand_in_use(db: State, key: ProblemKey) -> Script? {
  saved = try db.errands.get(failed_visit(db, key).errand_id)
  if saved.is_in_use { saved.script } else { none }
}

fn failed_visit(db: State, key: ProblemKey) -> Visit {
  db.visits.get((key.0, key.1)) else panic("a problem comes from a visit")
}

// Returns the id of the errand that this kiosk has gone longest without. A tie goes to the one that
// has been handed out least, so that new kiosks don't all get the same. One that couldn't be done
// there has had its turn, or it would be handed to every tester who followed.
fn longest_unused_errand(db: State, kiosk_id: Str) -> Text? {
  oldest_first = db.visits.all()
    .under(kiosk_id)
    .values()
    .filter(past => past.status is :reported | :handed_back(:impossible))
    .sorted_by(past => past.changed_at)
  in_use = db.errands.all().keys().filter(id => db.errands.get(id)?.is_in_use == true)
  in_use.min_by(id => {
    last_run = oldest_first.find_last_where(past => past.errand_id == id) else -1
    (last_run, db.visits.count_by(it => it.errand, id))
  })
}

// ## From a Standing to the saved rows

spec fn is_latest_report(db: State, kiosk_id: Str, time: Moment?) -> Bool {
  (time is none or any key: VisitKey { key.0 == kiosk_id and reported_at(db, key) == time })
    and every key: VisitKey {
      if key.0 == kiosk_id and reported_at(db, key) is some(sent) {
        time is some(latest) and sent <= latest
      }
    }
}

spec fn is_need_of(db: State, kiosk_id: Str, now: Moment, need: Need) -> Bool {
  if awaits_second_try(db, kiosk_id) { return need is :second_try }
  if has_follow_up_due(db, kiosk_id, now) { need is :follow_up } else { need is :ordinary }
}

spec fn is_standing_of(db: State, kiosk_id: Str, now: Moment, standing: Standing) -> Bool {
  is_need_of(db, kiosk_id, now, standing.need)
    and is_latest_report(db, kiosk_id, standing.last_checked)
}

proof fn standings_agree(
  db: State,
  id: Str,
  one: Standing,
  other_id: Str,
  other: Standing,
  now: Moment,
) {
  require is_standing_of(db, id, now, one) and is_standing_of(db, other_id, now, other)
  claim goes_before(db, id, other_id, now)
    == (is_more_urgent(one, other) or (not is_more_urgent(other, one) and id < other_id))
}
