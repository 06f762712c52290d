// A plain model of the rules about assignments and problems, written from NOTES.md. It shares a few
// types with the server, and none of its code. model.tests compares the two.
import ../share/counties { County }
import ./rows/problem { Stage }
import ./rows/report { Verdict }
import ./rows/visit { Reason, Status }

// ## Its testers, kiosks and errands

pub type Who = amina | brian | chebet | daudi | esther
pub type Chore = fee | deposit

pub table Place | county: County {
  baraka        | :nairobi
  neema         | :nairobi
  pwani         | :mombasa
  tumaini       | :kisumu
}

pub type Reach = anywhere | capital | coast

pub table counties_in(reach: Reach) -> List<County> {
  :anywhere => []
  :capital  => [:nairobi]
  :coast    => [:lamu, :mombasa]
}

// Each keeps the fee's item, so that a problem with it can outlast an edit.
pub type Wording = usual | swapped | reworded | shortened

pub table questions_in(wording: Wording) -> List<Text> {
  :usual     => ["Right fee?", "Poster up?"]
  :swapped   => ["Poster up?", "Right fee?"]
  :reworded  => ["Right fee?", "Polite?"]
  :shortened => ["Right fee?"]
}

// ## What it remembers

pub data Trip {
  who: Who,
  place: Place,
  chore: Chore,
  wording: Wording,
  status: Status = :open,
  hours_left: Int = 72,
  has_extra_day: Bool = false,
  fixes_due: List<Int> = [],  // the numbers of those that were due there when it was handed out
}

// Fixes are numbered in the order that they were made.
pub data Fix {
  number: Int,
  hours_left: Int,
  label: Text = "Awaiting follow-up",
  deciders: List<Text> = [],
}

// `trip` is the one that failed it first. `in_vain` has the testers whose tries settled nothing.
pub data Issue {
  trip: Trip,
  question: Text,
  stage: Stage,
  witnesses: List<Text>,
  sent_earlier: List<Who>,  // all who had been given its kiosk when it first failed
  in_vain: List<Text> = [],
  fix: Fix? = none,
  already_tried: List<Int> = [],  // the numbers of its item's fixes, when it was confirmed
}

fn Issue.is_about(self, trip: Trip, question: Str) -> Bool {
  @trip.place == trip.place and @trip.chore == trip.chore and @question == question
}

pub data HandBack { trip: Trip, reason: Reason, hours_ago: Int = 0 }

// Each list is in the order that things happened.
pub data Model {
  trips: List<Trip> = [],
  reported: List<Trip> = [],
  tried: List<Trip> = [],  // reported on, or found to be impossible
  hand_backs: List<HandBack> = [],
  issues: List<Issue> = [],
  wordings: Map<Chore, Wording> = Map(),
  reaches: Map<Who, Reach> = Map(),
  retired: Set<Chore> = Set(),
  taken_out: Set<Place> = Set(),
  found_shut: List<Place> = [],  // once for each time since its last report
}

// ## Which assignment comes next

fn Model.wording_of(self, chore: Chore) -> Wording { @wordings.get(chore) else :usual }

fn Model.doubt_at(self, place: Place) -> Issue? {
  @issues.first_where(it => it.trip.place == place and it.stage is :suspected)
}

// The old wording stays only if a failure on that trip would otherwise be dropped.
fn Model.wording_to_try_again(self, failed: Trip) -> Wording {
  latest = @wording_of(failed.chore)
  has_lost_one = @issues.any(
    it => it.trip == failed and it.stage is :suspected and not questions_in(latest).has(it.question)
  )
  if has_lost_one or @retired.has(failed.chore) { failed.wording } else { latest }
}

// The one that fell due first comes first.
fn Model.follow_ups_due_at(self, place: Place) -> List<(Fix, Trip)> {
  @issues
    .filter(it => it.trip.place == place and it.stage is :follow_up)
    .filter_map(it => some((try it.fix, it.trip)))
    .filter(((fix, _)) => fix.hours_left <= 0)
    .sorted_by(((fix, _)) => (fix.hours_left, fix.number))
}

// A follow-up waits while its errand is retired.
fn Model.chore_to_follow_up(self, place: Place) -> Chore? {
  @follow_ups_due_at(place)
    .map(((_, failed)) => failed.chore)
    .first_where(it => not @retired.has(it))
}

pub fn Model.held_by(self, who: Who) -> Trip? {
  @trips.first_where(it => it.who == who and it.status is :open)
}

pub fn Model.is_resting(self, place: Place) -> Bool {
  @hand_backs.any(
    it => it.trip.place == place and it.reason is :closed | :not_found and it.hours_ago < 24
  )
}

fn Model.next_place(self, who: Who) -> Place? {
  reach = @reaches.get(who) else :anywhere
  free = Place.all.filter(
    place => not @taken_out.has(place)
      and not @is_resting(place)
      and (reach is :anywhere or counties_in(reach).has(place.county))
      and not @trips.any(it => it.place == place and (it.who == who or it.status is :open))
  )
  doubted = free.filter(place => @doubt_at(place) is not none)
  due = free.filter(place => @chore_to_follow_up(place) is not none)
  choices = if not doubted.is_empty() { doubted } else if not due.is_empty() { due } else { free }
  choices.min_by(place => @reported.find_last_where(it => it.place == place) else -1)
}

fn Model.is_free(self, who: Who) -> Bool {
  @held_by(who) is none and @hand_backs.count(it => it.trip.who == who and it.hours_ago < 24) < 3
}

pub fn Model.next_trip(self, who: Who) -> Trip? {
  if not @is_free(who) { return none }
  place = try @next_place(who)
  fixes_due = @follow_ups_due_at(place).map(((fix, _)) => fix.number)
  if @doubt_at(place)?.trip is some(failed) {
    wording = @wording_to_try_again(failed)
    return Trip { who, place, chore: failed.chore, wording, fixes_due }
  }

  if @chore_to_follow_up(place) is some(chore) {
    return Trip { who, place, chore, wording: @wording_of(chore), fixes_due }
  }

  chore = try Chore.all
    .filter(it => not @retired.has(it))
    .min_by(
      choice => (
        @tried.find_last_where(it => it.place == place and it.chore == choice) else -1,
        @trips.count(it => it.chore == choice),
      )
    )
  Trip { who, place, chore, wording: @wording_of(chore) }
}

pub fn Model.may_get_extra_day(self, trip: Trip) -> Bool {
  if trip.has_extra_day { return false }
  trip.status is :open
    or (trip.status is :ran_out
      and trip.hours_left > -24
      and @is_free(trip.who)
      and not @taken_out.has(trip.place)
      and not @is_resting(trip.place)
      and not @trips.any(it => it.place == trip.place and it.status is :open))
}

// ## What becomes of trips and issues

pub fn Model.end_trips(edit self, status: Status, which: fn(Trip) -> Bool) {
  for edit trip in @trips {
    if trip.status is :open and which(trip) { trip.status = status }
  }
}

fn Model.leave_unsettled(edit self, trip: Trip, question: Str) {
  for edit issue in @issues {
    if not issue.is_about(trip, question) or issue.stage is not :suspected { continue }
    if issue.sent_earlier.has(trip.who) { continue }
    issue.in_vain.push(trip.who.name)
    if issue.in_vain.size == 2 {
      issue.stage = :not_settled
      issue.witnesses += issue.in_vain
    }
  }
}

fn Model.follow_up(edit self, trip: Trip, question: Str, verdict: Verdict) {
  for edit issue in @issues {
    if not issue.is_about(trip, question) or issue.stage is not :follow_up { continue }
    if edit issue.fix is some(fix) and trip.fixes_due.has(fix.number) {
      if verdict is :unsure {
        issue.in_vain.push(trip.who.name)
        if issue.in_vain.size < 2 { continue }
        (fix.label, fix.deciders) = ("Fix not checked", issue.in_vain)
      } else {
        fix.label = if verdict is :yes { "Fix held" } else { "Failed follow-up" }
        fix.deciders = [trip.who.name]
      }

      issue.stage = :resolved
    }
  }
}

// A question that a trip lacks settles nothing for its follow-up.
pub fn Model.follow_up_unasked(edit self, trip: Trip) {
  for question in Set.of(Wording.all.flat_map(it => questions_in(it))) {
    if not questions_in(trip.wording).has(question) { @follow_up(trip, question, :unsure) }
  }
}

pub fn Model.answer(edit self, trip: Trip, question: Str, verdict: Verdict) {
  @follow_up(trip, question, verdict)
  if verdict is :unsure { return @leave_unsettled(trip, question) }
  fixes = @issues.filter(it => it.is_about(trip, question)).filter_map(it => it.fix?.number)
  for edit issue in @issues {
    if not issue.is_about(trip, question) or issue.stage is not :suspected | :confirmed { continue }
    if verdict is :yes and (issue.stage is :confirmed or issue.sent_earlier.has(trip.who)) {
      return
    }

    issue.stage = if verdict is :no { :confirmed } else { :not_repeated }
    if verdict is :no { issue.already_tried = fixes }
    issue.witnesses.push(trip.who.name)
    return
  }

  if verdict is :no {
    sent_earlier = @trips.filter(it => it.place == trip.place).map(it => it.who)
    @issues.push(Issue {
      trip,
      question,
      stage: :suspected,
      witnesses: [trip.who.name],
      sent_earlier,
    })
  }
}
