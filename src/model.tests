// Runs generated steps on the server and on a plain model of NOTES.md, and compares the two.
import calls { Edit, Seen }
import server/scenarios { kill, start, TestClient, wait }
import ../share/counties { County }
import ./account { signed_in }
import ./assignments
import ./errands
import ./extra_days
import ./kiosks
import ./main { play }
import ./overview
import ./people { invited }
import ./problems { ListedProblem }
import ./reports
import ./rows/kiosk { KioskDetails }
import ./rows/problem { Stage }
import ./rows/report { Verdict }
import ./rows/visit { Reason, Status }
import ./samples { add_errand, add_kiosk, reword, script_titled }
import ./visits

type Who = amina | brian | chebet | daudi | esther
type Chore = fee | deposit

table Place | county: County {
  baraka    | :nairobi
  neema     | :nairobi
  pwani     | :mombasa
  tumaini   | :kisumu
}

type Reach = anywhere | capital | coast

table counties_in(reach: Reach) -> List<County> {
  :anywhere => []
  :capital  => [:nairobi]
  :coast    => [:lamu, :mombasa]
}

// Each keeps the fee's item, so that a problem with it can outlast an edit.
type Wording = usual | swapped | reworded | shortened

table questions_in(wording: Wording) -> List<Text> {
  :usual     => ["Right fee?", "Poster up?"]
  :swapped   => ["Poster up?", "Right fee?"]
  :reworded  => ["Right fee?", "Polite?"]
  :shortened => ["Right fee?"]
}

// A tester who has no assignment asks for one first, so that few steps are wasted.
type FieldStep = ask | report(fee: Verdict, is_rest_fine: Bool) | overcharged | hand_back(Reason)

// A run seldom lasts longer than this.
type Days = Int where 0 <= it <= 2

type OfficeStep =
  | resolve_all(Days)
  | reword(Chore, Wording)
  | retire_or_bring_back(Chore)
  | limit(Who, Reach)
  | take_out_or_put_back(Place)
  | sell(Place)
  | call_off(Place)
  | give_extra_days(Who)
  | disable_and_enable(Who)
  | wait_12_hours
  | wait_37_hours
  | restart

data Round { who: Who, in_the_field: FieldStep, in_the_office: OfficeStep? }
type Rounds = List<Round> where 10 <= it.size <= 30

// ## The model

data Trip {
  who: Who,
  place: Place,
  chore: Chore,
  wording: Wording,
  status: Status = :open,
  hours_left: Int = 72,
  has_extra_day: Bool = false,
  fixes_due: List<Int> = [],  // the numbers of those that were due there when it was handed out
}

// Fixes are numbered in the order that they were made.
data Fix {
  number: Int,
  hours_left: Int,
  label: Text = "Awaiting follow-up",
  deciders: List<Text> = [],
}

// `trip` is the one that failed it first. `in_vain` has the testers whose tries settled nothing.
data Issue {
  trip: Trip,
  question: Text,
  stage: Stage,
  witnesses: List<Text>,
  sent_earlier: List<Who>,  // all who had been given its kiosk when it first failed
  in_vain: List<Text> = [],
  fix: Fix? = none,
  already_tried: List<Int> = [],  // the numbers of its item's fixes, when it was confirmed
}

fn Issue.is_about(self, trip: Trip, question: Str) -> Bool {
  @trip.place == trip.place and @trip.chore == trip.chore and @question == question
}

data HandBack { trip: Trip, reason: Reason, hours_ago: Int = 0 }

// Each list is in the order that things happened.
data Model {
  trips: List<Trip> = [],
  reported: List<Trip> = [],
  tried: List<Trip> = [],  // reported on, or found to be impossible
  hand_backs: List<HandBack> = [],
  issues: List<Issue> = [],
  wordings: Map<Chore, Wording> = Map(),
  reaches: Map<Who, Reach> = Map(),
  retired: Set<Chore> = Set(),
  taken_out: Set<Place> = Set(),
  found_shut: List<Place> = [],  // once for each time since its last report
}

fn Model.wording_of(self, chore: Chore) -> Wording { @wordings.get(chore) else :usual }

fn Model.doubt_at(self, place: Place) -> Issue? {
  @issues.first_where(it => it.trip.place == place and it.stage is :suspected)
}

// The old wording stays only if a failure on that trip would otherwise be dropped.
fn Model.wording_to_try_again(self, failed: Trip) -> Wording {
  latest = @wording_of(failed.chore)
  has_lost_one = @issues.any(
    it => it.trip == failed and it.stage is :suspected and not questions_in(latest).has(it.question)
  )
  if has_lost_one or @retired.has(failed.chore) { failed.wording } else { latest }
}

// The one that fell due first comes first.
fn Model.follow_ups_due_at(self, place: Place) -> List<(Fix, Trip)> {
  @issues
    .filter(it => it.trip.place == place and it.stage is :follow_up)
    .filter_map(it => some((try it.fix, it.trip)))
    .filter(((fix, _)) => fix.hours_left <= 0)
    .sorted_by(((fix, _)) => (fix.hours_left, fix.number))
}

// A follow-up waits while its errand is retired.
fn Model.chore_to_follow_up(self, place: Place) -> Chore? {
  @follow_ups_due_at(place)
    .map(((_, failed)) => failed.chore)
    .first_where(it => not @retired.has(it))
}

fn Model.held_by(self, who: Who) -> Trip? {
  @trips.first_where(it => it.who == who and it.status is :open)
}

fn Model.is_resting(self, place: Place) -> Bool {
  @hand_backs.any(
    it => it.trip.place == place and it.reason is :closed | :not_found and it.hours_ago < 24
  )
}

fn Model.next_place(self, who: Who) -> Place? {
  reach = @reaches.get(who) else :anywhere
  free = Place.all.filter(
    place => not @taken_out.has(place)
      and not @is_resting(place)
      and (reach is :anywhere or counties_in(reach).has(place.county))
      and not @trips.any(it => it.place == place and (it.who == who or it.status is :open))
  )
  doubted = free.filter(place => @doubt_at(place) is not none)
  due = free.filter(place => @chore_to_follow_up(place) is not none)
  choices = if not doubted.is_empty() { doubted } else if not due.is_empty() { due } else { free }
  choices.min_by(place => @reported.find_last_where(it => it.place == place) else -1)
}

fn Model.is_free(self, who: Who) -> Bool {
  @held_by(who) is none and @hand_backs.count(it => it.trip.who == who and it.hours_ago < 24) < 3
}

fn Model.next_trip(self, who: Who) -> Trip? {
  if not @is_free(who) { return none }
  place = try @next_place(who)
  fixes_due = @follow_ups_due_at(place).map(((fix, _)) => fix.number)
  if @doubt_at(place)?.trip is some(failed) {
    wording = @wording_to_try_again(failed)
    return Trip { who, place, chore: failed.chore, wording, fixes_due }
  }

  if @chore_to_follow_up(place) is some(chore) {
    return Trip { who, place, chore, wording: @wording_of(chore), fixes_due }
  }

  chore = try Chore.all
    .filter(it => not @retired.has(it))
    .min_by(
      choice => (
        @tried.find_last_where(it => it.place == place and it.chore == choice) else -1,
        @trips.count(it => it.chore == choice),
      )
    )
  Trip { who, place, chore, wording: @wording_of(chore) }
}

fn Model.may_get_extra_day(self, trip: Trip) -> Bool {
  if trip.has_extra_day { return false }
  trip.status is :open
    or (trip.status is :ran_out
      and trip.hours_left > -24
      and @is_free(trip.who)
      and not @taken_out.has(trip.place)
      and not @is_resting(trip.place)
      and not @trips.any(it => it.place == trip.place and it.status is :open))
}

fn Model.end_trips(edit self, status: Status, which: fn(Trip) -> Bool) {
  for edit trip in @trips {
    if trip.status is :open and which(trip) { trip.status = status }
  }
}

fn Model.leave_unsettled(edit self, trip: Trip, question: Str) {
  for edit issue in @issues {
    if not issue.is_about(trip, question) or issue.stage is not :suspected { continue }
    if issue.sent_earlier.has(trip.who) { continue }
    issue.in_vain.push(trip.who.name)
    if issue.in_vain.size == 2 {
      issue.stage = :not_settled
      issue.witnesses += issue.in_vain
    }
  }
}

fn Model.follow_up(edit self, trip: Trip, question: Str, verdict: Verdict) {
  for edit issue in @issues {
    if not issue.is_about(trip, question) or issue.stage is not :follow_up { continue }
    if edit issue.fix is some(fix) and trip.fixes_due.has(fix.number) {
      if verdict is :unsure {
        issue.in_vain.push(trip.who.name)
        if issue.in_vain.size < 2 { continue }
        (fix.label, fix.deciders) = ("Fix not checked", issue.in_vain)
      } else {
        fix.label = if verdict is :yes { "Fix held" } else { "Failed follow-up" }
        fix.deciders = [trip.who.name]
      }

      issue.stage = :resolved
    }
  }
}

// A question that a trip lacks settles nothing for its follow-up.
fn Model.follow_up_unasked(edit self, trip: Trip) {
  for question in Set.of(Wording.all.flat_map(it => questions_in(it))) {
    if not questions_in(trip.wording).has(question) { @follow_up(trip, question, :unsure) }
  }
}

fn Model.answer(edit self, trip: Trip, question: Str, verdict: Verdict) {
  @follow_up(trip, question, verdict)
  if verdict is :unsure { return @leave_unsettled(trip, question) }
  fixes = @issues.filter(it => it.is_about(trip, question)).filter_map(it => it.fix?.number)
  for edit issue in @issues {
    if not issue.is_about(trip, question) or issue.stage is not :suspected | :confirmed { continue }
    if verdict is :yes and (issue.stage is :confirmed or issue.sent_earlier.has(trip.who)) {
      return
    }

    issue.stage = if verdict is :no { :confirmed } else { :not_repeated }
    if verdict is :no { issue.already_tried = fixes }
    issue.witnesses.push(trip.who.name)
    return
  }

  if verdict is :no {
    sent_earlier = @trips.filter(it => it.place == trip.place).map(it => it.who)
    @issues.push(Issue {
      trip,
      question,
      stage: :suspected,
      witnesses: [trip.who.name],
      sent_earlier,
    })
  }
}

// ## Taking each step in both

// Each list is in the order of its type's cases.
data Run {
  model: Model = Model {},
  office: TestClient,
  testers: List<TestClient>,
  tester_ids: List<Text>,
  kiosk_ids: List<Text>,
  errand_ids: List<Text>,
}

fn Run.new() -> Run {
  (office, accounts) = (signed_in("admin"), Who.all.map(who => invited(who.name)))
  Run {
    office,
    testers: accounts.map(it => it.0),
    tester_ids: accounts.map(it => it.1),
    kiosk_ids: Place.all.map(place => add_kiosk(office, place.name, place.county)),
    errand_ids: Chore.all.map(chore => add_errand(office, chore.name)),
  }
}

fn Run.take_field_step(edit self, who: Who, step: FieldStep) {
  (visitor, next) = (@testers[Int(who)], @model.next_trip(who))
  expect visitor.post_call(Server.assignments.request()).status()
    == if next is none { 400 } else { 200 }
  if next is some(given) { @model.trips.push(given) }

  trip = @model.held_by(who) else return
  expect visitor.send(Server.assignments.current())?.script
    == script_titled(trip.chore.name, questions_in(trip.wording))
  match step {
    :ask => {}
    :report(fee, is_rest_fine) => @report(trip, fee, if is_rest_fine { :yes } else { :no })
    :overcharged => @report(trip, :no, :yes)
    :hand_back(reason) => {
      visitor.send(Server.assignments.hand_back(@kiosk_ids[Int(trip.place)], reason))
      @model.end_trips(:handed_back(reason), it => it == trip)
      @model.hand_backs.push(HandBack { trip, reason })
      if reason is :closed | :not_found { @model.found_shut.push(trip.place) }
      if reason is :impossible {
        @model.tried.push(trip)
        @model.follow_up_unasked(trip)
        for question in questions_in(trip.wording) { @model.answer(trip, question, :unsure) }
      }
    }
  }
}

fn Run.report(edit self, trip: Trip, fee: Verdict, rest: Verdict) {
  (visitor, questions) = (@testers[Int(trip.who)], questions_in(trip.wording))
  verdicts = questions.map(question => if question == "Right fee?" { fee } else { rest })
  sending = Server.reports.send(@kiosk_ids[Int(trip.place)], verdicts, "A note")
  if verdicts == [:unsure] {
    expect visitor.send(sending) fails e and e.message.contains("hand the assignment back")
    return
  }

  visitor.send(sending)
  @model.end_trips(:reported, it => it == trip)
  @model.reported.push(trip)
  @model.found_shut.retain(place => place != trip.place)
  @model.tried.push(trip)
  @model.follow_up_unasked(trip)
  for i, verdict in verdicts { @model.answer(trip, questions[i], verdict) }
}

fn Run.take_office_step(edit self, step: OfficeStep) {
  match step {
    :resolve_all(days) => @resolve_all(days)
    :reword(chore, wording) => {
      reword(@office, @errand_ids[Int(chore)], questions_in(wording))
      @model.wordings[chore] = wording
    }
    :retire_or_bring_back(chore) => {
      was_retired = @model.retired.swap_remove(chore)
      @office.send(Server.errands.set_in_use(@errand_ids[Int(chore)], was_retired))
      if not was_retired { @model.retired.add(chore) }
    }
    :limit(who, reach) => @limit(who, reach)
    :take_out_or_put_back(place) => @take_out_or_put_back(place)
    :sell(place) => @sell(place)
    :call_off(place) => {
      for listed in @office.send(Server.visits.open()).filter(it => it.kiosk == place.name) {
        @office.send(Server.visits.call_off(listed.kiosk_id, listed.tester_id))
      }

      @model.end_trips(:called_off, it => it.place == place)
    }
    :give_extra_days(who) => @give_extra_days(who)
    :disable_and_enable(who) => {
      for is_disabled in [true, false] {
        _ = @office.send(Server.people.set_disabled(@tester_ids[Int(who)], is_disabled))
      }

      @testers[Int(who)] = signed_in(who.name)
      @model.end_trips(:called_off, it => it.who == who)
    }
    :wait_12_hours => @wait_hours(12)
    :wait_37_hours => @wait_hours(37)
    :restart => {
      kill()
      start([])
    }
  }
}

// Each remedy is its fix's number.
fn Run.resolve_all(edit self, days: Days) {
  var number = @model.issues.count(it => it.fix is not none)
  confirmed = @office.send(Server.problems.list(:confirmed, 1)).problems
  for edit issue in @model.issues {
    if issue.stage is not :confirmed { continue }
    listed = confirmed.first_where(it => describe_listed(it) == describe_issue(issue))
      else panic("it isn't listed")
    @office.send(Server.problems.resolve(Seen.of(listed.reference), "{number}", days))
    issue.stage = :follow_up
    issue.fix = Fix { number, hours_left: 24 * days }
    issue.in_vain = []
    number += 1
    wait(1s)
  }
}

// Tries it on every visit that they've had.
fn Run.give_extra_days(edit self, who: Who) {
  for i in 0..@model.trips.size {
    trip = @model.trips[i]
    if trip.who != who { continue }
    is_allowed = @model.may_get_extra_day(trip)
    giving = Server.extra_days.give(@kiosk_ids[Int(trip.place)], @tester_ids[Int(who)])
    expect @office.post_call(giving).status() == if is_allowed { 200 } else { 400 }
    if is_allowed {
      @model.trips[i] = Trip {
        ..trip,
        status: :open,
        hours_left: trip.hours_left + 24,
        has_extra_day: true,
      }
    }
  }
}

fn Run.limit(edit self, who: Who, reach: Reach) {
  everyone = @office.send(Server.people.list())
  person = everyone.first_where(it => it.name == who.name) else panic("not listed")
  _ = @office.send(
    Server.people.set_counties(person.id, Edit.of(person.counties, counties_in(reach)))
  )
  @model.reaches[who] = reach
}

fn Run.take_out_or_put_back(edit self, place: Place) {
  id = @kiosk_ids[Int(place)]
  if @model.taken_out.swap_remove(place) {
    @office.send(Server.kiosks.put_back(id, Seen.of(@office.send(Server.kiosks.one(id)).details)))
  } else {
    @office.send(Server.kiosks.take_out(id))
    @model.taken_out.add(place)
    @model.end_trips(:called_off, it => it.place == place)
  }
}

fn Run.sell(edit self, place: Place) {
  id = @kiosk_ids[Int(place)]
  was = @office.send(Server.kiosks.one(id)).details
  owner = if was.owner == "Njeri" { "Otieno" } else { "Njeri" }
  _ = @office.send(Server.kiosks.update(id, Edit.of(was, KioskDetails { ..was, owner })))
  @model.taken_out.add(place)
  @model.end_trips(:called_off, it => it.place == place)
}

fn Run.wait_hours(edit self, hours: Int) {
  wait(1h * hours)
  for edit trip in @model.trips { trip.hours_left -= hours }
  for edit issue in @model.issues {
    if edit issue.fix is some(fix) { fix.hours_left -= hours }
  }

  for edit past in @model.hand_backs { past.hours_ago += hours }
  @model.end_trips(:ran_out, it => it.hours_left <= 0)

  // Otherwise a long run would outlast their sessions.
  @office = signed_in("admin")
  @testers = Who.all.map(who => signed_in(who.name))
}

// ## Comparing them

fn Run.expect_same_visits(self) {
  found = @kiosk_ids.flat_map(id => @office.send(Server.visits.at_kiosk(id)))
  expect found.size == @model.trips.size
  for trip in @model.trips {
    listed = found.first_where(it => it.kiosk == trip.place.name and it.tester == trip.who.name)
    expect listed?.status == trip.status and listed?.errand == trip.chore.name
    expect listed?.has_extra_day == trip.has_extra_day
  }

  hours_left = @office.send(Server.visits.open()).map(listed => {
    @model.trips.first_where(it => it.place.name == listed.kiosk and it.status is :open)?.hours_left
      else panic("it isn't open")
  })

  expect hours_left == hours_left.sorted()
}

fn Run.expect_same_problems(self) {
  listed = Stage.all.flat_map(stage => @office.send(Server.problems.list(stage, 1)).problems)
  expect listed.map(it => describe_listed(it)).sorted()
    == @model.issues.map(it => describe_issue(it)).sorted()

  back = @model.issues.filter(it => it.stage is :confirmed and not it.already_tried.is_empty())
  expect @office.send(Server.overview.get()).came_back.map(it => Text(it.details.name)).sorted()
    == Place.all.filter(place => back.any(it => it.trip.place == place)).map(it => Text(it.name))
}

fn Run.expect_same_shut_kiosks(self) {
  in_rotation = Place.all.filter(place => not @model.taken_out.has(place))
  resting = @office.send(Server.kiosks.list()).filter(it => it.progress is :resting)
  expect resting.map(it => Text(it.details.name))
    == in_rotation.filter(place => @model.is_resting(place)).map(place => Text(place.name))

  often = in_rotation.filter(place => @model.found_shut.count(it => it == place) >= 2)
  expect @office.send(Server.overview.get()).often_shut.map(it => Text(it.details.name))
    == often.map(place => Text(place.name))
}

fn describe_listed(listed: ListedProblem) -> List<Text> {
  follow_up = listed.fix?.follow_up
  [
    "{listed.kiosk}, {listed.errand}, {listed.question} {listed.stage.label}",
    listed.witnesses.map(it => it.tester).join(", "),
    follow_up?.outcome.label else "",
    follow_up?.witnesses.map(it => it.tester).join(", ") else "",
    listed.earlier_fixes.map(it => it.remedy).join(", "),
  ]
}

fn describe_issue(issue: Issue) -> List<Text> {
  [
    "{issue.trip.place.name}, {issue.trip.chore.name}, {issue.question} {issue.stage.label}",
    issue.witnesses.join(", "),
    issue.fix?.label else "",
    issue.fix?.deciders.join(", ") else "",
    issue.already_tried.map(number => "{number}").join(", "),
  ]
}

// Returns the model as it ends up.
fn compare(rounds: [Round]) -> Model {
  var run = Run()
  for round in rounds {
    run.take_field_step(round.who, round.in_the_field)
    if round.in_the_office is some(step) { run.take_office_step(step) }
    wait(10s)
    run.expect_same_visits()
    run.expect_same_problems()
    run.expect_same_shut_kiosks()
  }

  run.model
}

test "assignments and problems agree with a plain model" (rounds: Rounds) with scenarios {
  set_time_limit(5m)
  play(() => _ = compare(rounds))
}

// Few generated runs get as far as a fix while there are new faces left, so these start with one.
test "follow-ups agree with the model" (days: Days, rounds: Rounds) with scenarios {
  set_time_limit(5m)
  failing_both: FieldStep = :report(:no, false)
  opening: List<Round> = [
    Round { who: :amina, in_the_field: failing_both, in_the_office: none },
    Round { who: :brian, in_the_field: failing_both, in_the_office: :resolve_all(days) },
  ]

  play(() => _ = compare(opening + rounds))
}

// Here the errand is edited or retired while both of its items wait for one or the other.
test "second tries and follow-ups of a changed errand agree with the model" (
  wording: Wording,
  is_retired: Bool,
  is_fixed: Bool,
  afterwards: FewRounds,
) with scenarios {
  set_time_limit(5m)
  failing_both: FieldStep = :report(:no, false)
  var opening = rounds_of([(:amina, failing_both, :reword(:fee, :swapped))])
  if is_fixed {
    opening += rounds_of([(:brian, failing_both, :resolve_all(0))])
  }

  opening += rounds_of([(:amina, :ask, :reword(:fee, wording))])
  if is_retired {
    opening += rounds_of([(:amina, :ask, :retire_or_bring_back(:fee))])
  }

  play(() => _ = compare(opening + afterwards))
}

// Nor do many try the extra day on an assignment that has just run out. Here a few things happen
// to three of those first.
type FewRounds = List<Round> where it.size <= 5

test "extra days agree with the model" (meanwhile: FewRounds, afterwards: FewRounds)
    with scenarios {
  set_time_limit(5m)
  opening = rounds_of([
    (:amina, :ask, :reword(:fee, :swapped)),
    (:brian, :ask, :restart),
    (:chebet, :ask, :wait_37_hours),
    (:chebet, :ask, :wait_37_hours),
  ])
  giving = rounds_of([
    (:esther, :overcharged, :give_extra_days(:amina)),
    (:amina, :overcharged, :give_extra_days(:brian)),
    (:brian, :ask, :give_extra_days(:chebet)),
  ])

  play(() => _ = compare(opening + meanwhile + giving + afterwards))
}

// Amina runs out, Brian fails both items there, and Chebet may try them before Amina carries on.
test "a visit that carries on after a failure agrees with the model" (
  between: FieldStep?,
  late: FieldStep,
  next: FieldStep,
  afterwards: FewRounds,
) with scenarios {
  set_time_limit(5m)
  var opening = rounds_of([
    (:amina, :ask, :retire_or_bring_back(:deposit)),
    (:amina, :ask, :wait_37_hours),
    (:amina, :ask, :wait_37_hours),
    (:brian, :report(:no, false), :limit(:chebet, :capital)),
  ])
  if between is some(step) { opening += rounds_of([(:chebet, step, :restart)]) }
  opening += rounds_of([
    (:brian, :ask, :give_extra_days(:amina)),
    (:amina, late, :limit(:daudi, :capital)),
    (:daudi, next, :restart),
  ])

  play(() => _ = compare(opening + afterwards))
}

fn rounds_of(steps: [(Who, FieldStep, OfficeStep)]) -> List<Round> {
  steps.map(((who, in_the_field, step)) => Round { who, in_the_field, in_the_office: step })
}

test "a second try outlasts everything that can get in its way" with scenarios {
  steps: [(Who, FieldStep, OfficeStep)] = [
    (:amina, :overcharged, :reword(:fee, :swapped)),
    (:brian, :ask, :retire_or_bring_back(:fee)),
    (:brian, :ask, :wait_37_hours),
    (:brian, :ask, :wait_37_hours),
    (:chebet, :ask, each(:call_off(:baraka), :disable_and_enable(:chebet))),
    (:daudi, :ask, each(:take_out_or_put_back(:baraka), :sell(:baraka))),
    (:esther, :hand_back(:closed), :limit(:esther, :coast)),
    (:amina, :ask, :take_out_or_put_back(:baraka)),
    (:esther, :hand_back(:closed), :restart),
    (:esther, :ask, :limit(:esther, :capital)),
    (:esther, :overcharged, :resolve_all(0)),
  ]

  play(() => {
    model = compare(rounds_of(steps))
    [issue] = model.issues else panic("not just one")
    expect issue.stage is :follow_up and issue.witnesses == ["amina", "esther"]
  })
}

// Chebet is sent before the follow-up is due, and finishes after it.
test "an early visit leaves a follow-up for the next testers, whatever it finds" with scenarios {
  (early, next): (FieldStep, FieldStep) = (
    each(:report(:yes, true), :overcharged, :hand_back(:impossible)),
    each(:report(:yes, true), :overcharged, :report(:unsure, true)),
  )
  steps: [(Who, FieldStep, OfficeStep)] = [
    (:amina, :overcharged, :take_out_or_put_back(:neema)),
    (:brian, :overcharged, :resolve_all(1)),
    (:amina, :ask, :limit(:chebet, :capital)),
    (:amina, :ask, :retire_or_bring_back(:deposit)),
    (:chebet, :ask, :wait_37_hours),
    (:chebet, early, :reword(:fee, :swapped)),
    (:daudi, next, :resolve_all(0)),
    (:esther, next, :restart),
  ]

  play(() => {
    model = compare(rounds_of(steps))
    expect model.issues[0].stage is :resolved and model.issues[0].fix?.deciders.first() == "daudi"
  })
}
