// Takes each step on the server and in plain_model.tests, and expects the two to agree.
import calls { Edit, Seen }
import server/scenarios { kill, start, TestClient, wait }
import ./account { signed_in }
import ./assignments
import ./errands
import ./extra_days
import ./kiosks
import ./overview
import ./people { invited }
import ./plain_model {
  Chore, counties_in, Fix, HandBack, Issue, Model, Place, questions_in, Reach, Trip, Who, Wording,
}
import ./problems { ListedProblem }
import ./reports
import ./rows/kiosk { KioskDetails }
import ./rows/problem { Stage }
import ./rows/report { Verdict }
import ./rows/visit { Reason, Status }
import ./samples { add_errand, add_kiosk, reword, script_titled }
import ./visits

// ## The steps

// A tester who has no assignment asks for one first, so that few steps are wasted.
pub type FieldStep =
  | ask
  | report(fee: Verdict, is_rest_fine: Bool)
  | overcharged
  | hand_back(Reason)

// A run seldom lasts longer than this.
pub type Days = Int where 0 <= it <= 2

pub type OfficeStep =
  | resolve_all(Days)
  | reword(Chore, Wording)
  | retire_or_bring_back(Chore)
  | limit(Who, Reach)
  | take_out_or_put_back(Place)
  | sell(Place)
  | call_off(Place)
  | give_extra_days(Who)
  | disable_and_enable(Who)
  | wait_12_hours
  | wait_37_hours
  | restart

pub data Round { who: Who, in_the_field: FieldStep, in_the_office: OfficeStep? }

// ## Taking each step in both

// Each list is in the order of its type's cases.
data Run {
  model: Model = Model {},
  office: TestClient,
  testers: List<TestClient>,
  tester_ids: List<Text>,
  kiosk_ids: List<Text>,
  errand_ids: List<Text>,
}

fn Run.new() -> Run {
  (office, accounts) = (signed_in("admin"), Who.all.map(who => invited(who.name)))
  Run {
    office,
    testers: accounts.map(it => it.0),
    tester_ids: accounts.map(it => it.1),
    kiosk_ids: Place.all.map(place => add_kiosk(office, place.name, place.county)),
    errand_ids: Chore.all.map(chore => add_errand(office, chore.name)),
  }
}

fn Run.take_field_step(edit self, who: Who, step: FieldStep) {
  (visitor, next) = (@testers[Int(who)], @model.next_trip(who))
  expect visitor.post_call(Server.assignments.request()).status()
    == if next is none { 400 } else { 200 }
  if next is some(given) { @model.trips.push(given) }

  trip = @model.held_by(who) else return
  expect visitor.send(Server.assignments.current())?.script
    == script_titled(trip.chore.name, questions_in(trip.wording))
  match step {
    :ask => {}
    :report(fee, is_rest_fine) => @report(trip, fee, if is_rest_fine { :yes } else { :no })
    :overcharged => @report(trip, :no, :yes)
    :hand_back(reason) => {
      visitor.send(Server.assignments.hand_back(@kiosk_ids[Int(trip.place)], reason))
      @model.end_trips(:handed_back(reason), it => it == trip)
      @model.hand_backs.push(HandBack { trip, reason })
      if reason is :closed | :not_found { @model.found_shut.push(trip.place) }
      if reason is :impossible {
        @model.tried.push(trip)
        @model.follow_up_unasked(trip)
        for question in questions_in(trip.wording) { @model.answer(trip, question, :unsure) }
      }
    }
  }
}

fn Run.report(edit self, trip: Trip, fee: Verdict, rest: Verdict) {
  (visitor, questions) = (@testers[Int(trip.who)], questions_in(trip.wording))
  verdicts = questions.map(question => if question == "Right fee?" { fee } else { rest })
  sending = Server.reports.send(@kiosk_ids[Int(trip.place)], verdicts, "A note")
  if verdicts == [:unsure] {
    expect visitor.send(sending) fails e and e.message.contains("hand the assignment back")
    return
  }

  visitor.send(sending)
  @model.end_trips(:reported, it => it == trip)
  @model.reported.push(trip)
  @model.found_shut.retain(place => place != trip.place)
  @model.tried.push(trip)
  @model.follow_up_unasked(trip)
  for i, verdict in verdicts { @model.answer(trip, questions[i], verdict) }
}

fn Run.take_office_step(edit self, step: OfficeStep) {
  match step {
    :resolve_all(days) => @resolve_all(days)
    :reword(chore, wording) => {
      reword(@office, @errand_ids[Int(chore)], questions_in(wording))
      @model.wordings[chore] = wording
    }
    :retire_or_bring_back(chore) => {
      was_retired = @model.retired.swap_remove(chore)
      @office.send(Server.errands.set_in_use(@errand_ids[Int(chore)], was_retired))
      if not was_retired { @model.retired.add(chore) }
    }
    :limit(who, reach) => @limit(who, reach)
    :take_out_or_put_back(place) => @take_out_or_put_back(place)
    :sell(place) => @sell(place)
    :call_off(place) => {
      for listed in @office.send(Server.visits.open()).filter(it => it.kiosk == place.name) {
        @office.send(Server.visits.call_off(listed.kiosk_id, listed.tester_id))
      }

      @model.end_trips(:called_off, it => it.place == place)
    }
    :give_extra_days(who) => @give_extra_days(who)
    :disable_and_enable(who) => {
      for is_disabled in [true, false] {
        _ = @office.send(Server.people.set_disabled(@tester_ids[Int(who)], is_disabled))
      }

      @testers[Int(who)] = signed_in(who.name)
      @model.end_trips(:called_off, it => it.who == who)
    }
    :wait_12_hours => @wait_hours(12)
    :wait_37_hours => @wait_hours(37)
    :restart => {
      kill()
      start([])
    }
  }
}

// Each remedy is its fix's number.
fn Run.resolve_all(edit self, days: Days) {
  var number = @model.issues.count(it => it.fix is not none)
  confirmed = @office.send(Server.problems.list(:confirmed, 1)).problems
  for edit issue in @model.issues {
    if issue.stage is not :confirmed { continue }
    listed = confirmed.first_where(it => describe_listed(it) == describe_issue(issue))
      else panic("it isn't listed")
    @office.send(Server.problems.resolve(Seen.of(listed.reference), "{number}", days))
    issue.stage = :follow_up
    issue.fix = Fix { number, hours_left: 24 * days }
    issue.in_vain = []
    number += 1
    wait(1s)
  }
}

// Tries it on every visit that they've had.
fn Run.give_extra_days(edit self, who: Who) {
  for i in 0..@model.trips.size {
    trip = @model.trips[i]
    if trip.who != who { continue }
    is_allowed = @model.may_get_extra_day(trip)
    giving = Server.extra_days.give(@kiosk_ids[Int(trip.place)], @tester_ids[Int(who)])
    expect @office.post_call(giving).status() == if is_allowed { 200 } else { 400 }
    if is_allowed {
      @model.trips[i] = Trip {
        ..trip,
        status: :open,
        hours_left: trip.hours_left + 24,
        has_extra_day: true,
      }
    }
  }
}

fn Run.limit(edit self, who: Who, reach: Reach) {
  everyone = @office.send(Server.people.list())
  person = everyone.first_where(it => it.name == who.name) else panic("not listed")
  _ = @office.send(
    Server.people.set_counties(person.id, Edit.of(person.counties, counties_in(reach)))
  )
  @model.reaches[who] = reach
}

fn Run.take_out_or_put_back(edit self, place: Place) {
  id = @kiosk_ids[Int(place)]
  if @model.taken_out.swap_remove(place) {
    @office.send(Server.kiosks.put_back(id, Seen.of(@office.send(Server.kiosks.one(id)).details)))
  } else {
    @office.send(Server.kiosks.take_out(id))
    @model.taken_out.add(place)
    @model.end_trips(:called_off, it => it.place == place)
  }
}

fn Run.sell(edit self, place: Place) {
  id = @kiosk_ids[Int(place)]
  was = @office.send(Server.kiosks.one(id)).details
  owner = if was.owner == "Njeri" { "Otieno" } else { "Njeri" }
  _ = @office.send(Server.kiosks.update(id, Edit.of(was, KioskDetails { ..was, owner })))
  @model.taken_out.add(place)
  @model.end_trips(:called_off, it => it.place == place)
}

fn Run.wait_hours(edit self, hours: Int) {
  wait(1h * hours)
  for edit trip in @model.trips { trip.hours_left -= hours }
  for edit issue in @model.issues {
    if edit issue.fix is some(fix) { fix.hours_left -= hours }
  }

  for edit past in @model.hand_backs { past.hours_ago += hours }
  @model.end_trips(:ran_out, it => it.hours_left <= 0)

  // Otherwise a long run would outlast their sessions.
  @office = signed_in("admin")
  @testers = Who.all.map(who => signed_in(who.name))
}

// ## Comparing them

fn Run.expect_same_visits(self) {
  found = @kiosk_ids.flat_map(id => @office.send(Server.visits.at_kiosk(id)))
  expect found.size == @model.trips.size
  for trip in @model.trips {
    listed = found.first_where(it => it.kiosk == trip.place.name and it.tester == trip.who.name)
    expect listed?.status == trip.status and listed?.errand == trip.chore.name
    expect listed?.has_extra_day == trip.has_extra_day
  }

  hours_left = @office.send(Server.visits.open()).map(listed => {
    @model.trips.first_where(it => it.place.name == listed.kiosk and it.status is :open)?.hours_left
      else panic("it isn't open")
  })

  expect hours_left == hours_left.sorted()
}

fn Run.expect_same_problems(self) {
  listed = Stage.all.flat_map(stage => @office.send(Server.problems.list(stage, 1)).problems)
  expect listed.map(it => describe_listed(it)).sorted()
    == @model.issues.map(it => describe_issue(it)).sorted()

  back = @model.issues.filter(it => it.stage is :confirmed and not it.already_tried.is_empty())
  expect @office.send(Server.overview.get()).came_back.map(it => Text(it.details.name)).sorted()
    == Place.all.filter(place => back.any(it => it.trip.place == place)).map(it => Text(it.name))
}

fn Run.expect_same_shut_kiosks(self) {
  in_rotation = Place.all.filter(place => not @model.taken_out.has(place))
  resting = @office.send(Server.kiosks.list()).filter(it => it.progress is :resting)
  expect resting.map(it => Text(it.details.name))
    == in_rotation.filter(place => @model.is_resting(place)).map(place => Text(place.name))

  often = in_rotation.filter(place => @model.found_shut.count(it => it == place) >= 2)
  expect @office.send(Server.overview.get()).often_shut.map(it => Text(it.details.name))
    == often.map(place => Text(place.name))
}

fn describe_listed(listed: ListedProblem) -> List<Text> {
  follow_up = listed.fix?.follow_up
  [
    "{listed.kiosk}, {listed.errand}, {listed.question} {listed.stage.label}",
    listed.witnesses.map(it => it.tester).join(", "),
    follow_up?.outcome.label else "",
    follow_up?.witnesses.map(it => it.tester).join(", ") else "",
    listed.earlier_fixes.map(it => it.remedy).join(", "),
  ]
}

fn describe_issue(issue: Issue) -> List<Text> {
  [
    "{issue.trip.place.name}, {issue.trip.chore.name}, {issue.question} {issue.stage.label}",
    issue.witnesses.join(", "),
    issue.fix?.label else "",
    issue.fix?.deciders.join(", ") else "",
    issue.already_tried.map(number => "{number}").join(", "),
  ]
}

// Returns the model as it ends up.
pub fn compare(rounds: [Round]) -> Model {
  var run = Run()
  for round in rounds {
    run.take_field_step(round.who, round.in_the_field)
    if round.in_the_office is some(step) { run.take_office_step(step) }
    wait(10s)
    run.expect_same_visits()
    run.expect_same_problems()
    run.expect_same_shut_kiosks()
  }

  run.model
}
