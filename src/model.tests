// Runs generated steps on the server and on a plain model of NOTES.md, and compares the two.
import calls { Seen }
import server/scenarios { kill, start, TestClient, wait }
import ./assignments
import ./main { play }
import ./problems
import ./reports
import ./rows/problem { Stage }
import ./rows/report { Verdict }
import ./samples { add_errand, office_with, tester }

type Who = amina | brian | chebet | daudi

// A tester who has no assignment asks for one first, so that few steps are wasted.
type Step =
  | ask(Who)
  | report(who: Who, fee: Verdict, is_poster_up: Bool)
  | overcharged(Who)
  | hand_back(Who)
  | resolve_all
  | restart

type Steps = List<Step> where 10 <= it.size <= 30

const kiosk_names: [Str] = ["Baraka", "Neema", "Pwani"]
const errand_titles: [Str] = ["Fee", "Deposit"]
const questions: [Str] = ["Right fee?", "Poster up?"]

data Trip { who: Who, kiosk: Text, errand: Text }
data Issue { kiosk: Text, errand: Text, question: Text, stage: Stage, witnesses: List<Text> }

// Each list is in the order that things happened.
data Model {
  given: List<Trip> = [],
  open: List<Trip> = [],
  reported: List<Trip> = [],
  issues: List<Issue> = [],
}

fn Model.doubt_at(self, kiosk: Str) -> Issue? {
  @issues.first_where(it => it.kiosk == kiosk and it.stage is :suspected)
}

fn Model.ask(edit self, who: Who) -> Trip? {
  if @open.first_where(it => it.who == who) is some(held) { return held }
  free = kiosk_names.filter(
    name => not @open.any(it => it.kiosk == name)
      and not @given.any(it => it.kiosk == name and it.who == who)
  )
  doubted = free.filter(name => @doubt_at(name) is not none)
  choices = if doubted.is_empty() { free } else { doubted }
  kiosk = try choices.min_by(name => @reported.find_last_where(it => it.kiosk == name) else -1)
  usual = try errand_titles.min_by(
    title => (
      @reported.find_last_where(it => it.kiosk == kiosk and it.errand == title) else -1,
      @given.count(it => it.errand == title),
    )
  )
  trip = Trip { who, kiosk, errand: @doubt_at(kiosk)?.errand else usual }
  @given.push(trip)
  @open.push(trip)
  trip
}

fn Model.answer(edit self, trip: Trip, question: Str, verdict: Verdict) {
  if verdict is :unsure { return }
  for edit issue in @issues {
    is_same =
      issue.kiosk == trip.kiosk and issue.errand == trip.errand and issue.question == question
    if not is_same or issue.stage is :resolved | :not_repeated { continue }
    if issue.stage is :confirmed and verdict is :yes { return }
    issue.stage = if verdict is :no { :confirmed } else { :not_repeated }
    issue.witnesses.push(trip.who.name)
    return
  }

  if verdict is :no {
    @issues.push(Issue {
      kiosk: trip.kiosk,
      errand: trip.errand,
      question,
      stage: :suspected,
      witnesses: [trip.who.name],
    })
  }
}

// Returns the trip that both agree on, and its kiosk's id.
fn ask_both(edit model: Model, testers: [TestClient], who: Who) -> (Trip, Text)? {
  _ = testers[Int(who)].post_call(Server.assignments.request())
  (real, trip) = (testers[Int(who)].send(Server.assignments.current()), model.ask(who))
  expect real?.kiosk == trip?.kiosk and real?.script.title == trip?.errand
  (try trip, try real?.kiosk_id)
}

fn report_to_both(edit model: Model, testers: [TestClient], who: Who, verdicts: [Verdict]) {
  (trip, id) = ask_both(edit model, testers, who) else return
  testers[Int(who)].send(Server.reports.send(id, verdicts, "A note"))
  model.open.retain(it => it != trip)
  model.reported.push(trip)
  for i, verdict in verdicts { model.answer(trip, questions[i], verdict) }
}

fn take_step(edit model: Model, office: TestClient, testers: [TestClient], step: Step) {
  match step {
    :ask(who) => _ = ask_both(edit model, testers, who)
    :report(who, fee, is_poster_up) =>
      report_to_both(edit model, testers, who, [fee, if is_poster_up { :yes } else { :no }])
    :overcharged(who) => report_to_both(edit model, testers, who, [:no, :yes])
    :hand_back(who) => if ask_both(edit model, testers, who) is some((trip, id)) {
      testers[Int(who)].send(Server.assignments.hand_back(id, :closed))
      model.open.retain(it => it != trip)
    }
    :resolve_all => {
      for listed in office.send(Server.problems.list(:confirmed, 1)).problems {
        office.send(Server.problems.resolve(Seen.of(listed.reference), "Retrained"))
      }

      for edit issue in model.issues {
        if issue.stage is :confirmed { issue.stage = :resolved }
      }
    }
    :restart => {
      kill()
      start([])
    }
  }
}

fn issues_on_server(office: TestClient) -> List<Issue> {
  listed = Stage.all.flat_map(stage => office.send(Server.problems.list(stage, 1)).problems)
  listed.map(it => Issue {
    kiosk: it.kiosk,
    errand: it.errand,
    question: it.question,
    stage: it.stage,
    witnesses: it.witnesses.map(witness => witness.tester),
  })
}

test "assignments and problems agree with a plain model" (steps: Steps) with scenarios {
  set_time_limit(5m)
  play(() => {
    (office, testers) = (office_with(kiosk_names), Who.all.map(who => tester(who.name)))
    _ = add_errand(office, "Deposit")
    var model = Model {}
    for step in steps {
      take_step(edit model, office, testers, step)
      wait(1s)
    }

    found = issues_on_server(office)
    expect found.size == model.issues.size and model.issues.all(issue => found.has(issue))
  })
}
