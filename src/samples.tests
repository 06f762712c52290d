// The helpers that scenes share.
import calls { Edit, Seen }
import test_tabs { css }
import server/scenarios { anonymous, TestClient, wait }
import ../share/counties { County }
import ./account { signed_in }
import ./assignments { Assignment }
import ./errands
import ./extra_days
import ./kiosks
import ./people { invited }
import ./problems { ListedProblem, Witness }
import ./reports
import ./reset
import ./rows/errand { ChecklistItem, Script }
import ./rows/kiosk { KioskDetails }
import ./rows/report { Verdict }
import ./rows/visit { Reason, Status }
import ./visits

// ## Kiosks and errands

pub fn kiosk_named(name: Str, number: Int, county: County = :nairobi) -> KioskDetails {
  KioskDetails {
    name,
    agent_number: "{number}",
    county,
    directions: "At the stage",
    owner: "Njeri",
  }
}

// Returns the kiosk's id. Agent numbers count up from 1001.
pub fn add_kiosk(office: TestClient, name: Str, county: County = :nairobi) -> Text {
  number = 1001 + office.send(Server.kiosks.list()).size
  office.send(Server.kiosks.add(kiosk_named(name, number, county), true))
}

pub fn script_titled(title: Str, questions: [Str] = ["Right fee?", "Poster up?"]) -> Script {
  checklist = List.filled_by(questions.size, i => ChecklistItem { id: i, question: questions[i] })
  Script { title, brief: "Ask what it costs to withdraw KSh 2,500.", checklist }
}

// Returns the errand's id.
pub fn add_errand(office: TestClient, title: Str) -> Text {
  office.send(Server.errands.add(script_titled(title)))
}

// Returns the admin, who has added these kiosks and an errand called Fee.
pub fn office_with(kiosk_names: [Str]) -> TestClient {
  office = signed_in("admin")
  _ = add_errand(office, "Fee")
  for name in kiosk_names { _ = add_kiosk(office, name) }
  office
}

pub fn fee_id(office: TestClient) -> Text {
  office.send(Server.errands.list()).first_where(it => it.script.title == "Fee")?.id
    else panic("no errand is called Fee")
}

// Gives an errand these questions, and leaves its title and its brief.
pub fn reword(office: TestClient, errand_id: Str, questions: [Str]) {
  was = office.send(Server.errands.script_of(errand_id))
  reworded = Script { ..was, checklist: script_titled(was.title, questions).checklist }
  _ = office.send(Server.errands.update(errand_id, Edit.of(was, reworded)))
}

// The first kiosk's directions and owner were pasted on two lines each, and it's the next in line.
pub fn expect_two_lines_to_edit_as_one(office: TestClient) {
  tab = office.open_tab("/kiosks/{office.send(Server.kiosks.list())[0].id}")
  tab.click("Edit")
  expect tab.value("How to find it") == "Stall 4 2nd floor" and tab.value("Owner") == "Njeri Kamau"
  tab.type("How to find it", "{tab.value("How to find it")}, by the lift")
  tab.type("Owner", tab.value("Owner"))
  expect tab.count(css("dialog .alert")) == 0
  tab.click("Save")
  expect tab.is_visible("Take out of rotation") and tab.count(css("dialog")) == 0

  phone = tester("amina").open_tab("/")
  phone.click("Get an assignment")
  expect phone.is_visible("Stall 4 2nd floor, by the lift · Nairobi")
}

// ## People

pub fn tester(name: Str) -> TestClient { invited(name).0 }

// Tries to accept an invitation by the code in its link.
pub fn link_works(code: Str) -> Bool {
  anonymous().send(Server.reset.set_password(code, "a-password")) catch e {
    expect e.code == "bad-link"
    return false
  }

  true
}

// ## Assignments

pub fn assign(visitor: TestClient) -> Assignment {
  visitor.send(Server.assignments.request())
  visitor.send(Server.assignments.current()) else panic("they've just been given one")
}

pub fn is_turned_away(visitor: TestClient) -> Bool {
  visitor.send(Server.assignments.request()) fails e and e.message.starts_with("No kiosk")
}

// Has a tester ask for an assignment and report on it. Returns the kiosk's name.
pub fn visit_next(visitor: TestClient, verdicts: [Verdict] = [:yes, :yes]) -> Text {
  given = assign(visitor)
  visitor.send(Server.reports.send(given.kiosk_id, verdicts, "I was told KSh 50."))
  given.kiosk
}

// The same, but they hand it back.
pub fn hand_back_next(visitor: TestClient, reason: Reason) -> Text {
  given = assign(visitor)
  visitor.send(Server.assignments.hand_back(given.kiosk_id, reason))
  given.kiosk
}

// Has a new tester report on their first assignment. Returns its kiosk, and what they were asked.
pub fn new_face_reports(name: Str, verdicts: [Verdict]) -> Text {
  visitor = tester(name)
  given = assign(visitor)
  visitor.send(Server.reports.send(given.kiosk_id, verdicts, "A note"))
  "{given.kiosk}: {given.script.checklist.map(it => Text(it.question)).join(" ")}"
}

// A tester who has been given an assignment, and its first deadline.
pub data Scene {
  office: TestClient,
  visitor: TestClient,
  visitor_id: Text,
  kiosk_id: Text,
  due: Moment,
}

// There are kiosks A and B, and T1 has been given A.
pub fn Scene.new() -> Scene { scene_at(office_with(["A", "B"]), "t1") }

pub fn scene_at(office: TestClient, tester_name: Str) -> Scene {
  (visitor, visitor_id) = invited(tester_name)
  given = assign(visitor)
  Scene { office, visitor, visitor_id, kiosk_id: given.kiosk_id, due: given.due }
}

pub fn Scene.give_the_day(self) { @office.send(Server.extra_days.give(@kiosk_id, @visitor_id)) }

pub fn Scene.report(self) {
  @visitor.send(Server.reports.send(@kiosk_id, [:yes, :yes], ""))
}

pub fn Scene.end_as(self, ending: Status) {
  match ending {
    :reported => @report()
    :handed_back(reason) => @visitor.send(Server.assignments.hand_back(@kiosk_id, reason))
    :called_off => @office.send(Server.visits.call_off(@kiosk_id, @visitor_id))
    :ran_out => wait(96h + 2s)
    :open => {}
  }
}

// ## Problems

// Like `office_with`, and T1 and T2 have each failed the fee at the first kiosk.
pub fn overcharged_at_first_of(kiosk_names: [Str]) -> TestClient {
  office = office_with(kiosk_names)
  for name in ["t1", "t2"] {
    expect visit_next(tester(name), [:no, :yes]) == kiosk_names[0]
  }

  office
}

// Resolves the confirmed problem that has this question.
pub fn resolve(office: TestClient, question: Str, days: Int, remedy: Str = "Retrained") {
  confirmed = office.send(Server.problems.list(:confirmed, 1)).problems
  listed = confirmed.first_where(it => it.question == question) else panic("it isn't confirmed")
  office.send(Server.problems.resolve(Seen.of(listed.reference), remedy, days))
}

// T1 and T2 fail the fee at the first kiosk, and a coordinator resolves that as "Retrained".
pub fn usual_start(kiosk_names: [Str], days: Int) -> TestClient {
  office = overcharged_at_first_of(kiosk_names)
  resolve(office, "Right fee?", days)
  office
}

fn names(witnesses: [Witness]) -> Text { witnesses.map(it => it.tester).join(" ") }

// A problem's question, its witnesses, its label and who decided its follow-up, as in
// "Right fee? t1 t2: Fix held t3".
pub fn finding_in(listed: ListedProblem) -> Text {
  found = "{listed.question} {names(listed.witnesses)}"
  follow_up = listed.fix?.follow_up else return "{found}: {listed.stage.label}"
  "{found}: {follow_up.outcome.label} {names(follow_up.witnesses)}".trim()
}

pub fn findings_at(office: TestClient, kiosk_id: Str) -> List<Text> {
  office.send(Server.problems.at_kiosk(kiosk_id)).map(it => finding_in(it))
}

// Those at the first kiosk.
pub fn findings(office: TestClient) -> List<Text> {
  findings_at(office, office.send(Server.kiosks.list())[0].id)
}
