// The helpers that the tests of the rules share. They edit a State directly, as no mutation would.
import server/private_rows { Private }
import server/saved_state
import ./roles { Role }
import ./rows/errand { Errand }
import ./rows/kiosk { Kiosk }
import ./rows/problem { coordinators, Finding, FollowUp, Problem, ProblemKey, Resolution }
import ./rows/report { Answer, Report, Verdict }
import ./rows/visit { Status, Visit }
import ./samples { kiosk_named, script_titled }
import ./state { State }

// ## Kiosks, visits and reports

pub const baraka = Kiosk { details: kiosk_named("Baraka", 1001), is_in_rotation: true }

pub fn visit_that_is(status: Status) -> Visit {
  Visit {
    errand_id: "fee",
    script: script_titled("Fee"),
    due: Moment.epoch() + 72h,
    status,
    changed_at: Moment.epoch(),
  }
}

// Amina's time at Baraka ran out, and Brian has it now. Nobody has had Neema.
pub fn sample_state() -> State {
  var db = State {}
  db.kiosks.insert("baraka", baraka)
  db.kiosks.insert("neema", Kiosk { ..baraka, details: kiosk_named("Neema", 1002) })
  db.kiosks.insert("shut", Kiosk { details: kiosk_named("Shut", 1003), is_in_rotation: false })
  db.errands.insert("fee", Errand { script: script_titled("Fee"), is_in_use: true })
  db.visits.insert(("baraka", "amina"), visit_that_is(:ran_out))
  db.visits.insert(("baraka", "brian"), visit_that_is(:open))
  db
}

// Saves a report on Baraka that gives this verdict on one item, and couldn't tell on the other.
pub fn force_report(
  edit db: State,
  tester_id: Str,
  verdict: Verdict,
  question: Str = "Right fee?",
) {
  answers = script_titled("Fee").checklist.map(item => Answer {
    question: item.question,
    verdict: if item.question == question { verdict } else { :unsure },
  })

  force_answers(edit db, tester_id, answers)
}

pub fn force_answers(edit db: State, tester_id: Str, answers: List<Answer>) {
  db.reports.put(("baraka", tester_id), Private(tester_id, Report {
    answers,
    note: "",
    sent_at: Moment.epoch(),
  }))

  _ = db.visits.update(("baraka", tester_id), saved => {
    if saved.status is :open { saved.status = :reported }
  })
}

// ## Problems

pub const first_key: ProblemKey = ("baraka", "amina", 0)

pub fn fee_problem(finding: Finding, later_testers: List<Text> = []) -> Problem {
  Problem {
    errand_id: "fee",
    question: "Right fee?",
    finding,
    later_testers,
    changed_at: Moment.epoch(),
    already_sent: some([]),
  }
}

pub fn fixed(follow_up: FollowUp?, remedy: Str = "Retrained") -> Problem {
  Problem {
    ..fee_problem(:confirmed("chebet")),
    resolution: Resolution { coordinator_id: "wanjiru", remedy, follow_up },
  }
}

pub fn due_in(time: Duration, already_sent: List<Text> = ["brian"]) -> FollowUp {
  FollowUp { resolved_at: Moment.epoch(), due: Moment.epoch() + time, already_sent }
}

pub fn force_problem(edit db: State, saved: Problem, key: ProblemKey = first_key) {
  db.problems.put(key, Private(coordinators, saved))
}

pub fn force_past_visit(edit db: State, tester_id: Str, verdict: Verdict) {
  db.visits.put(("baraka", tester_id), visit_that_is(:reported))
  force_report(edit db, tester_id, verdict)
}

// Amina raised this problem at Baraka, and Brian is there now.
pub fn state_with(saved: Problem) -> State {
  var db = sample_state()
  force_past_visit(edit db, "amina", :no)
  match saved.finding {
    :suspected | :not_settled => {}
    :confirmed(second) => force_past_visit(edit db, second, :no)
    :not_repeated(second) => force_past_visit(edit db, second, :yes)
  }

  force_problem(edit db, saved)
  db
}

// ## Which rule an edit breaks

// Returns the name of the rule that this edit breaks, if it's made by `user_id`. Only "wanjiru" is
// a coordinator.
pub fn broken_by(user_id: Str, make_edit: fn(edit State)) -> Text? {
  broken_from(sample_state(), user_id, make_edit)
}

pub fn broken_from(before: State, user_id: Str, make_edit: fn(edit State)) -> Text? {
  role: Role = if user_id == "wanjiru" { :coordinator } else { :tester }
  var after = copy before, tx = saved_state.fake_tx(user_id, Moment.epoch(), role.rank())
  make_edit(edit after)
  saved_state.run_rules(before, after, edit tx)
  tx.broken_rule.map(rule => "{rule.text()}")
}

// The same if Amina's problem goes from `was` to `next`, with no report.
pub fn broken_by_edit(user_id: Str, was: Problem, next: Problem) -> Text? {
  broken_from(state_with(was), user_id, db => force_problem(edit db, next))
}
