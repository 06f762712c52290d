// The problems that testers have found, for coordinators to read and resolve.
import calls { Seen }
import server/backend { Staff, Tx, User }
import server/private_rows { Private }
import ./access
import ./account
import ./came_back
import ./ending
import ./follow_up_rules
import ./rows/problem {
  coordinators, DaysToFix, FollowUp, Outcome, Problem, ProblemKey, Remedy, Resolution, Stage,
}
import ./rows/report { Verdict }
import ./second_tries
import ./state { State }
import ./unfinished_visits

// What a coordinator resolves. If another tester has failed it since, they should read that first.
pub data ProblemRef { kiosk_id: Text, first_tester: Text, place: Int, witness_count: Int }

// `verdict` is none if their report lacked the question, or if they handed the errand back because
// it couldn't be done there.
pub data Witness {
  tester: Text,
  has_reported: Bool,
  verdict: Verdict?,
  note: Text,
  sent_at: Moment,
}

// `witnesses` gave the answer or made the tries that decided it.
pub data ListedFollowUp { due: Moment, outcome: Outcome, witnesses: List<Witness> }

pub data Fix { coordinator: Text, remedy: Text, resolved_at: Moment, follow_up: ListedFollowUp? }

// `outcome` is none if it had no follow-up.
pub data EarlierFix { remedy: Text, resolved_at: Moment, outcome: Outcome? }

pub data ListedProblem {
  id: Text,
  reference: ProblemRef,
  kiosk: Text,
  errand: Text,
  question: Text,
  stage: Stage,
  changed_at: Moment,
  witnesses: List<Witness>,
  fix: Fix?,
  earlier_fixes: List<EarlierFix>,  // If there are any, it came back.
}

// `counts` has one for each Stage, in order.
pub data ProblemPage {
  problems: List<ListedProblem>,
  counts: List<Int>,
  page: Size,
  page_count: Size,
}

const page_size = 20

// A page that's past the end, as after its last problem is resolved, gives the last one.
export query list(staff: Staff, db: State, stage: Stage, wanted_page: Int) -> ProblemPage {
  page_count = max(1, access.count_problems(db, staff, stage).ceil_div(page_size))
  page = wanted_page.clamp(1, page_count)
  keys = access.problem_keys(db, staff, stage, page * page_size)
  ProblemPage {
    problems: keys[(page - 1) * page_size..].map(
      key => listed(db, staff, key, came_back.fixed_at(db, staff, key.0))
    ),
    counts: Stage.all.map(it => access.count_problems(db, staff, it)),
    page,
    page_count,
  }
}

// Those that need attention come first.
export query at_kiosk(staff: Staff, db: State, kiosk_id: Text) -> List<ListedProblem> {
  fixed = came_back.fixed_at(db, staff, kiosk_id)
  found = access.problem_keys_at(db, staff, kiosk_id).map(key => listed(db, staff, key, fixed))
  found.sorted_by(it => (Int(it.stage), -it.changed_at.ms()))
}

export mutation resolve(
  staff: Staff,
  edit db: State,
  edit tx: Tx,
  seen: Seen<ProblemRef>,
  remedy: Remedy,
  days: DaysToFix,
) {
  key: ProblemKey = (seen.value.kiosk_id, seen.value.first_tester, seen.value.place)
  saved = access.problem_at(db, staff, key)
  if saved.resolution is not none { fail calls.invalid("That has already been resolved.") }
  if saved.stage() is not :confirmed {
    fail calls.invalid("Only a confirmed problem can be resolved.")
  }

  seen.check_unchanged(
    reference_to(db, key, saved),
    message: "Another tester has just failed this item. Read their report first.",
  )

  already_sent = unfinished_visits.yet_to_report(db, key.0)
  follow_up = FollowUp { resolved_at: tx.now, due: tx.now + 24h * days, already_sent }
  resolution = Resolution { coordinator_id: tx.user_id, remedy, follow_up }
  db.problems.put(key, Private(coordinators, Problem { ..saved, resolution, changed_at: tx.now }))
}

// The rules only say that a follow-up is due within 30 days. Nothing calls this. With the claim on
// `resolve` itself, the rules' proofs would know less about its edits.
pub fn resolve_saves_the_days(
  staff: Staff,
  edit db: State,
  edit tx: Tx,
  seen: Seen<ProblemRef>,
  remedy: Remedy,
  days: DaysToFix,
) {
  spec key = (seen.value.kiosk_id, seen.value.first_tester, seen.value.place)
  claim if succeeds {
    follow_up_rules.is_due_at(db, key, (old tx).now + 24h * days)
  }

  resolve(staff, edit db, edit tx, seen, remedy, days)
}

// `fixed` has the problems that have been resolved at its kiosk.
fn listed(db: State, staff: Staff, key: ProblemKey, fixed: [Problem]) -> ListedProblem {
  (kiosk_id, first_tester, place) = key
  saved = access.problem_at(db, staff, key)
  ListedProblem {
    id: "{kiosk_id}-{first_tester}-{place}",
    reference: reference_to(db, key, saved),
    kiosk: db.kiosk_details(kiosk_id).name,
    errand: db.visits.get((kiosk_id, first_tester))?.script.title
      else panic("a problem comes from a visit"),
    question: saved.question,
    stage: saved.stage(),
    changed_at: saved.changed_at,
    witnesses: witness_ids(db, key, saved)
      .map(id => witness(db, staff, kiosk_id, id, saved.question)),
    fix: saved.resolution.map(it => Fix {
      coordinator: account.name_of(db, it.coordinator_id),
      remedy: it.remedy,
      resolved_at: saved.resolved_at(),
      follow_up: it.follow_up.map(planned => ListedFollowUp {
        due: planned.due,
        outcome: planned.outcome,
        witnesses: deciders(planned).map(id => witness(db, staff, kiosk_id, id, saved.question)),
      }),
    }),
    earlier_fixes: came_back.repeated_by(saved, fixed).map(earlier => earlier_fix(earlier)),
  }
}

fn earlier_fix(saved: Problem) -> EarlierFix {
  resolution = saved.resolution else panic("it was fixed")
  EarlierFix {
    remedy: resolution.remedy,
    resolved_at: saved.resolved_at(),
    outcome: resolution.follow_up?.outcome,
  }
}

fn reference_to(db: State, key: ProblemKey, saved: Problem) -> ProblemRef {
  ProblemRef {
    kiosk_id: key.0,
    first_tester: key.1,
    place: key.2,
    witness_count: witness_ids(db, key, saved).size,
  }
}

fn witness_ids(db: State, key: ProblemKey, saved: Problem) -> List<Text> {
  var ids: List<Text> = [key.1]
  if saved.finding is :confirmed(second) | :not_repeated(second) { ids.push(second) }
  if saved.finding is :not_settled { ids += second_tries.unsettled_tries(db.visits, key.0, saved) }
  ids + saved.later_testers
}

fn deciders(follow_up: FollowUp) -> List<Text> {
  match follow_up.outcome {
    :awaited => []
    :held | :failed => [follow_up.tried_by.last() else panic("someone answered")]
    :not_checked => follow_up.tried_by
  }
}

fn witness(db: State, staff: Staff, kiosk_id: Str, tester_id: Str, question: Str) -> Witness {
  key = (kiosk_id, tester_id)
  sent = access.report_of(db, User.of_staff(staff), key)
  Witness {
    tester: account.name_of(db, tester_id),
    has_reported: sent is not none,
    verdict: sent?.answers.first_where(it => it.question == question)?.verdict,
    note: sent?.note else "",
    sent_at: db.visits.get(key)?.changed_at else panic("a witness has visited"),
  }
}
