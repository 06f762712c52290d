// What the rules about follow-ups in state.stet mean. They go by the saved visits and reports, and
// share no code with follow_ups.stet.
import server/saved_state { Tx }
import ./problem_rules { has_just_said, is_unsettled_try, problem_in }
import ./rows/problem { FollowUp, Outcome, Problem, ProblemKey }
import ./rows/visit { VisitKey }
import ./state { State }

// ## When it's due

pub fn each_fix_gets_one(before: State, after: State, tx: Tx) -> Bool {
  after.problems.all_changes(before.problems, (key, old_row, new_row) => {
    if problem_in(old_row)?.resolution is not none { return true }
    resolution = problem_in(new_row)?.resolution else return true
    started = resolution.follow_up else return false
    started.resolved_at == tx.now
      and tx.now <= started.due <= tx.now + 24h * 30
      and are_already_sent(before, key.0, started.already_sent)
      and started.tried_by.is_empty()
      and started.outcome is :awaited
  })
}

// Whether these are the testers who have been sent to the kiosk, and may yet report.
pub fn are_already_sent(db: State, kiosk_id: Str, tester_ids: [Text]) -> Bool {
  tester_ids.all(id => may_yet_report(db, (kiosk_id, id)))
    and db.visits.all()
      .under(kiosk_id)
      .keys()
      .all(key => tester_ids.has(key.1) or not may_yet_report(db, key))
}

pub fn may_yet_report(db: State, key: VisitKey) -> Bool {
  db.visits.get(key)?.status is some(:open | :ran_out)
}

pub spec fn is_due_at(db: State, key: ProblemKey, time: Moment) -> Bool {
  problem_in(db.problems.row(key))?.resolution?.follow_up?.due == time
}

pub fn none_is_moved(before: State, after: State) -> Bool {
  after.problems.all_changes(before.problems, (_, old_row, new_row) => {
    resolution = problem_in(old_row)?.resolution else return true
    kept = problem_in(new_row)?.resolution?.follow_up
    was = resolution.follow_up else return kept is none
    now = kept else return false
    now.resolved_at == was.resolved_at
      and now.due == was.due
      and now.already_sent == was.already_sent
  })
}

// ## What decides it

// Whether this visit is open, and was handed out once the follow-up had begun and fallen due.
fn was_sent_when_due(db: State, key: VisitKey, planned: FollowUp) -> Bool {
  db.visits.get(key) is some(given)
    and given.status is :open
    and given.handed_out_at() >= planned.due
    and not planned.already_sent.has(key.1)
}

// What a visit has just made of the problem's follow-up. It's none if the visit didn't count.
fn outcome_of(before: State, after: State, key: VisitKey, about: Problem) -> Outcome? {
  planned = try about.resolution?.follow_up
  if planned.outcome is not :awaited or not was_sent_when_due(before, key, planned) { return none }
  if has_just_said(before, after, key, :no, about) { return :failed }
  if has_just_said(before, after, key, :yes, about) { return :held }
  if not is_unsettled_try(before, after, key, about)
      and not was_not_asked(before, after, key, about) {
    return none
  }

  if planned.tried_by.is_empty() { :awaited } else { :not_checked }
}

// Whether this visit was on the problem's errand but lacked its question, and has just ended with a
// report, or with the tester unable to do the errand.
fn was_not_asked(before: State, after: State, key: VisitKey, about: Problem) -> Bool {
  before.visits.get(key)?.status is some(:open)
    and after.visits.get(key) is some(ended)
    and ended.status is :reported | :handed_back(:impossible)
    and ended.errand_id == about.errand_id
    and not ended.script.checklist.any(item => item.question == about.question)
}

// Whether the follow-up has gone from `was` to `now` by this tester's visit, with this outcome.
fn has_gone_ahead(was: Problem, now: Problem?, tester_id: Str, outcome: Outcome) -> Bool {
  was.resolution?.follow_up is some(planned)
    and now?.resolution?.follow_up is some(next)
    and next.outcome == outcome
    and next.tried_by == planned.tried_by + [tester_id]
}

pub fn only_visits_that_count_decide(before: State, after: State, tx: Tx) -> Bool {
  after.problems.all_changes(before.problems, (key, old_row, new_row) => {
    was = problem_in(old_row) else return true
    if was.stage() is not :follow_up { return true }
    outcome = outcome_of(before, after, (key.0, tx.user_id), was) else return false
    has_gone_ahead(was, problem_in(new_row), tx.user_id, outcome)
  })
}

pub fn each_visit_counts(before: State, after: State) -> Bool {
  after.visits.all_changes(before.visits, (key, _, _) => visit_counts(before, after, key))
}

fn visit_counts(before: State, after: State, visit_key: VisitKey) -> Bool {
  claim result or any key: ProblemKey {
    key.0 == visit_key.0 and not has_counted(before, after, visit_key, key)
  }

  before.problems.all()
    .under(visit_key.0)
    .keys()
    .all(key => has_counted(before, after, visit_key, key))
}

pub fn has_counted(before: State, after: State, visit_key: VisitKey, key: ProblemKey) -> Bool {
  was = problem_in(before.problems.get(key)) else return true
  if was.stage() is not :follow_up { return true }
  outcome = outcome_of(before, after, visit_key, was) else return true
  has_gone_ahead(was, problem_in(after.problems.get(key)), visit_key.1, outcome)
}

// ## What must never happen

// However a problem came to be "Fix held", this tester has just passed its item, and they were
// given the kiosk once the follow-up was due.
pub fn none_is_held_without_a_pass(before: State, after: State, tx: Tx) -> Bool {
  after.problems.all_changes(before.problems, (key, old_row, new_row) => {
    now = problem_in(new_row) else return true
    if now.resolution?.follow_up?.outcome is not some(:held) { return true }
    planned = problem_in(old_row)?.resolution?.follow_up else return false
    planned.outcome is :held
      or (has_just_said(before, after, (key.0, tx.user_id), :yes, now)
        and was_sent_when_due(before, (key.0, tx.user_id), planned))
  })
}
