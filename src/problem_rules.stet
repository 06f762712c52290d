// What the rules about problems in state.stet mean. They go by the saved reports, and share no code
// with weighing.stet or second_tries.stet.
import server/private_rows { Private }
import server/saved_state { Tx }
import ./follow_up_rules { are_already_sent }
import ./roles
import ./rows/problem { coordinators, Problem, ProblemKey }
import ./rows/report { Answer, Verdict }
import ./rows/visit { VisitKey }
import ./state { State }

pub fn problem_in(row: Private<Problem>?) -> Problem? {
  stored = try row
  copy try stored.read(private_rows.read_as(coordinators))
}

fn is_closed(saved: Problem) -> Bool {
  saved.finding is :not_repeated(_) | :not_settled
    or (saved.finding is :confirmed(_) and saved.resolution is not none)
}

// ## Evidence

// Whether this visit was on the problem's errand, and its report gave the problem's item this
// verdict.
fn has_said(db: State, key: VisitKey, verdict: Verdict, about: Problem) -> Bool {
  db.visits.get(key)?.errand_id == about.errand_id
    and db.reports.get(key) is some(stored)
    and stored.read(private_rows.read_as(key.1)) is some(sent)
    and sent.answers.has(Answer { question: about.question, verdict })
}

// One tester has failed the problem's item, and if it's confirmed then so has another.
pub fn has_evidence(db: State, key: ProblemKey, stored: Private<Problem>) -> Bool {
  (kiosk_id, first_tester, _) = key
  saved = stored.read(private_rows.read_as(coordinators)) else return false
  if not has_said(db, (kiosk_id, first_tester), :no, saved) { return false }
  :confirmed(second_tester) = saved.finding else return true
  second_tester != first_tester and has_said(db, (kiosk_id, second_tester), :no, saved)
}

// A problem starts with its evidence, and no edit loses it. Other rules keep that evidence from
// changing. A proof starts from any rows at all, so this has to excuse one that never had any.
pub fn each_has_evidence(before: State, after: State) -> Bool {
  after.problems.all_changes(before.problems, (key, old_row, new_row) => {
    stored = new_row else return true
    has_evidence(after, key, stored) or (old_row is some(was) and not has_evidence(after, key, was))
  })
}

// An older report doesn't count, or a pass from before the failure could close a problem, and a
// failure from before a remedy could confirm one.
pub fn has_just_said(
  before: State,
  after: State,
  key: VisitKey,
  verdict: Verdict,
  about: Problem,
) -> Bool {
  not before.reports.has(key) and has_said(after, key, verdict, about)
}

// Whatever raises a problem, settles it or adds a witness to it is a report in the same change.
pub fn each_follows_a_report(before: State, after: State, tx: Tx) -> Bool {
  after.problems.all_changes(before.problems, (key, old_row, new_row) => {
    now = problem_in(new_row) else return true
    has_failed = has_just_said(before, after, (key.0, tx.user_id), :no, now)
    has_passed = has_just_said(before, after, (key.0, tx.user_id), :yes, now)
    was = problem_in(old_row)
    earlier = was?.later_testers else []

    is_fairly_raised = was is not none or (key.1 == tx.user_id and has_failed)
    is_fairly_decided = was?.finding == now.finding or match now.finding {
      :suspected => true
      :not_settled => true  // `each_gives_up_after_two_tries` says when.
      :confirmed(second) => second == tx.user_id and has_failed
      :not_repeated(second) => second == tx.user_id and second != key.1 and has_passed
    }

    has_fair_witnesses =
      now.later_testers == earlier or (has_failed and now.later_testers == earlier + [tx.user_id])
    is_fairly_raised and is_fairly_decided and has_fair_witnesses
  })
}

// ## Which visits are second tries

// Whether this visit was handed out after the problem's first failure was reported. If an earlier
// build raised it, only the times can say.
fn was_sent_after(db: State, key: VisitKey, about: Problem) -> Bool {
  match about.already_sent {
    some(tester_ids) => not tester_ids.has(key.1)
    none => db.visits.get(key) is some(given) and given.handed_out_at() >= about.changed_at
  }
}

fn has_had_a_try(db: State, kiosk_id: Str, about: Problem) -> Bool {
  about.unsettled_testers.any(id => was_sent_after(db, (kiosk_id, id), about))
}

pub fn each_knows_who_came_first(before: State, after: State) -> Bool {
  after.problems.all_changes(before.problems, (key, old_row, new_row) => {
    now = problem_in(new_row) else return true
    was = problem_in(old_row)
      else return now.already_sent is some(ids) and are_already_sent(after, key.0, ids)
    now.already_sent == was.already_sent
      and (now.finding is not :suspected or now.changed_at == was.changed_at)
  })
}

// Whatever else is true of it, no failure is closed with nobody going back.
pub fn only_later_visits_close(before: State, after: State, tx: Tx) -> Bool {
  after.problems.all_changes(before.problems, (key, old_row, new_row) => {
    was = problem_in(old_row) else return true
    now = problem_in(new_row) else return true
    if was.finding is not :suspected { return true }
    has_gone_back = was_sent_after(after, (key.0, tx.user_id), was)
    match now.finding {
      :confirmed(_) => true
      :suspected => has_gone_back or now.unsettled_testers == was.unsettled_testers
      :not_repeated(_) => has_gone_back
      :not_settled => has_gone_back and has_had_a_try(after, key.0, was)
    }
  })
}

// ## Tries that settle nothing

// Whether this visit was a try of the problem's item, and has just ended with the tester unable to
// tell, or to do the errand.
pub fn is_unsettled_try(before: State, after: State, key: VisitKey, about: Problem) -> Bool {
  if after.visits.get(key) is some(tried) and tried.status is :handed_back(:impossible) {
    before.visits.get(key)?.status is some(:open)
      and tried.errand_id == about.errand_id
      and tried.script.checklist.any(item => item.question == about.question)
  } else {
    has_just_said(before, after, key, :unsure, about)
      and not has_said(after, key, :no, about)
      and not has_said(after, key, :yes, about)
  }
}

// Nothing else is counted against a problem, and nothing else closes it as not settled.
pub fn each_gives_up_after_two_tries(before: State, after: State, tx: Tx) -> Bool {
  after.problems.all_changes(before.problems, (key, old_row, new_row) => {
    now = problem_in(new_row) else return true
    was = problem_in(old_row)
      else return now.unsettled_testers.is_empty() and now.finding is not :not_settled
    if now.unsettled_testers == was.unsettled_testers {
      return now.finding is not :not_settled or was.finding is :not_settled
    }

    was.finding is :suspected
      and key.1 != tx.user_id
      and is_unsettled_try(before, after, (key.0, tx.user_id), was)
      and now.unsettled_testers == was.unsettled_testers + [tx.user_id]
      and (now.finding is not :not_settled or now.unsettled_testers.size >= 2)
  })
}

// An unsettled try counts toward each problem that was waiting for it, so none uses up more than
// two testers in that way.
pub fn each_unsettled_try_counts(before: State, after: State) -> Bool {
  after.visits.all_changes(before.visits, (key, _, _) => try_counts(before, after, key))
}

fn try_counts(before: State, after: State, visit_key: VisitKey) -> Bool {
  claim result or any key: ProblemKey {
    key.0 == visit_key.0 and not has_try_counted(before, after, visit_key, key)
  }

  before.problems.all()
    .under(visit_key.0)
    .keys()
    .all(key => has_try_counted(before, after, visit_key, key))
}

fn has_try_counted(before: State, after: State, visit_key: VisitKey, key: ProblemKey) -> Bool {
  tester_id = visit_key.1
  was = problem_in(before.problems.get(key)) else return true
  if was.finding is not :suspected or key.1 == tester_id { return true }
  if not is_unsettled_try(before, after, visit_key, was) { return true }
  if not was_sent_after(after, visit_key, was) { return true }
  now = problem_in(after.problems.get(key)) else return false
  now.unsettled_testers == was.unsettled_testers + [tester_id]
    and (not has_had_a_try(after, key.0, was) or now.finding is :not_settled)
}

// ## Stages

// A problem stays about the same item. Its finding is made once, and once it's closed all that can
// happen is that its follow-up goes ahead.
pub fn each_moves_forward(before: State, after: State) -> Bool {
  after.problems.all_changes(before.problems, (_, old_row, new_row) => {
    now = problem_in(new_row) else return false
    was = problem_in(old_row) else return true
    if is_closed(was) { return is_only_followed_up(was, now) }
    now.errand_id == was.errand_id
      and now.question == was.question
      and (was.finding is :suspected or now.finding == was.finding)
  })
}

// follow_up_rules.stet says what may become of the follow-up itself.
fn is_only_followed_up(was: Problem, now: Problem) -> Bool {
  was.stage() is :follow_up
    and now == Problem { ..was, resolution: now.resolution, changed_at: now.changed_at }
    and has_same_remedy(was, now)
}

fn has_same_remedy(was: Problem, now: Problem) -> Bool {
  now.resolution?.coordinator_id == was.resolution?.coordinator_id
    and now.resolution?.remedy == was.resolution?.remedy
}

pub fn only_coordinators_resolve(before: State, after: State, tx: Tx) -> Bool {
  after.problems.all_changes(before.problems, (_, old_row, new_row) => {
    now = problem_in(new_row) else return true
    resolution = now.resolution else return true
    was = problem_in(old_row) else return false
    has_same_remedy(was, now)
      or (roles.is_coordinator(tx.role)
        and resolution.coordinator_id == tx.user_id
        and was.finding is :confirmed(_))
  })
}

// ## What a report has to bring about

// A report counts toward each problem at its kiosk that isn't closed. A failure makes its tester a
// witness of a confirmed problem, and a pass on a second try ends the wait for one.
pub fn each_report_counts(before: State, after: State) -> Bool {
  after.reports.all_changes(before.reports, (key, _, _) => report_counts(before, after, key))
}

fn report_counts(before: State, after: State, visit_key: VisitKey) -> Bool {
  claim result or any key: ProblemKey {
    key.0 == visit_key.0 and not has_counted(before, after, visit_key, key)
  }

  before.problems.all()
    .under(visit_key.0)
    .keys()
    .all(key => has_counted(before, after, visit_key, key))
}

fn has_counted(before: State, after: State, visit_key: VisitKey, key: ProblemKey) -> Bool {
  tester_id = visit_key.1
  was = problem_in(before.problems.get(key)) else return true
  if is_closed(was) or key.1 == tester_id { return true }
  now = problem_in(after.problems.get(key)) else return false
  if has_said(after, visit_key, :no, was) {
    now.finding is :confirmed(second) and (second == tester_id or now.later_testers.has(tester_id))
  } else {
    now.finding is not :suspected
      or not has_said(after, visit_key, :yes, was)
      or not was_sent_after(after, visit_key, was)
  }
}

// Whether this kiosk has a problem with the item that's waiting for a second try, or confirmed.
fn is_known(db: State, kiosk_id: Str, errand_id: Str, question: Str) -> Bool {
  claim every key: ProblemKey {
    if key.0 == kiosk_id and is_about(db.problems.row(key), errand_id, question) { result }
  }

  db.problems.all()
    .under(kiosk_id)
    .keys()
    .any(key => is_about(db.problems.get(key), errand_id, question))
}

fn is_about(row: Private<Problem>?, errand_id: Str, question: Str) -> Bool {
  problem_in(row) is some(known)
    and not is_closed(known)
    and known.errand_id == errand_id
    and known.question == question
}

pub fn no_failure_is_overlooked(before: State, after: State) -> Bool {
  after.reports.all_changes(before.reports, (key, _, new_row) => {
    stored = new_row else return true
    sent = stored.read(private_rows.read_as(key.1)) else return false
    errand_id = after.visits.get(key)?.errand_id else return false
    sent.answers.all(
      answer => answer.verdict is not :no or is_known(after, key.0, errand_id, answer.question)
    )
  })
}

// ## Starting afresh after a fix

// If an item could have two live problems, the one that wasn't resolved would carry a failure from
// before the fix. As it is, the next is raised and confirmed by reports that come after it.
pub fn none_is_raised_beside_another(before: State, after: State) -> Bool {
  after.problems.all_changes(before.problems, (key, old_row, new_row) => {
    raised = problem_in(new_row) else return true
    old_row is not none or is_only_one(after, key, raised)
  })
}

fn is_only_one(db: State, key: ProblemKey, raised: Problem) -> Bool {
  claim result or any other: ProblemKey {
    other.0 == key.0
      and other != key
      and is_about(db.problems.row(other), raised.errand_id, raised.question)
  }

  db.problems.all()
    .under(key.0)
    .keys()
    .all(
      other => other == key
        or not is_about(db.problems.get(other), raised.errand_id, raised.question)
    )
}
