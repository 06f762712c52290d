// What the server saves, and the rules that it follows. Rows are held in memory, and each change is
// synced to a log on disk before the reply is sent.
import server/members
import server/private_rows { Private }
import server/saved_state
import server/store
import ../share/counties { County }
import ./errand_rules
import ./extra_day_rules
import ./follow_up_rules
import ./kiosk_rules
import ./problem_rules
import ./report_rules
import ./role_rules
import ./roles { Role }
import ./rotation_rules
import ./rows/errand { Errand }
import ./rows/invitation { Sending }
import ./rows/kiosk { Kiosk, KioskDetails, KioskIndexes }
import ./rows/problem { Problems }
import ./rows/report { Report }
import ./rows/visit { Visit, VisitKey, Visits }
import ./visit_rules
import ./wait_rules

// A form shows the message that follows each `where`.
pub type UserName = Text
  where not it.is_blank() and it.char_count() <= 100, "Enter a name of up to 100 characters."

// access.stet says who may see these rows.
pub type State {
  // By user id. Show these to others, and not email addresses.
  pub names: store.Table<Text, UserName> = store.Table(),
  // By user id. A tester who has none goes anywhere.
  pub tester_counties: store.Table<Text, List<County>> = store.Table(),
  pub kiosks: store.Table<Text, Kiosk, store.InMemory, KioskIndexes> = store.Table(),  // by id
  pub errands: store.Table<Text, Errand> = store.Table(),                              // by id
  pub visits: Visits = store.Table(),
  pub reports: store.Table<VisitKey, Private<Report>> = store.Table(),  // owned by their testers
  pub problems: Problems = store.Table(),
  // By the invitee's user id. One that an earlier build sent has no row.
  pub invitations: store.Table<Text, Sending> = store.Table(),
}

pub State is store.Tables

// For the kiosk that a saved row refers to.
pub fn State.kiosk_details(self, kiosk_id: Str) -> KioskDetails {
  @kiosks.get(kiosk_id)?.details else panic("kiosks are never removed")
}

// What a proof may take for granted of the saved rows. `invariants` proves that every change keeps
// it true, and that a server doesn't start without it.
pub spec fn State.is_valid(self) -> Bool {
  every key: VisitKey { report_rules.matches_its_visit(self, key) }
}

pub proof fn new_state_is_valid() { claim State {}.is_valid() }

pub const database = saved_state.Database<State>.new()

// Users sign in with an email address that they've shown is theirs. Their session is in a cookie.
pub const store_options: saved_state.Options = saved_state.Options {
  members: members.Options {
    token_transport: :cookie,
    names: :confirmed_emails,
    // So that an admin who leaves can be removed by another. Any admin can then demote or disable
    // the rest, so say that in your README.
    top_role: Role.admin.rank(),
  },
}

pub State is saved_state.Stored {
  keeps_members = true
  keeps_jobs = true
  staff_role = Role.coordinator.rank()  // The lowest rank for an export that takes `Staff`.

  // This runs after every change, whichever mutation, job or sign-up made it. If a rule is broken,
  // nothing is saved. `stet prove` shows that no change can break one that has `proved require`.
  //
  // The rules are in sections by subject, and the files *_rules.stet say what each means.
  // - The sections can't be functions, since a `proved require` is only proved of each change if
  //   it's written here.
  // - The proofs about `reports.send` depend on their order. Three weren't found with people and
  //   kiosks last, and hand-backs ahead of problems.
  // - Only the first rule that a change breaks is named, and the tests go by that name. So the
  //   extra day comes before assignments, and reports before hand-backs, whose rules overlap them.
  fn rules(before: State, after: State, edit tx: saved_state.Tx) {
    // A new table won't compile until it's listed here, as a reminder to give it rules.
    State {
      names: _,
      tester_counties: _,
      kiosks: _,
      errands: _,
      visits: _,
      reports: _,
      problems: _,
      invitations: _,
    } = after

    // ## People and invitations

    only_coordinators_name_others = tx.keeps_rule(
      "only a coordinator can set someone else's name",
      role_rules.only_coordinators_name_others(before, after, tx),
    )
    proved require only_coordinators_name_others

    // A proof here doesn't know which roles have been set, so `people.give_role` proves these.
    tx.guard_rule(
      "a coordinator never becomes a tester",
      role_rules.only_invitees_become_testers(tx),
    )
    tx.guard_rule(
      "only an admin makes a coordinator or an admin",
      role_rules.only_admins_promote(tx),
    )

    // Nor does it know who has been disabled, so these are only checked.
    tx.guard_rule(
      "an invitation is saved with its sender, and keeps one until it's accepted or withdrawn",
      role_rules.each_invitation_has_its_sender(before, after, tx),
    )
    tx.guard_rule(
      "an invitation never outlasts its sender's right to send it",
      role_rules.each_sender_has_the_right(after, tx),
    )

    // ## Kiosks and errands
    // `invariants` adds that a kiosk's details have no line break.

    only_coordinators_edit = tx.keeps_rule(
      "only a coordinator can change a kiosk, an errand or a tester's counties",
      role_rules.only_coordinators_change_the_setup(before, after, tx),
    )
    proved require only_coordinators_edit

    kiosks_never_deleted =
      tx.keeps_rule("a kiosk is never deleted", kiosk_rules.none_is_deleted(before, after))
    proved require kiosks_never_deleted

    // If a kiosk could be listed twice, one tester could be sent to it twice.
    agent_numbers_differ = tx.keeps_rule(
      "a kiosk is never given another's agent number",
      kiosk_rules.each_new_number_is_free(before, after),
    )
    proved require agent_numbers_differ

    // It was the last owner who agreed to the visits.
    new_owner_takes_it_out = tx.keeps_rule(
      "a kiosk that changes owner is out of the rotation",
      kiosk_rules.each_new_owner_takes_it_out(before, after),
    )
    proved require new_owner_takes_it_out

    errands_never_deleted =
      tx.keeps_rule("an errand is never deleted", errand_rules.none_is_deleted(before, after))
    proved require errands_never_deleted

    // ## The extra day

    one_day_from_a_coordinator = tx.keeps_rule(
      "only a coordinator gives an extra day, and no assignment gets more than one",
      extra_day_rules.each_is_given_once_by_a_coordinator(before, after, tx),
    )
    proved require one_day_from_a_coordinator

    day_follows_deadline = tx.keeps_rule(
      "an extra day is the 24 hours after the deadline, and is given before they're over",
      extra_day_rules.each_is_the_day_after_the_deadline(before, after, tx),
    )
    proved require day_follows_deadline

    only_testers_carry_on = tx.keeps_rule(
      "an assignment that ran out never carries on for someone who is disabled or promoted",
      extra_day_rules.only_a_tester_carries_on(before, after, tx),
    )
    proved require only_testers_carry_on

    // ## Handing out assignments
    // `invariants` adds that a kiosk or a tester has only one open, and only while the kiosk is in
    // the rotation.

    never_same_kiosk_twice = tx.keeps_rule(
      "no tester gets the same kiosk twice",
      visit_rules.none_is_redone(before, after),
    )
    proved require never_same_kiosk_twice

    only_testers_ask = tx.keeps_rule(
      "only a tester gets an assignment, by asking for it",
      visit_rules.each_is_asked_for(before, after, tx),
    )
    proved require only_testers_ask

    // A tester gets the most urgent kiosk that they may. This is only proved, since a check would
    // have to read every report.
    if not tx.skips_proof {
      proved require if before.is_valid() {
        rotation_rules.each_is_next_in_line(before, after, tx.now)
      }
    }

    has_right_errand = tx.keeps_rule(
      "an assignment has the errand that's needed, as it's worded now unless that would drop a failure",
      errand_rules.each_has_the_right_errand(before, after, tx),
    )
    proved require has_right_errand

    has_three_days = tx.keeps_rule(
      "an assignment has three days before it runs out",
      visit_rules.each_gets_three_days(before, after, tx),
    )
    proved require has_three_days

    hand_out_is_dated = tx.keeps_rule(
      "an assignment is saved with the time that it was handed out",
      visit_rules.each_is_dated(before, after, tx),
    )
    proved require hand_out_is_dated

    // ## Reports
    // `invariants` adds that a visit counts as a check exactly when it has a report.

    reports_never_change =
      tx.keeps_rule("a report never changes", report_rules.none_is_changed(before, after))
    proved require reports_never_change

    only_its_tester_reports = tx.keeps_rule(
      "only the tester who holds an assignment reports on it, before its deadline",
      report_rules.each_is_by_its_tester(before, after, tx),
    )
    proved require only_its_tester_reports

    no_overdue_reports = tx.keeps_rule(
      "no report is accepted 96 hours after its assignment was handed out, or 72 with no extra day",
      report_rules.none_is_overdue(before, after, tx),
    )
    proved require no_overdue_reports

    answers_its_checklist = tx.keeps_rule(
      "a report answers the checklist that was handed out",
      report_rules.each_answers_its_checklist(before, after),
    )
    proved require answers_its_checklist

    // ## Problems and second tries
    // `invariants` adds that it takes two different testers to confirm a problem.

    stages_only_go_forward = tx.keeps_rule(
      "a problem is never deleted, and never goes back a stage",
      problem_rules.each_moves_forward(before, after),
    )
    proved require stages_only_go_forward

    only_coordinators_resolve = tx.keeps_rule(
      "only a coordinator resolves a problem, once it's confirmed",
      problem_rules.only_coordinators_resolve(before, after, tx),
    )
    proved require only_coordinators_resolve

    knows_who_came_first = tx.keeps_rule(
      "a failure is saved with those who had already been sent, and that never changes",
      problem_rules.each_knows_who_came_first(before, after),
    )
    proved require knows_who_came_first

    follows_a_new_report = tx.keeps_rule(
      "only a new report on its item raises a problem, settles it or adds a witness",
      problem_rules.each_follows_a_report(before, after, tx),
    )
    proved require follows_a_new_report

    each_report_counts = tx.keeps_rule(
      "a second tester's failure confirms a problem, and their pass closes it",
      problem_rules.each_report_counts(before, after),
    )
    proved require each_report_counts

    no_failure_overlooked = tx.keeps_rule(
      "no failed item is overlooked",
      problem_rules.no_failure_is_overlooked(before, after),
    )
    proved require no_failure_overlooked

    gives_up_only_after_two = tx.keeps_rule(
      "only two unsettled tries close a problem as not settled",
      problem_rules.each_gives_up_after_two_tries(before, after, tx),
    )
    proved require gives_up_only_after_two

    each_unsettled_try_counts = tx.keeps_rule(
      "each unsettled try counts, and the second closes its problem",
      problem_rules.each_unsettled_try_counts(before, after),
    )
    proved require each_unsettled_try_counts

    only_later_visits_close = tx.keeps_rule(
      "only a visit that was handed out after a failure helps to close it",
      problem_rules.only_later_visits_close(before, after, tx),
    )
    proved require only_later_visits_close

    one_live_problem_per_item = tx.keeps_rule(
      "an item has one live problem at a kiosk, so no failure outlasts its fix",
      problem_rules.none_is_raised_beside_another(before, after),
    )
    proved require one_live_problem_per_item

    // ## Follow-ups

    each_fix_gets_one = tx.keeps_rule(
      "resolving a problem starts a follow-up, which is due within 30 days",
      follow_up_rules.each_fix_gets_one(before, after, tx),
    )
    proved require each_fix_gets_one

    never_moved_or_dropped = tx.keeps_rule(
      "nobody moves or drops a follow-up",
      follow_up_rules.none_is_moved(before, after),
    )
    proved require never_moved_or_dropped

    held_only_by_a_pass = tx.keeps_rule(
      "a fix is marked as held only by a pass, from a tester sent once its follow-up was due",
      follow_up_rules.none_is_held_without_a_pass(before, after, tx),
    )
    proved require held_only_by_a_pass

    only_counted_visits_decide = tx.keeps_rule(
      "only a pass, a failure or two unsettled tries end a follow-up, on visits that count",
      follow_up_rules.only_visits_that_count_decide(before, after, tx),
    )
    proved require only_counted_visits_decide

    each_due_visit_counts = tx.keeps_rule(
      "a visit counts for each follow-up that was due when it was handed out",
      follow_up_rules.each_visit_counts(before, after),
    )
    proved require each_due_visit_counts

    // ## Hand-backs, call-offs and waits

    right_person_ends_it = tx.keeps_rule(
      "only its tester hands an assignment back, and only a coordinator calls it off",
      visit_rules.each_is_ended_by_the_right_person(before, after, tx),
    )
    proved require right_person_ends_it

    hand_back_is_dated = tx.keeps_rule(
      "a hand-back is saved with the time that it was made",
      wait_rules.each_hand_back_is_dated(before, after, tx),
    )
    proved require hand_back_is_dated

    shut_kiosks_rest = tx.keeps_rule(
      "nobody is given a resting kiosk",
      wait_rules.no_resting_kiosk_is_given(before, after, tx),
    )
    proved require shut_kiosks_rest

    testers_wait_after_three = tx.keeps_rule(
      "a tester who has made three hand-backs in 24 hours gets no assignment",
      wait_rules.no_waiting_tester_is_given_one(before, after, tx),
    )
    proved require testers_wait_after_three

    // So nobody makes more than three. This is only proved, since a check could refuse a hand-back,
    // as after the clock has been set back.
    if not tx.skips_proof {
      proved require if wait_rules.all_keep_to_three(before, tx.now) {
        wait_rules.all_keep_to_three(after, tx.now)
      }
    }
  }

  // These are true of all the rows, and a release tests them on the rows that it starts with.
  fn invariants(before: State, after: State, edit checks: saved_state.Checks) {
    // This only walks the tables at a start, or while they're empty.
    if before.visits.size() == 0 {
      checks.guard_rule(
        "each stored report matches its visit",
        report_rules.all_match_their_visits(after),
      )
    }

    proved require if before.is_valid() and checks.have_passed() { after.is_valid() }

    kept_kiosks = checks.keeps_rule(
      "a kiosk has only one open assignment",
      visit_rules.one_open_per_kiosk(before, after),
    )
    proved require kept_kiosks

    kept_testers = checks.keeps_rule(
      "a tester has only one open assignment",
      visit_rules.one_open_per_tester(before, after),
    )
    proved require kept_testers

    kept_consent = checks.keeps_rule(
      "a kiosk that's out of the rotation has no open assignment",
      visit_rules.open_only_in_rotation(before, after),
    )
    proved require kept_consent

    kept_evidence = checks.keeps_rule(
      "a problem is confirmed only when two different testers fail the same item on the same errand",
      problem_rules.each_has_evidence(before, after),
    )
    proved require kept_evidence

    kept_checks = checks.keeps_rule(
      "only a report counts as a check, as of when it was sent",
      report_rules.each_matches_its_visit(before, after),
    )
    proved require kept_checks

    checks.guard_rule(
      "a kiosk's details have no line break",
      kiosk_rules.none_has_a_line_break(before, after),
    )
  }
}
