// These tests break the rules about assignments, reports, kiosks and names on purpose. The
// mutations never do, so nothing else would notice if one were weakened or removed. The
// files *_rules.tests do the same for the extra day, waits, an assignment's errand, problems,
// follow-ups and roles.
import ./rows/report { Answer, Verdict }
import ./rows/visit { Status }
import ./rule_samples {
  baraka, broken_by, broken_from, force_answers, force_report, sample_state, visit_that_is,
}
import ./samples { kiosk_named, script_titled }

test "only a coordinator can set someone else's name" {
  expect broken_by(each("amina", "wanjiru"), db => db.names.put("amina", "Amina")) is none
  expect broken_by("brian", db => db.names.put("amina", "Amina")) is not none
}

test "only a coordinator can change a kiosk, an errand or a tester's counties" {
  expect broken_by("wanjiru", db => db.tester_counties.put("amina", [:lamu])) is none
  expect broken_by("amina", db => db.tester_counties.put("amina", [:lamu])) is not none

  renamed = Kiosk { ..baraka, details: kiosk_named("Pwani", 1001) }
  expect broken_by("wanjiru", db => db.kiosks.put("baraka", renamed)) is none
  expect broken_by("amina", db => db.kiosks.put("baraka", renamed)) is not none

  deposit = Errand { script: script_titled("Deposit"), is_in_use: true }
  expect broken_by("wanjiru", db => db.errands.put("deposit", deposit)) is none
  expect broken_by("amina", db => db.errands.put("deposit", deposit)) is not none
}

test "a kiosk is never deleted" {
  expect broken_by("wanjiru", db => db.kiosks.remove("neema")) == "a kiosk is never deleted"
}

test "a kiosk that changes owner is out of the rotation" {
  (id, is_in_rotation) = (each("neema", "shut"), each(true, false))
  details = KioskDetails { ..sample_state().kiosk_details(id), owner: "Otieno" }
  broken = broken_by("wanjiru", db => db.kiosks.put(id, Kiosk { details, is_in_rotation }))
  expect if is_in_rotation {
    broken == "a kiosk that changes owner is out of the rotation"
  } else {
    broken is none
  }
}

test "a kiosk is never given another's agent number" {
  rule = "a kiosk is never given another's agent number"
  twin = Kiosk { ..baraka, details: KioskDetails { ..baraka.details, agent_number: "01001" } }
  id = each("new", "neema")
  expect broken_by("wanjiru", db => db.kiosks.put(id, twin)) == rule
  expect broken_by("wanjiru", db => db.kiosks.put("baraka", twin)) is none

  // A pair that's already saved can be changed in other ways.
  var paired = sample_state()
  paired.kiosks.put(id, twin)
  taken_out = Kiosk { ..twin, is_in_rotation: false }
  expect broken_from(paired, "wanjiru", db => db.kiosks.put(id, taken_out)) is none
}

test "a kiosk's details have no line break" {
  details = each(
    KioskDetails { ..baraka.details, name: "Baraka\nShop" },
    KioskDetails { ..baraka.details, directions: "Stall 4\r2nd floor" },
    KioskDetails { ..baraka.details, owner: "Njeri\nKamau" },
  )
  added = Kiosk { ..baraka, details: KioskDetails { ..details, agent_number: "1004" } }
  expect broken_by("wanjiru", db => db.kiosks.put("new", added))
    == "a kiosk's details have no line break"
}

test "an errand is never deleted" {
  expect broken_by("wanjiru", db => db.errands.remove("fee")) == "an errand is never deleted"
}

fn broken_by_assigning(kiosk_id: Str, tester_id: Str) -> Text? {
  broken_by(tester_id, db => db.visits.put((kiosk_id, tester_id), visit_that_is(:open)))
}

test "no tester gets the same kiosk twice" {
  rule = "no tester gets the same kiosk twice"
  expect broken_by_assigning("neema", "amina") is none

  // extra_day_rules.tests tries this on a visit that ran out.
  var before = sample_state()
  before.visits.put(("neema", "amina"), visit_that_is(each(:called_off, :handed_back(:too_far))))
  reopened = visit_that_is(:open)
  expect broken_from(before, "amina", db => db.visits.put(("neema", "amina"), reopened)) == rule

  expect broken_by("wanjiru", db => db.visits.remove(("baraka", each("amina", "brian")))) == rule

  another = Visit { ..visit_that_is(:open), errand_id: "deposit" }
  expect broken_by("brian", db => db.visits.put(("baraka", "brian"), another)) == rule
}

test "only a tester gets an assignment, by asking for it" {
  rule = "only a tester gets an assignment, by asking for it"
  expect broken_by_assigning("neema", "wanjiru") == rule
  expect broken_by("brian", db => db.visits.put(("neema", "amina"), visit_that_is(:open))) == rule
}

test "a kiosk has only one open assignment, and so does a tester" {
  expect broken_by_assigning("baraka", "chebet") == "a kiosk has only one open assignment"
  expect broken_by_assigning("neema", "brian") == "a tester has only one open assignment"
}

test "a kiosk that's out of the rotation has no open assignment" {
  rule = "a kiosk that's out of the rotation has no open assignment"
  expect broken_by_assigning("shut", "amina") == rule
  expect broken_by("wanjiru", db => db.kiosks.put("baraka", Kiosk {
    ..baraka,
    is_in_rotation: false,
  })) == rule
}

fn end_visit(edit db: State, status: Status) {
  _ = db.visits.update(("baraka", "brian"), saved => { saved.status = status })
}

test "an assignment has three days before it runs out" {
  rule = "an assignment has three days before it runs out"
  mistimed = Visit { ..visit_that_is(:open), due: Moment.epoch() + each(71h, 73h) }
  expect broken_by("amina", db => db.visits.put(("neema", "amina"), mistimed)) == rule
  expect broken_by("", db => end_visit(edit db, :ran_out)) == rule

  var overdue = sample_state()
  overdue.visits.put(("baraka", "brian"), Visit { ..visit_that_is(:open), due: Moment.epoch() })
  expect broken_from(overdue, "", db => end_visit(edit db, :ran_out)) is none
}

test "an assignment is saved with the time that it was handed out" {
  postdated = Visit { ..visit_that_is(:open), changed_at: Moment.epoch() + 1ms }
  expect broken_by("amina", db => db.visits.put(("neema", "amina"), postdated))
    == "an assignment is saved with the time that it was handed out"
}

test "only its tester hands an assignment back, and only a coordinator calls it off" {
  rule = "only its tester hands an assignment back, and only a coordinator calls it off"
  for (status, allowed) in [(Status.handed_back(:closed), "brian"), (:called_off, "wanjiru")] {
    for user_id in ["amina", "brian", "wanjiru", ""] {
      broken = broken_by(user_id, db => end_visit(edit db, status))
      expect if user_id == allowed { broken is none } else { broken == rule }
    }
  }
}

test "only the tester who holds an assignment reports on it, before its deadline" {
  rule = "only the tester who holds an assignment reports on it, before its deadline"
  expect broken_by("brian", db => force_report(edit db, "brian", :yes)) is none
  expect broken_by("wanjiru", db => force_report(edit db, "brian", :yes)) == rule
  expect broken_by("amina", db => force_report(edit db, "amina", :yes)) == rule

  var overdue = sample_state()
  overdue.visits.put(("baraka", "brian"), Visit { ..visit_that_is(:open), due: Moment.epoch() })
  expect broken_from(overdue, "brian", db => force_report(edit db, "brian", :yes)) == rule
}

// The rule about the deadline would refuse these first, so this asks the one rule itself.
test "no report is accepted 96 hours after its assignment was handed out, or 72 with no extra day" {
  (today, held) = (Moment.epoch(), visit_that_is(:open))
  with_the_day = Visit { ..held, due: held.due + 24h, has_extra_day: true }
  (assigned, limit) = each((held, 72h), (with_the_day, 96h))
  expect assigned.handed_out_at() == today

  var before = sample_state()
  before.visits.put(("baraka", "brian"), assigned)
  var after = copy before
  force_report(edit after, "brian", :yes)
  expect report_rules.none_is_overdue(
    before,
    after,
    saved_state.fake_tx("brian", today + limit - 1ms),
  )
  expect not report_rules.none_is_overdue(
    before,
    after,
    saved_state.fake_tx("brian", today + limit),
  )
}

test "a report never changes" {
  var reported = sample_state()
  force_report(edit reported, "brian", :no)
  expect broken_from(reported, "brian", db => force_report(edit db, "brian", :yes))
    == "a report never changes"
}

test "a report answers the checklist that was handed out" {
  questions: List<Text> =
    each(["Right fee?"], ["Right fee?", "Polite?"], ["Right fee?", "Poster up?", "Polite?"])
  answers = questions.map(question => Answer { question, verdict: :yes })
  expect broken_by("brian", db => force_answers(edit db, "brian", answers))
    == "a report answers the checklist that was handed out"
}

test "only a report counts as a check, as of when it was sent" {
  rule = "only a report counts as a check, as of when it was sent"
  reported = visit_that_is(:reported)
  expect broken_by("brian", db => db.visits.put(("baraka", "brian"), reported)) == rule

  mismatched = each(visit_that_is(:open), visit_that_is(:handed_back(:closed)), Visit {
    ..reported,
    changed_at: Moment.epoch() + 1s,
  })

  expect broken_by("brian", db => {
    force_report(edit db, "brian", :yes)
    db.visits.put(("baraka", "brian"), mismatched)
  }) == rule
}

test "a start refuses a report with no visit, and a reported visit with no report" {
  var stored = sample_state()
  force_report(edit stored, "brian", :yes)
  expect report_rules.all_match_their_visits(stored)

  if each(true, false) {
    stored.visits.remove(("baraka", "brian"))
  } else {
    stored.reports.remove(("baraka", "brian"))
  }

  expect not report_rules.all_match_their_visits(stored)
}
