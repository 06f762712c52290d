import calls { Edit, Seen }
import server/access_test { Customer }
import server/scenarios { anonymous, TestClient }
import server/two_worlds
import ./account { signed_in }
import ./assignments
import ./extra_days
import ./kiosks
import ./main { play }
import ./people { id_of, invited }
import ./problems { ProblemRef }
import ./reports
import ./rows/report { Verdict }
import ./samples {
  add_errand, assign, kiosk_named, office_with, overcharged_at_first_of, tester, visit_next,
}
import ./visits

// This fails if a user can see or change what's another's, or use what's only for staff. It finds
// each export by itself.
test "each route keeps users apart" with scenarios {
  set_time_limit(5m)
  access_test.run(play_with_kiosks, set_up_users, [:shared("/_calls/reset/*")])
}

// The test above lets a `:shared` route send anything. This one plays a scene twice, changing only
// a secret, and fails if any route then sends an outsider something different.
test "only a coordinator can tell what a tester's email address is" with scenarios {
  set_time_limit(5m)
  two_worlds.run(play, worlds => {
    (admin, (bo, bo_id)) = (office_with(["Baraka"]), invited("bo"))
    _ = worlds.secretly_either(
      owner: admin,
      outsiders: [bo, anonymous()],
      () => admin.post_call(Server.people.invite("Ann", "ann@example.com", :tester)),
      () => admin.post_call(Server.people.invite("Ann", "amy@example.com", :tester)),
    )

    try_other_writes(bo, assign(bo).kiosk_id, bo_id)
  })
}

// Brian's visit is a second try in one world, and an ordinary one in the other. Chebet is sent
// elsewhere.
test "a tester can't tell what the last one reported, before or after their own visit"
    with scenarios {
  set_time_limit(5m)
  has_reported = each(false, true)
  two_worlds.run(play, worlds => {
    _ = office_with(["Baraka", "Neema"])
    ((amina, amina_id), brian, chebet) = (invited("amina"), tester("brian"), tester("chebet"))
    (id, _) = (assign(amina).kiosk_id, assign(chebet))
    _ = worlds.secretly_either(
      owner: amina,
      outsiders: [brian, chebet, anonymous()],
      () => amina.post_call(Server.reports.send(id, [:no, :yes], "Overcharged")),
      () => amina.post_call(Server.reports.send(id, [:yes, :yes], "Friendly")),
    )

    _ = assign(brian)
    try_other_writes(brian, id, amina_id)
    try_other_writes(chebet, id, amina_id)
    expect chebet.post_call(Server.reports.send(id, [:no, :yes], "A guess")).status() == 404
    if has_reported { brian.send(Server.reports.send(id, [:no, :yes], "Too dear")) }
  })
}

// Chebet's visit is a follow-up in one world, and an ordinary one in the other. T1 raised the
// problem.
test "a tester can't tell that their visit is a follow-up, or what the remedy was" with scenarios {
  set_time_limit(5m)
  has_reported = each(false, true)
  two_worlds.run(play, worlds => {
    (office, (chebet, chebet_id)) = (overcharged_at_first_of(["Baraka"]), invited("chebet"))
    t1 = signed_in("t1")
    seen = Seen.of(office.send(Server.problems.list(:confirmed, 1)).problems[0].reference)
    _ = worlds.secretly_either(
      owner: office,
      outsiders: [chebet, t1, anonymous()],
      () => office.post_call(Server.problems.resolve(seen, "Retrained", 0)),
      () => office.post_call(Server.problems.resolve(seen, "Warned", 30)),
    )

    id = assign(chebet).kiosk_id
    try_other_writes(chebet, id, chebet_id)
    try_other_writes(t1, id, chebet_id)
    if has_reported {
      chebet.send(Server.reports.send(id, [:no, :yes], "Too dear"))
    }
  })
}

// `two_worlds` can't make up these calls, so a scene has to send them itself, as a tester who has
// an assignment and as a visitor.
fn try_other_writes(outsider: TestClient, id: Str, tester_id: Str) {
  details = kiosk_named("Baraka", 1001)
  for (caller, refusal) in [(copy outsider, 403), (anonymous(), 401)] {
    replies = [
      caller.post_call(Server.kiosks.add(details, true)),
      caller.post_call(Server.kiosks.add_many("Baraka,1001,Nairobi,At the stage,Njeri", true)),
      caller.post_call(Server.kiosks.update(id, Edit.of(details, details))),
      caller.post_call(Server.kiosks.put_back(id, Seen.of(details))),
      caller.post_call(Server.visits.call_off(id, tester_id)),
      caller.post_call(Server.extra_days.give(id, tester_id)),
      caller.post_call(Server.people.invite("Ann", "ann@example.com", :tester)),
      caller.post_call(
        Server.problems.resolve(
          Seen.of(ProblemRef { kiosk_id: id, first_tester: tester_id, place: 0, witness_count: 1 }),
          "Retrained",
          7,
        )
      ),
    ]
    expect replies.all(reply => reply.status() == refusal)
  }

  expect outsider.post_call(Server.assignments.request()).status() == 400
  expect anonymous().post_call(Server.assignments.request()).status() == 401
}

// List what a lower role may use after `except`, so that a route that's added later is refused too.
const only_for_coordinators = """
  /_calls/* except /_calls/account/* /_calls/assignments/* /_calls/reports/* /_calls/reset/*
  /_calls/visits/mine /_calls/session /_calls/sign_out
  """

const only_for_admins = """
  /_calls/people/* except /_calls/people/list /_calls/people/invite /_calls/people/withdraw
  /_calls/people/set_disabled /_calls/people/set_counties
  """

// Both users share these, and there are enough for every assignment that they ask for.
fn play_with_kiosks(scene: fn()) {
  play(() => {
    _ = office_with(["A", "B", "C", "D", "E", "F", "G", "H", "I", "J"])
    scene()
  })
}

// Gives this verdict on the first item, and a yes on the rest. The test may have written an errand
// of its own, and one with a single item can't be answered with "couldn't tell".
fn report_next(visitor: TestClient, first: Verdict, note: Str) {
  given = assign(visitor)
  var verdicts = List.filled(given.script.checklist.size, Verdict.yes)
  if verdicts.size > 1 or first is not :unsure { verdicts[0] = first }
  visitor.send(Server.reports.send(given.kiosk_id, verdicts, note))
}

// This is called for each of two users, on one server. If the test can't make an export work, it
// prints a line to add here, and a release waits for that.
fn set_up_users(name: Str) -> Customer {
  (user, signed_out, admin) = (invited(name).0, invited("old-{name}").0, signed_in("admin"))
  expect signed_out.post("/_calls/sign_out", "").status() == 204
  ((clerk, _), (leaver, leaver_id)) =
    (invited("clerk-{name}", :coordinator), invited("left-{name}", :coordinator))
  _ = add_errand(admin, "Fee")
  user.send(Server.assignments.hand_back(assign(user).kiosk_id, :closed))
  report_next(user, :no, "{name} was overcharged")

  // A second tester confirms that failure, so that there's a problem to resolve.
  report_next(tester("second-{name}"), :no, "So was I")
  report_next(user, :yes, "{name} was told the right fee")
  report_next(user, :unsure, "{name} didn't hear")
  _ = assign(user)

  // Withdrawing and adding only work once, so they come last, once the others can try them.
  admin.send(Server.people.invite("unsure-{name}", "unsure-{name}@example.com", :tester))
  (unsure_id, number) =
    (id_of(admin, "unsure-{name}"), 2000 + admin.send(Server.kiosks.list()).size)
  admin.send(Server.people.withdraw(unsure_id))
  _ = admin.send(Server.kiosks.add(kiosk_named("Another", number), true))

  Customer {
    people: [user],
    staff: [copy admin, copy clerk],  // They may see every user's data.
    staff_only: [only_for_coordinators],
    refused: [(signed_out, "/_calls/account/me"), (clerk, only_for_admins)],
    leavers: [(leaver, admin.new_call(Server.people.set_disabled(leaver_id, true)))],
  }
}
