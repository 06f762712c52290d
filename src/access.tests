import calls { Edit, Seen }
import server/access_test { Customer }
import server/scenarios { anonymous, TestClient }
import server/two_worlds
import ./account { signed_in }
import ./assignments
import ./kiosks
import ./main { play }
import ./people { id_of, invited }
import ./reports
import ./samples { add_errand, add_kiosk, assign, kiosk_named, office_with, tester, visit_next }

// This fails if a user can see or change what's another's, or use what's only for staff. It finds
// each export by itself.
test "each route keeps users apart" with scenarios {
  set_time_limit(5m)
  access_test.run(play, set_up_users, [:shared("/_calls/reset/*")])
}

// The test above lets a `:shared` route send anything. This one plays a scene twice, changing only
// a secret, and fails if any route then sends an outsider something different.
test "only a coordinator can tell what a tester's email address is" with scenarios {
  set_time_limit(5m)
  two_worlds.run(play, worlds => {
    (admin, (bo, _)) = (signed_in("admin"), invited("bo"))
    _ = worlds.secretly_either(
      owner: admin,
      outsiders: [bo, anonymous()],
      () => admin.post_call(Server.people.invite("Ann", "ann@example.com", :tester)),
      () => admin.post_call(Server.people.invite("Ann", "amy@example.com", :tester)),
    )
  })
}

// Brian's visit is a second try in one world, and an ordinary one in the other.
test "a tester can't tell what the last one reported, before or after their own visit"
    with scenarios {
  set_time_limit(5m)
  has_reported = each(false, true)
  two_worlds.run(play, worlds => {
    (_, amina, brian) = (office_with(["Baraka"]), tester("amina"), tester("brian"))
    id = assign(amina).kiosk_id
    _ = worlds.secretly_either(
      owner: amina,
      outsiders: [brian, anonymous()],
      () => amina.post_call(Server.reports.send(id, [:no, :yes], "Overcharged")),
      () => amina.post_call(Server.reports.send(id, [:yes, :yes], "Friendly")),
    )

    try_to_change_kiosk(brian, id)
    _ = assign(brian)
    if has_reported { brian.send(Server.reports.send(id, [:no, :yes], "Too dear")) }
  })
}

// `two_worlds` can't make up a kiosk's details, so a scene has to send these calls itself.
fn try_to_change_kiosk(outsider: TestClient, id: Str) {
  details = kiosk_named("Baraka", 1001)
  expect outsider.post_call(Server.kiosks.add(details, true)).status() == 403
  expect outsider.post_call(Server.kiosks.update(id, Edit.of(details, details))).status() == 403
  expect outsider.post_call(Server.kiosks.put_back(id, Seen.of(details))).status() == 403
}

// List what a lower role may use after `except`, so that a route that's added later is refused too.
const only_for_coordinators = """
  /_calls/* except /_calls/account/* /_calls/assignments/* /_calls/reports/* /_calls/reset/*
  /_calls/visits/mine /_calls/session /_calls/sign_out
  """

const only_for_admins = """
  /_calls/people/* except /_calls/people/list /_calls/people/invite /_calls/people/withdraw
  /_calls/people/set_disabled /_calls/people/set_counties
  """

// This is called for each of two users, on one server. If the test can't make an export work, it
// prints a line to add here, and a release waits for that.
fn set_up_users(name: Str) -> Customer {
  (user, signed_out, admin) = (invited(name).0, invited("old-{name}").0, signed_in("admin"))
  expect signed_out.post("/_calls/sign_out", "").status() == 204
  ((clerk, _), (leaver, leaver_id)) =
    (invited("clerk-{name}", :coordinator), invited("left-{name}", :coordinator))
  admin.send(Server.people.invite("unsure-{name}", "unsure-{name}@example.com", :tester))
  admin.send(Server.people.withdraw(id_of(admin, "unsure-{name}")))
  _ = add_errand(admin, "Fee")
  for number in 1..=4 { _ = add_kiosk(admin, "Kiosk {number}") }
  user.send(Server.assignments.hand_back(assign(user).kiosk_id, :closed))
  user.send(Server.reports.send(assign(user).kiosk_id, [:yes, :no], "{name} saw no poster"))

  // A second tester confirms that failure, so that there's a problem to resolve.
  _ = visit_next(tester("second-{name}"), [:yes, :no])
  _ = assign(user)

  Customer {
    people: [user],
    staff: [copy admin, copy clerk],  // They may see every user's data.
    staff_only: [only_for_coordinators],
    refused: [(signed_out, "/_calls/account/me"), (clerk, only_for_admins)],
    leavers: [(leaver, admin.new_call(Server.people.set_disabled(leaver_id, true)))],
  }
}
