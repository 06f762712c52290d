// The server starts on data that earlier builds saved. Each folder of test/data has one build's.
// The two that are used here need a scene's clock, since by the real one their assignments and
// invitations are long over. The scripts test/data_before_*.sh give the others to the built server.
import calls { Seen }
import test_tabs
import time
import server/scenarios { anonymous, checkpoint, move_clock, start, TestClient, wait }
import ./account { mailed_code, signed_in }
import ./assignments
import ./extra_days
import ./kiosks
import ./main { play_from }
import ./people { id_of }
import ./reports
import ./reset
import ./rows/visit { Status }
import ./samples {
  expect_two_lines_to_edit_as_one, findings, findings_at, hand_back_next, link_works,
  new_face_reports, tester, visit_next,
}
import ./visits

// Starts the server on a folder of test/data, with its clock at `now`.
fn play_saved(saved: [(Str, [u8])], now: Moment, scene: fn()) {
  paths = saved.map(((name, _)) => "data/{name}")
  play_from(List.filled_by(saved.size, i => (paths[i][..], saved[i].1)), () => {
    move_clock(now - Clock.now())
    start([])
    scene()
  })
}

// A scene can't check a password that a real server hashed.
fn signed_in_afresh(name: Str) -> TestClient {
  since = checkpoint()
  anonymous().send(Server.reset.send_link("{name}@example.com"))
  anonymous().send(Server.reset.set_password(mailed_code(name, since), "a-password"))
  signed_in(name)
}

// ## From before the extra day
// There are kiosks A and B and the errand Fee, and T1 has just been given A.

const before_extra_days = embed "../test/data/before_extra_days/"

test "an assignment that an earlier build saved keeps its deadline, and can be given the day"
    with scenarios {
  (since_saved, status): (Duration, Status) = each((1h, :open), (77h, :ran_out))
  due = time.parse("2027-01-11T16:29:13.040Z") else panic("not a time")
  play_saved(before_extra_days, due - 72h + since_saved, () => {
    wait(2s)
    (office, t1) = (signed_in_afresh("admin"), signed_in_afresh("t1"))
    [saved] = t1.send(Server.visits.mine()) else panic("not just one")
    expect saved.kiosk == "A"
      and saved.status == status
      and saved.due.ms() == due.ms()
      and not saved.has_extra_day

    office.send(Server.extra_days.give(saved.kiosk_id, saved.tester_id))
    expect t1.send(Server.assignments.current())?.due == saved.due + 24h
    t1.send(Server.reports.send(saved.kiosk_id, [:yes, :yes], ""))
    expect office.send(Server.visits.at_kiosk(saved.kiosk_id))
        .map(it => (it.status, it.has_extra_day))
      == [(:reported, true)]
  })
}

// ## From before invitations had senders
// - A's directions and owner were pasted on two lines. A follow-up of its poster is due, and the
//   tariff has changed since.
// - An hour before the scene, T3's time ran out at B and T4's at C. T1 then failed the fee at B,
//   and T2 at C. T3 was given the day and couldn't tell, and both kiosks were taken out.
// - Y is an admin, and has invited P.

const before_senders = embed "../test/data/before_senders/"

// The scene is given the admin.
fn play_from_before_senders(scene: fn(TestClient)) {
  now = time.parse("2027-03-04T11:00:00Z") else panic("not a time")
  play_saved(before_senders, now, () => scene(signed_in("admin")))
}

test "a follow-up that an earlier build saved asks about the new tariff" with scenarios {
  play_from_before_senders(office => {
    expect new_face_reports("t5", [:yes, :yes]) == "A: Was the fee KSh 29? Was the poster up?"
    expect findings(office) == ["Was the poster up? t1 t2: Fix held t5"]
  })
}

test "a kiosk that an earlier build saved on two lines edits as one" with scenarios, test_tabs {
  play_from_before_senders(office => expect_two_lines_to_edit_as_one(office))
}

test "an invitation that an earlier build saved stays, even if its sender is disabled"
    with scenarios {
  play_from_before_senders(office => {
    expect office.send(Server.people.set_disabled(id_of(office, "y"), true)) == 0
    expect link_works("eaeae4bd289a46cf1558a25f6235692n")
    expect signed_in("p").send(Server.account.me()).role is :tester
  })
}

const old_fee = "Was the fee KSh 28?"

// Returns the kiosk's id.
fn put_back(office: TestClient, name: Str) -> Text {
  listed = office.send(Server.kiosks.list()).first_where(it => it.details.name == name)
    else panic("not listed")
  office.send(Server.kiosks.put_back(listed.id, Seen.of(listed.details)))
  listed.id
}

test "a failure that an earlier build saved isn't closed by a visit from before it" with scenarios {
  play_from_before_senders(office => {
    c = put_back(office, "C")
    office.send(Server.extra_days.give(c, id_of(office, "t4")))
    signed_in("t4").send(Server.reports.send(c, [:yes, :yes], ""))
    expect findings_at(office, c) == ["{old_fee} t2: Awaiting second try"]
    expect visit_next(tester("t5")) == "C"
      and findings_at(office, c) == ["{old_fee} t2 t5: Not repeated"]
  })
}

test "nor does such a visit count if that build took it for an unsettled try" with scenarios {
  play_from_before_senders(office => {
    b = put_back(office, "B")
    for (name, left) in [
      ("t5", "{old_fee} t1: Awaiting second try"),
      ("t6", "{old_fee} t1 t5 t6: Not settled"),
    ] {
      expect hand_back_next(tester(name), :impossible) == "B" and findings_at(office, b) == [left]
    }
  })
}
