// The server starts on data that a build from before the extra day saved. It has kiosks A and B and
// the errand Fee, and T1 has just been given A. This isn't a script in test/, since by the real
// clock that assignment is long over.
import time
import server/scenarios { anonymous, checkpoint, move_clock, start, TestClient, wait }
import ./account { mailed_code, signed_in }
import ./assignments
import ./extra_days
import ./main { play_from }
import ./reports
import ./reset
import ./rows/visit { Status }
import ./visits

const state_0: [u8] = embed "../test/data/before_extra_days/state.0"
const state_1: [u8] = embed "../test/data/before_extra_days/state.1"
const state_end: [u8] = embed "../test/data/before_extra_days/state.end"

// A scene can't check a password that a real server hashed.
fn signed_in_afresh(name: Str) -> TestClient {
  since = checkpoint()
  anonymous().send(Server.reset.send_link("{name}@example.com"))
  anonymous().send(Server.reset.set_password(mailed_code(name, since), "a-password"))
  signed_in(name)
}

test "an assignment that an earlier build saved keeps its deadline, and can be given the day"
    with scenarios {
  (since_saved, status): (Duration, Status) = each((1h, :open), (77h, :ran_out))
  due = time.parse("2027-01-11T16:29:13.040Z") else panic("not a time")
  files: [(Str, [u8])] = [
    ("data/state.0", state_0),
    ("data/state.1", state_1),
    ("data/state.end", state_end),
  ]
  play_from(files, () => {
    move_clock(due - 72h + since_saved - Clock.now())
    start([])
    wait(2s)
    (office, t1) = (signed_in_afresh("admin"), signed_in_afresh("t1"))
    [saved] = t1.send(Server.visits.mine()) else panic("not just one")
    expect saved.kiosk == "A"
      and saved.status == status
      and saved.due.ms() == due.ms()
      and not saved.has_extra_day

    office.send(Server.extra_days.give(saved.kiosk_id, saved.tester_id))
    expect t1.send(Server.assignments.current())?.due == saved.due + 24h
    t1.send(Server.reports.send(saved.kiosk_id, [:yes, :yes], ""))
    expect office.send(Server.visits.at_kiosk(saved.kiosk_id))
        .map(it => (it.status, it.has_extra_day))
      == [(:reported, true)]
  })
}
