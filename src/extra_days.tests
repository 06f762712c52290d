import server/scenarios { kill, start, TestClient, wait }
import ./assignments
import ./extra_days
import ./kiosks
import ./main { play }
import ./people { invited }
import ./reports
import ./samples { assign, office_with, tester }
import ./visits { ListedVisit }

// How each scene starts. There are kiosks A and B, and T1 has been given A.
pub data Scene { office: TestClient, t1: TestClient, t1_id: Text, kiosk_id: Text, due: Moment }

pub fn Scene.new() -> Scene {
  (office, (t1, t1_id)) = (office_with(["A", "B"]), invited("t1"))
  given = assign(t1)
  Scene { office, t1, t1_id, kiosk_id: given.kiosk_id, due: given.due }
}

pub fn Scene.give_the_day(self) { @office.send(Server.extra_days.give(@kiosk_id, @t1_id)) }

fn Scene.visits(self) -> List<ListedVisit> { @office.send(Server.visits.at_kiosk(@kiosk_id)) }

fn Scene.report(self) { @t1.send(Server.reports.send(@kiosk_id, [:yes, :yes], "")) }

fn Scene.report_by(self) -> Moment? { @t1.send(Server.assignments.current())?.due }

// Asks for the day, which has to be refused and change nothing. Returns why.
fn Scene.refusal(self) -> Text {
  before = @visits()
  @give_the_day() catch e {
    expect e.kind is :invalid and @visits() == before
    return e.message
  }

  panic("it was given")
}

fn out_now(office: TestClient) -> List<Text> {
  office.send(Server.visits.open()).map(it => it.kiosk)
}

// ## While it's open

test "the extra day outlasts a restart, keeps the kiosk, and takes a report in its last minute"
    with scenarios {
  play(() => {
    scene = Scene()
    wait(48h)
    scene.give_the_day()
    expect scene.report_by() == scene.due + 24h
    kill()
    start([])

    wait(26h)
    expect assign(tester("t2")).kiosk == "B"
    wait(22h - 1m)
    scene.report()
    checked = scene.office.send(Server.kiosks.one(scene.kiosk_id)).last_checked else panic("never")
    expect scene.due + 24h - 1m <= checked < scene.due + 24h
    expect scene.visits().map(it => (it.status, it.has_extra_day)) == [(:reported, true)]
  })
}

test "there's only one extra day, and the assignment runs out when it ends" with scenarios {
  play(() => {
    (scene, had_it) = (Scene(), "That assignment has already had its extra day.")
    wait(48h)
    scene.give_the_day()
    expect scene.refusal() == had_it and scene.report_by() == scene.due + 24h

    wait(48h)
    expect scene.report() fails e and e.message == "The time for that assignment has run out."
    wait(2s)
    expect scene.visits().map(it => (it.status, it.has_extra_day)) == [(:ran_out, true)]
    expect scene.refusal() == had_it
    expect assign(tester("t2")).kiosk == "A"
  })
}

test "a tester can't give themselves the day, and nobody can once they've finished" with scenarios {
  ending: Status = each(:reported, :handed_back(:too_far), :called_off)
  play(() => {
    scene = Scene()
    expect scene.t1.send(Server.extra_days.give(scene.kiosk_id, scene.t1_id)) fails e
      and e.kind is :forbidden
    expect scene.office.send(Server.extra_days.give(scene.kiosk_id, "nobody")) fails e
      and e.kind is :not_found
    expect scene.report_by() == scene.due

    scene.end_as(ending)
    expect scene.refusal() == match ending {
      :reported => "That assignment has already been reported on."
      :handed_back(_) => "That assignment has been handed back."
      else => "That assignment has been called off."
    }
  })
}

pub fn Scene.end_as(self, ending: Status) {
  match ending {
    :reported => @report()
    :handed_back(reason) => @t1.send(Server.assignments.hand_back(@kiosk_id, reason))
    :called_off => @office.send(Server.visits.call_off(@kiosk_id, @t1_id))
    :ran_out => wait(96h + 2s)
    :open => {}
  }
}

test "the new deadline orders those that are out, and a rest counts from the hand-back"
    with scenarios {
  play(() => {
    scene = Scene()
    wait(1h)
    _ = assign(tester("t2"))
    expect out_now(scene.office) == ["A", "B"]
    scene.give_the_day()
    expect out_now(scene.office) == ["B", "A"]

    wait(73h)
    scene.end_as(:handed_back(:closed))
    end = scene.office.send(Server.kiosks.one(scene.kiosk_id)).rests_until else panic("no rest")
    expect scene.due + 26h <= end < scene.due + 26h + 1m
  })
}
