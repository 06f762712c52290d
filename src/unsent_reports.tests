// What a tester has filled in, and hasn't managed to send.
import test_tabs { BrowserTab, css }
import server/scenarios { wait }
import ./account { sign_in_by_form }
import ./extra_days { Scene }
import ./main { play }
import ./rows/report { Verdict }
import ./samples { tester }
import ./visits

const note = "I was told KSh 50."
const ran_out = "Your time to visit A ran out, so please don't go."

// The two answers and the note, as the form shows them.
data Entries { fee: Verdict? = none, poster: Verdict? = none, note: Text = "" }

fn entries_on(phone: BrowserTab) -> Entries {
  Entries {
    fee: Verdict.all.first_where(it => phone.is_checked("Right fee? {it.label}")),
    poster: Verdict.all.first_where(it => phone.is_checked("Poster up? {it.label}")),
    note: phone.value("What happened?"),
  }
}

fn fill_in(phone: BrowserTab, entries: Entries) {
  if entries.fee is some(verdict) { phone.click("Right fee? {verdict.label}") }
  if entries.poster is some(verdict) { phone.click("Poster up? {verdict.label}") }
  if not entries.note.is_empty() { phone.type("What happened?", entries.note) }
}

const overcharged = Entries { fee: :no, poster: :yes, note }

// T1 presses "Send report" with no signal, an hour before the deadline. It returns an hour after.
fn miss_the_deadline(scene: Scene) -> BrowserTab {
  wait(71h)
  phone = scene.visitor.open_tab("/", browser: "phone")
  phone.set_network(:offline)
  fill_in(phone, overcharged)
  phone.click("Send report")
  wait(2h)
  phone.set_network(:ok)
  wait(1m)
  expect phone.is_visible(ran_out)
  phone
}

fn notes_at(scene: Scene) -> List<Text> {
  scene.office.send(Server.visits.at_kiosk(scene.kiosk_id))
    .filter(it => it.status is :reported)
    .map(it => it.note)
}

type Interruption = nothing | reload | close

fn interrupted(scene: Scene, phone: BrowserTab, interruption: Interruption) -> BrowserTab {
  match interruption {
    :nothing => {}
    :reload => phone.reload()
    :close => {
      phone.close()
      return scene.visitor.open_tab("/", browser: "phone")
    }
  }

  phone
}

test "the extra day brings back the answers and the note, and they wait for another press"
    with scenarios, test_tabs {
  set_time_limit(2m)
  interruption: Interruption = each(:nothing, :reload, :close)
  play(() => {
    scene = Scene()
    phone = interrupted(scene, miss_the_deadline(scene), interruption)
    scene.give_the_day()
    wait(5m)
    expect entries_on(phone) == overcharged and notes_at(scene).is_empty()

    phone.click("Send report")
    expect phone.is_visible("Asante! Your report is in.") and notes_at(scene) == [note]
    expect scene.visitor.send(Server.visits.mine())[0].answers.map(it => it.verdict) == [:no, :yes]
  })
}

test "they never show for another kiosk or account" with scenarios, test_tabs {
  set_time_limit(2m)
  is_t2 = each(false, true)
  play(() => {
    (scene, _) = (Scene(), tester("t2"))
    phone = miss_the_deadline(scene)
    if is_t2 {
      phone.click("Sign out")
      sign_in_by_form(phone, "t2", "a-password")
    }

    phone.click("Get an assignment")
    for _ in 0..2 {
      expect phone.texts(css("h1")) == [if is_t2 { "A" } else { "B" }]
      expect entries_on(phone) == Entries {} and not phone.screen().contains(note)
      phone.reload()
    }
  })
}
