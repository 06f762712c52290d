// What a tester has filled in, and hasn't managed to send.
import test_tabs { BrowserTab, css }
import server/scenarios { becomes_true, wait }
import ./account { sign_in_by_form }
import ./main { play }
import ./rows/report { Verdict }
import ./samples { Scene, tester }
import ./visits

const note = "I was told KSh 50."
const ran_out = "Your time to visit A ran out, so please don't go."

// The two answers and the note, as the form shows them.
data Entries { fee: Verdict? = none, poster: Verdict? = none, note: Text = "" }

fn entries_on(phone: BrowserTab) -> Entries {
  Entries {
    fee: Verdict.all.first_where(it => phone.is_checked("Right fee? {it.label}")),
    poster: Verdict.all.first_where(it => phone.is_checked("Poster up? {it.label}")),
    note: phone.value("What happened?"),
  }
}

fn fill_in(phone: BrowserTab, entries: Entries) {
  if entries.fee is some(verdict) { phone.click("Right fee? {verdict.label}") }
  if entries.poster is some(verdict) { phone.click("Poster up? {verdict.label}") }
  if not entries.note.is_empty() { phone.type("What happened?", entries.note) }
}

const overcharged = Entries { fee: :no, poster: :yes, note }

// T1 presses "Send report" with no signal, an hour before the deadline. It returns an hour after.
fn miss_the_deadline(scene: Scene) -> BrowserTab {
  wait(71h)
  phone = scene.visitor.open_tab("/", browser: "phone")
  phone.set_network(:offline)
  fill_in(phone, overcharged)
  phone.click("Send report")
  wait(2h)
  phone.set_network(:ok)
  wait(1m)
  expect phone.is_visible(ran_out)
  phone
}

fn notes_at(scene: Scene) -> List<Text> {
  scene.office.send(Server.visits.at_kiosk(scene.kiosk_id))
    .filter(it => it.status is :reported)
    .map(it => it.note)
}

type Interruption = nothing | reload | close | other_screen | other_account | other_kiosk

fn change_account(phone: BrowserTab, name: Str) {
  phone.click("Sign out")
  sign_in_by_form(phone, name, "a-password")
}

// If there's another assignment to be had, its form has to be empty. It's filled in and handed
// back.
fn try_another_form(phone: BrowserTab) {
  phone.click("Get an assignment")
  if phone.has_text(css("body"), "No kiosk that's new to you") { return }
  expect entries_on(phone) == Entries {} and not phone.screen().contains(note)
  fill_in(phone, Entries { fee: :unsure, poster: :no, note: "Another visit" })
  for target in ["I can't do this one", "They know me there", "Hand it back"] {
    phone.click(target)
  }
}

fn interrupted(scene: Scene, phone: BrowserTab, interruption: Interruption) -> BrowserTab {
  match interruption {
    :nothing => {}
    :reload => phone.reload()
    :close => {
      phone.close()
      return scene.visitor.open_tab("/", browser: "phone")
    }
    :other_screen => for link in ["My visits", "Assignment"] { phone.click(link) }
    :other_account => {
      change_account(phone, "t2")
      try_another_form(phone)
      change_account(phone, "t1")
    }
    :other_kiosk => try_another_form(phone)
  }

  phone
}

test "the extra day brings back the answers and the note, and they wait for another press"
    with scenarios, test_tabs {
  set_time_limit(2m)
  interruption: Interruption = each(:nothing, :reload, :close)
  play(() => {
    scene = Scene()
    phone = interrupted(scene, miss_the_deadline(scene), interruption)
    scene.give_the_day()
    wait(5m)
    expect entries_on(phone) == overcharged and notes_at(scene).is_empty()

    phone.click("Send report")
    expect phone.is_visible("Asante! Your report is in.") and notes_at(scene) == [note]
    expect scene.visitor.send(Server.visits.mine())[0].answers.map(it => it.verdict) == [:no, :yes]
  })
}

test "they never show for another kiosk or account" with scenarios, test_tabs {
  set_time_limit(2m)
  is_t2 = each(false, true)
  play(() => {
    (scene, _) = (Scene(), tester("t2"))
    phone = miss_the_deadline(scene)
    if is_t2 { change_account(phone, "t2") }
    phone.click("Get an assignment")
    for _ in 0..2 {
      expect phone.texts(css("h1")) == [if is_t2 { "A" } else { "B" }]
      expect entries_on(phone) == Entries {} and not phone.screen().contains(note)
      phone.reload()
    }
  })
}

test "Discard empties the form for good, and none of it is sent" with scenarios, test_tabs {
  play(() => {
    (scene, begun) = (Scene(), Entries { fee: :no, note })
    phone = scene.visitor.open_tab("/", browser: "phone")
    fill_in(phone, begun)
    phone.reload()
    expect entries_on(phone) == begun

    phone.click("Discard")
    expect entries_on(phone) == Entries {}
    phone.reload()
    expect entries_on(phone) == Entries {} and not phone.is_visible("Discard")

    fill_in(phone, Entries { fee: :yes, poster: :yes })
    phone.click("Send report")
    expect notes_at(scene) == [""]
  })
}

type Interruptions = List<Interruption> where it.size <= 3

test "whatever was filled in comes back, whatever happens on the phone meanwhile" (
  fee: Verdict?,
  poster: Verdict?,
  has_note: Bool,
  has_pressed_send: Bool,
  meanwhile: Interruptions,
  is_reloaded_after: Bool,
) with scenarios, test_tabs {
  set_time_limit(5m)
  entries = Entries { fee, poster, note: if has_note { note } else { "" } }
  play(() => {
    (scene, _) = (Scene(), tester("t2"))
    wait(72h - 1m)
    var phone = scene.visitor.open_tab("/", browser: "phone")
    phone.set_network(:offline, optional: true)
    fill_in(phone, entries)
    if has_pressed_send { phone.click("Send report") }
    wait(2m)
    phone.set_network(:ok)
    expect becomes_true(2m, () => phone.is_visible(ran_out))

    for interruption in meanwhile { phone = interrupted(scene, phone, interruption) }
    scene.give_the_day()
    wait(1m)
    if is_reloaded_after { phone.reload() }
    expect entries_on(phone) == entries and notes_at(scene).is_empty()
    expect not phone.screen().contains("Another visit")
  })
}
