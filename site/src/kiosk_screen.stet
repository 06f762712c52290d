// One kiosk, for coordinators.
import calls
import icons { Icon }
import locale
import widgets/dialog
import ../../src/coverage { ListedKiosk }
import ../../src/kiosks
import ../../src/problems
import ../../src/visits
import ./kiosk_forms { EditKioskDialog }
import ./kiosk_parts { LastChecked }
import ./layout { Shell }
import ./problem_card { ProblemCard }
import ./visit_card { VisitButtons, VisitCard }

view KioskScreen(id: Text) at "/kiosks/{id}" in Shell {
  live kiosk = await Server.kiosks.one(id)
  live found = await Server.problems.at_kiosk(id)
  live history = await Server.visits.at_kiosk(id)
  live details = @kiosk.details
  var is_editing = false

  <title>{@details.name}</title>
  <header>
    <hgroup>
      <h1>{@details.name}</h1>
      <p>"{@details.directions} · {@details.county.label}"</p>
      <p>"Agent {@details.agent_number} · Owned by {@details.owner}"</p>
    </hgroup>
    <div class="row">
      <button on.click={@is_editing = true}><Icon name={icons.pencil}/>"Edit"</button>
      <RotationButton kiosk={@kiosk}/>
    </div>
  </header>
  if @kiosk.progress is :taken_out {
    <p class="alert warning">"This kiosk is out of the rotation, so nobody is sent here."</p>
  } else if @kiosk.progress is :resting and @kiosk.rests_until is some(end) {
    <p class="alert">
      "A tester found this kiosk closed, or couldn't find it. It's resting until {locale.date_time(end, :month_and_day)}."
    </p>
  }
  <dl class="stats">
    <div><dt>"Status"</dt><dd>{@kiosk.progress.label}</dd></div>
    <div><dt>"Last checked"</dt><dd><LastChecked at={@kiosk.last_checked}/></dd></div>
    <div><dt>"Confirmed problems"</dt><dd>"{@kiosk.confirmed_problems}"</dd></div>
    <div><dt>"New faces left"</dt><dd>"{@kiosk.new_faces}"</dd></div>
  </dl>
  <div class="columns halves">
    <section>
      <h2>"Problems"</h2>
      if @found.is_empty() { <p class="empty">"Nothing has failed here."</p> }
      for listed in @found key listed.id { <ProblemCard listed={listed}/> }
    </section>
    <section>
      <h2>"Visits"</h2>
      if @history.is_empty() { <p class="empty">"Nobody has been sent here yet."</p> }
      for visit in @history key visit.tester_id {
        <VisitCard visit={visit} heading={visit.tester}>
          if visit.has_extra_day {
            <div><span class="badge hue-3">"Given an extra day"</span></div>
          }
          <VisitButtons visit={visit}/>
        </VisitCard>
      }
    </section>
  </div>
  if @is_editing {
    <EditKioskDialog listed={@kiosk} on.close={@is_editing = false}/>
  }
}

view RotationButton(kiosk: ListedKiosk) {
  live decision = calls.deciding_on(kiosk.details)

  fn take_out() {
    detail = "Any open assignment here is called off. Its reports are kept."
    if await dialog.confirm(
      "Stop visiting {kiosk.details.name}?",
      detail: detail,
      accept: "Stop visits",
      is_destructive: true,
    ) {
      await Server.kiosks.take_out(kiosk.id)
    }
  }

  fn put_back() {
    question = "Does {kiosk.details.owner} agree to unannounced test visits?"
    if await dialog.confirm(question, accept: "Yes, they agree") {
      await Server.kiosks.put_back(kiosk.id, @decision.seen)
    }
  }

  if kiosk.progress is not :taken_out {
    <button on.click={await take_out()}><Icon name={icons.pause}/>"Take out of rotation"</button>
  } else {
    <button class="primary" on.click={await put_back()}>
      <Icon name={icons.play}/>"Put back in rotation"
    </button>
  }
}
