// How a visit and its report are drawn.
import icons { Icon }
import locale
import widgets/dialog
import widgets/toasts
import ../../src/extra_days
import ../../src/rows/report { Answer }
import ../../src/visits { ListedVisit }

pub view VisitCard(visit: ListedVisit, heading: Str, children: view()) {
  <article class="card stack visit">
    <header>
      <div class="two-lines">
        <h3>{heading}</h3>
        <small>"{visit.errand} · {locale.moment_date(visit.changed_at)}"</small>
      </div>
      <Outcome visit={visit}/>
    </header>
    if not visit.answers.is_empty() {
      <ul class="answers">
        for i, answer in visit.answers key i { <AnswerRow answer={answer}/> }
      </ul>
    }
    if not visit.note.is_blank() { <blockquote class="typed">{visit.note}</blockquote> }
    if visit.status is :handed_back(reason) { <blockquote>{reason.label}</blockquote> }
    children()
  </article>
}

view AnswerRow(answer: Answer) {
  <li class="verdict-{answer.verdict.name}">
    match answer.verdict {
      :yes => <Icon name={icons.check}/>
      :no => <Icon name={icons.x}/>
      :unsure => <Icon name={icons.minus}/>
    }
    <span>{answer.question}</span>
    <b>{answer.verdict.label}</b>
  </li>
}

pub view Outcome(visit: ListedVisit) {
  live failed = visit.answers.count(answer => answer.verdict is :no)

  match visit.status {
    :open => <span class="badge hue-1">"Open"</span>
    :reported if @failed > 0 => <span class="badge danger">
      "{@failed} of {visit.answers.size} failed"
    </span>
    :reported => <span class="badge success">"Nothing failed"</span>
    :handed_back(_) => <span class="badge">"Handed back"</span>
    :ran_out => <span class="badge warning">"Ran out of time"</span>
    :called_off => <span class="badge">"Called off"</span>
  }
}

// What a coordinator can do about a visit.
pub view VisitButtons(visit: ListedVisit) {
  if visit.is_extra_day_offered or visit.status is :open {
    <div class="row">
      if visit.is_extra_day_offered { <ExtraDayButton visit={visit}/> }
      if visit.status is :open { <CallOffButton visit={visit}/> }
    </div>
  }
}

view ExtraDayButton(visit: ListedVisit) {
  <button
    class="small"
    aria-label="Give one more day to {visit.tester} at {visit.kiosk}"
    on.click={
      await Server.extra_days.give(visit.kiosk_id, visit.tester_id)
      toasts.show("{visit.tester} has one more day.", kind: :success)
    }
  >
    "Give one more day"
  </button>
}

view CallOffButton(visit: ListedVisit) {
  fn call_off() {
    detail = "{visit.kiosk} goes to another tester, and {visit.tester} won't be given it again."
    if await dialog.confirm(
      "Call off this visit?",
      detail: detail,
      accept: "Call it off",
      is_destructive: true,
    ) {
      await Server.visits.call_off(visit.kiosk_id, visit.tester_id)
    }
  }

  <button
    class="small"
    aria-label="Call off the visit to {visit.kiosk}"
    on.click={await call_off()}
  >
    "Call off"
  </button>
}
