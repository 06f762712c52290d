// One problem, with what each tester said of it.
import calls
import icons { Icon }
import locale
import widgets/dialog
import widgets/toasts
import ../../share/limits { max_days_to_fix, usual_days_to_fix }
import ../../src/problems { EarlierFix, ListedFollowUp, ListedProblem, Witness }
import ../../src/rows/problem { Outcome, Stage }
import ../../src/rows/report { Verdict }

table tone(stage: Stage) -> Literal {
  :confirmed    => "danger"
  :suspected    => "warning"
  :follow_up    => "hue-1"
  :not_settled  => "muted"
  :not_repeated => "muted"
  :resolved     => "success"
}

table outcome_tone(outcome: Outcome) -> Literal {
  :awaited     => "hue-1"
  :held        => "success"
  :failed      => "danger"
  :not_checked => "muted"
}

pub view ProblemCard(listed: ListedProblem) {
  <article class="card stack problem">
    <header>
      <div class="two-lines">
        <h3>{listed.question}</h3>
        <small>
          <a href="/kiosks/{listed.reference.kiosk_id}">{listed.kiosk}</a>" · {listed.errand}"
        </small>
      </div>
      if listed.fix?.follow_up?.outcome is some(outcome) {
        <span class="badge {outcome_tone(outcome)}">{outcome.label}</span>
      } else {
        <span class="badge {tone(listed.stage)}">{listed.stage.label}</span>
      }
    </header>
    <EarlierFixes fixes={listed.earlier_fixes}/>
    <ol class="witnesses">
      for i, witness in listed.witnesses key i { <Testimony witness={witness}/> }
      if listed.stage is :suspected {
        <li class="awaited">"Waiting for a different tester to run the same errand."</li>
      }
    </ol>
    if listed.fix is some(fix) {
      <p class="fix typed">
        <b>"{fix.coordinator}, {locale.moment_date(fix.resolved_at)}: "</b>{fix.remedy}
      </p>
      if fix.follow_up is some(follow_up) { <FollowUpVisits follow_up={follow_up}/> }
    }
    if listed.stage is :confirmed { <ResolveButton listed={listed}/> }
  </article>
}

// Draws nothing unless the problem came back.
view EarlierFixes(fixes: List<EarlierFix>) {
  if not fixes.is_empty() {
    <div class="came-back">
      <p class="row"><span class="badge danger">"Came back"</span>"Already tried here:"</p>
      <ul>
        for i, fix in fixes key i {
          <li>
            <span class="typed">{fix.remedy}</span>
            <small class="muted">
              " · {locale.moment_date(fix.resolved_at)}"
              if fix.outcome is some(outcome) { " · {outcome.label}" }
            </small>
          </li>
        }
      </ul>
    </div>
  }
}

view FollowUpVisits(follow_up: ListedFollowUp) {
  if follow_up.outcome is not :awaited { <p class="eyebrow">"On the follow-up"</p> }
  <ol class="witnesses follow-up">
    for i, witness in follow_up.witnesses key i { <Testimony witness={witness}/> }
    if follow_up.outcome is :awaited {
      <li class="awaited">"Follow-up due {locale.date_time(follow_up.due, :month_and_day)}"</li>
    }
  </ol>
}

table what_they_found(verdict: Verdict?, has_reported: Bool) -> Str {
  some(:yes)    | _     => "said yes"
  some(:no)     | _     => "said no"
  some(:unsure) | _     => "couldn't tell"
  none          | true  => "wasn't asked this question"
  none          | false => "couldn't do the errand"
}

view Testimony(witness: Witness) {
  live verdict = witness.verdict else :unsure

  <li class="verdict-{@verdict.name}">
    <div class="row">
      match @verdict {
        :yes => <Icon name={icons.circle_check}/>
        :no => <Icon name={icons.circle_x}/>
        :unsure => <Icon name={icons.circle_minus}/>
      }
      <b>"{witness.tester} {what_they_found(witness.verdict, witness.has_reported)}"</b>
      <small class="muted end">{locale.moment_date(witness.sent_at)}</small>
    </div>
    if not witness.note.is_blank() { <p class="typed">{witness.note}</p> }
  </li>
}

view ResolveButton(listed: ListedProblem) {
  live decision = calls.deciding_on(listed.reference)
  var is_asking = false

  <div>
    <button aria-label="Resolve “{listed.question}” at {listed.kiosk}" on.click={@is_asking = true}>
      <Icon name={icons.check}/>"Resolve"
    </button>
  </div>
  if @is_asking {
    <dialog.Dialog aria-label="Resolve this problem" on.close={@is_asking = false}>
      <form
        on.submit={
          await Server.problems.resolve(@decision.seen, form)
          toasts.show("The fix is saved, and awaits its follow-up.", kind: :success)
        }
      >
        <h2>"Resolve at {listed.kiosk}"</h2>
        <p class="muted">
          "If “{listed.question}” fails again, it takes two new testers to confirm it."
        </p>
        <EarlierFixes fixes={listed.earlier_fixes}/>
        <div>
          <label>"What was done?" <textarea name="remedy" required autofocus></textarea></label>
        </div>
        <div>
          <label>
            "Days allowed for the fix"
            <input name="days" inputmode="numeric" value="{usual_days_to_fix}" required/>
          </label>
          <small class="muted">
            "From 0 to {max_days_to_fix}. Then a new tester is sent to see that it held. You can't change this later."
          </small>
        </div>
        <footer>
          <button type="button" on.click={@is_asking = false}>"Cancel"</button>
          <button class="primary">"Mark as resolved"</button>
        </footer>
      </form>
    </dialog.Dialog>
  }
}
