// The questionnaire that a tester fills in after a visit.
import drafts
import editing { Draft }
import widgets/toasts
import ../../src/assignments { Assignment }
import ../../src/reports
import ../../src/rows/report { Note, Verdict }

data Entries { verdicts: List<Verdict>, note: Note }

// What's filled in stays on the phone, for this account and kiosk, since an assignment that runs
// out may carry on for an extra day.
pub view ReportForm(assignment: Assignment) {
  var draft = Draft<Entries>.blank().preset((edit new) => {
    for _ in assignment.script.checklist { _ = new.verdicts.add() }
  })

  fn send(entries: Entries) {
    await Server.reports.send(assignment.kiosk_id, entries.verdicts, entries.note)
  }

  <form
    class="questionnaire"
    edits={edit @draft}
    key={assignment.kiosk_id}
    on.submit={
      await send(form)
      form.reset()
      toasts.show("Asante! Your report is in.", kind: :success)
    }
  >
    for i, item in assignment.script.checklist {
      <fieldset name="verdicts[{i}]">
        <legend>"{i + 1}. {item.question}"</legend>
        <div class="verdicts">
          for verdict in Verdict.all {
            <label class="verdict-{verdict.name}">
              <input
                type="radio"
                name="verdicts[{i}]"
                value={verdict.name}
                checked={edit @draft.verdicts[i]}
                aria-label="{item.question} {verdict.label}"
                required
              />
              {verdict.label}
            </label>
          }
        </div>
      </fieldset>
    }
    <div>
      <label>
        "What happened?"
        <textarea
          value={edit @draft.note}
          placeholder="What you asked, and what you were told. Leave out PINs and ID numbers."
        ></textarea>
      </label>
    </div>
    <drafts.Autosave name="report {assignment.kiosk_id}"/>
    <button class="primary">"Send report"</button>
    <small class="muted">"A report can't be changed once it's sent."</small>
  </form>
}
