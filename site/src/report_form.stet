// The questionnaire that a tester fills in after a visit.
import widgets/toasts
import ../../src/assignments { Assignment }
import ../../src/reports
import ../../src/rows/report { Verdict }

pub view ReportForm(assignment: Assignment) {
  <form
    class="questionnaire"
    key={assignment.kiosk_id}
    on.submit={
      await Server.reports.send(assignment.kiosk_id, form)
      toasts.show("Asante! Your report is in.", kind: :success)
    }
  >
    for i, item in assignment.script.checklist {
      <fieldset name="verdicts[{i}]">
        <legend>"{i + 1}. {item.question}"</legend>
        <div class="verdicts">
          for verdict in Verdict.all {
            <label class="verdict-{verdict.name}">
              <input
                type="radio"
                name="verdicts[{i}]"
                value={verdict.name}
                aria-label="{item.question} {verdict.label}"
                required
              />
              {verdict.label}
            </label>
          }
        </div>
      </fieldset>
    }
    <div>
      <label>
        "What happened?"
        <textarea
          name="note"
          placeholder="What you asked, and what you were told. Leave out PINs and ID numbers."
        ></textarea>
      </label>
    </div>
    <button class="primary">"Send report"</button>
    <small class="muted">"A report can't be changed once it's sent."</small>
  </form>
}
