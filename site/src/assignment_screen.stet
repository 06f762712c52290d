// A tester's assignment, or the button that gets them one.
import drafts
import icons { Icon }
import locale
import widgets/dialog
import widgets/toasts
import ../../share/limits { days_to_report, hours_of_rest, max_hand_backs }
import ../../src/assignments { Assignment }
import ../../src/rows/visit { Reason }
import ../../src/visits { ListedVisit }
import ./layout { Shell }
import ./report_form { ReportForm }

view AssignmentScreen() at "/assignment" in Shell {
  live current = await Server.assignments.current()
  live mine = await Server.visits.mine()
  live wait_ends = await Server.assignments.wait_ends()

  <title>"Your assignment"</title>

  // When an assignment runs out, its unsent report is left with no form. Stet shows such a draft in
  // this list, or in a notice if there's no list. Either would put one kiosk's answers beside the
  // next kiosk's form. So the list is drawn, which keeps the notice away, and then hidden.
  <div hidden><drafts.UnsavedDrafts/></div>
  if @current is some(assignment) {
    <OpenAssignment key={assignment.kiosk_id} assignment={assignment}/>
  } else {
    if @mine.first() is some(last) { <WhyItEnded visit={last}/> }
    if @wait_ends is some(end) { <Wait key={end} end={end}/> } else { <GetAnAssignment/> }
  }
}

// A tester may be on their way to a kiosk when their assignment ends.
view WhyItEnded(visit: ListedVisit) {
  if visit.status is :called_off {
    <p class="alert warning" role="status">
      "Your visit to {visit.kiosk} was called off, so please don't go."
    </p>
  } else if visit.status is :ran_out {
    <p class="alert warning" role="status">
      "Your time to visit {visit.kiosk} ran out, so please don't go."
    </p>
  }
}

view Wait(end: Moment) {
  var is_over = false

  // Nothing is saved when the wait ends, so the query wouldn't run again.
  task count_down {
    await sleep(end - Clock.now())
    @is_over = true
  }

  if @is_over {
    <GetAnAssignment/>
  } else {
    <div class="ticket centered" role="status">
      <Icon name={icons.hourglass}/>
      <h1>"Come back on {locale.date_time(end, :month_and_day)}"</h1>
      <p>
        "You've handed back {max_hand_backs} assignments in {hours_of_rest} hours, so you can't get another until then."
      </p>
    </div>
  }
}

view GetAnAssignment() {
  <div class="ticket centered">
    <Icon name={icons.footprints}/>
    <h1>"Ready for an errand?"</h1>
    <p>
      "You'll get a kiosk that you've never been sent to, and {days_to_report} days to visit it."
    </p>
    <button class="sunny" on.click={await Server.assignments.request()}>"Get an assignment"</button>
  </div>
  <ul class="list tips">
    <li>
      <Icon name={icons.book_open}/>
      <div>
        "Read the checklist first"<small>"Keep this screen out of sight at the counter."</small>
      </div>
    </li>
    <li>
      <Icon name={icons.venetian_mask}/>
      <div>
        "Be an ordinary customer"
        <small>"The owner has agreed to test visits, but doesn't know who or when."</small>
      </div>
    </li>
    <li>
      <Icon name={icons.pencil_line}/>
      <div>
        "Report just what you saw"<small>"No problem is confirmed on one person's word."</small>
      </div>
    </li>
  </ul>
}

view OpenAssignment(assignment: Assignment) {
  var is_handing_back = false

  <div class="ticket">
    <p class="eyebrow">"Your kiosk"</p>
    <h1>{assignment.kiosk}</h1>
    <p class="place">
      <Icon name={icons.map_pin}/>"{assignment.directions} · {assignment.county.label}"
    </p>
    <dl>
      <div><dt>"Agent number"</dt><dd>{assignment.agent_number}</dd></div>
      <div><dt>"Report by"</dt><dd>{locale.date_time(assignment.due, :month_and_day)}</dd></div>
    </dl>
  </div>
  <div class="brief">
    <p class="eyebrow">"Your errand"</p>
    <h2>{assignment.script.title}</h2>
    <p class="typed">{assignment.script.brief}</p>
  </div>
  <ReportForm assignment={assignment}/>
  <button class="hand-back" on.click={@is_handing_back = true}>"I can't do this one"</button>
  if @is_handing_back {
    <HandBackDialog assignment={assignment} on.close={@is_handing_back = false}/>
  }
}

view HandBackDialog(assignment: Assignment, on.close) {
  <dialog.Dialog aria-label="Hand back this assignment" on.close={on.close()}>
    <form
      on.submit={
        await Server.assignments.hand_back(assignment.kiosk_id, form)
        toasts.show("You've handed it back.")
      }
    >
      <h2>"Hand back {assignment.kiosk}?"</h2>
      <p class="muted">"It goes to another tester, and you won't be given it again."</p>
      <fieldset name="reason" class="stack">
        <legend>"What got in the way?"</legend>
        for reason in Reason.all {
          <label>
            <input type="radio" name="reason" value={reason.name} required/>{reason.label}
          </label>
        }
      </fieldset>
      <footer>
        <button type="button" on.click={on.close()}>"Keep it"</button>
        <button class="primary">"Hand it back"</button>
      </footer>
    </form>
  </dialog.Dialog>
}
