// The overview's lists of what came back, who to ring, what's next, what's under way and what has
// just happened.
import avatar { Avatar }
import locale
import widgets/relative_time { RelativeTime }
import ../../src/coverage { ListedKiosk }
import ../../src/visits { ListedVisit }
import ./kiosk_parts { LastChecked, ProgressBadge }
import ./visit_card { Outcome, VisitButtons }

pub view CameBack(kiosks: List<ListedKiosk>) {
  <section id="came-back">
    <hgroup>
      <h2>"Came back"</h2>
      <p>"A problem that was resolved at each of these has been confirmed again."</p>
    </hgroup>
    <KiosksAndOwners kiosks={kiosks}/>
  </section>
}

pub view OftenShut(kiosks: List<ListedKiosk>) {
  <section id="often-shut">
    <hgroup>
      <h2>"Ring the owner"</h2>
      <p>"These were closed or couldn't be found twice or more, with no report since."</p>
    </hgroup>
    <KiosksAndOwners kiosks={kiosks}/>
  </section>
}

view KiosksAndOwners(kiosks: List<ListedKiosk>) {
  <ul class="list">
    for kiosk in kiosks {
      <li>
        <div class="two-lines">
          <a href="/kiosks/{kiosk.id}">{kiosk.details.name}</a>
          <small>"{kiosk.details.county.label} · Owned by {kiosk.details.owner}"</small>
        </div>
        <ProgressBadge progress={kiosk.progress}/>
      </li>
    }
  </ul>
}

pub view NextInLine(line: List<ListedKiosk>) {
  <section id="next-in-line">
    <h2>"Next in line"</h2>
    if line.is_empty() { <p class="empty">"No kiosk is ready to hand out."</p> }
    <ol class="list">
      for i, kiosk in line {
        <li>
          <span class="place-in-line">"{i + 1}"</span>
          <div class="two-lines">
            <a href="/kiosks/{kiosk.id}">{kiosk.details.name}</a>
            <small>
              "{kiosk.details.county.label} · Last checked: "<LastChecked at={kiosk.last_checked}/>
            </small>
          </div>
          if kiosk.progress is :second_try | :follow_up {
            <ProgressBadge progress={kiosk.progress}/>
          }
        </li>
      }
    </ol>
  </section>
}

pub view OpenVisits(open: List<ListedVisit>) {
  <section id="open-visits">
    <h2>"Out now"</h2>
    if open.is_empty() { <p class="empty">"Nobody has an assignment right now."</p> }
    <ul class="list">
      for visit in open key (visit.kiosk_id, visit.tester_id) {
        <li>
          <Avatar name={visit.tester}/>
          <div class="two-lines">
            <a href="/kiosks/{visit.kiosk_id}">{visit.kiosk}</a>
            <small>"{visit.tester} · Due {locale.date_time(visit.due, :month_and_day)}"</small>
          </div>
          <VisitButtons visit={visit}/>
        </li>
      }
    </ul>
  </section>
}

pub view LatestVisits(latest: List<ListedVisit>) {
  <section id="latest-visits">
    <h2>"Latest visits"</h2>
    if latest.is_empty() {
      <p class="empty">"Reports will show here as they come in."</p>
    }
    <ul class="list">
      for visit in latest key (visit.kiosk_id, visit.tester_id) {
        <li>
          <Avatar name={visit.tester}/>
          <div class="two-lines">
            <a href="/kiosks/{visit.kiosk_id}">{visit.kiosk}</a>
            <small>
              "{visit.tester} · {visit.errand} · "
              <RelativeTime at={visit.changed_at} is_past={true}/>
            </small>
          </div>
          <Outcome visit={visit}/>
        </li>
      }
    </ul>
  </section>
}
