// A tester's own visits and reports.
import ../../src/visits
import ./layout { Shell }
import ./visit_card { VisitCard }

view MyVisitsScreen() at "/my-visits" in Shell {
  live mine = await Server.visits.mine()
  live reported = @mine.count(visit => visit.status is :reported)

  <title>"My visits"</title>
  <hgroup>
    <h1>"My visits"</h1>
    <p>
      "You've sent {@reported.with_noun("report", "reports")}. Only you and the coordinators can read them."
    </p>
  </hgroup>
  if @mine.is_empty() { <p class="empty">"Your visits will be listed here."</p> }
  <div class="stack">
    for visit in @mine key visit.kiosk_id { <VisitCard visit={visit} heading={visit.kiosk}/> }
  </div>
}
