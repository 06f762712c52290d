// The coordinators' first screen.
import icons { Icon }
import ../../src/coverage { ListedKiosk }
import ../../src/overview { Freshness, Overview }
import ../../src/visits
import ./layout { Shell }
import ./overview_lists { CameBack, LatestVisits, NextInLine, OftenShut, OpenVisits }

view OverviewScreen() at "/overview" in Shell {
  live figures = await Server.overview.get()
  live open = await Server.visits.open()
  live latest = await Server.visits.latest()
  live kiosk_count = @figures.kiosk_counts.sum()

  <title>"Overview"</title>
  <header><h1>"Overview"</h1></header>
  if @kiosk_count == 0 or not @figures.has_errands or not @figures.has_testers {
    <FirstSteps figures={@figures}/>
  }
  if @figures.has_testers and not @figures.out_of_faces.is_empty() {
    <OutOfFaces stuck={@figures.out_of_faces}/>
  }
  <dl class="stats">
    <div>
      <dt>"Confirmed problems"</dt>
      <dd>
        <a href="/problems" class.danger={@figures.confirmed_problems > 0}>
          "{@figures.confirmed_problems}"
        </a>
      </dd>
    </div>
    <div>
      <dt>"Awaiting second try"</dt>
      <dd><a href="/problems?stage=suspected">"{@figures.suspected_problems}"</a></dd>
    </div>
    <div>
      <dt>"Awaiting follow-up"</dt>
      <dd><a href="/problems?stage=follow_up">"{@figures.awaited_follow_ups}"</a></dd>
    </div>
    <div><dt>"Open assignments"</dt><dd>"{@open.size}"</dd></div>
    <div>
      <dt>"Kiosks in rotation"</dt><dd><a href="/kiosks">{@kiosk_count.with_commas()}</a></dd>
    </div>
  </dl>
  if not @figures.came_back.is_empty() { <CameBack kiosks={@figures.came_back}/> }
  if not @figures.often_shut.is_empty() { <OftenShut kiosks={@figures.often_shut}/> }
  if @kiosk_count > 0 { <FreshnessBar counts={@figures.kiosk_counts}/> }
  <div class="columns halves">
    <NextInLine line={@figures.next_in_line}/>
    <OpenVisits open={@open}/>
  </div>
  <LatestVisits latest={@latest}/>
}

view FirstSteps(figures: Overview) {
  <div class="card stack">
    <h2>"Before anyone can get an assignment"</h2>
    <ol class="list steps">
      <Step is_done={figures.kiosk_counts.sum() > 0}>
        <a href="/kiosks">"Add the kiosks whose owners have agreed"</a>
      </Step>
      <Step is_done={figures.has_errands}>
        <a href="/errands">"Write an errand with a short checklist"</a>
      </Step>
      <Step is_done={figures.has_testers}>
        <a href="/people">"Invite testers, and wait for one to accept"</a>
      </Step>
    </ol>
  </div>
}

view Step(is_done: Bool, children: view()) {
  <li class.done={is_done}>
    <Icon name={if is_done { icons.circle_check } else { icons.circle_dashed }}/>
    <div>children()</div>
    if is_done { <span class="badge success">"Done"</span> }
  </li>
}

view OutOfFaces(stuck: List<ListedKiosk>) {
  live named = min(stuck.size, 3)

  <div class="alert warning">
    <Icon name={icons.user_x}/>
    <p>
      "There's no new face left for "
      for i, kiosk in stuck[..@named] {
        if i > 0 { ", " }
        <a href="/kiosks/{kiosk.id}">{kiosk.details.name}</a>
      }
      if stuck.size > @named { " and {stuck.size - @named} more" }
      ". "
      <a href="/people">"Invite another tester"</a>"."
    </p>
  </div>
}

view FreshnessBar(counts: List<Int>) {
  <section>
    <h2>"When kiosks were last checked"</h2>
    <div class="bar" aria-hidden="true">
      for band in Freshness.all if counts[Int(band)] > 0 {
        <div class="band-{band.name}" style.flex-grow="{counts[Int(band)]}"></div>
      }
    </div>
    <ul class="legend">
      for band in Freshness.all {
        <li class="band-{band.name}">"{band.label}: "<b>"{counts[Int(band)]}"</b></li>
      }
    </ul>
  </section>
}
