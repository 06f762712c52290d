// The coordinators' list of errands.
import icons { Icon }
import ../../share/limits { days_in_tally }
import ../../src/errands { ListedErrand, Tally }
import ./layout { Shell }

view ErrandsScreen() at "/errands" in Shell {
  live listed = await Server.errands.list()

  <title>"Errands"</title>
  <header>
    <hgroup>
      <h1>"Errands"</h1>
      <p>
        "Each kiosk gets the errand that it has gone longest without. Failures are counted over the last {days_in_tally} days."
      </p>
    </hgroup>
    <a class="button primary" href="/errands/new"><Icon name={icons.plus}/>"Write an errand"</a>
  </header>
  if @listed.is_empty() {
    <p class="empty">"There are no errands yet. A good first one is to ask about a fee."</p>
  }
  <div class="cards">
    for errand in @listed { <ErrandCard errand={errand}/> }
  </div>
}

view ErrandCard(errand: ListedErrand) {
  live title = errand.script.title
  live verb = if errand.is_in_use { "Retire" } else { "Bring back" }

  <article class="card errand">
    <div class="row">
      <h2>{@title}</h2>
      if not errand.is_in_use { <span class="badge">"Retired"</span> }
    </div>
    <p class="muted typed">{errand.script.brief}</p>
    <ol class="list">
      for i, item in errand.script.checklist {
        <li><div>{item.question}</div><Failures tally={errand.tallies[i]}/></li>
      }
    </ol>
    <footer class="row">
      <a class="button small" href="/errands/{errand.id}/edit" aria-label="Edit {@title}">"Edit"</a>
      <button
        class="ghost small"
        aria-label="{@verb} {@title}"
        on.click={await Server.errands.set_in_use(errand.id, not errand.is_in_use)}
      >
        {@verb}
      </button>
    </footer>
  </article>
}

view Failures(tally: Tally) {
  if tally.answered == 0 {
    <span class="badge">"No answers"</span>
  } else {
    <span class="badge" class.danger={tally.failed > 0} class.success={tally.failed == 0}>
      "Failed {tally.failed} of {tally.answered}"
    </span>
  }
}
