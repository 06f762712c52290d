// The coordinators' list of errands.
import icons { Icon }
import ../../src/errands { ListedErrand }
import ./layout { Shell }

view ErrandsScreen() at "/errands" in Shell {
  live listed = await Server.errands.list()

  <title>"Errands"</title>
  <header>
    <hgroup>
      <h1>"Errands"</h1>
      <p>"Each kiosk gets the errand that it has gone longest without."</p>
    </hgroup>
    <a class="button primary" href="/errands/new"><Icon name={icons.plus}/>"Write an errand"</a>
  </header>
  if @listed.is_empty() {
    <p class="empty">"There are no errands yet. A good first one is to ask about a fee."</p>
  }
  <div class="cards">
    for errand in @listed { <ErrandCard errand={errand}/> }
  </div>
}

view ErrandCard(errand: ListedErrand) {
  live title = errand.script.title
  live verb = if errand.is_in_use { "Retire" } else { "Bring back" }

  <article class="card errand">
    <div class="row">
      <h2>{@title}</h2>
      if not errand.is_in_use { <span class="badge">"Retired"</span> }
    </div>
    <p class="muted typed">{errand.script.brief}</p>
    <ol class="list">
      for item in errand.script.checklist { <li><div>{item.question}</div></li> }
    </ol>
    <footer class="row">
      <a class="button small" href="/errands/{errand.id}/edit" aria-label="Edit {@title}">"Edit"</a>
      <button
        class="ghost small"
        aria-label="{@verb} {@title}"
        on.click={await Server.errands.set_in_use(errand.id, not errand.is_in_use)}
      >
        {@verb}
      </button>
    </footer>
  </article>
}
