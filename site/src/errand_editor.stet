// Writing an errand, and editing one.
import editing { Draft }
import icons { Icon }
import router
import ../../share/limits { max_checklist_items }
import ../../src/errands
import ../../src/rows/errand { Script }
import ./layout { Field, Shell }

view NewErrandScreen() at "/errands/new" in Shell {
  // A tester is refused this, and so doesn't get a form that they couldn't send.
  live others = await Server.errands.list()
  var draft = Draft<Script>.blank().preset((edit new) => new.checklist.add().id.set(0))

  <title>"Write an errand"</title>
  <h1>
    if @others.is_empty() { "Write your first errand" } else { "Write an errand" }
  </h1>
  <form
    class="errand-form"
    edits={edit @draft}
    key={1}
    on.submit={
      _ = await Server.errands.add(form)
      router.push("/errands")
    }
  >
    <ScriptFields script={edit @draft}/>
  </form>
}

view EditErrandScreen(id: Text) at "/errands/{id}/edit" in Shell {
  live saved = await Server.errands.script_of(id)
  var draft = Draft.of(@saved)

  <title>"Edit an errand"</title>
  <hgroup>
    <h1>"Edit an errand"</h1>
    <p>
      "Open assignments keep the old wording. So does the second try of a question that you reword or remove, so that its failure isn't dropped."
    </p>
  </hgroup>
  <form
    class="errand-form"
    edits={edit @draft}
    key={id}
    on.submit={
      await Server.errands.update(id, form)
      router.push("/errands")
    }
  >
    <ScriptFields script={edit @draft}/>
  </form>
}

view ScriptFields(edit script: Draft<Script>) {
  <Field label="Title" value={edit @script.title} placeholder="Ask about a fee" required/>
  <div>
    <label>
      "What the tester does"
      <textarea
        value={edit @script.brief}
        placeholder="Ask what it costs to withdraw KSh 2,500."
        required
      ></textarea>
    </label>
  </div>
  <fieldset class="stack">
    <legend>"Checklist"</legend>
    <small class="muted">"Word each question so that a good kiosk gets a yes."</small>
    for i, item in @script.checklist {
      <div class="checklist-row">
        <div>
          <input
            aria-label="Question {i + 1}"
            value={edit @script.checklist[i].question}
            placeholder="Did the agent…?"
            required
          />
        </div>
        <button
          type="button"
          class="ghost icon"
          aria-label="Remove question {i + 1}"
          disabled={@script.checklist.size == 1}
          on.click={_ = @script.checklist.remove(i)}
        >
          <Icon name={icons.x}/>
        </button>
      </div>
    }
    <div>
      <button
        type="button"
        disabled={@script.checklist.size >= max_checklist_items}
        on.click={@script.checklist.add().id.set(Random.below(1 << 50))}
      >
        <Icon name={icons.plus}/>"Add a question"
      </button>
    </div>
  </fieldset>
  <footer>
    <button type="button" on.click={router.push("/errands")}>"Cancel"</button>
    <button class="primary">"Save"</button>
  </footer>
}
