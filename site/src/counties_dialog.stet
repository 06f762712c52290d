// Choosing the counties that a tester is sent to.
import editing { Draft }
import text_search
import widgets/combobox { MultiSelect, Option }
import widgets/dialog
import ../../share/counties { County }
import ../../src/people { Person }

fn options_for(wanted: [County]) -> List<Option> {
  wanted.map(county => Option { value: county.name, label: county.label })
}

pub view CountiesDialog(person: Person, on.close) {
  var draft = Draft.of(person.counties)
  var search = ""

  <dialog.Dialog aria-label="Choose counties" on.close={on.close()}>
    <form
      edits={edit @draft}
      key={person.id}
      on.submit={
        await Server.people.set_counties(person.id, form)
        on.close()
      }
    >
      <h2>"Where can {person.name} go?"</h2>
      <p class="muted">
        "They'll only be given kiosks in these counties. With none, they go anywhere."
      </p>
      <MultiSelect
        aria-label="Their counties"
        placeholder="Type a county"
        chosen={options_for(@draft.value() else [])}
        options={options_for(
          County.all.filter(county => text_search.contains(county.label, @search))
        )}
        on.search={@search = value}
        on.change={@draft.set(value.filter_map(option => County.from_name(option.value)))}
      />
      <footer>
        <button type="button" on.click={on.close()}>"Cancel"</button>
        <button class="primary">"Save"</button>
      </footer>
    </form>
  </dialog.Dialog>
}
