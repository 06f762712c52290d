// The dialogs that add kiosks and edit one.
import editing { Draft }
import widgets/dialog
import widgets/toasts
import ../../share/counties { County }
import ../../src/coverage { ListedKiosk }
import ../../src/kiosks
import ../../src/rows/kiosk { KioskDetails }
import ./layout { Field }

pub view NewKioskDialog(on.close) {
  var draft = Draft<KioskDetails>.blank()

  <dialog.Dialog aria-label="Add a kiosk" on.close={on.close()}>
    <form
      edits={edit @draft}
      key={1}
      on.submit={
        _ = await Server.kiosks.add(form)
        toasts.show("The kiosk is in the rotation.", kind: :success)
        on.close()
      }
    >
      <h2>"Add a kiosk"</h2>
      <KioskFields details={edit @draft}/>
      <div>
        <label>
          <input type="checkbox" name="owner_agreed" required/>
          "The owner has agreed to unannounced test visits"
        </label>
      </div>
      <footer>
        <button type="button" on.click={on.close()}>"Cancel"</button>
        <button class="primary">"Save"</button>
      </footer>
    </form>
  </dialog.Dialog>
}

pub view PasteKiosksDialog(on.close) {
  <dialog.Dialog aria-label="Paste kiosks" on.close={on.close()}>
    <form
      on.submit={
        added = await Server.kiosks.add_many(form)
        toasts.show("Added {added.with_noun("kiosk", "kiosks")}.", kind: :success)
        on.close()
      }
    >
      <h2>"Paste kiosks from a spreadsheet"</h2>
      <p class="muted">
        "Copy five columns, without their headings: name, agent number, county, how to find it, and owner."
      </p>
      <div>
        <label>
          "Rows"
          <textarea
            class="pasted"
            name="rows"
            placeholder="Baraka Shop, 204518, Kisumu, By the clock tower, Otieno Ouma"
            required
            autofocus
          ></textarea>
        </label>
      </div>
      <div>
        <label>
          <input type="checkbox" name="owner_agreed" required/>
          "Every owner has agreed to unannounced test visits"
        </label>
      </div>
      <footer>
        <button type="button" on.click={on.close()}>"Cancel"</button>
        <button class="primary">"Add them"</button>
      </footer>
    </form>
  </dialog.Dialog>
}

pub view EditKioskDialog(listed: ListedKiosk, on.close) {
  var draft = Draft.of(listed.details)
  live has_new_owner = @draft.owner.text() != listed.details.owner

  <dialog.Dialog aria-label="Edit this kiosk" on.close={on.close()}>
    <form
      edits={edit @draft}
      key={listed.id}
      on.submit={
        await Server.kiosks.update(listed.id, form)
        on.close()
      }
    >
      <h2>"Edit this kiosk"</h2>
      <KioskFields details={edit @draft}/>
      if @has_new_owner and listed.progress is not :taken_out {
        <p class="alert warning" role="status">
          "Changing the owner takes this kiosk out of the rotation, and calls off any open assignment. Put it back once they've agreed to test visits."
        </p>
      }
      <footer>
        <button type="button" on.click={on.close()}>"Cancel"</button>
        <button class="primary">"Save"</button>
      </footer>
    </form>
  </dialog.Dialog>
}

view KioskFields(edit details: Draft<KioskDetails>) {
  <Field label="Name on the sign" value={edit @details.name} required autofocus/>
  <div class="pair">
    <Field label="Agent number" value={edit @details.agent_number} inputmode="numeric" required/>
    <div>
      <label>
        "County"
        <select value={edit @details.county} required>
          <option value="">"Choose…"</option>
          for county in County.all { <option value={county.name}>{county.label}</option> }
        </select>
      </label>
    </div>
  </div>
  <Field
    label="How to find it"
    value={edit @details.directions}
    placeholder="Town, street and a landmark"
    required
  />
  <Field label="Owner" value={edit @details.owner} required/>
}
