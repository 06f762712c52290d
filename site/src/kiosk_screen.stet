// One kiosk, for coordinators.
import calls
import icons { Icon }
import widgets/dialog
import ../../src/kiosks { ListedKiosk }
import ./kiosk_forms { EditKioskDialog }
import ./layout { Shell }

view KioskScreen(id: Text) at "/kiosks/{id}" in Shell {
  live kiosk = await Server.kiosks.one(id)
  live details = @kiosk.details
  var is_editing = false

  <title>{@details.name}</title>
  <header>
    <hgroup>
      <h1>{@details.name}</h1>
      <p>"{@details.directions} · {@details.county.label}"</p>
      <p>"Agent {@details.agent_number} · Owned by {@details.owner}"</p>
    </hgroup>
    <div class="row">
      <button on.click={@is_editing = true}><Icon name={icons.pencil}/>"Edit"</button>
      <RotationButton kiosk={@kiosk}/>
    </div>
  </header>
  if not @kiosk.is_in_rotation {
    <p class="alert warning">"This kiosk is out of the rotation, so nobody is sent here."</p>
  }
  if @is_editing {
    <EditKioskDialog listed={@kiosk} on.close={@is_editing = false}/>
  }
}

view RotationButton(kiosk: ListedKiosk) {
  live decision = calls.deciding_on(kiosk.details)

  fn take_out() {
    detail = "Any open assignment here is called off. Its reports are kept."
    if await dialog.confirm(
      "Stop visiting {kiosk.details.name}?",
      detail: detail,
      accept: "Stop visits",
      is_destructive: true,
    ) {
      await Server.kiosks.take_out(kiosk.id)
    }
  }

  fn put_back() {
    question = "Does {kiosk.details.owner} agree to unannounced test visits?"
    if await dialog.confirm(question, accept: "Yes, they agree") {
      await Server.kiosks.put_back(kiosk.id, @decision.seen)
    }
  }

  if kiosk.is_in_rotation {
    <button on.click={await take_out()}><Icon name={icons.pause}/>"Take out of rotation"</button>
  } else {
    <button class="primary" on.click={await put_back()}>
      <Icon name={icons.play}/>"Put back in rotation"
    </button>
  }
}
