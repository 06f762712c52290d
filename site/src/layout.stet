// The frames that go around the screens.
import avatar { Avatar }
import icons { Icon }
import router
import widgets/dialog
import widgets/toasts
import ../../src/account
import ./sign_in { SignInAgain }

// Goes around every screen.
pub view Layout(children: view()) {
  <title>"Unfamiliar Faces"</title>
  if Server.session_ended { <SignInAgain/> }

  // An invisible screen keeps its typing and its scroll position.
  <div class.signed-out={Server.session_ended}>children()</div>
  <dialog.ConfirmDialog/>
  <toasts.ToastList/>

  // The last title wins, and the screen's may be private.
  if Server.session_ended { <title>"Sign in again"</title> }
}

// Goes around the screens that need an account.
pub view Shell(children: view()) in Layout {
  live me = await Server.account.me()

  task live { await Server.follow_changes() }

  <div class="shell" class.side={@me.role is not :tester}>
    <header>
      <a class="brand" href="/"><Icon name={icons.venetian_mask}/>"Unfamiliar Faces"</a>
      <nav>
        if @me.role is :tester {
          <NavLink to="assignment"><Icon name={icons.map_pin}/>"Assignment"</NavLink>
          <NavLink to="my-visits"><Icon name={icons.footprints}/>"My visits"</NavLink>
        } else {
          <NavLink to="overview"><Icon name={icons.gauge}/>"Overview"</NavLink>
          <NavLink to="problems"><Icon name={icons.triangle_alert}/>"Problems"</NavLink>
          <NavLink to="kiosks"><Icon name={icons.store}/>"Kiosks"</NavLink>
          <NavLink to="errands"><Icon name={icons.list_checks}/>"Errands"</NavLink>
          <NavLink to="people"><Icon name={icons.users}/>"People"</NavLink>
        }
      </nav>
      <div class="row account">
        <a class="row" href="/account" aria-label="Your account">
          <Avatar name={@me.name}/>
          <span class="wide-only">{@me.name}</span>
        </a>
        <button
          class="ghost icon end"
          aria-label="Sign out"
          title="Sign out"
          on.click={Server.sign_out("/")}
        >
          <Icon name={icons.log_out}/>
        </button>
      </div>
    </header>
    <main class="flow" class.narrow={@me.role is :tester}>children()</main>
  </div>
}

view NavLink(to: Str, children: view()) {
  <a href="/{to}" aria-current={if router.segments().first() == to { "page" }}>
    children()
  </a>
}

// Goes around the screens that need no account.
pub view Welcome(children: view()) in Layout { <Doorway>children()</Doorway> }

pub view Doorway(children: view()) {
  <div class="doorway">
    <aside>
      <Icon name={icons.venetian_mask}/>
      <strong>"Unfamiliar Faces at the Kiosk"</strong>
      <p>
        "Everyday errands at mobile money kiosks, by a new face every time. It takes two testers to confirm a problem."
      </p>
    </aside>
    <main>children()</main>
  </div>
}

// An input and its label. If what's typed is refused, Stet puts the reason after the label, inside
// the div.
pub view Field(label: Str, ...input) {<div><label>{label} <input .../></label></div>}
