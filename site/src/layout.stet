// What every screen shares, whether or not anyone is signed in.
import icons { Icon }
import widgets/dialog
import widgets/toasts
import ./sign_in { SignInAgain }

pub view Layout(children: view()) {
  <title>"Quarry scale"</title>
  if Server.session_ended { <SignInAgain/> }

  // An invisible screen keeps its typing and its scroll position.
  <div class.signed-out={Server.session_ended}>
    children()
    <dialog.ConfirmDialog/>
    <toasts.ToastList/>
  </div>

  // The last title wins, and the screen's may be private.
  if Server.session_ended { <title>"Sign in again"</title> }
}

// The frame for what a visitor can see.
pub view Welcome(children: view()) {
  <div class="welcome">
    <header class="dark">
      <Icon name={icons.mountain}/>
      <p class="name">"Quarry scale"</p>
      <p>"Every visit is rated. Five clean ones work off a bad mark."</p>
    </header>
    <main class="stack">children()</main>
  </div>
}

pub view Narrow(children: view()) in Layout { <Welcome>children()</Welcome> }

// An input and its label. If what's typed is refused, Stet puts the reason after the label, inside
// the div.
pub view Field(label: Str, ...input) {<div><label>{label} <input .../></label></div>}
