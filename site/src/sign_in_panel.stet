// Where staff give a driver a sign-in, so that they can see their record and contest a mark.
import calls
import widgets/dialog
import widgets/toasts
import ../../src/sign_ins { ShownSignIn }

pub view SignInPanel(driver_id: Text, shown: ShownSignIn?) {
  <section class="stack sign-in-panel" tabindex="-1">
    <h2>"Driver's sign-in"</h2>
    if shown is some(existing) {
      <ExistingSignIn shown={existing}/>
    } else {
      <p class="muted">"They need one to see their record and to contest a mark."</p>
      <form class="row" on.submit={await Server.sign_ins.give(driver_id, form)}>
        <div>
          <input
            name="email"
            type="email"
            aria-label="Driver's email"
            placeholder="Driver's email"
            required
            autocomplete="off"
          />
        </div>
        <button>"Give a sign-in"</button>
      </form>
    }
  </section>
}

view ExistingSignIn(shown: ShownSignIn) {
  live sign_in = shown.sign_in
  live decision = calls.deciding_on(@sign_in)

  <div class="row">
    <p class="who"><span>{@sign_in.email}</span><small>{status(shown)}</small></p>
    if @sign_in.is_invited {
      <button
        on.click={
          await Server.sign_ins.give(@sign_in.driver_id, @sign_in.email)
          toasts.show("A new link is on its way.", kind: :success)
        }
      >
        "Send again"
      </button>
    }
    if shown.may_remove {
      <button
        class="ghost"
        on.click={
          detail = "{@sign_in.email} will no longer open this record."
          if await dialog.confirm(
            "Remove this sign-in?",
            detail: detail,
            accept: "Remove it",
            is_destructive: true,
          ) {
            await Server.sign_ins.remove(@decision.seen)
          }
        }
      >
        "Remove"
      </button>
    }
  </div>
}

fn status(shown: ShownSignIn) -> Str {
  if shown.is_disabled { return "Disabled by a manager" }
  if shown.sign_in.is_invited { "Invited, but hasn't chosen a password" } else { "In use" }
}
