// Where staff give a driver a sign-in, so that they can see their record and contest a mark.
import calls
import widgets/dialog
import widgets/toasts
import ../../src/sign_ins { Holder, ShownSignIn }

// `refusal` is why the reader can't give one. Each screen that draws this awaits both queries,
// since only a screen can. If the panel ran them, it would fill in after the rest of the screen,
// and a driver would no longer be refused the staff's screens of their own record.
pub view SignInPanel(driver_id: Text, shown: ShownSignIn?, refusal: Text?) {
  <section class="stack sign-in-panel" tabindex="-1">
    <h2>"Driver's sign-in"</h2>
    if shown is some(existing) {
      <ExistingSignIn shown={existing}/>
    } else if refusal is some(reason) {
      <p class="muted">{reason}</p>
    } else {
      <p class="muted">"They need one to see their record and to contest a mark."</p>
      <form class="row" on.submit={await Server.sign_ins.give(driver_id, form)}>
        <div>
          <input
            name="email"
            type="email"
            aria-label="Driver's email"
            placeholder="Driver's email"
            required
            autocomplete="off"
          />
        </div>
        <button>"Give a sign-in"</button>
      </form>
    }
  </section>
}

view ExistingSignIn(shown: ShownSignIn) {
  live sign_in = shown.sign_in
  live decision = calls.deciding_on(@sign_in)
  var is_asking = false

  fn remove(holder: Holder?) {
    @is_asking = false
    var detail = "{@sign_in.email} will no longer open this record."
    if holder is some(:someone_else(count)) {
      detail += " {count.with_noun("contest", "contests")} will be set aside."
    }

    if await dialog.confirm(
      "Remove this sign-in?",
      detail: detail,
      accept: "Remove it",
      is_destructive: true,
    ) {
      await Server.sign_ins.remove(@decision.seen, holder)
    }
  }

  <div class="row">
    <p class="who"><span>{@sign_in.email}</span><small>{status(shown)}</small></p>
    if @sign_in.is_invited {
      <button
        on.click={
          await Server.sign_ins.give(@sign_in.driver_id, @sign_in.email)
          toasts.show("A new link is on its way.", kind: :success)
        }
      >
        "Send again"
      </button>
    }
    if shown.may_remove {
      <button
        class="ghost"
        on.click={if @sign_in.is_invited { await remove(none) } else { @is_asking = true }}
      >
        "Remove"
      </button>
    }
  </div>
  if @is_asking {
    <HolderDialog shown={shown} on.choose={await remove(value)} on.close={@is_asking = false}/>
  }
}

view HolderDialog(shown: ShownSignIn, on.choose: Holder, on.close) {
  <dialog.Dialog aria-label="Whose sign-in was it?" on.close={on.close()}>
    <div class="stack">
      <hgroup>
        <h2>"Whose sign-in was it?"</h2>
        <p>{shown.sign_in.email}</p>
      </hgroup>
      <div class="holder">
        <button on.click={on.choose(:driver)}>"The driver's own"</button>
        <p class="muted">"Its contests stay as they are."</p>
      </div>
      if shown.to_set_aside is some(count) {
        <div class="holder">
          <button on.click={on.choose(:someone_else(count))}>"Someone else's"</button>
          <p class="muted">
            "Its waiting and upheld contests are set aside, and the driver can contest those marks."
          </p>
        </div>
      } else {
        <p class="alert">
          "This record was once your own. If the sign-in is someone else's, ask another manager to remove it."
        </p>
      }
      <button class="ghost" on.click={on.close()}>"Keep the sign-in"</button>
    </div>
  </dialog.Dialog>
}

fn status(shown: ShownSignIn) -> Str {
  if shown.is_disabled { return "Disabled by a manager" }
  if shown.sign_in.is_invited { "Invited, but hasn't chosen a password" } else { "In use" }
}
