// The forms for a driver's details.
import icons { Icon }
import widgets/dialog
import ../../src/drivers
import ./layout { Field }

// `on.add` is given the new driver's id.
pub view NewDriverButton(on.add: Text) {
  var is_open = false

  <button on.click={@is_open = true}><Icon name={icons.user_plus}/>"New driver"</button>
  if @is_open {
    <dialog.Dialog aria-label="Add a driver" on.close={@is_open = false}>
      <form
        on.submit={
          id = await Server.drivers.add(form)
          @is_open = false
          await on.add(id)
        }
      >
        <h2>"Add a driver"</h2>
        <Field label="Name" name="name" required autocomplete="off" autofocus/>
        <Field label="Haulier" name="haulier" required autocomplete="off"/>
        <Field label="Plate" name="plate" required autocomplete="off"/>
        <footer>
          <button type="button" on.click={@is_open = false}>"Cancel"</button>
          <button class="primary">"Add driver"</button>
        </footer>
      </form>
    </dialog.Dialog>
  }
}
