// The forms for a driver's details.
import editing { Draft }
import icons { Icon }
import widgets/dialog
import ../../src/drivers { Details }
import ./layout { Field }

// `on.add` is given the new driver's id.
pub view NewDriverButton(on.add: Text) {
  var is_open = false

  <button on.click={@is_open = true}><Icon name={icons.user_plus}/>"New driver"</button>
  if @is_open {
    <dialog.Dialog aria-label="Add a driver" on.close={@is_open = false}>
      <form
        on.submit={
          id = await Server.drivers.add(form)
          @is_open = false
          await on.add(id)
        }
      >
        <h2>"Add a driver"</h2>
        <Field label="Name" name="name" required autocomplete="off" autofocus/>
        <Field label="Haulier" name="haulier" required autocomplete="off"/>
        <Field label="Plate" name="plate" required autocomplete="off"/>
        <footer>
          <button type="button" on.click={@is_open = false}>"Cancel"</button>
          <button class="primary">"Add driver"</button>
        </footer>
      </form>
    </dialog.Dialog>
  }
}

pub view EditDriverButton(id: Text, details: Details) {
  var is_open = false

  <button on.click={@is_open = true}><Icon name={icons.pencil}/>"Edit details"</button>
  if @is_open {
    <dialog.Dialog aria-label="Driver's details" on.close={@is_open = false}>
      <DetailsEditor id={id} details={details} on.close={@is_open = false}/>
    </dialog.Dialog>
  }
}

view DetailsEditor(id: Text, details: Details, on.close) {
  var draft = Draft.of(details)

  <form
    edits={edit @draft}
    key={id}
    on.submit={
      await Server.drivers.update(id, form)
      on.close()
    }
  >
    <h2>"Driver's details"</h2>
    <Field label="Name" value={edit @draft.name} required autofocus/>
    <Field label="Haulier" value={edit @draft.haulier} required/>
    <Field label="Plate" value={edit @draft.plate} required/>
    <footer>
      <button type="button" on.click={on.close()}>"Cancel"</button>
      <button class="primary">"Save"</button>
    </footer>
  </form>
}
