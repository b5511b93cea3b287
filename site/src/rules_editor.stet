// Where a manager changes the faults and the limits.
import editing { Draft }
import icons { Icon }
import router
import ../../src/policy { Fault }
import ../../src/site_rules
import ./layout { Field }
import ./shell { Shell }

view RulesEditor() at "/rules/edit" in Shell {
  live rules = await Server.site_rules.current()
  var draft = Draft.of(@rules)

  <title>"Edit the rules"</title>
  <h1>"Edit the rules"</h1>
  <form
    class="card rules-form"
    edits={edit @draft}
    key={1}
    on.submit={
      await Server.site_rules.change(form)
      router.push("/rules")
    }
  >
    <hgroup>
      <h2>"Faults and their points"</h2>
      <p>"Marks that have already been given keep their names and points."</p>
    </hgroup>
    for i, _fault in @draft.faults {
      <FaultFields
        number={i + 1}
        fault={edit @draft.faults[i]}
        on.remove={_ = @draft.faults.remove(i)}
      />
    }
    <div>
      <button type="button" on.click={@draft.faults.add().id.set(Random.below(1 << 50))}>
        <Icon name={icons.plus}/>
        "Add a fault"
      </button>
    </div>
    <hgroup>
      <h2>"Limits, in points"</h2>
      <p>"These apply to every driver at once."</p>
    </hgroup>
    <div class="limits">
      <Field label="Warning from" inputmode="numeric" value={edit @draft.warning_at} required/>
      <Field
        label="Supervised loading from"
        inputmode="numeric"
        value={edit @draft.supervised_at}
        required
      />
    </div>
    <footer>
      <button type="button" on.click={router.push("/rules")}>"Cancel"</button>
      <button class="primary">"Save"</button>
    </footer>
  </form>
}

view FaultFields(number: Int, edit fault: Draft<Fault>, on.remove) {
  <div class="fault-fields">
    <div>
      <input aria-label="Fault {number}" placeholder="Fault" value={edit @fault.name} required/>
    </div>
    <div>
      <input
        aria-label="Points for fault {number}"
        placeholder="Points"
        inputmode="numeric"
        value={edit @fault.points}
        required
      />
    </div>
    <button
      type="button"
      class="ghost icon"
      aria-label="Remove {@fault.name.text()}"
      on.click={on.remove()}
    >
      <Icon name={icons.trash_2}/>
    </button>
  </div>
}
