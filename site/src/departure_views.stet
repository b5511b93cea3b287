// What a clerk does as a truck leaves: rate the visit clean, mark a fault, or close it unrated.
import calls
import icons { Icon }
import widgets/dialog
import widgets/relative_time { RelativeTime }
import ../../src/arrivals
import ../../src/records { PricedFault, Record }
import ../../src/scale { SeenDriver }
import ./wording { points_text }

// `on.finish` is told what was done, such as "clean visit".
pub view DeparturePanel(record: Record, on.finish: Text) {
  live seen = SeenDriver {
    driver_id: record.driver_id,
    visit_count: record.visit_count,
    last_visit: record.last_visit,
    is_on_site: record.on_site is not none,
    closing_count: record.closings.size,
  }

  // The dialogs share this, since one of their own would miss a change from before they opened.
  live decision = calls.deciding_on(@seen)
  var chosen: PricedFault? = none
  var is_closing = false

  <section class="stack rating">
    <h2>"How did this visit go?"</h2>
    <button
      class="clean"
      on.click={
        await Server.scale.rate_clean(@decision.seen)
        await on.finish("clean visit")
      }
    >
      <Icon name={icons.check}/>
      "Clean visit"
    </button>
    <FaultButtons faults={record.faults} on.choose={@chosen = value}/>
    if record.on_site is not none {
      <button class="close" on.click={@is_closing = true}>"Close unrated"</button>
    }
    if record.last_visit is some(at) { <LastRated key={at} at={at}/> }
  </section>
  if @chosen is some(chosen) {
    <MarkDialog
      record={record}
      chosen={chosen}
      decision={@decision}
      on.done={on.finish(chosen.fault.name)}
      on.close={@chosen = none}
    />
  }
  if @is_closing {
    <CloseUnratedDialog
      record={record}
      decision={@decision}
      on.done={on.finish("closed unrated")}
      on.close={@is_closing = false}
    />
  }
}

view FaultButtons(faults: [PricedFault], on.choose: PricedFault) {
  <div class="fault-buttons">
    for priced in faults key priced.fault.id {
      PricedFault { fault, cost } = priced
      <button
        aria-label="Mark: {fault.name}"
        aria-describedby="cost-{fault.id}"
        on.click={on.choose(priced)}
      >
        <span>{fault.name}</span>
        <span class="badge danger" id="cost-{fault.id}">
          if cost.is_repeat { "+{cost.points} repeat" } else { "+{cost.points}" }
        </span>
      </button>
    }
  </div>
}

view MarkDialog(
  record: Record,
  chosen: PricedFault,
  decision: calls.deciding_on<SeenDriver>,
  on.done,
  on.close,
) {
  // The cost follows the record. If the fault itself has been changed, the server refuses it.
  fault = chosen.fault
  cost = record.faults.first_where(it => it.fault == fault)?.cost else chosen.cost

  <dialog.Dialog aria-label="Mark a fault" on.close={on.close()}>
    <form
      on.submit={
        await Server.scale.mark_fault(decision.seen, fault, form)
        await on.done()
      }
    >
      <hgroup>
        <h2>{fault.name}</h2>
        <p>"This adds {points_text(cost.points)} to {record.details.name}'s record."</p>
        if cost.is_repeat { <p>"It's a repeat, so that's one more than usual."</p> }
      </hgroup>
      <label>
        "What happened?"
        <textarea
          name="note"
          rows="3"
          placeholder="Optional. The driver will read this."
          autofocus
        ></textarea>
      </label>
      <footer>
        <button type="button" on.click={on.close()}>"Cancel"</button>
        <button class="danger">"Mark the fault"</button>
      </footer>
    </form>
  </dialog.Dialog>
}

view CloseUnratedDialog(
  record: Record,
  decision: calls.deciding_on<SeenDriver>,
  on.done,
  on.close,
) {
  <dialog.Dialog aria-label="Close an arrival" on.close={on.close()}>
    <form
      on.submit={
        await Server.arrivals.close(decision.seen, form)
        await on.done()
      }
    >
      <hgroup>
        <h2>"Close {record.details.name}'s arrival unrated"</h2>
        <p>"This is final, and doesn't count as a visit."</p>
      </hgroup>
      <label>
        "Why isn't it being rated?"
        <textarea
          name="reason"
          rows="3"
          placeholder="Only staff will read this."
          required
          autofocus
        ></textarea>
      </label>
      <footer>
        <button type="button" on.click={on.close()}>"Cancel"</button>
        <button class="danger">"Close the arrival"</button>
      </footer>
    </form>
  </dialog.Dialog>
}

// For its first minute RelativeTime says "now", which doesn't fit this sentence.
view LastRated(at: Moment) {
  var is_fresh = Clock.now() < at + 1m

  task grow_old {
    run while @is_fresh

    await sleep(at + 1m - Clock.now())
    @is_fresh = false
  }

  <p class="muted last-rated">
    "Their last visit was rated "
    if @is_fresh { "less than a minute ago" } else { <RelativeTime at={at} is_past={true}/> }
    "."
  </p>
}
