// One driver at the scale: what to do with them, booking them in, and the buttons that rate their
// visit.
import calls
import icons { Icon }
import router
import widgets/dialog
import widgets/relative_time { RelativeTime }
import widgets/toasts
import ../../src/arrivals
import ../../src/records { PricedFault, Record }
import ../../src/scale { SeenDriver }
import ../../src/sign_ins
import ./arrival_views { BookingForm, OnSiteCard }
import ./handling { points_text }
import ./mark_views { RemainingMarks }
import ./record_screens { DriverHeading }
import ./shell { Shell }
import ./sign_in_panel { SignInPanel }
import ./standing_views { StandingBanner, VisitStrip }

view ArrivalScreen(id: Text) at "/scale/{id}" in Shell {
  live record = await Server.records.get(id)
  live sign_in = await Server.sign_ins.of_driver(id)
  live refusal = await Server.sign_ins.refusal_to_give(id)

  <title>"{@record.details.name} on the scale"</title>
  <header>
    <DriverHeading record={@record}/>
    <a class="button" href="/drivers/{id}">"Full record"</a>
    <a class="button ghost" href="/scale">"Someone else"</a>
  </header>
  <StandingBanner summary={@record.summary}/>
  if @record.on_site is some(arrival) {
    <OnSiteCard arrival={arrival}/>
  } else {
    <BookingForm record={@record} on.book={finish(@record, "booked in")}/>
  }
  <div class="two-columns">
    <RatingButtons record={@record}/>
    <div class="stack">
      <RemainingMarks record={@record}/>
      <VisitStrip record={@record}/>
      // This is the moment to ask for an address, while the driver is at the window.
      if @sign_in?.sign_in.is_invited != false {
        <SignInPanel driver_id={id} shown={@sign_in} refusal={@refusal}/>
      }
    </div>
  </div>
}

fn finish(record: Record, what_was_done: Str) {
  toasts.show("{record.details.name}: {what_was_done}", kind: :success)
  router.push("/scale")
}

view RatingButtons(record: Record) {
  live seen = SeenDriver {
    driver_id: record.driver_id,
    visit_count: record.visit_count,
    last_visit: record.last_visit,
    is_on_site: record.on_site is not none,
    closing_count: record.closings.size,
  }

  live decision = calls.deciding_on(@seen)
  var chosen: PricedFault? = none
  var is_closing = false

  <section class="stack rating">
    <h2>"How did this visit go?"</h2>
    <button
      class="clean"
      on.click={
        await Server.scale.rate_clean(@decision.seen)
        finish(record, "clean visit")
      }
    >
      <Icon name={icons.check}/>
      "Clean visit"
    </button>
    <div class="fault-buttons">
      for priced in record.faults key priced.fault.id {
        PricedFault { fault, cost } = priced
        <button
          aria-label="Mark: {fault.name}"
          aria-describedby="cost-{fault.id}"
          on.click={@chosen = priced}
        >
          <span>{fault.name}</span>
          <span class="badge danger" id="cost-{fault.id}">
            if cost.is_repeat { "+{cost.points} repeat" } else { "+{cost.points}" }
          </span>
        </button>
      }
    </div>
    if record.on_site is not none {
      <button class="close" on.click={@is_closing = true}>"Close unrated"</button>
    }
    if record.last_visit is some(at) { <LastRated key={at} at={at}/> }
  </section>
  if @chosen is some(chosen) {
    // The cost follows the record. If the fault itself has been changed, the server refuses it.
    fault = chosen.fault
    cost = record.faults.first_where(it => it.fault == fault)?.cost else chosen.cost
    <dialog.Dialog aria-label="Mark a fault" on.close={@chosen = none}>
      <form
        on.submit={
          await Server.scale.mark_fault(@decision.seen, fault, form)
          finish(record, fault.name)
        }
      >
        <hgroup>
          <h2>{fault.name}</h2>
          <p>"This adds {points_text(cost.points)} to {record.details.name}'s record."</p>
          if cost.is_repeat { <p>"It's a repeat, so that's one more than usual."</p> }
        </hgroup>
        <label>
          "What happened?"
          <textarea
            name="note"
            rows="3"
            placeholder="Optional. The driver will read this."
            autofocus
          ></textarea>
        </label>
        <footer>
          <button type="button" on.click={@chosen = none}>"Cancel"</button>
          <button class="danger">"Mark the fault"</button>
        </footer>
      </form>
    </dialog.Dialog>
  }
  if @is_closing {
    <dialog.Dialog aria-label="Close an arrival" on.close={@is_closing = false}>
      <form
        on.submit={
          await Server.arrivals.close(@decision.seen, form)
          finish(record, "closed unrated")
        }
      >
        <hgroup>
          <h2>"Close {record.details.name}'s arrival unrated"</h2>
          <p>"This is final, and doesn't count as a visit."</p>
        </hgroup>
        <label>
          "Why isn't it being rated?"
          <textarea
            name="reason"
            rows="3"
            placeholder="Only staff will read this."
            required
            autofocus
          ></textarea>
        </label>
        <footer>
          <button type="button" on.click={@is_closing = false}>"Cancel"</button>
          <button class="danger">"Close the arrival"</button>
        </footer>
      </form>
    </dialog.Dialog>
  }
}

// For its first minute RelativeTime says "now", which doesn't fit this sentence.
view LastRated(at: Moment) {
  var is_fresh = Clock.now() < at + 1m

  task grow_old {
    run while @is_fresh

    await sleep(at + 1m - Clock.now())
    @is_fresh = false
  }

  <p class="muted last-rated">
    "Their last visit was rated "
    if @is_fresh { "less than a minute ago" } else { <RelativeTime at={at} is_past={true}/> }
    "."
  </p>
}
