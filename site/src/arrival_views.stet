// Booking a driver in, and what's then shown of their arrival.
import calls
import locale
import ../../src/arrivals { SeenHandling, ShownArrival, ShownClosing }
import ../../src/policy { Handling }
import ../../src/records { Record }
import ./layout { Field }
import ./standing_views { Plate }

pub view BookingForm(record: Record, on.book) {
  live seen = SeenHandling { driver_id: record.driver_id, handling: record.summary.handling }
  live decision = calls.deciding_on(@seen)

  // A tick or a name that was left from an earlier truck mustn't come back for this one.
  <form
    class="card booking"
    aria-label="Booking in"
    data-never-store=""
    on.submit={
      await Server.arrivals.book_in(@decision.seen, form)
      await on.book()
    }
  >
    <Field
      label="Today's plate"
      name="plate"
      value={record.details.plate}
      required
      autocomplete="off"
    />
    // The server asks for these. With `required`, a clerk wouldn't be told that the handling had
    // changed.
    match @seen.handling {
      :normal => {}
      :warning => <div>
        // allow(undrawn-field): a booking only adds, so there's nothing saved to erase.
        <label><input type="checkbox" name="is_warned"/>"I've given the warning"</label>
      </div>
      // allow(undrawn-field): the same goes for this.
      :supervised => <Field label="Supervisor" name="supervisor"/>
    }
    <button class="primary">"Book in"</button>
  </form>
}

pub view OnSiteCard(arrival: ShownArrival) {
  <section class="card on-site-now" aria-label="On site">
    <h2>"On site since {locale.date_time(arrival.at)}"</h2>
    <p><Plate plate={arrival.plate}/>" {how_booked(arrival)}"</p>
  </section>
}

// The day is left out if it's the one that the arrival ended on.
pub view ArrivalLine(arrival: ShownArrival, ended_at: Moment) {
  live is_same_day = locale.local_date(arrival.at) == locale.local_date(ended_at)
  live time = if @is_same_day {
    locale.moment_time(arrival.at)
  } else {
    locale.date_time(arrival.at)
  }

  <p class="arrival">
    "Arrived {@time} in "
    <Plate plate={arrival.plate}/>
    ". {how_booked(arrival)}."
  </p>
}

const first_closings = 3

// `closings` has the oldest first.
pub view ClosedArrivals(closings: [ShownClosing]) {
  var shows_all = false

  if not closings.is_empty() {
    <section class="stack closings">
      <h2>"Closed unrated"</h2>
      for i, closing in closings.reversed() if @shows_all or i < first_closings key i {
        <article class="card">
          <p class="closed">{how_closed(closing)}</p>
          if closing.reason is some(reason) { <p class="written">{reason}</p> }
          <ArrivalLine arrival={closing.arrival} ended_at={closing.at}/>
        </article>
      }
      if not @shows_all and closings.size > first_closings {
        <button on.click={@shows_all = true}>"Show all {closings.size} closed arrivals"</button>
      }
    </section>
  }
}

fn how_closed(closing: ShownClosing) -> Text {
  by_clerk = if closing.clerk is some(clerk) { " by {clerk}" } else { "" }
  "Closed{by_clerk} on {locale.date_time(closing.at)}"
}

// Such as "Booked in by Cy for a loading supervised by Pat", with only the names that were sent.
pub fn how_booked(arrival: ShownArrival) -> Text {
  by_clerk = if arrival.clerk is some(clerk) { " by {clerk}" } else { "" }
  purpose = if arrival.supervisor is some(name) {
    "for a loading supervised by {name}"
  } else {
    Text(booked_for(arrival.handling))
  }

  "Booked in{by_clerk} {purpose}"
}

table booked_for(handling: Handling) -> Str {
  :normal     => "to load as usual"
  :warning    => "with a warning"
  :supervised => "for a supervised loading"
}
