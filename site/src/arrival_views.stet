// Booking a driver in, and what's then shown of their arrival.
import calls
import locale
import ../../src/arrivals { SeenHandling, ShownArrival }
import ../../src/policy { Handling }
import ../../src/records { Record }
import ./layout { Field }
import ./standing_views { Plate }

pub view BookingForm(record: Record, on.book) {
  live seen = SeenHandling { driver_id: record.driver_id, handling: record.summary.handling }
  live decision = calls.deciding_on(@seen)

  // A tick or a name that was left from an earlier truck mustn't come back for this one.
  <form
    class="card booking"
    aria-label="Booking in"
    data-never-store=""
    on.submit={
      await Server.arrivals.book_in(@decision.seen, form)
      await on.book()
    }
  >
    <Field label="Today's plate" name="plate" value={record.details.plate} required autocomplete="off"/>
    // The server asks for these. With `required`, a clerk wouldn't be told that the handling had changed.
    match @seen.handling {
      :normal => {}
      :warning => <div>
        <label><input type="checkbox" name="is_warned"/>"I've given the warning"</label>
      </div>
      :supervised => <Field label="Supervisor" name="supervisor"/>
    }
    <button class="primary">"Book in"</button>
  </form>
}

pub view OnSiteCard(arrival: ShownArrival) {
  <section class="card on-site-now" aria-label="On site">
    <h2>"On site since {locale.date_time(arrival.at)}"</h2>
    <p><Plate plate={arrival.plate}/>" {how_booked(arrival)}"</p>
  </section>
}

// Such as "Booked in by Cy for a loading supervised by Pat", with only the names that were sent.
pub fn how_booked(arrival: ShownArrival) -> Text {
  by_clerk = if arrival.clerk is some(clerk) { " by {clerk}" } else { "" }
  purpose = if arrival.supervisor is some(name) {
    "for a loading supervised by {name}"
  } else {
    Text(booked_for(arrival.handling))
  }

  "Booked in{by_clerk} {purpose}"
}

table booked_for(handling: Handling) -> Str {
  :normal     => "to load as usual"
  :warning    => "with a warning"
  :supervised => "for a supervised loading"
}
