// Booking a driver in as their truck arrives, and closing an arrival that won't be rated.
import calls
import calls { Seen }
import unicode
import server/backend { Staff, Tx, User }
import server/private_rows { Private }
import ./access
import ./account
import ./policy { Handling }
import ./reading
import ./reading { OpenArrival, OpenClosing }
import ./records
import ./records { Summary }
import ./rows
import ./rows { Arrival, Closing, ClosingKey, Name, Plate, Precaution, ShortReason }
import ./saved_record
import ./scale
import ./scale { SeenDriver }
import ./standing
import ./state { State }

// `points` and `handling` are as they were then. A driver is sent no `clerk` or `supervisor`.
pub data ShownArrival {
  at: Moment,
  plate: Text,
  points: Int,
  handling: Handling,
  clerk: Text?,
  supervisor: Text?,
}

pub fn ShownArrival.new(db: State, arrival: OpenArrival) -> ShownArrival {
  OpenArrival { at, plate, points, handling, clerk_id, supervisor } = arrival
  clerk = clerk_id.map(id => account.name_of(db, id))
  ShownArrival { at, plate, points, handling, clerk, supervisor }
}

// Whether this shows the saved arrival's time, plate, points and handling, or there's neither.
pub spec fn shows(shown: ShownArrival?, saved: Arrival?) -> Bool {
  (some(one), some(other)) = (shown, saved) else return shown is none and saved is none
  one.at == other.at
    and one.plate == other.plate
    and one.points == other.points
    and one.handling == match other.precaution {
      :not_needed => Handling.normal
      :warned => :warning
      :supervised(_) => :supervised
    }
}

pub spec fn names_nobody(shown: ShownArrival?) -> Bool {
  shown?.clerk is none and shown?.supervisor is none
}

// An arrival that was closed unrated. A driver is sent no `clerk` or `reason`.
pub data ShownClosing { arrival: ShownArrival, at: Moment, clerk: Text?, reason: Text? }

pub fn ShownClosing.new(db: State, closing: OpenClosing) -> ShownClosing {
  ShownClosing {
    arrival: ShownArrival(db, closing.arrival),
    at: closing.at,
    clerk: closing.clerk_id.map(id => account.name_of(db, id)),
    reason: closing.reason,
  }
}

// What the clerk's screen said to do with a driver.
pub data SeenHandling { key driver_id: Text, handling: Handling }

export mutation book_in(
  staff: Staff,
  edit db: State,
  edit tx: Tx,
  seen: Seen<SeenHandling>,
  plate: Plate,
  is_warned: Bool = false,
  supervisor: Name? = none,
) {
  spec id = seen.value.driver_id
  claim saved_record.keeps_every_standing(old db, db)

  // The arrival says what the record called for, which the clerk has seen and has done.
  claim if succeeds and saved_record.is_in_order(old db) {
    points = standing.points_left(saved_record.history(old db, id))
    due = (old db).policy.handling(points)
    saved_record.on_site(old db, id) is none
      and saved_record.on_site(db, id) is some(arrival)
      and arrival.points == points
      and seen.value.handling == due
      and match arrival.precaution {
        :not_needed => due is :normal
        :warned => due is :warning and is_warned
        :supervised(_) => due is :supervised and supervisor is not none
      }
  }

  driver_id = seen.value.driver_id
  record = reading.open_record(db, User.of_staff(staff), driver_id)
  access.check_may(db, tx, :book_in, driver_id)
  key = (copy driver_id, record.visit_count(db) + 1)
  if db.arrivals.has(key) {
    fail calls.invalid("{record.driver.name} is already on site.")
  }

  Summary { points, handling, .. } = records.summary(db.policy, record.outcomes(db))
  seen.check_unchanged(
    SeenHandling { driver_id, handling },
    message: "This driver's handling has changed, so they haven't been booked in. Look again.",
  )

  arrival = Arrival {
    at: tx.now,
    clerk_id: tx.user_id,
    plate: rows.tidied_plate(plate),
    points,
    precaution: precaution_for(handling, is_warned, supervisor),
  }

  db.arrivals.insert(key, Private(driver_id, arrival))
}

// Fails unless the clerk has done what the handling calls for.
fn precaution_for(handling: Handling, is_warned: Bool, supervisor: Name?) -> Precaution {
  match handling {
    :normal => :not_needed
    :warning if is_warned => :warned
    :warning => fail calls.invalid("Confirm that you've given the warning.", field: "is_warned")
    :supervised => {
      name = supervisor else fail calls.invalid("Name the supervisor.", field: "supervisor")
      :supervised(Name.of(unicode.trim(name)) else name)
    }
  }
}

export mutation close(
  staff: Staff,
  edit db: State,
  edit tx: Tx,
  seen: Seen<SeenDriver>,
  reason: ShortReason,
) {
  spec id = seen.value.driver_id
  claim saved_record.keeps_every_standing(old db, db)
  claim if succeeds {
    saved_record.on_site(db, id) is none and any key: ClosingKey {
      (old db).closings.row(key) is none
        and saved_record.closing(db, key) is some(closing)
        and key.0 == id
        and saved_record.on_site(old db, id) == closing.arrival
        and closing.reason == reason
    }
  }

  driver_id = seen.value.driver_id
  record = reading.open_record(db, User.of_staff(staff), driver_id)
  access.check_may(db, tx, :close, driver_id)
  scale.check_as_seen(db, record, seen)
  key = (copy driver_id, record.visit_count(db) + 1)
  arrival = record.saved_arrival(db, key.1)
    else fail calls.invalid("{record.driver.name} isn't on site, so there's nothing to close.")

  closing = Closing { arrival, reason, clerk_id: tx.user_id, at: tx.now }
  db.closings.insert(db.closing_key(key), Private(driver_id, closing))
  db.arrivals.remove(key)
}
