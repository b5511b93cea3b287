// Rating visits at the scale.
import calls
import calls { Seen }
import unicode
import server/backend { Staff, Tx, User }
import server/private_rows { Private }
import ./access
import ./notices
import ./policy { Fault }
import ./reading
import ./reading { OpenRecord }
import ./records
import ./rows { Mark, Note, Visit }
import ./saved_record
import ./standing
import ./standing { Outcome }
import ./state { State }

// A driver as the clerk saw them, which keeps two clerks from both rating the same visit. The count
// alone would miss a visit that was taken back and rated again, and `is_on_site` alone would miss
// an arrival that was closed and followed by another.
pub data SeenDriver {
  key driver_id: Text,
  visit_count: Int,
  last_visit: Moment?,
  is_on_site: Bool,
  closing_count: Int,
}

pub fn check_as_seen(db: State, record: OpenRecord, seen: Seen<SeenDriver>) {
  (driver_id, visit_count) = (record.driver_id(), record.visit_count(db))
  now = SeenDriver {
    driver_id,
    visit_count,
    last_visit: record.visit(db, visit_count)?.at,
    is_on_site: record.on_site(db) is not none,
    closing_count: db.closings.count_under(driver_id),
  }

  message = if now.visit_count == seen.value.visit_count
      and now.last_visit == seen.value.last_visit {
    "This driver has arrived or left since your screen showed them. Look again."
  } else {
    "Someone else has just rated this driver. Check that this is a different visit."
  }

  seen.check_unchanged(now, message: message)
}

export mutation rate_clean(staff: Staff, edit db: State, edit tx: Tx, seen: Seen<SeenDriver>) {
  claim if succeeds { adds_just(old db, db, seen.value.driver_id, :clean) }
  claim if succeeds { ends_any_arrival(old db, db, seen.value.driver_id) }

  add_visit(staff, edit db, tx, seen, none)
}

// allow(mass-assignment): the fault has to equal one on the site's list.
export mutation mark_fault(
  staff: Staff,
  edit db: State,
  edit tx: Tx,
  seen: Seen<SeenDriver>,
  fault: Fault,
  note: Note,
) {
  claim if succeeds {
    adds_just(old db, db, seen.value.driver_id, :marked(saved_record.offense(fault, true)))
  }

  claim if succeeds { ends_any_arrival(old db, db, seen.value.driver_id) }

  if not db.policy.faults.has(fault) {
    fail calls.invalid("The manager has just changed that fault. Choose it again from the list.")
  }

  add_visit(staff, edit db, tx, seen, Mark(fault, note: Note.of(unicode.trim(note)) else note))
  notices.tell_driver(db, edit tx, seen.value.driver_id, :marked)
}

spec fn adds_just(before: State, after: State, driver_id: Str, outcome: Outcome) -> Bool {
  if saved_record.is_in_order(before) {
    longer = saved_record.history(before, driver_id) + [outcome]
    saved_record.only_changes(before, after, driver_id, longer)
  }
}

// The driver is now off site. The new visit has the arrival that they were on site under, or else
// says what was due just before it.
spec fn ends_any_arrival(before: State, after: State, driver_id: Str) -> Bool {
  number = saved_record.visit_count(before, driver_id) + 1
  history = saved_record.history(before, driver_id)
  if saved_record.is_in_order(before) and saved_record.has_no_early_arrivals(before) {
    due = saved_record.visit(after, driver_id, number)?.due
    arrival = saved_record.on_site(before, driver_id)
    saved_record.on_site(after, driver_id) is none
      and saved_record.arrival(after, driver_id, number) == arrival
      and if arrival is none {
        history.size <= Size.max_items()
          and due == before.policy.handling(standing.points_left(history))
      }
  }
}

fn add_visit(staff: Staff, edit db: State, tx: Tx, seen: Seen<SeenDriver>, mark: Mark?) {
  spec outcome = if mark is some(given) {
    Outcome.marked(saved_record.offense(given.fault, given.may_be_repeat))
  } else {
    :clean
  }

  claim if succeeds { adds_just(old db, db, seen.value.driver_id, outcome) }
  claim if succeeds { ends_any_arrival(old db, db, seen.value.driver_id) }

  driver_id = seen.value.driver_id
  record = reading.open_record(db, User.of_staff(staff), driver_id)
  visit_count = record.visit_count(db)
  access.check_may(db, tx, :rate, driver_id)
  check_as_seen(db, record, seen)

  due = if record.on_site(db) is not none {
    none
  } else {
    some(records.summary(db.policy, record.outcomes(db)).handling)
  }

  visit = Visit { at: tx.now, clerk_id: tx.user_id, mark, due }
  db.visits.insert((driver_id, visit_count + 1), Private(driver_id, visit))

  // The history is one longer, ends in this visit, and is otherwise as it was.
  prove saved_record.visit_count(db, driver_id) == visit_count + 1
  prove if saved_record.is_in_order(old db) {
    saved_record.outcome(db, driver_id, visit_count + 1) == outcome
  }

  prove every number in 1..=visit_count {
    saved_record.outcome(db, driver_id, number) == saved_record.outcome(old db, driver_id, number)
  }
}
