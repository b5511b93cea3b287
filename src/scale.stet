// Rating visits at the scale.
import calls
import calls { Seen }
import unicode
import server/backend { Staff, Tx, User }
import server/private_rows { Private }
import ./access
import ./notices
import ./policy { Fault }
import ./rows { Mark, Note, Visit }
import ./state { State }

// A driver as the clerk saw them. The count keeps two clerks from both rating the same visit.
pub data Arrival { key driver_id: Text, visit_count: Int }

export mutation rate_clean(staff: Staff, edit db: State, edit tx: Tx, seen: Seen<Arrival>) {
  add_visit(staff, edit db, tx, seen, none)
}

// allow(mass-assignment): the fault has to equal one on the site's list.
export mutation mark_fault(
  staff: Staff,
  edit db: State,
  edit tx: Tx,
  seen: Seen<Arrival>,
  fault: Fault,
  note: Note,
) {
  if not db.policy.faults.has(fault) {
    fail calls.invalid("The manager has just changed that fault. Choose it again from the list.")
  }

  add_visit(staff, edit db, tx, seen, Mark { fault, note: Note.of(unicode.trim(note)) else note })
  notices.tell_driver(db, edit tx, seen.value.driver_id, :marked)
}

fn add_visit(staff: Staff, edit db: State, tx: Tx, seen: Seen<Arrival>, mark: Mark?) {
  driver_id = seen.value.driver_id
  visit_count = access.open_record(db, User.of_staff(staff), driver_id).visit_count(db)
  access.check_may_rate(db, tx, driver_id)
  seen.check_unchanged(
    Arrival { driver_id, visit_count },
    message: "Someone else has just rated this driver. Check that this is a different visit.",
  )

  visit = Visit { at: tx.now, clerk_id: tx.user_id, mark }
  db.visits.insert((driver_id, visit_count + 1), Private(driver_id, visit))
}
