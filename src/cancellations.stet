// A manager cancels a mark that has no contest, such as one that was given to the wrong driver.
import calls
import calls { Seen }
import server/backend { Staff, Tx, User }
import server/private_rows { Private }
import ./access
import ./notices
import ./reading
import ./reading { OpenVisit }
import ./records
import ./records { Summary }
import ./rows { Cancellation, ShortReason }
import ./saved_record
import ./state { State }

// The standing that canceling this visit's mark would give, or none if it has no mark.
export query preview(staff: Staff, db: State, driver_id: Text, visit: Int) -> Summary? {
  claim if succeeds and saved_record.is_in_order(db) {
    history = saved_record.history(db, driver_id)
    match result {
      none => saved_record.visit(db, driver_id, visit)?.mark is none
      some(summary) => 1 <= visit <= history.size
        and records.sums_up(summary, db.policy, saved_record.with_canceled(history, visit))
    }
  }

  access.check_manager(staff.role)
  record = reading.open_record(db, User.of_staff(staff), driver_id)
  if record.visit(db, visit)?.mark is none { return none }
  records.summary_if_canceled(db.policy, record.outcomes(db), visit)
}

// A mark, as the manager saw it. `set_aside` is how many of its contests had been, so that one
// which has come and gone since isn't missed.
pub data ChosenMark { driver_id: Text, visit: Int, at: Moment, fault: Text, set_aside: Int }

export mutation cancel(
  staff: Staff,
  edit db: State,
  edit tx: Tx,
  seen: Seen<ChosenMark>,
  reason: ShortReason,
) {
  spec id = seen.value.driver_id
  spec number = seen.value.visit

  // It changes that one mark, which wasn't canceled before.
  claim if succeeds and saved_record.is_in_order(old db) {
    after = saved_record.with_canceled(saved_record.history(old db, id), number)
    saved_record.outcome(old db, id, number) is :marked(_)
      and saved_record.outcome(db, id, number) is :canceled(_)
      and saved_record.only_changes(old db, db, id, after)
  }

  claim db.policy == old db.policy

  ChosenMark { driver_id, visit, .. } = seen.value
  access.check_may(db, tx, :cancel, driver_id)
  record = reading.open_record(db, User.of_staff(staff), driver_id)
  some(OpenVisit { at, mark: some(mark), .. }) = record.visit(db, visit)
    else fail calls.not_found("That mark isn't on the record. The clerk may have taken it back.")
  seen.check_unchanged(
    ChosenMark {
      driver_id,
      visit,
      at,
      fault: mark.fault.name,
      set_aside: record.set_aside(db, visit).size,
    },
    message: "This mark has changed since you saw it, so nothing was canceled. Look at the record again.",
  )

  key = (copy driver_id, visit)
  if db.cancellations.has(key) {
    fail calls.invalid("This mark has already been canceled, and that's final.")
  }

  if db.contests.has(key) {
    verdict = record.contest_status(db, visit)?.verdict
      else fail calls.invalid("This mark has been contested, so decide it under Contests.")
    fail calls.invalid("This mark has already been {verdict.name}, and that's final.")
  }

  cancellation = Cancellation { reason, manager_id: tx.user_id, at: tx.now }
  db.cancellations.insert(key, Private(driver_id, cancellation))
  notices.tell_driver(db, edit tx, driver_id, :canceled)
}
