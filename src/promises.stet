// Promises that take more than one call to state. Each function here makes the real calls, on any
// saved rows, and is proved to return true. Nothing runs them.
import calls { Seen }
import server/backend { Staff, Tx, User }
import server/private_rows { Private }
import ./cancellations
import ./cancellations { ChosenMark }
import ./contest_queue
import ./contests
import ./contests { SeenContest }
import ./records
import ./records { Summary }
import ./rows { Note, ShortReason, Verdict, Visit }
import ./saved_record
import ./scale
import ./scale { SeenDriver }
import ./standing
import ./state { State }

// Canceling a mark gives exactly the standing that would have followed if that visit had been
// clean.
pub fn canceling_is_as_if_clean(
  manager: Staff,
  edit db: State,
  edit tx: Tx,
  seen: Seen<SeenContest>,
  reply: Note,
) -> Bool {
  claim if succeeds and saved_record.is_in_order(old db) { result }

  SeenContest { driver_id, visit, .. } = seen.value
  imagined = with_clean_visit(copy db, driver_id, visit)
  contests.decide(manager, edit db, edit tx, seen, :canceled, reply)
  (real, as_if) = (summary(manager, db, driver_id), summary(manager, imagined, driver_id))
  proof if saved_record.is_in_order(old db) {
    prove (old db).visits.row((driver_id, visit)) is not none
    spec won = saved_record.history(db, driver_id)
    spec was_clean = saved_record.history(imagined, driver_id)
    standing.canceled_is_as_clean(won, was_clean)
    records.one_summary_is_true(real, as_if, db.policy, won, was_clean)
  }

  real == as_if
}

// So does canceling it without a contest, and that's the standing that the manager was shown.
pub fn canceling_outright_is_as_if_clean(
  manager: Staff,
  edit db: State,
  edit tx: Tx,
  seen: Seen<ChosenMark>,
  reason: ShortReason,
) -> Bool {
  claim if succeeds and saved_record.is_in_order(old db) { result }

  ChosenMark { driver_id, visit, .. } = seen.value
  imagined = with_clean_visit(copy db, driver_id, visit)
  preview = cancellations.preview(manager, db, driver_id, visit)
  cancellations.cancel(manager, edit db, edit tx, seen, reason)
  shown = preview else return false
  (real, as_if) = (summary(manager, db, driver_id), summary(manager, imagined, driver_id))
  proof if saved_record.is_in_order(old db) {
    prove (old db).visits.row((driver_id, visit)) is not none
    prove saved_record.is_in_order(db)
    spec canceled = saved_record.history(db, driver_id)
    spec was_clean = saved_record.history(imagined, driver_id)
    standing.canceled_is_as_clean(canceled, was_clean)
    records.one_summary_is_true(real, as_if, db.policy, canceled, was_clean)
    records.one_summary_is_true(real, shown, db.policy, canceled, canceled)
  }

  real == as_if and real == shown
}

// Winning a contest never leaves a driver worse off, and losing one changes nothing.
pub fn contesting_never_hurts(
  manager: Staff,
  edit db: State,
  edit tx: Tx,
  seen: Seen<SeenContest>,
  verdict: Verdict,
  reply: Note,
) -> Bool {
  claim if succeeds and saved_record.is_in_order(old db) { result }

  driver_id = seen.value.driver_id
  before = summary(manager, db, driver_id)
  contests.decide(manager, edit db, edit tx, seen, verdict, reply)
  after = summary(manager, db, driver_id)
  proof if saved_record.is_in_order(old db) {
    prove saved_record.is_in_order(db)
    standing.canceling_never_hurts(
      saved_record.history(old db, driver_id),
      saved_record.history(db, driver_id),
    )
  }

  if verdict is :upheld { return after == before }
  after.points <= before.points and Int(after.handling) <= Int(before.handling)
}

// What the manager is shown under "If upheld" or "If canceled" is what that verdict then gives.
pub fn the_preview_comes_true(
  manager: Staff,
  edit db: State,
  edit tx: Tx,
  place_in_queue: Size,
  verdict: Verdict,
  reply: Note,
) -> Bool {
  claim if succeeds and saved_record.is_in_order(old db) { result }

  queue = contest_queue.get(manager, db)
  case = queue.waiting.get(place_in_queue) else return true
  contests.decide(manager, edit db, edit tx, Seen.of(case.contest), verdict, reply)
  shown = if verdict is :upheld { case.if_upheld } else { case.if_canceled }
  real = summary(manager, db, case.driver_id)

  // Both are true of the history that the verdict leaves, and only one summary is.
  proof if saved_record.is_in_order(old db) {
    spec after = saved_record.history(db, case.driver_id)
    prove saved_record.is_in_order(db)
    prove records.sums_up(shown, db.policy, after)
    records.one_summary_is_true(real, shown, db.policy, after, after)
  }

  real == shown
}

// Marking a fault adds just the points that the clerk was shown for it.
pub fn the_shown_cost_is_charged(
  clerk: Staff,
  edit db: State,
  edit tx: Tx,
  seen: Seen<SeenDriver>,
  place_in_list: Size,
  note: Note,
) -> Bool {
  // `State.invariants` refuses any change that doesn't leave the rows in order.
  claim if succeeds and saved_record.is_in_order(old db) and saved_record.is_in_order(db) { result }

  driver_id = seen.value.driver_id
  before = records.get(User.of_staff(clerk), db, driver_id)
  priced = before.faults.get(place_in_list) else return true
  scale.mark_fault(clerk, edit db, edit tx, seen, priced.fault, note)
  summary(clerk, db, driver_id).points == before.summary.points + priced.cost.points
}

fn summary(manager: Staff, db: State, driver_id: Text) -> Summary {
  claim if succeeds and saved_record.is_in_order(db) {
    history = saved_record.history(db, driver_id)
    history.size <= Size.max_items() and records.sums_up(result, db.policy, history)
  }

  records.get(User.of_staff(manager), db, driver_id).summary
}

fn with_clean_visit(take db: State, driver_id: Text, number: Int) -> State {
  spec before = saved_record.history(old db, driver_id)
  spec after = saved_record.history(result, driver_id)
  claim result.policy == old db.policy
  claim if saved_record.is_in_order(old db)
      and (old db).visits.row((driver_id, number)) is not none {
    saved_record.is_in_order(result) and after.size == before.size and every i, outcome in after {
      outcome == if i + 1 == number { :clean } else { before[i] }
    }
  }

  clean = Visit { at: Moment.epoch(), clerk_id: "", mark: none, due: none }
  db.visits.put((driver_id, number), Private(driver_id, clean))
  db
}
