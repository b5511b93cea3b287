// What a driver's saved rows mean, for the claims to be stated against. None of this runs, and it
// shares no code with the functions that it judges, but for which names are the same.
import server/private_rows
import ./policy { Fault }
import ./rows { Arrival, Closing, ClosingKey, Contest, Visit, VisitKey }
import ../share/spelling
import ./standing { Offense, Outcome }
import ./state { State }

pub spec fn visit(db: State, driver_id: Str, number: Int) -> Visit? {
  if not (1 <= number <= Int.max_value()) { return none }
  (try db.visits.row((driver_id, number))).read(private_rows.read_as(driver_id))
}

pub spec fn contest(db: State, driver_id: Str, number: Int) -> Contest? {
  if not (1 <= number <= Int.max_value()) { return none }
  contest_at(db, (driver_id, number))
}

pub spec fn contest_at(db: State, key: VisitKey) -> Contest? {
  (try db.contests.row(key)).read(private_rows.read_as(key.0))
}

pub spec fn set_aside(db: State, key: VisitKey) -> [Contest] {
  stored = db.set_aside.row(key) else return []
  stored.read(private_rows.read_as(key.0)) else []
}

// Whether there's a contest here that the record's sign-in has raised since it was last linked.
pub spec fn is_from_sign_in(db: State, key: VisitKey) -> Bool {
  contest_at(db, key) is some(found) and is_since_last_removal(db, key.0, found)
}

pub spec fn is_since_last_removal(db: State, driver_id: Str, raised: Contest) -> Bool {
  removals = db.removals.row(driver_id) else 0
  if raised.sign_in is some(number) { return number == removals }
  removals == 0 and every key: (Text, Text) {
    if key.1 == driver_id and db.former_sign_ins.row(key) is some(removed_at) {
      removed_at < raised.at
    }
  }
}

spec fn has_cancellation(db: State, driver_id: Str, number: Int) -> Bool {
  1 <= number <= Int.max_value() and db.cancellations.row((driver_id, number)) is not none
}

pub spec fn visit_count(db: State, driver_id: Str) -> Int { db.visits.count_in(:under(driver_id)) }

pub spec fn outcome(db: State, driver_id: Str, number: Int) -> Outcome {
  mark = visit(db, driver_id, number)?.mark else return :clean
  verdict = contest(db, driver_id, number)?.decision?.verdict
  is_canceled = verdict is some(:canceled) or has_cancellation(db, driver_id, number)
  given = offense(mark.fault, mark.may_be_repeat)
  if is_canceled { :canceled(given) } else { :marked(given) }
}

pub spec fn offense(fault: Fault, may_be_repeat: Bool) -> Offense {
  Offense { fault: spelling.key(fault.name), points: fault.points, may_be_repeat }
}

// The same history, but for the mark on the visit that has this number, if there's one.
pub spec fn with_canceled(outcomes: [Outcome], number: Int) -> [Outcome] {
  some(:marked(given)) = outcomes.get(number - 1) else return outcomes
  outcomes.with_item_at(number - 1, :canceled(given))
}

// What came of each of the driver's visits, from the first to the last.
pub spec fn history(db: State, driver_id: Str) -> [Outcome] {
  range_list(0, visit_count(db, driver_id)).map(position => outcome(db, driver_id, position + 1))
}

// `State.invariants` keeps this true.
pub spec fn is_in_order(db: State) -> Bool { has_no_gaps(db) and has_no_strays(db) }

// A contest or a cancellation that outlived its visit would fall on the next that had that number.
spec fn has_no_strays(db: State) -> Bool {
  every key: VisitKey {
    (db.contests.row(key) is none and db.cancellations.row(key) is none)
      or db.visits.row(key) is not none
  }
}

// Each driver's visits are numbered 1, 2, 3 and so on.
spec fn has_no_gaps(db: State) -> Bool {
  every key: VisitKey {
    if db.visits.row(key) is not none {
      key.1 == 1 or (key.1 > 1 and db.visits.row((key.0, key.1 - 1)) is not none)
    }
  }
}

pub proof fn a_new_site_is_in_order() {
  claim is_in_order(State {}) and has_no_early_arrivals(State {})
}

// Whether this driver's history is now `expected`, and nobody else's has changed.
pub spec fn only_changes(before: State, after: State, driver_id: Str, expected: [Outcome]) -> Bool {
  history(after, driver_id) == expected and every other: Text {
    other == driver_id or history(after, other) == history(before, other)
  }
}

// Whether every driver's history, and the limits that it's judged by, are as they were.
pub spec fn keeps_every_standing(before: State, after: State) -> Bool {
  after.policy == before.policy and every id: Text { history(after, id) == history(before, id) }
}

// ## Arrivals

// The arrival that the visit with this number was rated under, or is to be.
pub spec fn arrival(db: State, driver_id: Str, number: Int) -> Arrival? {
  if not (1 <= number <= Int.max_value()) { return none }
  (try db.arrivals.row((driver_id, number))).read(private_rows.read_as(driver_id))
}

pub spec fn on_site(db: State, driver_id: Str) -> Arrival? {
  arrival(db, driver_id, visit_count(db, driver_id) + 1)
}

pub spec fn closing(db: State, key: ClosingKey) -> Closing? {
  (try db.closings.row(key)).read(private_rows.read_as(key.0))
}

// No arrival is further on than its driver's next visit. `State.invariants` keeps this true.
pub spec fn has_no_early_arrivals(db: State) -> Bool {
  every key: VisitKey {
    if db.arrivals.row(key) is not none {
      key.1 == 1 or (key.1 > 1 and db.visits.row((key.0, key.1 - 1)) is not none)
    }
  }
}

// An arrival that isn't closed is either rated, or is the one that `on_site` gives. So a driver is
// on site at most once, and no arrival is left where nobody would see it.
pub proof fn only_one_is_unrated(db: State, key: VisitKey) {
  require is_in_order(db) and has_no_early_arrivals(db)
  require db.arrivals.row(key) is not none
  require db.visits.keys_in(:under(key.0)) returns _  // Their visits fit in a list.
  claim (db.visits.row(key) is none) == (key.1 == visit_count(db, key.0) + 1)

  keys = db.visits.keys_in(:under(key.0))
  numbered_from_one(db, key.0, keys.size)
  prove 1 <= key.1 <= keys.size + 1
  prove if key.1 <= keys.size { keys[key.1 - 1] == key }
}

// With no gaps, a driver's first `count` visits have the numbers 1 to `count`.
proof fn numbered_from_one(db: State, id: Text, count: Int) {
  spec keys = db.visits.keys_in(:under(id))

  require has_no_gaps(db) and 0 <= count <= keys.size

  claim every i in 0..count { keys[i].1 == i + 1 }

  if count > 0 {
    numbered_from_one(db, id, count - 1)
    number = keys[count - 1].1
    prove number == 1 or keys.has((id, number - 1))
    prove number == count
  }
}
