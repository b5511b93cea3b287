// The only way for a reply to look inside a saved visit, contest, cancellation or arrival. A record
// is opened for one reader, and leaves out whatever access.stet says that they aren't shown.
import calls
import server/backend { Staff, User }
import server/private_rows
import server/private_rows { Reader }
import ../share/spelling
import ./access
import ./access { Visibility }
import ./policy { Handling }
import ./rows { Arrival, Cancellation, ClosingKey, Contest, Driver, Mark, Verdict, Visit, VisitKey }
import ./saved_record
import ./standing { Outcome }
import ./state { State }
import ./who

// The right to read one driver's record. Only `open_record` makes one.
pub check OpenRecord { reader: Reader, pub readonly driver: Driver, pub readonly shows: Visibility }

pub fn open_record(db: State, user: User, driver_id: Str) -> OpenRecord {
  claim succeeds == who.may_open(db, user, driver_id)
  claim if succeeds { result.reader.owner == driver_id }
  claim if succeeds { result.shows == access.visibility(db, user, driver_id) }

  driver = db.drivers.get(driver_id) else fail no_such_record()
  shows = access.visibility(db, user, driver_id) else fail no_such_record()
  OpenRecord { reader: private_rows.read_as(driver_id), driver, shows }
}

pub fn all_records(db: State, staff: Staff) -> List<OpenRecord> {
  db.drivers.all().keys().map(id => open_record(db, User.of_staff(staff), id))
}

// Someone else's record gets the same answer as one that doesn't exist.
fn no_such_record() -> calls.CallError { calls.not_found("That record wasn't found.") }

pub fn OpenRecord.driver_id(self) -> Str { @reader.owner }

// ## Visits

pub fn OpenRecord.visit_count(self, db: State) -> Size { db.visits.count_under(@driver_id()) }

// `clerk_id` and `due` are none if the reader isn't told who rated it.
pub data OpenVisit { at: Moment, clerk_id: Text?, mark: Mark?, due: Handling? }

pub fn OpenRecord.visit(self, db: State, number: Int) -> OpenVisit? {
  claim if result is some(visit) { (visit.clerk_id is not none) == @shows.staff_details }

  stored = try db.visits.get((@driver_id(), number))
  Visit { at, clerk_id, mark, due } = try stored.read(@reader)
  if not @shows.staff_details { return OpenVisit { at, clerk_id: none, mark, due: none } }
  OpenVisit { at, clerk_id, mark, due }
}

// `position` is the visit's place in `outcomes`.
pub fn OpenRecord.visit_at(self, db: State, position: Size) -> OpenVisit {
  @visit(db, position + 1) else panic("a driver's visits are numbered with no gaps")
}

// ## Arrivals

// A driver is given no `clerk_id` or `supervisor`.
pub data OpenArrival {
  at: Moment,
  plate: Text,
  points: Int,
  handling: Handling,
  clerk_id: Text?,
  supervisor: Text?,
}

// The arrival that the visit with this number was rated under, or is to be.
pub fn OpenRecord.arrival(self, db: State, number: Int) -> OpenArrival? {
  stored = try db.arrivals.get((@driver_id(), number))
  @opened(stored.read(@reader) else panic("an arrival is filed under its owner"))
}

pub fn OpenRecord.on_site(self, db: State) -> OpenArrival? { @arrival(db, @visit_count(db) + 1) }

// The row itself, for moving it when it's closed. It names people, so a driver is given none.
pub fn OpenRecord.saved_arrival(self, db: State, number: Int) -> Arrival? {
  claim if result is not none { @shows.staff_details }

  if not @shows.staff_details { return none }
  stored = try db.arrivals.get((@driver_id(), number))
  stored.read(@reader)
}

// A driver is given no `clerk_id` or `reason`.
pub data OpenClosing { arrival: OpenArrival, at: Moment, clerk_id: Text?, reason: Text? }

// `key` is that of one of this driver's closings.
pub fn OpenRecord.closing(self, db: State, key: ClosingKey) -> OpenClosing {
  stored = db.closings.get(key) else panic("its key has just been listed")
  closing = stored.read(@reader) else panic("a closing is filed under its owner")
  OpenClosing {
    arrival: @opened(closing.arrival),
    at: closing.at,
    clerk_id: if @shows.staff_details { closing.clerk_id } else { none },
    reason: if @shows.staff_details { Text(closing.reason) } else { none },
  }
}

// The driver's arrivals that were closed unrated, oldest first.
pub fn OpenRecord.closings(self, db: State) -> List<OpenClosing> {
  db.closings.all().under(@driver_id()).keys().map(key => @closing(db, key))
}

fn OpenRecord.opened(self, arrival: Arrival) -> OpenArrival {
  Arrival { at, clerk_id, plate, points, precaution } = arrival
  OpenArrival {
    at,
    plate,
    points,
    handling: precaution.handling(),
    clerk_id: if @shows.staff_details { clerk_id } else { none },
    supervisor: if @shows.staff_details and precaution is :supervised(name) { name } else { none },
  }
}

// ## Contests and cancellations

// How a contest stands, which anyone who can open the record may know. `verdict` is none while it's
// waiting.
pub data ContestStatus { at: Moment, verdict: Verdict? }

pub fn OpenRecord.contest_status(self, db: State, number: Int) -> ContestStatus? {
  contest = try @any_contest(db, number)
  ContestStatus { at: contest.at, verdict: contest.decision?.verdict }
}

// Returns none to a clerk, who isn't shown what was written, and to a driver if it wasn't theirs.
pub fn OpenRecord.contest(self, db: State, number: Int) -> Contest? {
  claim if result is some(contest) {
    @shows.words and (contest.stranger is none or @shows.strangers)
  }

  if not @shows.words { return none }
  contest = try @any_contest(db, number)
  if contest.stranger is none or @shows.strangers { contest } else { none }
}

// The contests of this mark that have been set aside, oldest first. Only a manager is given any.
pub fn OpenRecord.set_aside(self, db: State, number: Int) -> List<Contest> {
  claim result.is_empty() or @shows.strangers

  if not @shows.strangers { return [] }
  stored = db.set_aside.get((@driver_id(), number)) else return []
  stored.read(@reader) else panic("a contest is filed under its owner")
}

// Returns none to a clerk, who is only told that the mark was canceled.
pub fn OpenRecord.cancellation(self, db: State, number: Int) -> Cancellation? {
  claim if result is not none { @shows.words }

  if not @shows.words { return none }
  stored = try db.cancellations.get((@driver_id(), number))
  stored.read(@reader)
}

fn OpenRecord.any_contest(self, db: State, number: Int) -> Contest? {
  stored = try db.contests.get((@driver_id(), number))
  stored.read(@reader)
}

// ## Outcomes

// Whether a manager has canceled this visit's mark, with a contest or without. A visit's row never
// changes, so this is all that makes such a mark count as a clean visit.
pub fn OpenRecord.is_canceled(self, db: State, number: Int) -> Bool {
  db.cancellations.has((@driver_id(), number)) or @any_contest(db, number)?.is_canceled() == true
}

// What came of each of the driver's visits, oldest first.
pub fn OpenRecord.outcomes(self, db: State) -> List<Outcome> {
  spec id = @driver_id()
  claim if saved_record.is_in_order(db) { result == saved_record.history(db, id) }

  var found = List<Outcome>(), keys = spelling.Keys()
  for row in db.visits.all().under(@driver_id()) {
    invariant found.size + _rest.rows_left().size() == saved_record.visit_count(db, id)
    invariant if saved_record.is_in_order(db) {
      every key: VisitKey {
        _rest.rows_left().has(key)
          == (key.0 == id and key.1 > found.size and db.visits.row(key) is not none)
      }
    }

    invariant if saved_record.is_in_order(db) {
      every i, outcome in found { outcome == saved_record.outcome(db, id, i + 1) }
    }

    // The walk is in order, so the visit before this one has been passed, and this is the next.
    proof if saved_record.is_in_order(db) {
      spec number = row.key().1
      prove number > found.size
      prove number == 1 or db.visits.row((id, number - 1)) is not none
      prove number == 1 or not _rest.rows_left().has((id, number - 1))
      prove number == found.size + 1
    }

    found.push(row.read(stored => {
      visit = stored.read(@reader) else panic("a visit is filed under its owner")
      mark = visit.mark else return Outcome.clean
      @outcome_of(db, row.key().1, mark, edit keys)
    }))
  }

  found
}

// `mark` is the one on the visit that has this number.
fn OpenRecord.outcome_of(
  self,
  db: State,
  number: Int,
  mark: Mark,
  edit keys: spelling.Keys,
) -> Outcome {
  claim if saved_record.visit(db, @driver_id(), number)?.mark == mark {
    result == saved_record.outcome(db, @driver_id(), number)
  }

  offense = mark.offense(edit keys)
  if @is_canceled(db, number) { :canceled(offense) } else { :marked(offense) }
}
