// Who may see and do what. Queries and mutations get their rows from these functions, and don't
// test the user themselves.
import calls
import server/backend { Staff, User }
import server/private_rows
import server/private_rows { Reader }
import ./roles
import ./rows { Driver, Visit }
import ./standing { Outcome }
import ./state { State }

pub fn check_manager(rank: Int) {
  claim succeeds == roles.is_manager(rank)

  if not roles.is_manager(rank) { fail calls.forbidden("Only the site manager can do that.") }
}

// The right to read one driver's record. Only `open_record` makes one.
pub check OpenRecord {
  reader: Reader,
  pub readonly driver: Driver,
  pub readonly shows_clerks: Bool,
}

pub fn open_record(db: State, user: User, driver_id: Str) -> OpenRecord {
  claim succeeds == (db.drivers.has(driver_id) and user.role >= 1)
  claim if succeeds { result.reader.owner == driver_id }

  driver = db.drivers.get(driver_id) else fail no_such_record()
  if not roles.is_staff(user.role) { fail no_such_record() }
  OpenRecord {
    reader: private_rows.read_as(driver_id),
    driver,
    shows_clerks: roles.is_staff(user.role),
  }
}

pub fn all_records(db: State, staff: Staff) -> List<OpenRecord> {
  db.drivers.all().keys().map(id => open_record(db, User.of_staff(staff), id))
}

// Someone else's record gets the same answer as one that doesn't exist.
fn no_such_record() -> calls.CallError { calls.not_found("That record wasn't found.") }

pub fn OpenRecord.driver_id(self) -> Str { @reader.owner }

pub fn OpenRecord.visit_count(self, db: State) -> Size { db.visits.count_under(@driver_id()) }

pub fn OpenRecord.visit(self, db: State, number: Int) -> Visit? {
  stored = try db.visits.get((@driver_id(), number))
  stored.read(@reader)
}

// `position` is the visit's place in `outcomes`.
pub fn OpenRecord.visit_at(self, db: State, position: Size) -> Visit {
  @visit(db, position + 1) else panic("a driver's visits are numbered with no gaps")
}

// What came of each of the driver's visits, oldest first.
pub fn OpenRecord.outcomes(self, db: State) -> List<Outcome> {
  db.visits.all().under(@driver_id()).map(row => row.read(stored => {
    visit = stored.read(@reader) else panic("a visit is filed under its owner")
    if visit.mark is some(mark) { Outcome.marked(mark.fault.points) } else { Outcome.clean }
  }))
}
