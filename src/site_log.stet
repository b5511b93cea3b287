// The manager's log of every arrival and how it ended, and of every rating without one.
import fields
import extra/data_table { Query, ServerPage }
import server/backend { Now, Staff, User }
import ./access
import ./account
import ./arrivals { ShownArrival, ShownClosing }
import ./on_site
import ./policy { Handling }
import ./reading
import ./reading { OpenRecord }
import ./rows { VisitKey }
import ./state { State }
import ./who

pub type Scope = everything | exceptions

// `at` is when the driver was booked in, or else rated.
pub data Entry {
  key id: Text,
  at: Moment,
  driver_id: Text,
  driver: Text,
  start: Start,
  ending: Ending,
}

pub Entry is fields.Fields

// `unbooked` has the handling that was due.
pub type Start = booked(ShownArrival) | unbooked(Handling)
pub type Ending = on_site | overdue | rated(Rated) | closed(Closed)

// `fault` is none for a clean visit.
pub data Rated { at: Moment, clerk: Text, fault: Text?, is_canceled: Bool }
pub data Closed { at: Moment, clerk: Text, reason: Text }

// Where an entry is saved. `closing` is its number, if it was closed unrated.
data Place { at: Moment, visit: VisitKey, closing: Int? = none }

// The newest comes first.
export query page(
  staff: Staff,
  db: State,
  now: Now,
  scope: Scope,
  query: Query,
) -> ServerPage<Entry> {
  claim if succeeds { who.is_manager(staff.role) }

  access.check_manager(staff.role)

  // There are three kinds of entry, and this page needs no more than this many of each.
  reach = query.offset() + query.limit()
  var places = db.closings.all_by(it => it.booked).reversed().limit(reach).map(row => {
    (driver_id, visit, closing) = row.key()
    Place { at: row.walk_key(), visit: (driver_id, visit), closing }
  })

  var total: Int = db.closings.size()
  match scope {
    :everything => {
      booked = db.arrivals.all_by(it => it.booked).reversed().limit(reach)
      unbooked = db.visits.all_by(it => it.unbooked).reversed().limit(reach)
      places.append(booked.map(row => Place { at: row.walk_key(), visit: row.key() }))
      places.append(unbooked.map(row => Place { at: row.walk_key(), visit: row.key() }))
      total += db.arrivals.size() + db.visits.all_by(it => it.unbooked).count()
    }
    :exceptions => {
      overdue = reading.all_records(db, staff).filter_map(record => overdue_place(db, record, now))
      missed = db.visits.all_by(it => it.missed).reversed().limit(reach)
      total += overdue.size + db.visits.all_by(it => it.missed).count()
      places.append(overdue)
      places.append(missed.map(row => Place { at: row.walk_key(), visit: row.key() }))
    }
  }

  // Ties go as they do in the indexes, so that no entry is on two pages.
  places.sort_by(
    place => (place.at, place.visit.0[..], place.visit.1, place.closing else Int.max_value())
  )
  places.reverse()
  found = query.page_of(places)
  rows = found.rows.map(place => entry(db, User.of_staff(staff), now, place))
  ServerPage { rows, total, query: found.query }
}

fn overdue_place(db: State, record: OpenRecord, now: Moment) -> Place? {
  arrival = try record.on_site(db)
  if not on_site.is_overdue(arrival.at, now) { return none }
  Place { at: arrival.at, visit: (record.driver_id(), record.visit_count(db) + 1) }
}

fn entry(db: State, user: User, now: Moment, place: Place) -> Entry {
  (driver_id, number) = place.visit
  record = reading.open_record(db, user, driver_id)
  (start, ending) = if place.closing is some(closing) {
    closed(ShownClosing(db, record.closing(db, (driver_id, number, closing))))
  } else {
    (start_of(db, record, number), ending_of(db, record, number, on_site.is_overdue(place.at, now)))
  }

  id = "{driver_id} {number} {place.closing else 0}"
  Entry { id, at: place.at, driver_id, driver: record.driver.name, start, ending }
}

fn closed(closing: ShownClosing) -> (Start, Ending) {
  ShownClosing { arrival, at, clerk: some(clerk), reason: some(reason) } =
    closing else panic("staff are told who closed an arrival, and why")
  (:booked(arrival), :closed(Closed { at, clerk, reason }))
}

fn start_of(db: State, record: OpenRecord, number: Int) -> Start {
  if record.arrival(db, number) is some(arrival) { return :booked(ShownArrival(db, arrival)) }
  :unbooked(record.visit(db, number)?.due else panic("an index has just listed it"))
}

fn ending_of(db: State, record: OpenRecord, number: Int, is_long_ago: Bool) -> Ending {
  visit = record.visit(db, number) else return if is_long_ago { :overdue } else { :on_site }
  :rated(Rated {
    at: visit.at,
    clerk: account.name_of_clerk(db, visit),
    fault: visit.mark.map(mark => Text(mark.fault.name)),
    is_canceled: record.is_canceled(db, number),
  })
}
