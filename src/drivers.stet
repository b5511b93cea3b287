// The staff's list of the drivers who visit.
import calls { Edit }
import fields
import unicode
import server/backend { Staff, Tx, User }
import ./access
import ./policy { Handling }
import ./reading
import ./reading { OpenRecord }
import ./records
import ./records { Summary }
import ./rows
import ./rows { Driver, Name, Plate }
import ./saved_record
import ./standing
import ./state { State }

pub data Details { name: Name, haulier: Name, plate: Plate }

pub data ListedDriver {
  key id: Text,
  name: Text,
  haulier: Text,
  plate: Text,
  points: Int,
  handling: Handling,
  visit_count: Int,
  last_visit: Moment?,
}

pub ListedDriver is fields.Fields

export query list(staff: Staff, db: State) -> List<ListedDriver> {
  claim if succeeds {
    result.map(line => line.id) == db.drivers.entries().map(entry => entry.0)
  }

  claim if succeeds and saved_record.is_in_order(db) {
    every line in result {
      line.points == standing.points_left(saved_record.history(db, line.id))
        and line.handling == db.policy.handling(line.points)
    }
  }

  reading.all_records(db, staff).map(record => listed(db, record))
}

fn listed(db: State, record: OpenRecord) -> ListedDriver {
  outcomes = record.outcomes(db)
  Summary { points, handling, .. } = records.summary(db.policy, outcomes)
  ListedDriver {
    id: record.driver_id(),
    name: record.driver.name,
    haulier: record.driver.haulier,
    plate: record.driver.plate,
    points,
    handling,
    visit_count: outcomes.size,
    last_visit: record.visit(db, outcomes.size)?.at,
  }
}

// Returns the new driver's id.
export mutation add(_: Staff, edit db: State, edit tx: Tx, details: Details) -> Text {
  (id, driver) = (tx.new_id(), tidied(details))
  check_not_listed(db, id, driver)
  db.drivers.insert(id, driver)
  id
}

export mutation update(
  staff: Staff,
  edit db: State,
  edit tx: Tx,
  id: Text,
  details: Edit<Details>,
) -> Details {
  saved = reading.open_record(db, User.of_staff(staff), id).driver
  access.check_may(db, tx, :edit_details, id)
  driver = tidied(details.over(Details(saved)))
  check_not_listed(db, id, driver)
  db.drivers.put(id, driver)
  Details(driver)
}

fn check_not_listed(db: State, id: Str, driver: Driver) {
  for row in db.drivers.all_with_key(it => it.identity, driver.identity()) {
    if row.key() == id { continue }

    other = row.value()
    fail calls.invalid(
      "{other.name} of {other.haulier} is already listed. If this is someone else, add an initial.",
      field: "name",
    )
  }
}

pub fn Details.new(driver: Driver) -> Details {
  Details { name: driver.name, haulier: driver.haulier, plate: driver.plate }
}

fn tidied(details: Details) -> Driver {
  Driver {
    name: Name.of(unicode.trim(details.name)) else details.name,
    haulier: Name.of(unicode.trim(details.haulier)) else details.haulier,
    plate: rows.tidied_plate(details.plate),
  }
}
