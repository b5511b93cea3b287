// The staff's list of the drivers who visit.
import calls
import fields
import unicode
import server/backend { Staff, Tx }
import ./access
import ./rows { Driver, Name, Plate }
import ./state { State }

pub data Details { name: Name, haulier: Name, plate: Plate }

pub data ListedDriver { key id: Text, name: Text, haulier: Text, plate: Text }
pub ListedDriver is fields.Fields

export query list(staff: Staff, db: State) -> List<ListedDriver> {
  access.drivers(db, staff).map(((id, driver)) => ListedDriver {
    id,
    name: driver.name,
    haulier: driver.haulier,
    plate: driver.plate,
  })
}

// Returns the new driver's id.
export mutation add(_: Staff, edit db: State, edit tx: Tx, details: Details) -> Text {
  id = tx.new_id()
  save(edit db, id, details)
  id
}

fn save(edit db: State, id: Str, details: Details) {
  driver = tidied(details)
  if db.drivers.find(it => it.identity, driver.identity()) is some((other_id, other))
      and other_id != id {
    fail calls.invalid(
      "{other.name} of {other.haulier} is already listed. If this is someone else, add an initial.",
      field: "name",
    )
  }

  db.drivers.put(id, driver)
}

pub fn Details.new(driver: Driver) -> Details {
  Details { name: driver.name, haulier: driver.haulier, plate: driver.plate }
}

fn tidied(details: Details) -> Driver {
  Driver {
    name: Name.of(unicode.trim(details.name)) else details.name,
    haulier: Name.of(unicode.trim(details.haulier)) else details.haulier,
    plate: Plate.of(unicode.trim(details.plate).upper_ascii()) else details.plate,
  }
}
