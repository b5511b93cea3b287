// Who's on site now.
import server/backend { Now, Staff }
import ./access
import ./access { OpenRecord }
import ./arrivals { ShownArrival }
import ./policy { Handling }
import ./records
import ./state { State }

pub data OnSite {
  key driver_id: Text,
  driver: Text,
  arrival: ShownArrival,
  handling_now: Handling,
  minutes: Int,
  is_overdue: Bool,
}

// This is only asked of an arrival that hasn't ended.
pub fn is_overdue(booked_at: Moment, now: Moment) -> Bool { now > booked_at + 2h }

// The earliest comes first.
export query list(staff: Staff, db: State, now: Now) -> List<OnSite> {
  var lines = access.all_records(db, staff).filter_map(record => listed(db, record, now))

  lines.sort_by(line => line.arrival.at)
  lines
}

fn listed(db: State, record: OpenRecord, now: Moment) -> OnSite? {
  arrival = try record.on_site(db)
  OnSite {
    driver_id: record.driver_id(),
    driver: record.driver.name,
    arrival: ShownArrival(db, arrival),
    handling_now: records.summary(db.policy, record.outcomes(db)).handling,
    minutes: max(0, (now - arrival.at).ms() / 60_000),  // The clock may have been set back.
    is_overdue: is_overdue(arrival.at, now),
  }
}
