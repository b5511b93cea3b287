// Who's on site now.
import server/backend { Now, Staff }
import ./arrivals
import ./arrivals { ShownArrival }
import ./policy { Handling }
import ./reading
import ./reading { OpenRecord }
import ./records
import ./saved_record
import ./standing
import ./state { State }

pub data OnSite {
  key driver_id: Text,
  driver: Text,
  arrival: ShownArrival,
  handling_now: Handling,
  minutes: Int,
  is_overdue: Bool,
}

// This is only asked of an arrival that hasn't ended.
pub fn is_overdue(booked_at: Moment, now: Moment) -> Bool { now > booked_at + 2h }

// The earliest comes first.
export query list(staff: Staff, db: State, now: Now) -> List<OnSite> {
  claim if succeeds {
    every line in result { is_true_of(line, db) }
  }

  claim if succeeds {
    every id: Text {
      if db.drivers.has(id) and saved_record.on_site(db, id) is not none {
        any line in result { line.driver_id == id }
      }
    }
  }

  claim if succeeds {
    every i in 1..result.size { result[i - 1].arrival.at <= result[i].arrival.at }
  }

  everyone = reading.all_records(db, staff)
  prove every id: Text {
    if db.drivers.has(id) {
      any record in everyone { record.driver_id() == id }
    }
  }

  var lines = everyone.filter_map(record => listed(db, record, now))

  lines.sort_by(line => line.arrival.at)
  lines
}

spec fn is_true_of(line: OnSite, db: State) -> Bool {
  history = saved_record.history(db, line.driver_id)
  arrivals.shows(line.arrival, saved_record.on_site(db, line.driver_id))
    and if saved_record.is_in_order(db) {
      history.size <= Size.max_items()
        and line.handling_now == db.policy.handling(standing.points_left(history))
    }
}

fn listed(db: State, record: OpenRecord, now: Moment) -> OnSite? {
  claim (result is none) == (saved_record.on_site(db, record.driver_id()) is none)
  claim if result is some(line) {
    line.driver_id == record.driver_id() and is_true_of(line, db)
  }

  arrival = try record.on_site(db)
  OnSite {
    driver_id: record.driver_id(),
    driver: record.driver.name,
    arrival: ShownArrival(db, arrival),
    handling_now: records.summary(db.policy, record.outcomes(db)).handling,
    minutes: max(0, (now - arrival.at).ms() / 60_000),  // The clock may have been set back.
    is_overdue: is_overdue(arrival.at, now),
  }
}
