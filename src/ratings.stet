// The latest ratings at the scale, and taking back one that was a slip.
import calls
import calls { Seen }
import time
import server/backend { Now, Staff, Tx, User }
import ./access
import ./account
import ./reading
import ./reading { OpenVisit }
import ./rows { VisitKey }
import ./saved_record
import ./state { State }

// `fault` is none for a clean visit.
pub data Rating { driver_id: Text, visit: Int, at: Moment, fault: Text? }

// `time_to_take_back` is none if the reader can't.
pub data ListedRating {
  rating: Rating,
  driver: Text,
  clerk: Text,
  time_to_take_back: time.Milliseconds?,
}

fn Rating.new(key: VisitKey, visit: OpenVisit) -> Rating {
  fault = visit.mark.map(mark => Text(mark.fault.name))
  Rating { driver_id: key.0, visit: key.1, at: visit.at, fault }
}

const latest_count = 10

// The site's latest, and any before those that the reader can still take back. The newest is first.
export query latest(staff: Staff, db: State, now: Now) -> List<ListedRating> {
  fresh_count = db.visits.all_by(it => it.time).from(now - access.take_back_time).count()
  keys = db.visits.all_by(it => it.time).reversed().limit(max(latest_count, fresh_count)).keys()
  var lines = List<ListedRating>()
  for place, key in keys {
    line = listed(db, User.of_staff(staff), now, key)
    if place < latest_count or line.time_to_take_back is not none { lines.push(line) }
  }

  lines
}

fn listed(db: State, user: User, now: Moment, key: VisitKey) -> ListedRating {
  record = reading.open_record(db, user, key.0)
  visit = record.visit(db, key.1) else panic("the index has just listed it")
  may_take_back = access.take_back_refusal(db, user.id, now, key, visit) is none
  ListedRating {
    rating: Rating(key, visit),
    driver: record.driver.name,
    clerk: account.name_of_clerk(db, visit),
    time_to_take_back: if may_take_back { access.take_back_deadline(visit) - now } else { none },
  }
}

export mutation take_back(staff: Staff, edit db: State, edit tx: Tx, seen: Seen<Rating>) {
  claim if succeeds {
    before = saved_record.history(old db, seen.value.driver_id)
    before.size > 0
      and saved_record.only_changes(old db, db, seen.value.driver_id, before[..before.size - 1])
  }

  // The driver is back on site under that visit's arrival, if it had one.
  claim if succeeds {
    saved_record.on_site(db, seen.value.driver_id)
      == saved_record.arrival(old db, seen.value.driver_id, seen.value.visit)
  }

  key = (copy seen.value.driver_id, seen.value.visit)
  visit = reading.open_record(db, User.of_staff(staff), key.0).visit(db, key.1)
    else fail calls.not_found("That rating has already been taken back.")
  seen.check_unchanged(Rating(key, visit))
  if access.take_back_refusal(db, tx.user_id, tx.now, key, visit) is some(reason) {
    fail calls.forbidden(reason)
  }

  db.visits.remove(key)
}
