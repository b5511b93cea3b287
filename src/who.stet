// Who someone is, for the claims to be stated against. None of this runs, and it shares no code
// with access.stet or roles.stet, so that a slip in those can't make a claim agree with it.
import server/backend { User }
import ./state { State }

// A role is saved as a rank, whose meaning can never change. A clerk's is 1, and a manager's is 5.
pub spec fn is_staff(rank: Int) -> Bool { rank >= 1 }
pub spec fn is_manager(rank: Int) -> Bool { rank >= 5 }

pub spec fn is_the_driver(db: State, user_id: Str, driver_id: Str) -> Bool {
  db.sign_ins.row(user_id) == driver_id
}

pub spec fn was_ever_the_driver(db: State, user_id: Str, driver_id: Str) -> Bool {
  is_the_driver(db, user_id, driver_id) or db.former_sign_ins.row((user_id, driver_id)) is not none
}

// Staff can open any record, and a driver can open their own and no other.
pub spec fn may_open(db: State, user: User, driver_id: Str) -> Bool {
  db.drivers.has(driver_id) and (is_staff(user.role) or is_the_driver(db, user.id, driver_id))
}
