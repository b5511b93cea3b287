// Who someone is, for the claims to be stated against. None of this runs, and it shares no code
// with access.stet or roles.stet, so that a slip in those can't make a claim agree with it.
import ./state { State }

pub spec fn is_the_driver(db: State, user_id: Str, driver_id: Str) -> Bool {
  db.sign_ins.row(user_id) == driver_id
}

pub spec fn was_ever_the_driver(db: State, user_id: Str, driver_id: Str) -> Bool {
  is_the_driver(db, user_id, driver_id) or db.former_sign_ins.row((user_id, driver_id)) is not none
}
