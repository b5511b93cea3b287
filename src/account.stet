// Signing in, and a user's own account. Nobody joins by themselves, or a driver could leave a bad
// record behind by joining again.
import server/backend { Password, Session, User }
import ./access
import ./reading
import ./roles
import ./roles { Role }
import ./rows { Name }
import ./state { database, State }

// `driver_id` is their own record's, if they have one.
pub data Me { name: Text, role: Role, driver_id: Text? }

// The name that someone's ratings and decisions are shown under.
pub fn name_of(db: State, user_id: Str) -> Text { db.names.get(user_id) else "" }

// A driver goes by the name on their record, which any clerk may correct. Staff don't.
pub fn name_on_record(db: State, user_id: Str, rank: Int) -> Name? {
  if roles.is_staff(rank) { return none }
  db.drivers.get(try db.sign_ins.get(user_id))?.name
}

pub fn current_name(db: State, user_id: Str, rank: Int) -> Text {
  name_on_record(db, user_id, rank) else name_of(db, user_id)
}

// For a screen that's only for staff.
pub fn name_of_clerk(db: State, visit: reading.OpenVisit) -> Text {
  name_of(db, visit.clerk_id else panic("staff are told who rated a visit"))
}

export query me(user: User, db: State) -> Me {
  Me {
    name: current_name(db, user.id, user.role),
    role: roles.with_rank(user.role),
    driver_id: access.own_driver_id(db, user),
  }
}

export mutation sign_in(edit session: Session, email: Text, password: Password) by anyone {
  safe to repeat

  backend.sign_in(edit session, email, password, database)
}

export mutation change_password(
  edit session: Session,
  user: User,
  old_password: Password,
  new_password: Password,
) {
  backend.change_password(edit session, user, old_password, new_password, database, (_, _) => {})
}
