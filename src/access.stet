// Who may see and do what. Queries and mutations get their rows from these functions, and don't
// test the user themselves.
import calls
import server/backend { Staff }
import ./roles
import ./rows { Driver }
import ./state { State }

pub fn check_manager(rank: Int) {
  claim succeeds == roles.is_manager(rank)

  if not roles.is_manager(rank) { fail calls.forbidden("Only the site manager can do that.") }
}

// Every driver, with their id.
pub fn drivers(db: State, _staff: Staff) -> List<(Text, Driver)> { db.drivers.all().to_list() }
