// The server's routes.
import server/backend
import server/http
import ./account
import ./account_mail
import ./arrivals
import ./cancellations
import ./contest_queue
import ./contests
import ./drivers
import ./history
import ./notices
import ./on_site
import ./people
import ./ratings
import ./records
import ./reset
import ./scale
import ./sign_ins
import ./site_log
import ./site_rules
import ./state { database }

// To keep one user from filling the server, add `calls_per_tenant` (`stet doc OVERLOAD`).
pub fn config() -> http.Config {
  http.Config {
    logged_params: ["id"],  // The log shows each mutation's id, so it mustn't be a secret.
  }
}

// A file's add_routes serves its queries and mutations.
pub fn add(edit router: backend.Router) {
  account.add_routes(edit router)
  arrivals.add_routes(edit router)
  cancellations.add_routes(edit router)
  contest_queue.add_routes(edit router)
  contests.add_routes(edit router)
  drivers.add_routes(edit router)
  history.add_routes(edit router)
  on_site.add_routes(edit router)
  people.add_routes(edit router)
  ratings.add_routes(edit router)
  records.add_routes(edit router)
  reset.add_routes(edit router)
  scale.add_routes(edit router)
  sign_ins.add_routes(edit router)
  site_log.add_routes(edit router)
  site_rules.add_routes(edit router)
  backend.add_sign_out(edit router, database)
  router.background(() => account_mail.send_links(database))
  router.background(() => notices.send_queued())
}

// Says who sent each request.
pub fn identify(request: backend.Credentials) -> backend.Identity {
  backend.identify(request, database.members())
}
