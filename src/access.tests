import server/access_test { Customer }
import server/scenarios { anonymous }
import server/two_worlds
import ./account { as_manager }
import ./contests { contest, rule_on }
import ./main { play }
import ./people { invited, new_clerk }
import ./scale { rate }
import ./sign_ins { new_driver }

// This finds each export by itself, and fails if a driver can see or change what's another's, or if
// anyone can use what's above their role.
test "each route keeps drivers apart" with scenarios {
  set_time_limit(5m)
  access_test.run(play, set_up_users, [
    :shared("/_calls/reset/*"), :shared("/_calls/site_rules/current"),
  ])
}

// This plays a scene twice, changing only a secret, and fails if any route then sends an outsider
// something different.
test "only a manager can tell what a clerk's email address is" with scenarios {
  set_time_limit(5m)
  two_worlds.run(play, worlds => {
    (manager, (bo, _)) = (as_manager(), invited("bo", :driver))
    _ = worlds.secretly_either(
      owner: manager,
      outsiders: [bo, anonymous()],
      () => manager.post_call(Server.people.invite("Ann", "ann@example.com", :clerk)),
      () => manager.post_call(Server.people.invite("Ann", "amy@example.com", :clerk)),
    )
  })
}

const only_for_managers =
  "/_calls/contest_queue/* /_calls/contests/* /_calls/people/* /_calls/site_rules/change"

// This is called for each of two drivers, on one server.
fn set_up_users(name: Str) -> Customer {
  (manager, clerk) = (as_manager(), new_clerk("clerk-{name}"))
  ((driver, id), (signed_out, _)) = (new_driver(clerk, name), invited("old-{name}", :driver))
  rate(clerk, id, "3.42")
  expect signed_out.post("/_calls/sign_out", "").status() == 204
  (leaver, leaver_id) = invited("left-{name}", :clerk)
  contest(driver, 1, "{name} had it covered.")
  contest(driver, 3, "{name} got no directions.")
  rule_on(manager, id, 1, :upheld)
  Customer {
    people: [driver],
    staff: [copy manager, copy clerk],
    staff_only: [
      "/_calls/contest_queue/*",
      "/_calls/contests/decide",
      "/_calls/drivers/*",
      "/_calls/people/*",
      "/_calls/ratings/*",
      "/_calls/scale/*",
      "/_calls/sign_ins/*",
      "/_calls/site_rules/change",
    ],
    refused: [(signed_out, "/_calls/account/me"), (clerk, only_for_managers)],
    leavers: [(leaver, manager.new_call(Server.people.set_disabled(leaver_id, true)))],
  }
}
