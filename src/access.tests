import calls { Edit }
import extra/data_table { Query }
import server/access_test { Customer }
import server/scenarios { Reply, TestClient, anonymous }
import server/two_worlds
import ./history
import ./main { play }
import ./people
import ./policy
import ./scale
import ./sign_ins
import ./site_rules
import ./testing/actions {
  book, booking, canceling, closing, contest, contesting, deciding, fault_worth, rate,
  removing_stranger, rule_on, seen_driver,
}
import ./testing/cast { add_driver, as_manager, invited, new_clerk, new_driver, new_sign_in }

// This finds each export by itself, and fails if a driver can see or change what's another's, or if
// anyone can use what's above their role.
test "each route keeps drivers apart" with scenarios {
  set_time_limit(5m)
  access_test.run(play, set_up_users, [
    :shared("/_calls/reset/*"), :shared("/_calls/site_rules/current"),
  ])
}

// Each of these plays a scene twice, changing only a secret, and fails if any route then sends an
// outsider something different.
test "only a manager can tell what a clerk's email address is" with scenarios {
  set_time_limit(5m)
  two_worlds.run(play, worlds => {
    (manager, (bo, _)) = (as_manager(), invited("bo", :driver))
    _ = worlds.secretly_either(
      owner: manager,
      outsiders: [bo, anonymous()],
      () => manager.post_call(Server.people.invite("Ann", "ann@example.com", :clerk)),
      () => manager.post_call(Server.people.invite("Ann", "amy@example.com", :clerk)),
    )

    marking =
      Server.scale.mark_fault(seen_driver(manager, add_driver(manager, "Dan")), fault_worth(3), "")
    try_staff_calls([copy bo, anonymous()], marking)
  })
}

test "a driver can't tell that another has been marked or booked in, or has contested a mark"
    with scenarios {
  set_time_limit(5m)
  two_worlds.run(play, worlds => {
    cy = new_clerk("cy")
    ((dan, dan_id), (eve, eve_id)) = (new_driver(cy, "dan"), new_driver(cy, "eve"))
    rate(cy, eve_id, "2")
    marking = Server.scale.mark_fault(seen_driver(cy, dan_id), fault_worth(3), "Sheet rolled up")
    _ = worlds.secretly(owner: dan, outsiders: [eve, anonymous()], () => {
      cy.send(marking)
      book(cy, dan_id)
      cy.send(closing(cy, dan_id))
      book(cy, dan_id)
      dan.post_call(contesting(dan, 1, "It was empty."))
    })

    try_staff_calls([copy eve, anonymous()], marking)
  })
}

test "a driver can't tell which clerk rated them" with scenarios {
  set_time_limit(5m)
  two_worlds.run(play, worlds => {
    (manager, cy, cleo) = (as_manager(), new_clerk("cy"), new_clerk("cleo"))
    (dan, id) = new_driver(manager, "dan")
    _ = worlds.secretly_either(
      owner: manager,
      outsiders: [dan],
      () => rate_four_visits(cy, id),
      () => rate_four_visits(cleo, id),
    )

    // One mark is left uncontested, one waits, and one is decided.
    contest(dan, 1)
    contest(dan, 2)
    rule_on(manager, id, 1, :canceled)
    _ = dan.post_call(Server.history.page(id, Query {}))
    try_staff_calls([copy dan], Server.scale.mark_fault(seen_driver(cy, id), fault_worth(3), ""))
  })
}

fn rate_four_visits(clerk: TestClient, driver_id: Str) -> Reply {
  rate(clerk, driver_id, "342")
  clerk.post_call(Server.scale.rate_clean(seen_driver(clerk, driver_id)))
}

test "a driver can't tell who booked, supervised or closed their arrival, or why" with scenarios {
  set_time_limit(5m)
  two_worlds.run(play, worlds => {
    (manager, cy, cleo) = (as_manager(), new_clerk("cy"), new_clerk("cleo"))
    (dan, id) = new_driver(manager, "dan")
    rate(manager, id, "34")
    _ = worlds.secretly_either(
      owner: manager,
      outsiders: [dan],
      () => book_three_arrivals(cy, id, "Pat Okoro", "No order"),
      () => book_three_arrivals(cleo, id, "Sam Reid", "Wrong quarry"),
    )

    _ = dan.post_call(Server.history.page(id, Query {}))
    try_staff_calls([copy dan], Server.scale.mark_fault(seen_driver(cy, id), fault_worth(3), ""))
  })
}

// One is closed, one is rated, and one is left on site.
fn book_three_arrivals(clerk: TestClient, driver_id: Str, supervisor: Str, reason: Str) -> Reply {
  clerk.send(booking(clerk, driver_id, supervisor: supervisor))
  clerk.send(closing(clerk, driver_id, reason: reason))
  clerk.send(booking(clerk, driver_id, supervisor: supervisor))
  rate(clerk, driver_id, ".")
  clerk.post_call(booking(clerk, driver_id, supervisor: supervisor))
}

test "a clerk can't tell what a driver and the manager wrote in a contest" with scenarios {
  set_time_limit(5m)
  two_worlds.run(play, worlds => {
    (manager, cy) = (as_manager(), new_clerk("cy"))
    (dan, id) = new_driver(cy, "dan")
    rate(cy, id, "3")
    _ = worlds.secretly_either(
      owner: dan,
      outsiders: [cy],
      () => argue(dan, manager, id, "The clerk was rude."),
      () => argue(dan, manager, id, "The truck was empty."),
    )
    try_staff_calls([copy cy], Server.scale.mark_fault(seen_driver(cy, id), fault_worth(3), ""))
  })
}

fn argue(driver: TestClient, manager: TestClient, driver_id: Str, words: Str) -> Reply {
  contest(driver, 1, words)
  manager.post_call(deciding(driver_id, 1, :upheld, "You say: {words}"))
}

test "a clerk can't tell who canceled a mark without a contest, or why" with scenarios {
  set_time_limit(5m)
  two_worlds.run(play, worlds => {
    (manager, (max, _), cy) = (as_manager(), invited("max", :manager), new_clerk("cy"))
    id = add_driver(cy, "dan")
    rate(cy, id, "3")
    _ = worlds.secretly_either(
      owner: manager,
      outsiders: [cy],
      () => manager.post_call(canceling(manager, id, 1, "The clerk lied.")),
      () => max.post_call(canceling(max, id, 1, "Wrong driver")),
    )
    try_staff_calls([copy cy], Server.scale.mark_fault(seen_driver(cy, id), fault_worth(3), ""))
  })
}

test "neither the driver nor a clerk can tell what a stranger wrote, or was told" with scenarios {
  set_time_limit(5m)
  two_worlds.run(play, worlds => {
    (manager, cy, (dan, _)) = (as_manager(), new_clerk("cy"), invited("dan", :driver))
    id = add_driver(cy, "dan")
    rate(cy, id, "34")
    stranger = new_sign_in(cy, id, "stranger")
    _ = worlds.secretly_either(
      owner: manager,
      outsiders: [copy dan, copy cy],
      () => argue_and_be_found_out(stranger, manager, id, "The clerk was rude."),
      () => argue_and_be_found_out(stranger, manager, id, "The truck was empty."),
    )

    manager.send(Server.sign_ins.give(id, "dan@example.com"))
    try_staff_calls(
      [copy dan, copy cy],
      Server.scale.mark_fault(seen_driver(cy, id), fault_worth(3), ""),
    )
  })
}

fn argue_and_be_found_out(
  stranger: TestClient,
  manager: TestClient,
  driver_id: Str,
  words: Str,
) -> Reply {
  _ = argue(stranger, manager, driver_id, words)
  contest(stranger, 2, words)
  manager.send(deciding(driver_id, 2, :canceled, "You say: {words}"))
  manager.post_call(removing_stranger(manager, driver_id))
}

// two_worlds can't make up these two calls by itself.
fn try_staff_calls(outsiders: [TestClient], marking: calls.ExportCall<()>) {
  for outsider in outsiders {
    _ = outsider.post_call(marking)
    _ = outsider.post_call(Server.site_rules.change(Edit.of(policy.usual(), policy.usual())))
  }
}

const only_for_managers = "/_calls/cancellations/* /_calls/contest_queue/* /_calls/contests/* /_calls/people/* /_calls/site_log/* /_calls/site_rules/change"

// This is called for each of two drivers, on one server.
fn set_up_users(name: Str) -> Customer {
  (manager, clerk) = (as_manager(), new_clerk("clerk-{name}"))
  ((driver, id), (signed_out, _)) = (new_driver(clerk, name), invited("old-{name}", :driver))
  expect signed_out.post("/_calls/sign_out", "").status() == 204
  (leaver, leaver_id) = invited("left-{name}", :clerk)

  // These calls only work once, so they come when everyone is there to try them first.
  rate(clerk, id, "3.42")
  _ = book_three_arrivals(clerk, id, "{name}'s supervisor", "{name} had no order.")
  contest(driver, 1, "{name} had it covered.")
  contest(driver, 3, "{name} got no directions.")
  rule_on(manager, id, 1, :upheld)
  Customer {
    people: [driver],
    staff: [copy manager, copy clerk],
    staff_only: [
      "/_calls/arrivals/*",
      "/_calls/cancellations/*",
      "/_calls/contest_queue/*",
      "/_calls/contests/decide",
      "/_calls/drivers/*",
      "/_calls/on_site/*",
      "/_calls/people/*",
      "/_calls/ratings/*",
      "/_calls/scale/*",
      "/_calls/sign_ins/*",
      "/_calls/site_log/*",
      "/_calls/site_rules/change",
    ],
    refused: [(signed_out, "/_calls/account/me"), (clerk, only_for_managers)],
    leavers: [(leaver, manager.new_call(Server.people.set_disabled(leaver_id, true)))],
  }
}
