import tasks
import test_tabs { css }
import extra/data_table { Query }
import server/scenarios { TestClient, kill, start, wait }
import ./history
import ./main { play }
import ./people
import ./ratings
import ./scale
import ./testing/actions {
  book, booking, canceling, change_policy, closing, fault_worth, rate, removal, seen_driver,
  seen_handling, taking_back,
}
import ./testing/cast { add_driver, as_manager, id_of, new_clerk, new_driver }
import ./testing/races { expect_one_winner }
import ./testing/readings { points_of, record_of }

with scenarios

test "a supervised driver is booked in with a supervisor, and is on site until they're rated" {
  play(() => {
    (cy, cleo) = (new_clerk("cy"), new_clerk("cleo"))
    dan = add_driver(cy, "Dan", "AB 123")
    rate(cy, dan, "34")
    unsupervised = Server.arrivals.book_in(seen_handling(cy, dan), "ZZ 9", true, none)
    expect cy.send(unsupervised) fails e and e.message == "Name the supervisor."
    expect record_of(cy, dan).on_site is none

    (before, earlier) = (record_of(cy, dan), Clock.now())
    wait(1s)
    cy.send(booking(cy, dan, plate: " zz 9", supervisor: "Pat Okoro "))
    expect cleo.send(booking(cleo, dan)) fails e and e.message == "Dan is already on site."
    kill()
    start([])
    at = record_of(cleo, dan).on_site?.at else panic("he's on site")
    expect earlier < at <= Clock.now()
    expect record_of(cleo, dan) == records.Record {
      ..before,
      on_site: ShownArrival {
        at,
        plate: "ZZ 9",
        points: 7,
        handling: :supervised,
        clerk: "cy",
        supervisor: "Pat Okoro",
      },
    }

    wait(25m)
    rate(cleo, dan, ".")
    after = record_of(cy, dan)
    expect after.on_site is none and after.details.plate == "AB 123"
    expect (after.visit_count, after.summary.points, after.summary.visits_to_ease) == (3, 7, 4)
  })
}

test "a warning has to be confirmed, and taking a rating back puts the driver back on site" {
  play(() => {
    cy = new_clerk("cy")
    eve = add_driver(cy, "Eve")
    rate(cy, eve, "3....")
    unwarned = Server.arrivals.book_in(seen_handling(cy, eve), "AB 123", false, "Pat Okoro")
    expect cy.send(unwarned) fails e and e.message.contains("given the warning")

    book(cy, eve)
    booked = record_of(cy, eve)
    expect booked.on_site
      is some(ShownArrival { points: 3, handling: :warning, supervisor: none, .. })
    wait(20m)
    rate(cy, eve, ".")
    expect points_of(cy, eve) == 0
    cy.send(taking_back(cy))
    expect record_of(cy, eve) == booked

    rate(cy, eve, "2")
    after = record_of(cy, eve)
    expect after.on_site is none and (after.visit_count, after.summary.points) == (6, 5)
  })
}

test "a rating can't be taken back once the driver has been booked in since" {
  play(() => {
    cy = new_clerk("cy")
    fay = add_driver(cy, "Fay")
    if each(true, false) { book(cy, fay) }
    wait(20m)
    rate(cy, fay, ".")
    wait(2m)
    book(cy, fay)
    wait(1m)
    expect cy.send(taking_back(cy)) fails e and e.message.contains("booked in since")
    expect cy.send(Server.ratings.latest())[0].time_to_take_back is none
    cy.send(closing(cy, fay))
    wait(2m)
    expect cy.send(taking_back(cy)) fails e and e.message.contains("booked in since")

    // An arrival that came before a rating doesn't hold it.
    rate(cy, fay, ".")
    cy.send(taking_back(cy))
    expect record_of(cy, fay).on_site is none
    expect record_of(cy, fay).visit_count == 1
  })
}

test "a booking is stopped if the handling has changed, and what's booked is never rewritten" {
  play(() => {
    (manager, cy) = (as_manager(), new_clerk("cy"))
    gus = add_driver(cy, "Gus")
    rate(cy, gus, "2")
    stale = booking(cy, gus)
    change_policy(manager, rules => rules.warning_at = 2)
    expect cy.send(stale) fails e and e.message.contains("handling has changed")
    expect record_of(cy, gus).on_site is none

    book(cy, gus)
    manager.send(canceling(manager, gus, 1))
    change_policy(manager, rules => rules.warning_at = 5)
    record = record_of(cy, gus)
    expect record.summary.handling is :normal
    expect record.on_site is some(ShownArrival { points: 2, handling: :warning, .. })
  })
}

test "a booking has the points of its own moment, if the handling is the one that was shown" {
  play(() => {
    cy = new_clerk("cy")
    gus = add_driver(cy, "Gus")
    earlier = booking(cy, gus)
    rate(cy, gus, "2")
    cy.send(earlier)
    expect record_of(cy, gus).on_site?.points == 2
  })
}

test "of three clerks who book a driver in at once, one succeeds" {
  play(() => {
    clerks = ["cy", "cleo", "cam"].map(name => new_clerk(name))
    call = booking(clerks[0], add_driver(clerks[0], "Dan"))
    replies = tasks.map_index(clerks.size, i => clerks[i].post_call(call))
    expect replies.count(reply => reply.status() < 300) == 1
    expect replies.count(reply => reply.contains("already on site")) == 2
  })
}

// Returns a clerk whose account is linked to a record, or once was, and that record's id.
fn clerk_who_drives(manager: TestClient, is_still_linked: Bool) -> (TestClient, Text) {
  (max, id) = new_driver(manager, "max")
  manager.send(Server.people.set_role(id_of(manager, "max"), :clerk))
  if not is_still_linked { manager.send(removal(manager, id)) }
  (max, id)
}

test "only staff book a driver in, and never on a record that is or was their own" {
  play(() => {
    manager = as_manager()
    ((dan, dan_id), (max, max_id)) =
      (new_driver(manager, "dan"), clerk_who_drives(manager, each(true, false)))
    for id in [dan_id, max_id] {
      expect dan.send(booking(manager, id)) fails e and e.kind is :forbidden
    }

    expect book(max, max_id) fails e and e.message.contains("can't book yourself in")
    book(max, dan_id)
    book(manager, max_id)
  })
}

// ## Closing unrated

test "closing an arrival is final, is no visit, and leaves the standing alone" {
  play(() => {
    (cy, cleo) = (new_clerk("cy"), new_clerk("cleo"))
    eve = add_driver(cy, "Eve")
    rate(cy, eve, "3....")
    before = record_of(cy, eve)
    book(cy, eve)
    arrival = record_of(cy, eve).on_site else panic("she's on site")
    wait(5m)
    cleo.send(closing(cleo, eve))
    expect cy.send(closing(cy, eve)) fails e and e.message.contains("isn't on site")

    after = record_of(cy, eve)
    at = after.closings[0].at
    expect arrival.at + 5m <= at <= Clock.now()
    expect after == records.Record {
      ..before,
      closings: [ShownClosing { arrival, at, clerk: "cleo", reason: "No order" }],
    }

    expect (after.visit_count, after.summary.points, after.summary.visits_to_clear) == (5, 3, 1)
    book(cy, eve)
    cy.send(closing(cy, eve, reason: "Wrong quarry"))
    expect record_of(cy, eve).closings.map(it => it.reason else "") == ["No order", "Wrong quarry"]
  })
}

test "only staff close an arrival, and never on a record that is or was their own" {
  play(() => {
    manager = as_manager()
    ((dan, dan_id), (max, max_id)) =
      (new_driver(manager, "dan"), clerk_who_drives(manager, each(true, false)))
    for id in [dan_id, max_id] {
      book(manager, id)
      expect dan.send(closing(manager, id)) fails e and e.kind is :forbidden
    }

    expect max.send(closing(max, max_id)) fails e and e.message.contains("your own arrival")
    max.send(closing(max, dan_id))
    manager.send(closing(manager, max_id))
  })
}

// Each letter is something that happens meanwhile: b books the driver in, c closes that, r rates
// them, and t takes the rating back.
test "a rating or a closing is stopped if the driver has arrived or left since they were shown" {
  (was_on_site, meanwhile) = each(
    (false, "b"),
    (false, "bc"),
    (false, "br"),
    (false, "brt"),
    (true, "c"),
    (true, "cb"),
    (true, "r"),
    (true, "rb"),
  )

  play(() => {
    (cy, cleo) = (new_clerk("cy"), new_clerk("cleo"))
    ida = add_driver(cy, "Ida")
    if was_on_site { book(cy, ida) }
    seen = seen_driver(cy, ida)
    for letter in meanwhile.bytes {
      match letter {
        'b' => book(cleo, ida)
        'c' => cleo.send(closing(cleo, ida))
        'r' => rate(cleo, ida, ".")
        else => cleo.send(taking_back(cleo))
      }
    }

    before = record_of(cy, ida)
    for call in [
      Server.scale.rate_clean(seen),
      Server.scale.mark_fault(seen, fault_worth(3), ""),
      Server.arrivals.close(seen, "No order"),
    ] {
      expect cy.send(call) fails e and e.code == "changed_elsewhere"
    }

    expect record_of(cy, ida) == before
  })
}

test "if an arrival is rated just as it's closed, it ends in only one of those ways" {
  play(() => {
    (cy, cleo) = (new_clerk("cy"), new_clerk("cleo"))
    ida = add_driver(cy, "Ida")
    book(cy, ida)
    attempts = [
      (copy cy, Server.scale.rate_clean(seen_driver(cy, ida))),
      (copy cleo, closing(cy, ida)),
    ]
    _ = expect_one_winner(attempts)
    record = record_of(cy, ida)
    expect record.on_site is none and record.visit_count + record.closings.size == 1
  })
}

// ## Through the page

test "a driver who loads as usual is booked in with one press, under their usual plate"
    with test_tabs {
  play(() => {
    cy = new_clerk("cy")
    fay = add_driver(cy, "Fay", "KL 77")
    tab = cy.open_tab("/scale/{fay}")
    expect not tab.is_visible("Close unrated")
    tab.set_network(each(:ok, :lost_request(1), :lost_reply(1), :repeat(5s)))
    tab.click("Book in")
    wait(45s)
    expect tab.address() == "/scale"
    tab.visit("/scale/{fay}")
    expect tab.texts(css(".on-site-now > *"))
      == ["On site since Mar 1, 2027, 9:00 AM", "KL 77 Booked in by cy to load as usual"]
    expect not tab.is_visible("Book in")
  })
}

test "today's plate has up to 16 characters, and is listed in capitals" with test_tabs {
  play(() => {
    cy = new_clerk("cy")
    tab = cy.open_tab("/scale/{add_driver(cy, "Eve")}")
    tab.type("Today's plate", "abcdefghijklmnopq")
    tab.click("Book in")
    expect tab.is_visible("Enter a plate of up to 16 characters.")
    tab.type("Today's plate", "abcdefghijklmnop")
    tab.click("Book in")
    expect tab.texts(css(".on-site .plate")) == ["ABCDEFGHIJKLMNOP"]
  })
}

test "a clerk has to name the supervisor, in up to 100 characters" with test_tabs {
  play(() => {
    cy = new_clerk("cy")
    dan = add_driver(cy, "Dan")
    rate(cy, dan, "34")
    tab = cy.open_tab("/scale/{dan}")
    tab.type("Today's plate", "ZZ 9")
    for name in ["", "  ", "é".repeat(101)] {
      tab.type("Supervisor", name)
      tab.click("Book in")
      expect tab.count(css(".field-error")) == 1 and record_of(cy, dan).on_site is none
    }

    name = each("Pat Okoro", "é".repeat(100))
    tab.type("Supervisor", name)
    tab.click("Book in")
    tab.visit("/scale/{dan}")
    expect tab.texts(css(".driver .plate, .on-site-now p"))
      == ["AB 123", "ZZ 9 Booked in by cy for a loading supervised by {name}"]
  })
}

test "a clerk confirms a warning, and has to say why they close an arrival" with test_tabs {
  play(() => {
    cy = new_clerk("cy")
    eve = add_driver(cy, "Eve")
    rate(cy, eve, "3....")
    tab = cy.open_tab("/scale/{eve}")
    tab.click("I've given the warning")
    tab.reload()
    tab.click("Book in")
    expect tab.count(css(".field-error")) == 1 and record_of(cy, eve).on_site is none
    tab.click("I've given the warning")
    tab.click("Book in")

    tab.visit("/scale/{eve}")
    expect tab.is_visible("AB 123 Booked in by cy with a warning")
    tab.click("Close unrated")
    for reason in ["", " ", "é".repeat(501)] {
      tab.type("Why isn't it being rated?", reason)
      tab.click("Close the arrival")
      expect tab.count(css(".field-error")) == 1 and record_of(cy, eve).on_site is not none
    }

    reason = each("No order", "é".repeat(500))
    tab.type("Why isn't it being rated?", reason)
    tab.click("Close the arrival")
    expect tab.address() == "/scale" and record_of(cy, eve).closings[0].reason == reason
  })
}

test "a clerk is told if the handling has changed under their screen" with test_tabs {
  play(() => {
    (manager, cy) = (as_manager(), new_clerk("cy"))
    gus = add_driver(cy, "Gus")
    rate(cy, gus, "2")
    tab = cy.open_tab("/scale/{gus}")
    change_policy(manager, rules => rules.warning_at = 2)
    wait(5s)
    tab.click("Book in")
    expect tab.has_text(css("body"), "has changed since") and record_of(cy, gus).on_site is none
    tab.click("I've given the warning")
    tab.click("Book in")
    expect record_of(cy, gus).on_site?.handling == some(:warning)
  })
}

test "a clerk is stopped once if the arrival on their screen has been closed" with test_tabs {
  play(() => {
    (cy, cleo) = (new_clerk("cy"), new_clerk("cleo"))
    ida = add_driver(cy, "Ida")
    book(cy, ida)
    tab = cy.open_tab("/scale/{ida}")
    cleo.send(closing(cleo, ida))
    wait(5s)
    tab.click("Clean visit")
    expect tab.has_text(css("body"), "has changed since") and record_of(cy, ida).visit_count == 0
    tab.click("Clean visit")
    expect record_of(cy, ida).visit_count == 1
  })
}

test "a clerk is stopped once from closing an arrival that has replaced another" with test_tabs {
  play(() => {
    (cy, cleo) = (new_clerk("cy"), new_clerk("cleo"))
    ida = add_driver(cy, "Ida")
    book(cy, ida)
    tab = cy.open_tab("/scale/{ida}")
    is_open_first = each(true, false)
    if is_open_first { tab.click("Close unrated") }
    rate(cleo, ida, ".")
    wait(5s)
    book(cleo, ida)
    wait(5s)
    if not is_open_first { tab.click("Close unrated") }
    tab.type("Why isn't it being rated?", "No order")
    tab.click("Close the arrival")
    expect tab.has_text(css("body"), "has changed since") and record_of(cy, ida).closings == []
    tab.click("Close the arrival")
    expect record_of(cy, ida).closings.size == 1
  })
}

// ## On the record

// Whether any of these words is in what a driver is sent of their record.
fn is_sent_any(driver: TestClient, driver_id: Str, words: [Str]) -> Bool {
  replies = [
    driver.post_call(Server.records.mine()),
    driver.post_call(Server.records.get(driver_id)),
    driver.post_call(Server.history.page(driver_id, Query {})),
  ]

  expect replies.all(reply => reply.status() == 200)
  replies.any(reply => words.any(word => reply.contains(word)))
}

test "a visit's line has its arrival, and only staff are told who booked and supervised it"
    with test_tabs {
  play(() => {
    (cy, cleo) = (new_clerk("cy"), new_clerk("cleo"))
    (dan, id) = new_driver(cy, "dan")
    rate(cy, id, "34")
    book(cy, id, plate: "ZZ 9")
    cab = dan.open_tab("/record")
    expect cab.texts(css(".on-site-now p")) == ["ZZ 9 Booked in for a supervised loading"]
    expect not is_sent_any(dan, id, ["cy", "cleo", "Pat Okoro"])

    wait(25m)
    rate(cleo, id, ".")
    office = cleo.open_tab("/drivers/{id}")
    expect office.texts(css(".history tr:first-child td:nth-child(2) small")) == ["9:25 AM · cleo"]
    expect office.texts(css(".history .arrival"))
      == ["Arrived 9:00 AM in ZZ 9. Booked in by cy for a loading supervised by Pat Okoro."]
    wait(5s)
    expect cab.texts(css(".history .arrival, .on-site-now"))
      == ["Arrived 9:00 AM in ZZ 9. Booked in for a supervised loading."]
    expect not is_sent_any(dan, id, ["cy", "cleo", "Pat Okoro"])
  })
}

test "a record lists a closed arrival, and only staff are told who closed it and why"
    with test_tabs {
  play(() => {
    (cy, cleo) = (new_clerk("cy"), new_clerk("cleo"))
    (eve, id) = new_driver(cy, "eve")
    rate(cy, id, "3....")
    book(cy, id)
    wait(5m)
    cleo.send(closing(cleo, id))
    wait(55m)
    book(cy, id)
    wait(24h)
    rate(cy, id, "2")
    expect cy.open_tab("/drivers/{id}").texts(css(".closings p")) == [
      "Closed by cleo on Mar 1, 2027, 9:05 AM",
      "No order",
      "Arrived 9:00 AM in AB 123. Booked in by cy with a warning.",
    ]

    expect eve.open_tab("/record").texts(css(".closings p, .history .arrival")) == [
      "Closed on Mar 1, 2027, 9:05 AM",
      "Arrived 9:00 AM in AB 123. Booked in with a warning.",
      "Arrived Mar 1, 2027, 10:00 AM in AB 123. Booked in with a warning.",
    ]

    expect not is_sent_any(eve, id, ["cy", "cleo", "No order"])
  })
}

test "a record has its three latest closed arrivals, until the rest are asked for" with test_tabs {
  play(() => {
    cy = new_clerk("cy")
    dan = add_driver(cy, "Dan")
    for number in 1..=4 {
      book(cy, dan)
      cy.send(closing(cy, dan, reason: "No order {number}"))
      if number == 2 { rate(cy, dan, ".") }
    }

    tab = cy.open_tab("/drivers/{dan}")
    expect tab.texts(css(".closings .written")) == ["No order 4", "No order 3", "No order 2"]
    tab.click("Show all 4 closed arrivals")
    expect tab.texts(css(".closings .written")).last() == "No order 1"
  })
}
