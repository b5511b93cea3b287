import tasks
import test_tabs { css }
import server/scenarios { TestClient, wait }
import ./drivers
import ./history
import ./main { play }
import ./on_site
import ./records { Summary }
import ./scale
import ./testing/actions {
  book, booking, canceling, change_policy, closing, rate, seen_driver, taking_back,
}
import ./testing/cast { add_driver, as_manager, invited, new_clerk }
import ./testing/old_stores { play_on_old_store }
import ./testing/readings { record_of, whole_log }

with scenarios

test "ratings without an arrival are exceptions if more was due, whatever is canceled later" {
  play(() => {
    (manager, cy) = (as_manager(), new_clerk("cy"))
    hal = add_driver(cy, "Hal")
    rate(cy, hal, "42.")
    all: List<Start> = [:unbooked(:supervised), :unbooked(:warning), :unbooked(:normal)]
    for is_canceled in [false, true] {
      if is_canceled { manager.send(canceling(manager, hal, 1)) }
      log = whole_log(manager, :everything)
      expect log.map(entry => entry.start) == all
      expect whole_log(manager, :exceptions) == log[..2]
      expect log[2].ending
        == :rated(Rated { at: log[2].at, clerk: "cy", fault: "Ignoring directions", is_canceled })
    }

    cy.send(taking_back(cy))
    expect whole_log(manager, :everything).map(entry => entry.start) == all[1..]
    expect whole_log(manager, :exceptions).size == 1 and record_of(cy, hal).on_site is none
  })
}

test "an arrival keeps its points and its warning, whatever has changed since" {
  play(() => {
    (manager, cy) = (as_manager(), new_clerk("cy"))
    gus = add_driver(cy, "Gus")
    rate(cy, gus, "2")
    change_policy(manager, rules => rules.warning_at = 2)
    book(cy, gus)
    manager.send(canceling(manager, gus, 1))
    rate(cy, gus, ".")
    log = whole_log(manager, :everything)
    expect log.size == 2 and log[0].ending is :rated(Rated { fault: none, .. })
    expect log[0].start is :booked(ShownArrival { points: 2, handling: :warning, .. })
    expect whole_log(manager, :exceptions).is_empty()
  })
}

fn endings(manager: TestClient, scope: Scope) -> List<Text> {
  whole_log(manager, scope).map(
    entry => entry.driver + match entry.ending {
      :on_site => " on site"
      :overdue => " overdue"
      :rated(_) => " rated"
      :closed(_) => " closed"
    }
  )
}

test "an arrival is an exception while it's overdue, and once it's closed unrated" {
  play(() => {
    (manager, cy) = (as_manager(), new_clerk("cy"))
    (jon, ida) = (add_driver(cy, "Jon"), add_driver(cy, "Ida"))
    book(cy, ida)
    wait(30m)
    book(cy, jon)
    wait(91m)
    expect endings(manager, :everything) == ["Jon on site", "Ida overdue"]
    expect endings(manager, :exceptions) == ["Ida overdue"]
    wait(22h)
    expect endings(manager, :exceptions) == ["Jon overdue", "Ida overdue"]

    rate(cy, jon, ".")
    cy.send(closing(cy, ida))
    expect endings(manager, :everything) == ["Jon rated", "Ida closed"]
    expect endings(manager, :exceptions) == ["Ida closed"]
  })
}

test "each page has its share of every kind of entry, and one past the end is the last" {
  play(() => {
    (manager, cy) = (as_manager(), new_clerk("cy"))
    for number in 1..=9 {
      id = add_driver(cy, "{number}")
      if number % 3 != 0 { book(cy, id) }
      if number % 3 == 1 { cy.send(closing(cy, id)) } else { rate(cy, id, ".") }
    }

    log = whole_log(manager, :everything, page_size: each(1, 2, 4, 25))
    expect log.map(entry => entry.driver).join("") == "987654321"
    for page in [4, 1_000_000] {
      last = manager.send(Server.site_log.page(:everything, Query { page, page_size: 4 }))
      expect last.rows == log[8..] and last.total == 9
    }

    // The table's Query reads a number that's too large to be a page as the first.
    absurd = Query { page: Int.max_value(), page_size: 4 }
    expect manager.send(Server.site_log.page(:everything, absurd)).rows == log[..4]
  })
}

test "entries that have the same time are each on one page" {
  play(() => {
    (manager, cy) = (as_manager(), new_clerk("cy"))
    ids = List.filled_by(12, i => add_driver(cy, "Driver {i}"))
    starts = List.filled_by(12, i => {
      if i % 3 == 0 {
        Server.scale.rate_clean(seen_driver(cy, ids[i]))
      } else {
        booking(cy, ids[i])
      }
    })

    _ = tasks.map_index(12, i => cy.post_call(starts[i]))
    for i in 1..12 by 3 { cy.send(closing(cy, ids[i])) }
    log = whole_log(manager, :everything, page_size: 25)
    expect log.size == 12 and Set.of(log.map(entry => entry.at)).size < 12
    expect whole_log(manager, :everything, page_size: 1) == log
  })
}

test "only a manager gets the log" {
  play(() => {
    (reader, _) = invited("ann", each(:driver, :clerk))
    expect reader.send(Server.site_log.page(:everything, Query {})) fails e and e.kind is :forbidden
  })
}

// The last release without arrivals wrote this store. It had rated Dan "34." and Eve "3.....2.".
test "visits from before there were arrivals keep their standing, and aren't in the log" {
  play_on_old_store(:before_arrivals, () => {
    manager = as_manager()
    ids = manager.send(Server.drivers.list()).map(driver => driver.id)
    expect ids.map(id => record_of(manager, id).summary) == [
      Summary { points: 7, handling: :supervised, visits_to_ease: 4, visits_to_clear: 9 },
      Summary { points: 2, handling: :normal, visits_to_ease: 0, visits_to_clear: 4 },
    ]

    expect manager.send(Server.on_site.list()).is_empty()
    expect Scope.all.all(scope => whole_log(manager, scope).is_empty())
    lines = ids.flat_map(id => manager.send(Server.history.page(id, Query {})).rows)
    expect lines.size == 11 and lines.all(line => line.arrival is none and line.due is none)

    book(manager, ids[0])
    rate(manager, ids[0], "..")
    expect whole_log(manager, :everything).map(entry => entry.start)
      is [:unbooked(:supervised), :booked(ShownArrival { points: 7, .. })]
  })
}

// ## Through the page

test "the log says how each entry began and ended, and narrows to the exceptions" with test_tabs {
  play(() => {
    (manager, cy, cleo) = (as_manager(), new_clerk("cy"), new_clerk("cleo"))
    office = manager.open_tab("/scale")
    office.click("Log")
    expect office.is_visible("Nothing has been logged yet.")
    office.click("Exceptions")
    expect office.is_visible("No exceptions.")
    office.click("Everything")

    (dan, eve) = (add_driver(cy, "Dan"), add_driver(cy, "Eve"))
    rate(cy, dan, "34")
    book(cy, dan, plate: "ZZ 9")
    wait(10m)
    book(cy, eve)
    wait(15m)
    rate(cleo, dan, ".")
    cleo.send(closing(cleo, eve))
    book(cy, eve)
    manager.send(canceling(manager, dan, 1))
    wait(5s)
    expect office.texts(css(".log a")) == ["Eve", "Eve", "Dan", "Dan", "Dan"]
    expect office.texts(css(".log td:nth-child(2)"))[..3]
      == ["Mar 1, 2027, 9:25 AM", "Mar 1, 2027, 9:10 AM", "Mar 1, 2027, 9:00 AM"]
    expect office.texts(css(".log .start > *"))[2..] == [
      "AB 123 0 points",
      "Booked in by cy to load as usual",
      "ZZ 9 7 points",
      "Booked in by cy for a loading supervised by Pat Okoro",
      "Not booked in, and a warning was due",
      "Not booked in",
    ]
    expect office.texts(css(".log .ending > *")) == [
      "Still on site",
      "Closed unrated", "No order", "Mar 1, 2027, 9:25 AM · cleo",
      "Clean", "Mar 1, 2027, 9:25 AM · cleo",
      "Ignoring directions", "Mar 1, 2027, 9:00 AM · cy",
      "Uncovered load canceled", "Mar 1, 2027, 9:00 AM · cy",
    ]

    office.click("Exceptions")
    expect office.texts(css(".log a")) == ["Eve", "Dan"]
    wait(121m)
    expect office.texts(css(".log .exception"))
      == ["Overdue, and still on site", "Closed unrated", "Not booked in, and a warning was due"]
  })
}

test "the log has 25 entries to a page, and narrowing it goes back to the first" with test_tabs {
  play(() => {
    (manager, cy) = (as_manager(), new_clerk("cy"))
    rate(cy, add_driver(cy, "Ada"), ".")
    rate(cy, add_driver(cy, "Dan"), "4".repeat(27))
    office = manager.open_tab("/log")
    expect office.count(css(".log a")) == 25
    office.click("Next page")
    expect office.texts(css(".log a")) == ["Dan", "Dan", "Ada"]
    office.click("Exceptions")
    expect office.count(css(".log .exception")) == 25
    expect not cy.open_tab("/scale").is_visible("Log")
  })
}
