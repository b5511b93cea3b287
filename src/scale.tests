import tasks
import test_tabs { css }
import server/scenarios { kill, start, wait }
import ./main { play }
import ./ratings
import ./records
import ./testing/actions { book, change_policy, fault_worth, rate, seen_driver, taking_back }
import ./testing/cast { add_driver, as_manager, invited, new_clerk }
import ./testing/readings { points_of, record_of }

with scenarios

test "a record has the points, the handling and the way back" {
  play(() => {
    cy = new_clerk("cy")
    (dan, eve) = (add_driver(cy, "Dan"), add_driver(cy, "Eve"))
    rate(cy, dan, "..3.1....24..")
    rate(cy, eve, "...")
    record = record_of(cy, dan)
    expect record.summary == records.Summary {
      points: 7,
      handling: :supervised,
      visits_to_ease: 8,
      visits_to_clear: 13,
    }

    expect record.marks.map(mark => mark.visit) == [3, 5, 10, 11]
    expect record.marks[0].fate is :worked_off(_)
    expect record.marks[1].fate == :remaining(records.Progress { done: 2, needed: 3 })
    expect record.marks[3].fate == :remaining(records.Progress { done: 0, needed: 13 })
    expect points_of(cy, eve) == 0
  })
}

test "of three clerks who rate the same arrival at once, one succeeds" {
  play(() => {
    clerks = ["cy", "cleo", "cam"].map(name => new_clerk(name))
    dan = add_driver(clerks[0], "Dan")
    rating = Server.scale.rate_clean(seen_driver(clerks[0], dan))
    replies = tasks.map_index(clerks.size, i => clerks[i].post_call(rating))
    expect replies.count(reply => reply.status() < 300) == 1
    expect replies.count(reply => reply.contains("Someone else has just rated")) == 2
    expect record_of(clerks[0], dan).visit_count == 1
  })
}

type Meanwhile = rates_clean | marks | takes_back | rates_another_driver

test "a rating is accepted just if the driver's visits are the ones that the clerk saw" (
  events: List<Meanwhile>,
  is_clean: Bool,
) {
  play(() => {
    (cy, cleo) = (new_clerk("cy"), new_clerk("cleo"))
    (dan, eve) = (add_driver(cy, "Dan"), add_driver(cy, "Eve"))
    rate(cleo, dan, "3.")
    seen = seen_driver(cy, dan)

    // Each of Dan's visits is known here by the event that rated it.
    shown: List<Int> = [-2, -1]
    var visits = copy shown
    for i, event in events[..min(events.size, 6)] {
      wait(1s)
      match event {
        :rates_clean | :marks => {
          rate(cleo, dan, if event is :marks { "3" } else { "." })
          visits.push(i)
        }
        :takes_back => if visits.pop() is not none {
          latest = cleo.send(Server.ratings.latest()).filter(it => it.rating.driver_id == dan)
          cleo.send(Server.ratings.take_back(Seen.of(latest[0].rating)))
        }
        :rates_another_driver => rate(cleo, eve, ".")
      }
    }

    rating = if is_clean {
      Server.scale.rate_clean(seen)
    } else {
      Server.scale.mark_fault(seen, fault_worth(3), "")
    }

    if visits == shown {
      cy.send(rating)
    } else {
      expect cy.send(rating) fails e and e.code == "changed_elsewhere"
    }
  })
}

test "a mark keeps its points when the list changes, and a fault from the old list is refused" {
  play(() => {
    cy = new_clerk("cy")
    dan = add_driver(cy, "Dan")
    rate(cy, dan, "3")
    change_policy(as_manager(), changed => changed.faults[0].points = 9)
    expect rate(cy, dan, "3") fails e and e.message.contains("just changed that fault")
    expect points_of(cy, dan) == 3
  })
}

test "only staff rate a visit, and only a listed driver's" {
  play(() => {
    (cy, (eve, _)) = (new_clerk("cy"), invited("eve", :driver))
    seen = seen_driver(cy, add_driver(cy, "Dan"))
    expect eve.send(Server.scale.rate_clean(seen)) fails e and e.kind is :forbidden
    nobody = Seen.of(SeenDriver { ..seen.value, driver_id: "nobody" })
    expect cy.send(Server.scale.rate_clean(nobody)) fails e and e.kind is :not_found
  })
}

test "a rating is saved once, even if it's sent again after the server is killed" {
  play(() => {
    cy = new_clerk("cy")
    dan = add_driver(cy, "Dan")
    same_call = cy.with_header("idempotency-key", "k1")
    marking = Server.scale.mark_fault(seen_driver(cy, dan), fault_worth(3), "")
    same_call.send(marking)
    kill()
    start([])
    same_call.send(marking)
    record = record_of(cy, dan)
    expect record.visit_count == 1 and record.summary.points == 3
  })
}

// ## Through the page

test "a clerk adds a newcomer, marks a fault, and is told to warn them next time" with test_tabs {
  play(() => {
    tab = new_clerk("cy").open_tab("/")
    tab.click("New driver")
    tab.type("Name", "Dan Reyes")
    tab.type("Haulier", "Tor Haulage")
    tab.type("Plate", "AB 123")
    tab.click("Add driver")
    expect tab.texts(css(".banner h2")) == ["Load as usual"]
    expect tab.texts(css(".fault-buttons .badge")) == ["+3", "+4", "+3", "+2", "+2", "+1"]
    tab.click("Mark: Uncovered load")
    expect tab.is_visible("This adds 3 points to Dan Reyes's record.")
    tab.type("What happened?", "Left with the sheet rolled up.")
    tab.click("Mark the fault")
    expect tab.address() == "/scale"

    tab.type("Find a driver", "ab123")
    tab.press_in("Find a driver", "enter")
    expect tab.texts(css(".banner h2")) == ["Give a warning"]
    expect tab.is_visible("Left with the sheet rolled up.")
    tab.click("Clean visit")
    expect tab.texts(css(".latest .status")) == ["Clean", "Uncovered load"]
  })
}

test "however a visit ends, the clerk is told what was done, back on the Scale screen"
    with test_tabs {
  play(() => {
    cy = new_clerk("cy")
    dan = add_driver(cy, "Dan")
    book(cy, dan)
    tab = cy.open_tab("/scale/{dan}")
    done = each("clean visit", "Overloaded", "closed unrated")
    match done {
      "clean visit" => tab.click("Clean visit")
      "Overloaded" => {
        tab.click("Mark: Overloaded")
        tab.click("Mark the fault")
      }
      else => {
        tab.click("Close unrated")
        tab.type("Why isn't it being rated?", "No order")
        tab.click("Close the arrival")
      }
    }

    expect tab.address() == "/scale" and tab.is_visible("Dan: {done}")
  })
}

test "a mark's note has up to 500 characters, and loses its outer spaces" with test_tabs {
  play(() => {
    cy = new_clerk("cy")
    eve = add_driver(cy, "Eve")
    tab = cy.open_tab("/scale/{eve}")
    tab.click("Mark: Overloaded")
    tab.type("What happened?", "x".repeat(501))
    tab.click("Mark the fault")
    expect tab.is_visible("Keep it to 500 characters.")
    tab.type("What happened?", "  Two tonnes over.  ")
    tab.click("Mark the fault")
    expect record_of(cy, eve).marks.map(it => it.note) == ["Two tonnes over."]
  })
}

test "the clerk is told how long ago the last visit was rated" with test_tabs {
  play(() => {
    cy = new_clerk("cy")
    dan = add_driver(cy, "Dan")
    rate(cy, dan, ".")
    tab = cy.open_tab("/scale/{dan}")
    wait(58s)
    expect tab.texts(css(".last-rated")) == ["Their last visit was rated less than a minute ago."]
    wait(3s)
    expect tab.texts(css(".last-rated")) == ["Their last visit was rated 1 minute ago."]

    rate(cy, dan, ".")
    wait(5s)
    expect tab.has_text(css(".last-rated"), "less than a minute ago")
  })
}

test "a clerk is stopped once if another has rated the driver on their screen" with test_tabs {
  play(() => {
    (cy, cleo) = (new_clerk("cy"), new_clerk("cleo"))
    dan = add_driver(cy, "Dan")
    tab = cy.open_tab("/scale/{dan}")
    rate(cleo, dan, "3")
    wait(5s)
    tab.click("Clean visit")
    expect tab.has_text(css("body"), "has changed since")
    expect record_of(cy, dan).visit_count == 1
    tab.click("Clean visit")
    expect record_of(cy, dan).visit_count == 2
  })
}

test "a clerk is stopped if a visit was taken back and rated again while their screen was offline"
    with test_tabs {
  play(() => {
    (cy, cleo) = (new_clerk("cy"), new_clerk("cleo"))
    dan = add_driver(cy, "Dan")
    rate(cleo, dan, ".")
    tab = cy.open_tab("/scale/{dan}")
    tab.set_network(:offline)
    wait(1m)
    cleo.send(taking_back(cleo))
    rate(cleo, dan, "3")
    tab.set_network(:ok)
    wait(10s)
    tab.click("Clean visit")
    expect record_of(cy, dan).visit_count == 1
    tab.click("Clean visit")
    expect record_of(cy, dan).visit_count == 2
  })
}

test "a visit is rated once, whatever the network does" with test_tabs {
  play(() => {
    cy = new_clerk("cy")
    dan = add_driver(cy, "Dan")
    tab = cy.open_tab("/scale/{dan}")
    tab.set_network(each(:lost_request(1), :lost_reply(1), :repeat(5s)))
    tab.click("Clean visit")
    wait(45s)
    expect record_of(cy, dan).visit_count == 1 and tab.address() == "/scale"
  })
}
