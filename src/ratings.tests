import test_tabs { css }
import server/scenarios { wait }
import ./main { play }
import ./testing/actions { contest, contesting, rate, taking_back }
import ./testing/cast { add_driver, as_manager, new_clerk, new_driver }
import ./testing/races { expect_one_winner }
import ./testing/readings { points_of, record_of }

with scenarios

test "taking back a fifth clean visit brings back the mark that it erased" with test_tabs {
  play(() => {
    cy = new_clerk("cy")
    dan = add_driver(cy, "Dan")
    rate(cy, dan, "3.....")
    tab = cy.open_tab("/scale")
    expect tab.count(css(".latest button")) == 1
    tab.click("Take back Dan's rating")
    tab.click("Take it back")
    expect tab.texts(css(".finder .badge")) == ["Warning"]
    expect record_of(cy, dan).summary.visits_to_clear == 1
  })
}

test "the latest ratings say who gave each, and offer to take back only your own" with test_tabs {
  play(() => {
    (cy, cleo) = (new_clerk("cy"), new_clerk("cleo"))
    rate(cleo, add_driver(cy, "Dan"), "3")
    wait(3m)
    rate(cy, add_driver(cy, "Eve"), ".")
    tab = cy.open_tab("/scale")
    expect tab.texts(css(".latest small")) == ["now · cy", "3 minutes ago · cleo"]
    expect tab.is_visible("Take back Eve's rating") and tab.count(css(".latest button")) == 1
  })
}

test "a clerk's own newest rating is at the top, for as long as they can take it back"
    with test_tabs {
  play(() => {
    (cy, cleo) = (new_clerk("cy"), new_clerk("cleo"))
    for (clerk, name, history) in [(cy, "Dan", "."), (cy, "Eve", "3"), (cleo, "Fay", ".")] {
      rate(clerk, add_driver(cy, name), history)
      wait(1s)
    }

    tab = cy.open_tab("/scale")
    wait(590s)
    expect tab.texts(css(".just-rated :is(a, .status, button)"))
      == ["Eve", "Uncovered load", "Take back"]
    wait(20s)
    expect not tab.is_visible(css(".just-rated"))
  })
}

test "a clerk is offered Take back however many ratings have followed theirs" with test_tabs {
  play(() => {
    (cy, cleo) = (new_clerk("cy"), new_clerk("cleo"))
    dan = add_driver(cy, "Dan")
    rate(cy, dan, "3")
    wait(1s)
    rate(cy, add_driver(cy, "Eve"), ".")
    for number in 1..=10 {
      wait(24s)
      rate(cleo, add_driver(cleo, "Driver {number}"), ".")
    }

    (tab, other) = (cy.open_tab("/scale"), cleo.open_tab("/scale", browser: "cleo's"))
    expect tab.texts(css(".latest li:has(button) a")) == ["Eve", "Dan"]
    expect tab.texts(css(".just-rated :is(a, button)")) == ["Eve", "Take back"]
    expect other.texts(css(".latest a")) == List.filled_by(10, i => "Driver {10 - i}")

    tab.click("Take back Dan's rating")
    tab.click("Take it back")
    expect points_of(cy, dan) == 0
    expect tab.is_visible("Take back Eve's rating")
    wait(7m)
    expect tab.count(css(".latest button, .just-rated button")) == 0
    expect cy.send(Server.ratings.latest()).size == 10
  })
}

test "a rating can be taken back for ten minutes" with test_tabs {
  play(() => {
    cy = new_clerk("cy")
    rate(cy, add_driver(cy, "Dan"), "3")
    tab = cy.open_tab("/scale")
    wait(590s)
    expect tab.is_visible("Take back Dan's rating")
    wait(20s)
    expect not tab.is_visible("Take back Dan's rating")
    expect cy.send(taking_back(cy)) fails e and e.message.contains("ten minutes")
  })
}

test "a rating stays if it's someone else's, has been followed or has been contested" {
  play(() => {
    (manager, cy) = (as_manager(), new_clerk("cy"))
    (dan, id) = new_driver(cy, "dan")
    rate(cy, id, "3")
    first = taking_back(cy)
    expect dan.send(first) fails e and e.kind is :forbidden
    expect manager.send(first) fails e and e.message.contains("Only the clerk who rated")

    rate(cy, id, "4")
    expect cy.send(first) fails e and e.message.contains("a later visit")
    contest(dan, 2)
    expect cy.send(taking_back(cy)) fails e and e.message.contains("has contested")
    expect cy.send(Server.ratings.latest()).all(listed => listed.time_to_take_back is none)
  })
}

test "a screen that's behind can't take back or contest the mark that has replaced another" {
  play(() => {
    cy = new_clerk("cy")
    (dan, id) = new_driver(cy, "dan")
    rate(cy, id, "3")
    stale_contest = contesting(dan, 1, "It was covered.")
    stale_take_back = taking_back(cy)
    cy.send(stale_take_back)
    expect cy.send(stale_take_back) fails e and e.message.contains("already been taken back")
    expect dan.send(stale_contest) fails e and e.kind is :not_found

    rate(cy, id, "4")
    expect cy.send(stale_take_back) fails e and e.code == "changed_elsewhere"
    expect dan.send(stale_contest) fails e and e.code == "changed_elsewhere"
  })
}

test "if a driver contests a mark just as the clerk takes it back, only one of them succeeds" {
  play(() => {
    cy = new_clerk("cy")
    (dan, id) = new_driver(cy, "dan")
    rate(cy, id, "3")
    attempts = [(copy dan, contesting(dan, 1, "It was covered.")), (copy cy, taking_back(cy))]
    _ = expect_one_winner(attempts)
    expect record_of(dan, id).marks.all(mark => mark.contest is not none)
  })
}
