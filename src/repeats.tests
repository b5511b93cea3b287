// A fault that's repeated before its last mark has been worked off costs one point more.
import test_tabs { css }
import extra/data_table { Query }
import server/scenarios { kill, start, wait }
import ./cancellations
import ./drivers
import ./history
import ./main { play }
import ./testing/actions { book, cancel_mark, contest, mark, rate, rule_on, taking_back }
import ./testing/cast { add_driver, as_manager, new_clerk, new_driver }
import ./testing/old_stores { play_on_old_store }
import ./testing/readings { costs_of, record_of, standing_of }

with scenarios

test "working off the earlier mark leaves the repeat its extra point" {
  play(() => {
    cy = new_clerk("cy")
    eve = add_driver(cy, "Eve")
    mark(cy, eve, "Overloaded")
    rate(cy, eve, "....")
    mark(cy, eve, "Overloaded")
    expect standing_of(cy, eve) == (5, :warning)
    rate(cy, eve, ".")
    expect standing_of(cy, eve) == (3, :warning) and costs_of(cy, eve) == ["2", "3 repeat"]
    expect record_of(cy, eve).marks.map(it => it.fate) is [:worked_off(_), :remaining(_)]
    rate(cy, eve, "....")
    expect standing_of(cy, eve) == (3, :warning)
    rate(cy, eve, ".")
    expect standing_of(cy, eve) == (0, :normal)
  })
}

test "a fault that has been worked off isn't repeated, and nor is another of the same points" {
  play(() => {
    cy = new_clerk("cy")
    fay = add_driver(cy, "Fay")
    mark(cy, fay, "Overloaded")
    rate(cy, fay, ".....")
    mark(cy, fay, "Overloaded")
    expect standing_of(cy, fay) == (2, :normal)
    mark(cy, fay, "No hard hat or hi-vis")
    expect standing_of(cy, fay) == (4, :warning) and costs_of(cy, fay) == ["2", "2", "2"]
  })
}

test "a repeat leaves its arrival as it was, and is taken back with its extra point" {
  play(() => {
    cy = new_clerk("cy")
    gus = add_driver(cy, "Gus")
    mark(cy, gus, "Uncovered load")
    book(cy, gus)
    mark(cy, gus, "Uncovered load")
    expect standing_of(cy, gus) == (7, :supervised)
    booked = cy.send(Server.history.page(gus, Query {})).rows[0].arrival
    expect booked is some(arrival) and arrival.points == 3 and arrival.handling is :warning

    cy.send(taking_back(cy))
    expect standing_of(cy, gus) == (3, :warning) and record_of(cy, gus).on_site == booked
    mark(cy, gus, "Speeding on site")
    expect standing_of(cy, gus) == (6, :supervised)
  })
}

// The last release without repeats wrote this store. It had marked Ida Overloaded twice.
test "a mark from before there were repeats is never one, but can be repeated" {
  play_on_old_store(:before_repeats, () => {
    cy = new_clerk("cy")
    ida = cy.send(Server.drivers.list())[0].id
    expect standing_of(cy, ida) == (4, :warning) and costs_of(cy, ida) == ["2", "2"]
    mark(cy, ida, "Overloaded")
    kill()
    start([])
    expect standing_of(cy, ida) == (7, :supervised) and costs_of(cy, ida) == ["2", "2", "3 repeat"]
  })
}

// ## Canceling

test "a repeat stops being one once every mark that it repeated is canceled" {
  play(() => {
    (manager, cy) = (as_manager(), new_clerk("cy"))
    (dan, id) = new_driver(cy, "dan")
    rate(cy, id, "222")
    contest(dan, 1)
    expect costs_of(dan, id) == ["2", "3 repeat", "3 repeat"]
    rule_on(manager, id, 1, :canceled)
    expect standing_of(dan, id) == (5, :warning) and costs_of(dan, id) == ["2", "2", "3 repeat"]
    expect manager.send(Server.cancellations.preview(id, 2))?.points == 2
    cancel_mark(manager, id, 2)
    expect standing_of(dan, id) == (2, :normal) and costs_of(dan, id) == ["2", "2", "2"]
  })
}

test "canceling another fault can mean that the repeated mark had been worked off in time" {
  // The canceled visit is itself the fifth clean one, or else frees the five that went to it.
  (visits, canceled) = each(("2....42", 6), ("42.....2", 1))
  play(() => {
    (manager, cy) = (as_manager(), new_clerk("cy"))
    dan = add_driver(cy, "Dan")
    rate(cy, dan, visits)
    expect costs_of(cy, dan).last() == "3 repeat"
    cancel_mark(manager, dan, canceled)
    expect standing_of(cy, dan) == (2, :normal) and costs_of(cy, dan).last() == "2"
  })
}

// ## Through the page

test "a fault's button and its confirmation say what it would cost this driver" with test_tabs {
  play(() => {
    cy = new_clerk("cy")
    (dan, eve) = (add_driver(cy, "Dan"), add_driver(cy, "Eve"))
    mark(cy, dan, "Skipped the wheel wash")
    expect standing_of(cy, dan) == (1, :normal)
    tab = cy.open_tab("/scale/{eve}")
    expect tab.texts(css(".fault-buttons .badge")) == ["+3", "+4", "+3", "+2", "+2", "+1"]
    tab.visit("/scale/{dan}")
    expect tab.texts(css(".fault-buttons .badge")) == ["+3", "+4", "+3", "+2", "+2", "+2 repeat"]
    tab.click("Mark: Skipped the wheel wash")
    expect tab.texts(css("dialog hgroup p"))
      == ["This adds 2 points to Dan's record.", "It's a repeat, so that's one more than usual."]
    tab.click("Mark the fault")
    expect standing_of(cy, dan) == (3, :warning)
  })
}

test "an open confirmation follows a cancellation" with test_tabs {
  play(() => {
    cy = new_clerk("cy")
    dan = add_driver(cy, "Dan")
    mark(cy, dan, "Overloaded")
    tab = cy.open_tab("/scale/{dan}")
    tab.click("Mark: Overloaded")
    cancel_mark(as_manager(), dan, 1)
    wait(5s)
    expect tab.texts(css("dialog hgroup p")) == ["This adds 2 points to Dan's record."]
    tab.click("Mark the fault")
    expect standing_of(cy, dan) == (2, :normal)
  })
}

test "a driver and the staff see each repeat labeled, with its extra point" with test_tabs {
  play(() => {
    cy = new_clerk("cy")
    (dan, id) = new_driver(cy, "dan")
    rate(cy, id, "111")
    if each(false, true) {
      kill()
      start([])
    }

    for tab in [dan.open_tab("/record"), cy.open_tab("/drivers/{id}")] {
      expect tab.texts(css(".banner p")) == [
        "10 more clean visits will end the warnings, and 15 in all will clear the record.",
        "5 points",
      ]
      expect tab.texts(css(".worth")) == ["1 point", "Repeat · 2 points", "Repeat · 2 points"]
      expect tab.texts(css(".strip li")) == ["1", "2 repeat", "2 repeat"]
      expect tab.name_of(css(".strip li:last-child")) == "Repeat mark of 2 points"
      expect tab.texts(css(".history td:nth-child(4)")) == ["5", "3", "1"]
      expect tab.texts(css(".history td:nth-child(3) small"))
        == ["Added 2 points as a repeat", "Added 2 points as a repeat", "Added 1 point"]
    }

    expect dan.open_tab("/rules").has_text(css(".plain-words"), "costs one point more")
  })
}

test "a manager sees a contested repeat, and what each verdict would leave" with test_tabs {
  play(() => {
    (manager, cy) = (as_manager(), new_clerk("cy"))
    (dan, id) = new_driver(cy, "dan")
    rate(cy, id, "33")
    for visit in [1, 2] { contest(dan, visit) }
    office = manager.open_tab("/contests")
    expect office.texts(css(".worth")) == ["3 points", "Repeat · 4 points"]
    expect office.texts(css(".outcome b")) == ["7 points", "3 points", "7 points", "3 points"]

    rule_on(manager, id, 2, :canceled)
    cab = dan.open_tab("/record")
    expect cab.texts(css(".canceled .worth")) == ["Repeat · 4 points"]
    expect cab.texts(css(".strip li")) == ["3", ""]
  })
}
