import test_tabs { BrowserTab, css }
import server/scenarios { wait }
import ./drivers { Details }
import ./main { play }
import ./people
import ./sign_ins
import ./testing/actions { change_policy, contest, mark, rate, rule_on }
import ./testing/cast { add_driver, as_manager, id_of, invited, new_clerk, new_driver, new_sign_in }
import ./testing/readings { points_of, record_of }

with scenarios

test "a manager sees what each verdict would do, and works through the queue" with test_tabs {
  play(() => {
    cy = new_clerk("cy")
    ((dan, dan_id), (eve, eve_id)) = (new_driver(cy, "dan"), new_driver(cy, "eve"))
    rate(cy, dan_id, "34..")
    rate(cy, eve_id, "1")
    office = as_manager().open_tab("/contests")
    expect office.is_visible("Nothing is waiting.") and office.count(css("nav .badge")) == 0

    contest(eve, 1)
    wait(1m)
    contest(dan, 2, "Nobody waved me on.")
    wait(5s)
    expect office.texts(css("nav .badge")) == ["2"]
    expect office.texts(css(".case h3"))
      == ["eve: Skipped the wheel wash", "dan: Ignoring directions"]
    expect office.texts(css(".case .worth")) == ["1 point", "4 points"]
    expect office.texts(css(".case:nth-of-type(2) .said > *")) == [
      "Marked by cy · Mar 1, 2027",
      "No note was left.",
      "dan · Mar 1, 2027",
      "Nobody waved me on.",
    ]
    expect office.texts(css(".case:nth-of-type(2) .outcome :is(b, .badge, small)")) == [
      "If upheld", "7 points", "Supervised loading", "Clear after 8 clean visits",
      "If canceled", "3 points", "Warning", "Clear after 2 clean visits",
    ]

    office.click("Cancel dan's mark from visit 2")
    office.click("Cancel it")
    expect record_of(dan, dan_id).summary.visits_to_clear == 2

    office.click("Uphold eve's mark from visit 1")
    office.click("Uphold it")
    expect office.is_visible("Tell the driver why the mark stands.")
    office.type("Reply about eve's mark from visit 1", "There's mud on the road.")
    office.click("Uphold eve's mark from visit 1")
    office.click("Uphold it")
    expect office.texts(css(".decided a, .decided .status")) == ["eve", "Upheld", "dan", "Canceled"]
    expect office.is_visible("Nothing is waiting.") and office.count(css("nav .badge")) == 0
  })
}

test "a manager is told that canceling a worked-off mark can only help with later ones"
    with test_tabs {
  play(() => {
    cy = new_clerk("cy")
    (dan, id) = new_driver(cy, "dan")
    rate(cy, id, "24.......")
    contest(dan, 1)
    office = as_manager().open_tab("/contests")
    expect office.texts(css(".case .fate"))
      == ["This mark has been worked off, so canceling it can only help with later ones."]
    expect office.texts(css(".outcome :is(b, .badge, small)")) == [
      "If upheld", "4 points", "Warning", "Clear after 3 clean visits",
      "If canceled", "0 points", "Load as usual",
    ]
  })
}

test "a manager whose decision arrives second is told what was decided" with test_tabs {
  play(() => {
    manager = as_manager()
    (dan, id) = new_driver(manager, "dan")
    rate(manager, id, "3")
    contest(dan, 1)
    office = manager.open_tab("/contests")
    office.click("Cancel dan's mark from visit 1")
    office.set_network(:late_request(2s))
    office.click("Cancel it")
    rule_on(as_manager(), id, 1, :upheld)
    wait(5s)
    expect office.has_text(css("body"), "This mark has already been upheld, and that's final.")
    expect points_of(dan, id) == 3
  })
}

test "the queue is only for managers, who get no buttons for their own contest" with test_tabs {
  play(() => {
    (manager, cy) = (as_manager(), new_clerk("cy"))
    (dan, id) = new_driver(cy, "dan")
    rate(cy, id, "3")
    contest(dan, 1)
    expect cy.open_tab("/contests").is_visible("Only the site manager can do that.")
    manager.send(Server.people.set_role(id_of(manager, "dan"), :manager))
    office = dan.open_tab("/contests")
    expect office.count(css(".case")) == 1 and office.count(css(".case button")) == 0
  })
}

// ## On a phone

// The page doesn't scroll sideways, and nothing in the one match for `card` is past its sides.
// An open dialog holds the page's empty strip for toasts, which is placed by the window.
fn expect_fits(tab: BrowserTab, card: Str) {
  expect not tab.overflows_horizontally(css("html, dialog"))
  outer = tab.bounding_box(css(card))
  for box in tab.bounding_boxes(css("{card} :not(.toasts)")) {
    expect outer.x <= box.x and box.x + box.width <= outer.x + outer.width
  }
}

test "a contest fits on a phone, when its driver needs supervision either way" with test_tabs {
  set_time_limit(2m)
  play(() => {
    cy = new_clerk("cy")
    (dan, id) = new_driver(cy, "dan")
    rate(cy, id, "344")
    contest(dan, 2, "Nobody waved me on.")
    office = as_manager().open_tab("/contests")
    for width in [320, 360, 390] {
      office.resize(width, 800)
      expect office.texts(css(".case :is(.worth, .written, .outcome > :first-child, b, button)"))
        == [
          "4 points", "No note was left.", "Nobody waved me on.", "If upheld", "12 points",
          "If canceled", "7 points", "Uphold the mark", "Cancel the mark",
        ]
      expect_fits(office, ".case")
    }
  })
}

// Upright and on their sides.
const phone_widths = [320, 360, 390, 430, 568, 667, 780, 844, 932]

test "a contest fits on any phone wherever it's shown, whatever its standing and its words"
    with test_tabs {
  set_time_limit(5m)
  (points, is_longest) = each((1, false), (3, false), (20, false), (20, true))
  play(() => {
    (manager, cy) = (as_manager(), new_clerk("cy"))

    // A manager who also drives has the most in their header.
    (max, _) = invited("max", :manager)
    manager.send(Server.sign_ins.give(add_driver(manager, "Max"), "max@example.com"))
    (name, fault) = if is_longest {
      ("W".repeat(100), "W".repeat(60))
    } else {
      ("Dan", "Littering")
    }

    change_policy(manager, rules => {
      rules.faults[0].name = fault
      rules.faults[0].points = points
    })

    id = cy.send(Server.drivers.add(Details { name, haulier: name, plate: "AB 123" }))
    dan = new_sign_in(cy, id, "dan")
    for _ in 0..3 { mark(cy, id, fault) }
    for visit in [1, 2] { contest(dan, visit, name) }
    rule_on(manager, id, 1, :canceled)

    office = max.open_tab("/contests")
    expect_fits_on_phones(office, [".case", ".decided"])
    office.click(css(".case button", text: "Cancel the mark"))
    expect_fits_on_phones(office, ["dialog"])
    office.click("Go back")
    office.visit("/drivers/{id}")
    expect_fits_on_phones(office, [".remaining .mark:has(.thread)", ".past .mark"])
    office.click("Cancel the mark from visit 3")
    expect_fits_on_phones(office, ["dialog"])
    office.visit("/scale/{id}")
    expect_fits_on_phones(office, [
      ".remaining .mark:has(.thread)",
      ".fault-buttons > :first-child",
    ])
  })
}

fn expect_fits_on_phones(tab: BrowserTab, cards: [Str]) {
  for width in phone_widths {
    tab.resize(width, 800)
    for card in cards { expect_fits(tab, card) }
  }
}
