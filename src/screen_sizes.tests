// What has to fit on a small screen. These run in Chromium, since they measure the page.
import test_tabs { BrowserTab, css }
import server/scenarios { wait }
import ./drivers { Details }
import ./main { play }
import ./sign_ins
import ./testing/actions { book, change_policy, contest, mark, rate, rule_on }
import ./testing/cast { add_driver, as_manager, invited, new_clerk, new_driver, new_sign_in }

with scenarios, test_tabs

test "with twenty trucks on site, the search and Take back are both in view" {
  set_time_limit(2m)
  (width, height) = each((1280, 800), (390, 700))
  play(() => {
    cy = new_clerk("cy")
    names = List.filled_by(20, i => "Driver {20 - i}")
    for name in names {
      book(cy, add_driver(cy, name))
      wait(1s)
    }

    tab = cy.open_tab("/scale")
    tab.resize(width, height)
    tab.click(css(".on-site a", text: "Driver 2"))
    tab.click("Clean visit")
    for target in ["Find a driver", "Take back your rating of Driver 2"] {
      box = tab.bounding_box(target)
      expect box.y >= 0.0 and box.y + box.height <= F64(height)
      expect box.x >= 0.0 and box.x + box.width <= F64(width)
    }

    expect tab.texts(css(".on-site a")) == names.filter(name => name != "Driver 2")
    tab.click("Take back your rating of Driver 2")
    tab.click("Take it back")
    expect tab.texts(css(".on-site a")) == names and not tab.is_visible(css(".just-rated"))
  })
}

// ## Contests

// The page doesn't scroll sideways, and nothing in the one match for `card` is past its sides.
// An open dialog holds the page's empty strip for toasts, which is placed by the window.
fn expect_fits(tab: BrowserTab, card: Str) {
  expect not tab.overflows_horizontally(css("html, dialog"))
  outer = tab.bounding_box(css(card))
  for box in tab.bounding_boxes(css("{card} :not(.toasts)")) {
    expect outer.x <= box.x and box.x + box.width <= outer.x + outer.width
  }
}

test "a contest fits on a phone, when its driver needs supervision either way" {
  set_time_limit(2m)
  play(() => {
    cy = new_clerk("cy")
    (dan, id) = new_driver(cy, "dan")
    rate(cy, id, "344")
    contest(dan, 2, "Nobody waved me on.")
    office = as_manager().open_tab("/contests")
    for width in [320, 360, 390] {
      office.resize(width, 800)
      expect office.texts(css(".case :is(.worth, .written, .outcome > :first-child, b, button)"))
        == [
          "4 points", "No note was left.", "Nobody waved me on.", "If upheld", "12 points",
          "If canceled", "7 points", "Uphold the mark", "Cancel the mark",
        ]
      expect_fits(office, ".case")
    }
  })
}

// Upright and on their sides.
const phone_widths = [320, 360, 390, 430, 568, 667, 780, 844, 932]

test "a contest fits on any phone wherever it's shown, whatever its standing and its words" {
  set_time_limit(5m)
  (points, is_longest) = each((1, false), (3, false), (20, false), (20, true))
  play(() => {
    (manager, cy) = (as_manager(), new_clerk("cy"))

    // A manager who also drives has the most in their header.
    (max, _) = invited("max", :manager)
    manager.send(Server.sign_ins.give(add_driver(manager, "Max"), "max@example.com"))
    (name, fault) = if is_longest {
      ("W".repeat(100), "W".repeat(60))
    } else {
      ("Dan", "Littering")
    }

    change_policy(manager, rules => {
      rules.faults[0].name = fault
      rules.faults[0].points = points
    })

    id = cy.send(Server.drivers.add(Details { name, haulier: name, plate: "AB 123" }))
    dan = new_sign_in(cy, id, "dan")
    for _ in 0..3 { mark(cy, id, fault) }
    for visit in [1, 2] { contest(dan, visit, name) }
    rule_on(manager, id, 1, :canceled)

    office = max.open_tab("/contests")
    expect_fits_on_phones(office, [".case", ".decided"])
    office.click(css(".case button", text: "Cancel the mark"))
    expect_fits_on_phones(office, ["dialog"])
    office.click("Go back")
    office.visit("/drivers/{id}")
    expect_fits_on_phones(office, [".remaining .mark:has(.thread)", ".past .mark"])
    office.click("Cancel the mark from visit 3")
    expect_fits_on_phones(office, ["dialog"])
    office.visit("/scale/{id}")
    expect_fits_on_phones(office, [
      ".remaining .mark:has(.thread)",
      ".fault-buttons > :first-child",
    ])
  })
}

fn expect_fits_on_phones(tab: BrowserTab, cards: [Str]) {
  for width in phone_widths {
    tab.resize(width, 800)
    for card in cards { expect_fits(tab, card) }
  }
}
