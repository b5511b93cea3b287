// Finding a driver on the Scale screen.
import test_tabs { BrowserTab, css }
import server/scenarios { TestClient, wait }
import ./arrivals { book, record_of }
import ./drivers { add_driver }
import ./main { play }
import ./people { new_clerk }
import ./scale { rate }

with scenarios, test_tabs

// Adds a driver who is then the latest rated, and returns their id.
fn add_rated(clerk: TestClient, name: Str, plate: Str, history: Str = ".") -> Text {
  id = add_driver(clerk, name, plate)
  wait(1s)
  rate(clerk, id, history)
  id
}

fn offered(tab: BrowserTab, typed: Str) -> List<Text> {
  tab.type("Find a driver", typed)
  tab.texts(css(".finder b"))
}

test "a whole plate or name comes before those that only contain it" {
  play(() => {
    cy = new_clerk("cy")
    _ = add_rated(cy, "Dan Reyes", "TOR 1", history: "34")
    for number in 10..=17 { _ = add_rated(cy, "Driver {number}", "TOR {number}") }
    _ = add_rated(cy, "Jordan Reyes", "QQ 2")
    tab = cy.open_tab("/scale")
    expect offered(tab, "dan reyes") == ["Dan Reyes", "Jordan Reyes"]
    expect offered(tab, "Reyes") == ["Jordan Reyes", "Dan Reyes"]
    expect offered(tab, each("TOR 1", "tor1", "TOR-1"))[..2] == ["Dan Reyes", "Driver 17"]
    tab.press_in("Find a driver", "enter")
    expect tab.texts(css("h1, .banner :is(h2, .points)"))
      == ["Dan Reyes", "Supervise the loading", "7 points"]
  })
}

test "a shared truck's plate opens whoever is on site in it" {
  play(() => {
    cy = new_clerk("cy")
    (ned, _) = (add_rated(cy, "Ned", "NN 1"), add_rated(cy, "Max", "XY 99"))
    book(cy, ned, plate: "XY 99")
    tab = cy.open_tab("/scale")
    expect offered(tab, "XY 99") == ["Ned", "Max"]
    tab.press_in("Find a driver", "enter")
    tab.click("Clean visit")
    expect record_of(cy, ned).visit_count == 2 and record_of(cy, ned).on_site is none
    expect offered(tab, "XY 99") == ["Max"]
  })
}

test "everyone who has the plate is offered, however many they are" {
  play(() => {
    cy = new_clerk("cy")
    for number in 1..=10 { _ = add_rated(cy, "Driver {number}", "PL 5") }
    _ = add_rated(cy, "Eve", "PL 55")
    tab = cy.open_tab("/scale")
    expect offered(tab, "PL 5") == List.filled_by(10, i => "Driver {10 - i}")
    expect tab.is_visible("And 1 more. Type to narrow the list.")
  })
}

test "a whole name finds its driver, however it's spaced around its punctuation" {
  (listed, typed) = each(("J. P. Smith", "j.p. smith"), ("Ann - Marie Roy", "Ann-Marie Roy"))
  play(() => {
    cy = new_clerk("cy")
    _ = add_driver(cy, listed)
    expect offered(cy.open_tab("/scale"), typed) == [listed]
  })
}
