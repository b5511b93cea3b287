import test_tabs { css }
import server/scenarios { TestClient, wait }
import ./main { play }
import ./people { new_clerk }
import ./scale { rate }
import ./records

with scenarios

// Returns the driver's id.
pub fn add_driver(clerk: TestClient, name: Str, plate: Str = "AB 123") -> Text {
  clerk.send(Server.drivers.add(Details { name, haulier: "Tor Haulage", plate }))
}

test "a clerk adds a driver, whose details are tidied, and corrects them" with test_tabs {
  play(() => {
    tab = new_clerk("cy").open_tab("/drivers")
    expect tab.is_visible("No drivers yet.")
    tab.click("New driver")
    tab.type("Name", " Dan Reyes ")
    tab.type("Haulier", "Tor Haulage")
    tab.type("Plate", "ab 123")
    tab.click("Add driver")
    expect tab.texts(css("h1, .plate")) == ["Dan Reyes", "AB 123"]

    tab.click("Edit details")
    tab.type("Plate", "cd 456")
    tab.click("Save")
    tab.click("Drivers")
    expect tab.texts(css("tbody td"))
      == ["Dan Reyes", "Tor Haulage", "CD 456", "Load as usual", "0", "0", "Never"]
  })
}

test "nobody is listed twice, though two drivers may share a truck" {
  play(() => {
    cy = new_clerk("cy")
    _ = add_driver(cy, "Dan Reyes")
    expect add_driver(cy, " dan REYES", "ZZ 9") fails e and e.message.contains("already listed")
    eve = add_driver(cy, "Eve Marsh")
    saved = cy.send(Server.records.get(eve)).details
    renaming = Server.drivers.update(eve, Edit.of(saved, Details { ..saved, name: "Dan Reyes" }))
    expect cy.send(renaming) fails e and e.message.contains("already listed")
    expect cy.send(Server.drivers.list()).size == 2
  })
}

test "the table has the most points first, and counts the drivers by their handling"
    with test_tabs {
  play(() => {
    cy = new_clerk("cy")
    rate(cy, add_driver(cy, "Ada"), "4.....")
    rate(cy, add_driver(cy, "Bo"), "3")
    wait(2h)
    rate(cy, add_driver(cy, "Dan"), "42.")
    rate(cy, add_driver(cy, "Eve"), "2")
    tab = cy.open_tab("/drivers")
    expect tab.texts(css("tbody td")).chunks(7).map(row => "{row[0]}: {row[3..].join(", ")}") == [
      "Dan: Supervised loading, 6, 3, now",
      "Bo: Warning, 3, 1, 2 hours ago",
      "Eve: Load as usual, 2, 1, now",
      "Ada: Load as usual, 0, 6, 2 hours ago",
    ]
    expect tab.texts(css(".stats dt, .stats dd"))
      == ["Supervised loading", "1", "Warning", "1", "Load as usual", "2"]
  })
}
