import test_tabs { css }
import server/scenarios { TestClient }
import ./main { play }
import ./people { new_clerk }

with scenarios

// Returns the driver's id.
pub fn add_driver(clerk: TestClient, name: Str, plate: Str = "AB 123") -> Text {
  clerk.send(Server.drivers.add(Details { name, haulier: "Tor Haulage", plate }))
}

test "a clerk adds a driver, whose details are tidied" with test_tabs {
  play(() => {
    tab = new_clerk("cy").open_tab("/drivers")
    expect tab.is_visible("No drivers yet.")
    tab.click("New driver")
    tab.type("Name", " Dan Reyes ")
    tab.type("Haulier", "Tor Haulage")
    tab.type("Plate", "ab 123")
    tab.click("Add driver")
    expect tab.texts(css("tbody td")) == ["Dan Reyes", "Tor Haulage", "AB 123"]
  })
}

test "nobody is listed twice, though two drivers may share a truck" {
  play(() => {
    cy = new_clerk("cy")
    _ = add_driver(cy, "Dan Reyes")
    expect add_driver(cy, " dan REYES", "ZZ 9") fails e and e.message.contains("already listed")
    _ = add_driver(cy, "Eve Marsh")
    expect cy.send(Server.drivers.list()).size == 2
  })
}
