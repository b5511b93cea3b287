import test_tabs { css }
import server/scenarios { wait }
import ./account
import ./contest_queue
import ./main { play }
import ./people
import ./sign_ins
import ./testing/actions { contest, rate, rename, rule_on }
import ./testing/cast { add_driver, as_manager, id_of, invited, new_clerk, new_driver }
import ./testing/readings { record_of }

with scenarios

test "a clerk adds a driver, whose details are tidied, and corrects them" with test_tabs {
  play(() => {
    tab = new_clerk("cy").open_tab("/drivers")
    expect tab.is_visible("No drivers yet.")
    tab.click("New driver")
    tab.type("Name", " Dan Reyes ")
    tab.type("Haulier", "Tor Haulage")
    tab.type("Plate", "ab 123")
    tab.click("Add driver")
    expect tab.texts(css("h1, .plate")) == ["Dan Reyes", "AB 123"]

    tab.click("Edit details")
    tab.type("Plate", "cd 456")
    tab.click("Save")
    tab.click("Drivers")
    expect tab.texts(css("tbody td"))
      == ["Dan Reyes", "Tor Haulage", "CD 456", "Load as usual", "0", "0", "Never"]
  })
}

test "renaming the record of someone who also drives doesn't change who gave or decided a mark" {
  play(() => {
    (manager, cy, cleo) = (as_manager(), new_clerk("cy"), new_clerk("cleo"))
    ((max, max_id), (dan, dan_id)) = (invited("max", :manager), new_driver(cy, "dan"))
    (cy_record, max_record) = (add_driver(cy, "C. Young"), add_driver(cy, "M. Hale"))
    manager.send(Server.sign_ins.give(cy_record, "cy@example.com"))
    manager.send(Server.sign_ins.give(max_record, "max@example.com"))
    rate(cy, dan_id, "34")
    contest(dan, 1)
    contest(dan, 2)
    rule_on(max, dan_id, 1, :upheld)

    // The decision stays his, even if he has since left the staff.
    manager.send(Server.people.set_role(max_id, each(:manager, :driver)))
    rename(cleo, cy_record, "Somebody else")
    rename(cleo, max_record, "Site manager")
    expect manager.send(Server.contest_queue.get()).waiting[0].clerk == "cy"
    expect record_of(dan, dan_id).marks[0].contest?.words?.reply?.manager == "max"
  })
}

test "a driver goes by their corrected name, and keeps it when they join the staff" {
  play(() => {
    (manager, cy) = (as_manager(), new_clerk("cy"))
    (dan, id) = new_driver(cy, "dan")
    rename(cy, id, "Dan Reyes")
    if each(false, true) {
      manager.send(Server.people.set_role(id_of(manager, "dan"), :clerk))
    }

    expect dan.send(Server.account.me()).name == "Dan Reyes"
    expect manager.send(Server.people.list()).last()?.name == "Dan Reyes"
  })
}

test "the table has the most points first, and counts the drivers by their handling"
    with test_tabs {
  play(() => {
    cy = new_clerk("cy")
    rate(cy, add_driver(cy, "Ada"), "4.....")
    rate(cy, add_driver(cy, "Bo"), "3")
    wait(2h)
    rate(cy, add_driver(cy, "Dan"), "42.")
    rate(cy, add_driver(cy, "Eve"), "2")
    tab = cy.open_tab("/drivers")
    expect tab.texts(css("tbody td")).chunks(7).map(row => "{row[0]}: {row[3..].join(", ")}") == [
      "Dan: Supervised loading, 6, 3, now",
      "Bo: Warning, 3, 1, 2 hours ago",
      "Eve: Load as usual, 2, 1, now",
      "Ada: Load as usual, 0, 6, 2 hours ago",
    ]
    expect tab.texts(css(".stats dt, .stats dd"))
      == ["Supervised loading", "1", "Warning", "1", "Load as usual", "2"]
  })
}
