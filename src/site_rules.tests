import test_tabs { css }
import server/scenarios
import ./main { play }
import ./testing/actions { change_policy }
import ./testing/cast { as_manager, invited }

with scenarios

test "a manager edits the rules, and a driver reads the new ones" with test_tabs {
  play(() => {
    office = as_manager().open_tab("/rules")
    office.click("Edit the rules")
    office.type("Points for fault 1", "5")
    for fault in ["Overloaded", "Speeding on site", "No hard hat or hi-vis"] {
      office.click("Remove {fault}")
    }

    office.click("Add a fault")
    office.type("Fault 4", "Littering")
    office.type("Points for fault 4", "2")
    office.type("Warning from", "9")
    office.click("Save")
    expect office.is_visible("A warning has to come at fewer points than a supervised loading.")
    office.type("Supervised loading from", "12")
    office.click("Save")

    cab = invited("dan", :driver).0.open_tab("/rules")
    expect cab.texts(css(".faults .name"))
      == ["Uncovered load", "Ignoring directions", "Skipped the wheel wash", "Littering"]
    expect cab.texts(css(".faults .badge")) == ["5 points", "4 points", "1 point", "2 points"]
    expect cab.texts(css(".bands .range"))
      == ["0 to 8 points", "9 to 11 points", "12 points or more"]
    expect not cab.is_visible("Edit the rules")
  })
}

test "the editor says what a name, a fault's points and a limit may be" with test_tabs {
  (field, typed, message) = each(
    ("Points for fault 1", "0", "Choose from 1 to 20 points."),
    ("Points for fault 1", "21", "Choose from 1 to 20 points."),
    ("Fault 1", "x".repeat(61), "Name the fault in up to 60 characters."),
    ("Warning from", "0", "Choose from 1 to 200 points."),
    ("Supervised loading from", "201", "Choose from 1 to 200 points."),
  )

  play(() => {
    manager = as_manager()
    office = manager.open_tab("/rules/edit")
    office.type(field, typed)
    office.click("Save")
    expect office.texts(css(".field-error")) == [message]
    expect manager.send(Server.site_rules.current()) == policy.usual()
  })
}

test "a range of just one number of points is listed as that number" with test_tabs {
  play(() => {
    office = as_manager().open_tab("/rules/edit")
    office.type("Warning from", "1")
    office.type("Supervised loading from", "2")
    office.click("Save")
    expect office.texts(css(".bands .range")) == ["0 points", "1 point", "2 points or more"]
  })
}

test "only a manager changes the rules, and not over another's change" {
  play(() => {
    (other, _) = invited("ann", each(:driver, :clerk))
    expect change_policy(other, policy => policy.warning_at = 5) fails e and e.kind is :forbidden

    manager = as_manager()
    seen = manager.send(Server.site_rules.current())
    change_policy(manager, policy => policy.warning_at = 5)
    stale = Edit.of(seen, Policy { ..seen, supervised_at: 9 })
    expect manager.send(Server.site_rules.change(stale)) fails e and e.code == "changed_elsewhere"
  })
}
