// Which names of drivers, hauliers and faults count as the same.
import calls { Edit }
import test_tabs { css }
import server/scenarios { TestClient }
import ./account { as_manager }
import ./arrivals { book, record_of }
import ./cancellations { cancel_mark }
import ./drivers { Details, rename }
import ./main { play, play_on }
import ./people { new_clerk }
import ./repeats { mark, standing_of }
import ./rows { Name }
import ./scale { rate }
import ./site_rules { change_policy }

fn driver(name: Name, haulier: Name = "Tor Haulage") -> Details {
  Details { name, haulier, plate: "AB 123" }
}

fn edit_details(clerk: TestClient, driver_id: Str, details: Details) {
  _ = clerk.send(
    Server.drivers.update(driver_id, Edit.of(record_of(clerk, driver_id).details, details))
  )
}

test "a driver who is only respaced or recapitalized is already listed" with scenarios {
  (first, second) = each(
    (driver("Dan Reyes", haulier: "A&B Haulage"), driver("Dan Reyes", haulier: "A & B Haulage")),
    (driver("J.P. Smith"), driver("J. P. Smith")),
    (driver("Ali Yıldız"), driver("ALI YILDIZ")),
    (driver("İbrahim Yılmaz"), driver("İBRAHİM YILMAZ")),
    (driver("Νίκος Παππάς"), driver("ΝΙΚΟΣ ΠΑΠΠΑΣ")),
  )

  play(() => {
    cy = new_clerk("cy")
    _ = cy.send(Server.drivers.add(first))
    expect cy.send(Server.drivers.add(second)) fails e and e.message.contains("already listed")
    eve = cy.send(Server.drivers.add(driver("Eve Marsh")))
    expect edit_details(cy, eve, second) fails e and e.message.contains("already listed")
  })
}

test "a space in a word, or a Latin accent, makes another driver" with scenarios {
  play(() => {
    cy = new_clerk("cy")
    names: List<Name> = ["Ann Marie", "Annmarie", "René Roy", "Rene Roy"]
    for name in names { _ = cy.send(Server.drivers.add(driver(name))) }
    expect cy.send(Server.drivers.list()).size == 4
  })
}

test "a fault that's only respaced or recapitalized is still repeated" with scenarios, test_tabs {
  (first, second) = each(
    ("No hard hat/hi-vis", "No hard hat / hi-vis"),
    ("Overloaded (>44t)", "Overloaded(>44t)"),
    ("Aşırı yük", "AŞIRI YÜK"),
  )

  play(() => {
    (manager, cy) = (as_manager(), new_clerk("cy"))
    dan = cy.send(Server.drivers.add(driver("Dan")))
    change_policy(manager, rules => rules.faults[3].name = first)
    mark(cy, dan, first)
    change_policy(manager, rules => rules.faults[3].name = second)
    expect cy.open_tab("/scale/{dan}").texts(css(".fault-buttons .badge"))[3] == "+3 repeat"
    mark(cy, dan, second)
    expect standing_of(cy, dan).0 == 5
    cancel_mark(manager, dan, 1)
    expect standing_of(cy, dan).0 == 2
    expect change_policy(manager, rules => rules.faults[0].name = first) fails e
      and e.message.contains("listed twice")
  })
}

test "other punctuation, or a space in a word, makes another fault" with scenarios {
  (first, second) = each(("Load >44t", "Load <44t"), ("Tailgate", "Tail gate"))
  play(() => {
    manager = as_manager()
    dan = manager.send(Server.drivers.add(driver("Dan")))
    for name in [first, second] {
      change_policy(manager, rules => rules.faults[3].name = name)
      mark(manager, dan, name)
    }

    expect standing_of(manager, dan).0 == 4
  })
}

// The last release that told these apart wrote this store. It has Dan Reyes of "A&B Haulage" and of
// "A & B Haulage". Eve had 4 points, for "No hard hat/hi-vis" and then "No hard hat / hi-vis". The
// list of faults ends in "Overloaded (>44t)" and "Overloaded(>44t)", of 2 points each.
const old_snapshot: [u8] = embed "before_respacing/state.0"
const old_changes: [u8] = embed "before_respacing/state.1"
const old_end: [u8] = embed "before_respacing/state.end"

test "saved names that are now the same still work, until an edit tells them apart" with scenarios {
  files: [(Str, [u8])] = [
    ("data/state.0", old_snapshot),
    ("data/state.1", old_changes),
    ("data/state.end", old_end),
  ]
  play_on(files, () => {
    (manager, cy) = (as_manager(), new_clerk("cy"))
    [dan, twin, eve] =
      cy.send(Server.drivers.list()).map(it => it.id) else panic("three are listed")
    expect standing_of(cy, eve).0 == 5
    for id in [dan, twin] {
      book(cy, id)
      mark(cy, id, "Overloaded (>44t)")
      mark(cy, id, "Overloaded(>44t)")
      rate(cy, id, ".")
      expect standing_of(cy, id).0 == 5
      replated = Details { ..record_of(cy, id).details, plate: "ZZ 9" }
      expect edit_details(cy, id, replated) fails e and e.message.contains("already listed")
    }

    rename(cy, twin, "Dan J. Reyes")
    expect change_policy(manager, rules => rules.warning_at = 4) fails e
      and e.message == "“Overloaded(>44t)” is listed twice."
    change_policy(manager, rules => rules.faults[5].name = "Overloaded (>32t)")
  })
}
