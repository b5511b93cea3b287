import test_tabs { css }
import server/scenarios { Checkpoint, checkpoint, last_as_reply, wait }
import ./main { play }
import ./people
import ./sign_ins
import ./testing/actions { contest, rate, rule_on }
import ./testing/cast { add_driver, as_manager, invited, new_clerk, new_driver, signed_in }

with scenarios

fn mail_counts(since: Checkpoint, names: [Str]) -> List<Int> {
  wait(1m)
  names.map(name => Int(since.outgoing_calls("MAIL {name}@example.com").size))
}

test "a driver is told of a mark and a decision, and a manager of a contest" {
  play(() => {
    cy = new_clerk("cy")
    ((dan, id), _) = (new_driver(cy, "dan"), new_driver(cy, "eve"))
    (since, everyone) = (checkpoint(), ["dan", "eve", "cy", "manager"])
    rate(cy, id, ".3.")
    expect mail_counts(since, everyone) == [1, 0, 0, 0]
    expect last_as_reply(since.outgoing_calls("MAIL")).contains("https://app.example/record")

    contest(dan, 2)
    expect mail_counts(since, everyone) == [1, 0, 0, 1]
    expect last_as_reply(since.outgoing_calls("MAIL")).contains("https://app.example/contests")

    rule_on(as_manager(), id, 2, :canceled)
    expect mail_counts(since, everyone) == [2, 0, 0, 1]
  })
}

test "an address that hasn't accepted its invitation isn't told of a mark" {
  play(() => {
    (cy, since) = (new_clerk("cy"), checkpoint())
    id = add_driver(cy, "Dan")
    cy.send(Server.sign_ins.give(id, "dan@example.com"))
    expect mail_counts(since, ["dan"]) == [1]
    rate(cy, id, "3")
    expect mail_counts(since, ["dan"]) == [1]
  })
}

test "every manager is told of a contest, unless they're disabled" {
  play(() => {
    (manager, cy, _, (_, mo_id)) =
      (as_manager(), new_clerk("cy"), invited("max", :manager), invited("mo", :manager))
    manager.send(Server.people.set_disabled(mo_id, true))
    (dan, id) = new_driver(cy, "dan")
    rate(cy, id, "3")
    since = checkpoint()
    contest(dan, 1)
    expect mail_counts(since, ["manager", "max", "mo", "cy"]) == [1, 1, 0, 0]
  })
}

test "a driver is never mailed about a mark from while they were disabled" with test_tabs {
  play(() => {
    cy = new_clerk("cy")
    (_, id) = new_driver(cy, "dan")
    (office, since) = (as_manager().open_tab("/people"), checkpoint())
    office.click("Change dan@example.com")
    office.click("Disable")
    (tab, status) = (cy.open_tab("/drivers/{id}"), css(".sign-in-panel small"))
    expect tab.texts(status) == ["Disabled by a manager"]
    rate(cy, id, "3")
    expect mail_counts(since, ["dan"]) == [0]

    office.click("Change dan@example.com")
    office.click("Enable")
    wait(1h)
    expect tab.texts(status) == ["In use"] and mail_counts(since, ["dan"]) == [0]
    expect signed_in("dan").open_tab("/record").texts(css(".banner .points")) == ["3 points"]
    rate(cy, id, "2")
    expect mail_counts(since, ["dan"]) == [1]
  })
}
