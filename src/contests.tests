import tasks
import test_tabs { css }
import server/scenarios { wait }
import ./main { play }
import ./people
import ./testing/actions { contest, contesting, deciding, rate, rule_on }
import ./testing/cast { as_manager, id_of, invited, new_clerk, new_driver }
import ./testing/readings { record_of }

with scenarios

test "a driver contests a mark, which still counts, and a clerk can't read why" with test_tabs {
  play(() => {
    cy = new_clerk("cy")
    (dan, id) = new_driver(cy, "dan")
    rate(cy, id, ".3")
    cab = dan.open_tab("/record")
    cab.click("Contest the mark from visit 2")
    cab.type("Why is it wrong?", " ")
    cab.click("Send contest")
    expect cab.is_visible("Say why, in up to 1,000 characters.")
    cab.type("Why is it wrong?", "The truck was empty.")
    cab.click("Send contest")
    expect cab.is_visible("The truck was empty.") and cab.is_visible("3 points")
    expect not cab.is_visible("Contest the mark from visit 2")

    scale_house = cy.open_tab("/drivers/{id}")
    expect scale_house.is_visible("Contested, and waiting for the manager")
    expect not scale_house.is_visible("The truck was empty.")
    expect as_manager().open_tab("/drivers/{id}").is_visible("The truck was empty.")
  })
}

test "a mark is contested once, even from two devices at the same time" {
  play(() => {
    cy = new_clerk("cy")
    (dan, id) = new_driver(cy, "dan")
    rate(cy, id, "34")
    replies = tasks.map_index(2, i => dan.post_call(contesting(dan, 1, "Reason {i}")))
    expect replies.count(reply => reply.status() < 300) == 1
    expect replies.count(reply => reply.contains("only once")) == 1
    contest(dan, 2)
  })
}

test "only a mark can be contested, and only by its driver" with test_tabs {
  play(() => {
    cy = new_clerk("cy")
    ((dan, id), (eve, _)) = (new_driver(cy, "dan"), new_driver(cy, "eve"))
    rate(cy, id, "3.")
    expect contest(dan, each(-1, 0, 2, 3)) fails e and e.kind is :not_found
    expect eve.send(contesting(dan, 1, "For Dan")) fails e and e.kind is :not_found
    expect cy.send(contesting(dan, 1, "For Dan")) fails e and e.kind is :forbidden
    expect cy.open_tab("/drivers/{id}").count(css(".mark button")) == 0
    expect record_of(dan, id).marks[0].contest is none
  })
}

// ## Decisions

test "canceling a mark that was worked off frees its clean visits for the next" with test_tabs {
  play(() => {
    cy = new_clerk("cy")
    (dan, id) = new_driver(cy, "dan")
    rate(cy, id, "34......2")
    cab = dan.open_tab("/record")
    expect cab.texts(css(".banner .points")) == ["6 points"]

    contest(dan, 1)
    rule_on(as_manager(), id, 1, :canceled)
    wait(5s)
    expect cab.texts(css(".banner h2, .banner p"))
      == ["You're in good standing", "5 more clean visits will clear the record.", "2 points"]
    expect cab.texts(css(".past .fate"))
      == ["Worked off on Mar 1, 2027", "This now counts as a clean visit."]
    expect cab.texts(css(".said .written")) == ["It wasn't me.", "I checked the camera."]
    expect cab.texts(css(".history td:nth-child(3) > span")).last() == "Uncovered load canceled"
    expect cab.texts(css(".strip .marked")) == ["4", "2"]
  })
}

test "an upheld mark changes nothing, and can't be contested or decided again" with test_tabs {
  play(() => {
    (manager, cy) = (as_manager(), new_clerk("cy"))
    (dan, id) = new_driver(cy, "dan")
    rate(cy, id, "3..")
    before = record_of(dan, id).summary
    contest(dan, 1)
    rule_on(manager, id, 1, :upheld)
    expect record_of(dan, id).summary == before
    expect dan.open_tab("/record").is_visible("Contested, and upheld")
    expect contest(dan, 1) fails e and e.message.contains("only once")
    expect rule_on(manager, id, 1, :canceled) fails e and e.message.contains("already been upheld")
  })
}

test "of two managers who decide at once, one's verdict stands" {
  play(() => {
    managers = [as_manager(), invited("max", :manager).0]
    (dan, id) = new_driver(managers[0], "dan")
    rate(managers[0], id, "3")
    contest(dan, 1)
    replies = tasks.map_index(2, i => {
      managers[i].post_call(deciding(id, 1, Verdict.all[i], "Seen."))
    })

    expect replies.count(reply => reply.status() < 300) == 1
    winner = replies.find_where(reply => reply.status() < 300) else never
    expect record_of(dan, id).marks[0].contest?.verdict == Verdict.all[winner]
  })
}

test "only a manager decides, only a contested mark, and never their own" {
  play(() => {
    (manager, cy) = (as_manager(), new_clerk("cy"))
    (dan, id) = new_driver(cy, "dan")
    rate(cy, id, "34")
    contest(dan, 1)
    expect rule_on(dan, id, 1, :canceled) fails e and e.kind is :forbidden
    expect rule_on(cy, id, 1, :canceled) fails e and e.kind is :forbidden
    expect rule_on(manager, id, 2, :canceled) fails e and e.kind is :not_found
    manager.send(Server.people.set_role(id_of(manager, "dan"), :manager))
    expect rule_on(dan, id, 1, :canceled) fails e and e.message.contains("your own contest")
  })
}
