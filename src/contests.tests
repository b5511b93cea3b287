import tasks
import test_tabs { css }
import server/scenarios { TestClient }
import ./account { as_manager }
import ./main { play }
import ./people { new_clerk }
import ./records
import ./scale { rate }
import ./sign_ins { new_driver }

with scenarios

pub fn contest(driver: TestClient, visit: Int, reason: Reason = "It wasn't me.") {
  driver.send(Server.contests.raise(visit, reason))
}

test "a driver contests a mark, which still counts, and a clerk can't read why" with test_tabs {
  play(() => {
    cy = new_clerk("cy")
    (dan, id) = new_driver(cy, "dan")
    rate(cy, id, ".3")
    cab = dan.open_tab("/record")
    cab.click("Contest the mark from visit 2")
    cab.type("Why is it wrong?", " ")
    cab.click("Send contest")
    expect cab.is_visible("Say why, in up to 1,000 characters.")
    cab.type("Why is it wrong?", "The truck was empty.")
    cab.click("Send contest")
    expect cab.is_visible("The truck was empty.") and cab.is_visible("3 points")
    expect not cab.is_visible("Contest the mark from visit 2")

    scale_house = cy.open_tab("/drivers/{id}")
    expect scale_house.is_visible("Contested, and waiting for the manager")
    expect not scale_house.is_visible("The truck was empty.")
    expect as_manager().open_tab("/drivers/{id}").is_visible("The truck was empty.")
  })
}

test "a mark is contested once, even from two devices at the same time" {
  play(() => {
    cy = new_clerk("cy")
    (dan, id) = new_driver(cy, "dan")
    rate(cy, id, "34")
    replies = tasks.map_index(2, i => dan.post_call(Server.contests.raise(1, "Reason {i}")))
    expect replies.count(reply => reply.status() < 300) == 1
    expect replies.count(reply => reply.contains("only once")) == 1
    contest(dan, 2)
  })
}

test "only a mark can be contested, and only by its driver" with test_tabs {
  play(() => {
    cy = new_clerk("cy")
    ((dan, id), (eve, _)) = (new_driver(cy, "dan"), new_driver(cy, "eve"))
    rate(cy, id, "3.")
    expect contest(dan, each(-1, 0, 2, 3)) fails e and e.kind is :not_found
    expect contest(eve, 1) fails e and e.kind is :not_found
    expect contest(cy, 1) fails e and e.kind is :forbidden
    expect cy.open_tab("/drivers/{id}").count(css(".mark button")) == 0
    expect dan.send(Server.records.get(id)).marks[0].contest is none
  })
}
