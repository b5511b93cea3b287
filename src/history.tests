import test_tabs { css }
import server/scenarios
import ./main { play }
import ./testing/actions { book, canceling, rate }
import ./testing/cast { add_driver, as_manager, new_clerk, new_driver }

test "the history says what each visit did, ten to a page" with scenarios, test_tabs {
  play(() => {
    cy = new_clerk("cy")
    dan = add_driver(cy, "Dan")
    rate(cy, dan, "..3..1......")
    tab = cy.open_tab("/drivers/{dan}")
    expect tab.texts(css(".history td:nth-child(4)")).join(" ") == "1 1 1 1 4 4 4 3 3 3"
    expect tab.texts(css(".history td:nth-child(3) small"))[2..7] == [
      "Counted 1 of 5",
      "Erased the mark from visit 3",
      "Counted 4 of 5",
      "Counted 3 of 5",
      "Added 1 point",
    ]
    expect tab.texts(css(".history .danger")) == ["Skipped the wheel wash", "Uncovered load"]

    tab.click("Next page")
    expect tab.texts(css(".history td:nth-child(1)")) == ["2", "1"]
    expect tab.texts(css(".history td:nth-child(3) small"))[0] == "Nothing to work off"
    expect tab.texts(css(".history td:nth-child(2) small"))[0] == "9:00 AM · cy"
  })
}

test "staff see what was due at a visit that wasn't booked in, whatever is canceled later"
    with scenarios, test_tabs {
  play(() => {
    (manager, cy) = (as_manager(), new_clerk("cy"))
    (hal, id) = new_driver(cy, "hal")
    rate(cy, id, "42.")
    book(cy, id)
    rate(cy, id, ".")
    manager.send(canceling(manager, id, 1))
    expect cy.open_tab("/drivers/{id}").texts(css(".history .missed"))
      == ["Not booked in, and supervision was due", "Not booked in, and a warning was due"]
    expect hal.send(Server.history.page(id, Query {})).rows.all(line => line.due is none)
  })
}
