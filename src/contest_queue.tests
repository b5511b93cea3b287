import test_tabs { css }
import server/scenarios { wait }
import ./main { play }
import ./people
import ./testing/actions { contest, rate, rule_on }
import ./testing/cast { as_manager, id_of, new_clerk, new_driver }
import ./testing/readings { points_of, record_of }

with scenarios

test "a manager sees what each verdict would do, and works through the queue" with test_tabs {
  play(() => {
    cy = new_clerk("cy")
    ((dan, dan_id), (eve, eve_id)) = (new_driver(cy, "dan"), new_driver(cy, "eve"))
    rate(cy, dan_id, "34..")
    rate(cy, eve_id, "1")
    office = as_manager().open_tab("/contests")
    expect office.is_visible("Nothing is waiting.") and office.count(css("nav .badge")) == 0

    contest(eve, 1)
    wait(1m)
    contest(dan, 2, "Nobody waved me on.")
    wait(5s)
    expect office.texts(css("nav .badge")) == ["2"]
    expect office.texts(css(".case h3"))
      == ["eve: Skipped the wheel wash", "dan: Ignoring directions"]
    expect office.texts(css(".case .worth")) == ["1 point", "4 points"]
    expect office.texts(css(".case:nth-of-type(2) .said > *")) == [
      "Marked by cy · Mar 1, 2027",
      "No note was left.",
      "dan · Mar 1, 2027",
      "Nobody waved me on.",
    ]
    expect office.texts(css(".case:nth-of-type(2) .outcome :is(b, .badge, small)")) == [
      "If upheld", "7 points", "Supervised loading", "Clear after 8 clean visits",
      "If canceled", "3 points", "Warning", "Clear after 2 clean visits",
    ]

    office.click("Cancel dan's mark from visit 2")
    office.click("Cancel it")
    expect record_of(dan, dan_id).summary.visits_to_clear == 2

    office.click("Uphold eve's mark from visit 1")
    office.click("Uphold it")
    expect office.is_visible("Tell the driver why the mark stands.")
    office.type("Reply about eve's mark from visit 1", "There's mud on the road.")
    office.click("Uphold eve's mark from visit 1")
    office.click("Uphold it")
    expect office.texts(css(".decided a, .decided .status")) == ["eve", "Upheld", "dan", "Canceled"]
    expect office.is_visible("Nothing is waiting.") and office.count(css("nav .badge")) == 0
  })
}

test "a manager is told that canceling a worked-off mark can only help with later ones"
    with test_tabs {
  play(() => {
    cy = new_clerk("cy")
    (dan, id) = new_driver(cy, "dan")
    rate(cy, id, "24.......")
    contest(dan, 1)
    office = as_manager().open_tab("/contests")
    expect office.texts(css(".case .fate"))
      == ["This mark has been worked off, so canceling it can only help with later ones."]
    expect office.texts(css(".outcome :is(b, .badge, small)")) == [
      "If upheld", "4 points", "Warning", "Clear after 3 clean visits",
      "If canceled", "0 points", "Load as usual",
    ]
  })
}

test "a manager whose decision arrives second is told what was decided" with test_tabs {
  play(() => {
    manager = as_manager()
    (dan, id) = new_driver(manager, "dan")
    rate(manager, id, "3")
    contest(dan, 1)
    office = manager.open_tab("/contests")
    office.click("Cancel dan's mark from visit 1")
    office.set_network(:late_request(2s))
    office.click("Cancel it")
    rule_on(as_manager(), id, 1, :upheld)
    wait(5s)
    expect office.has_text(css("body"), "This mark has already been upheld, and that's final.")
    expect points_of(dan, id) == 3
  })
}

test "the queue is only for managers, who get no buttons for their own contest" with test_tabs {
  play(() => {
    (manager, cy) = (as_manager(), new_clerk("cy"))
    (dan, id) = new_driver(cy, "dan")
    rate(cy, id, "3")
    contest(dan, 1)
    expect cy.open_tab("/contests").is_visible("Only the site manager can do that.")
    manager.send(Server.people.set_role(id_of(manager, "dan"), :manager))
    office = dan.open_tab("/contests")
    expect office.count(css(".case")) == 1 and office.count(css(".case button")) == 0
  })
}
