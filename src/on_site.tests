import test_tabs { css }
import server/scenarios { move_clock, wait }
import ./main { play }
import ./ratings
import ./scale
import ./testing/actions { book, canceling, change_policy, closing, rate, seen_driver }
import ./testing/cast { add_driver, as_manager, invited, new_clerk }
import ./testing/readings { record_of }

with scenarios

expect not is_overdue(Moment.epoch(), Moment.epoch() + 2h)
expect is_overdue(Moment.epoch(), Moment.epoch() + 2h + 1ms)

test "the list has the handling that was booked, and the present one if it differs" with test_tabs {
  play(() => {
    (manager, cy) = (as_manager(), new_clerk("cy"))
    gus = add_driver(cy, "Gus")
    rate(cy, gus, "2")
    change_policy(manager, rules => rules.warning_at = 2)
    book(cy, gus)
    tab = cy.open_tab("/scale")
    expect tab.texts(css(".on-site .handled > *")) == ["Warning"]
    manager.send(canceling(manager, gus, 1))
    wait(5s)
    expect tab.texts(css(".on-site .handled > *"))
      == ["Booked in with", "Warning", "Now", "Load as usual"]
  })
}

test "the earliest is first, and is flagged after two hours, but never closed" with test_tabs {
  play(() => {
    (cy, cleo) = (new_clerk("cy"), new_clerk("cleo"))
    (jon, ida) = (add_driver(cy, "Jon"), add_driver(cy, "Ida"))
    book(cy, ida)
    wait(30m)
    book(cy, jon)
    wait(89m)
    tab = cy.open_tab("/scale")
    shown = css(".on-site :is(a, .flag, .time)")
    expect tab.texts(shown) == ["Ida", "1 h 59 min", "Jon", "1 h 29 min"]
    wait(125s)
    expect tab.texts(shown) == ["Ida", "Overdue", "2 h 1 min", "Jon", "1 h 31 min"]

    tab.close()
    wait(22h)
    expect cy.open_tab("/scale").texts(shown)
      == ["Ida", "Overdue", "24 h 1 min", "Jon", "Overdue", "23 h 31 min"]
    expect cy.send(Server.ratings.latest()).is_empty()

    stale = Server.scale.rate_clean(seen_driver(cy, ida))
    cleo.send(closing(cleo, ida))
    expect cy.send(stale) fails e and e.message.contains("has arrived or left")
    expect record_of(cy, ida).visit_count == 0
    expect cy.send(Server.on_site.list()).map(line => line.driver) == ["Jon"]
  })
}

test "nobody has been on site for less than no time, even if the clock is set back" {
  play(() => {
    cy = new_clerk("cy")
    book(cy, add_driver(cy, "Dan"))
    move_clock(-1h)
    expect cy.send(Server.on_site.list()) is [OnSite { minutes: 0, is_overdue: false, .. }]
  })
}

test "a driver can't get the list" {
  play(() => {
    expect invited("dan", :driver).0.send(Server.on_site.list()) fails e and e.kind is :forbidden
  })
}
