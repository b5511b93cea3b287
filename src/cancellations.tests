import test_tabs { css }
import server/scenarios { checkpoint, kill, last_as_reply, start, wait }
import ./contest_queue
import ./main { play }
import ./people
import ./policy
import ./ratings
import ./scale
import ./testing/actions {
  cancel_mark, canceling, contest, contesting, rate, removal, remove_stranger, rule_on, seen_driver,
  taking_back,
}
import ./testing/cast { add_driver, as_manager, id_of, invited, new_clerk, new_driver, new_sign_in }
import ./testing/races { expect_one_winner }
import ./testing/readings { points_of, record_of }

with scenarios

test "a manager sees the standing that would follow, and has to give a reason" with test_tabs {
  play(() => {
    (manager, cy) = (as_manager(), new_clerk("cy"))
    id = add_driver(cy, "Fay")
    rate(cy, id, "3...4")
    wait(24h)
    rate(cy, id, ".")
    wait(24h)
    office = manager.open_tab("/drivers/{id}")
    office.click("Cancel the mark from visit 5")
    expect office.texts(css(".outcome :is(b, .badge, small)")) == [
      "Now", "7 points", "Supervised loading", "Clear after 6 clean visits",
      "If canceled", "0 points", "Load as usual",
    ]

    office.type("Why is it being canceled?", each(" ", "é".repeat(501)))
    office.click("Cancel the mark")
    expect office.is_visible("Say why, in up to 500 characters.") and points_of(cy, id) == 7
    office.type("Why is it being canceled?", "é".repeat(500))
    office.click("Cancel the mark")
    expect office.count(css("dialog")) == 0
    expect office.texts(css(".banner h2, .banner .points")) == ["Load as usual", "0 points"]
    expect office.texts(css(".past h3, .past .fate")) == [
      "Ignoring directions", "This now counts as a clean visit.",
      "Uncovered load", "Worked off on Mar 2, 2027",
    ]

    // One that's worked off can still be canceled.
    office.click("Cancel the mark from visit 1")
    expect office.value("Why is it being canceled?") == ""
  })
}

test "a manager whose mark is replaced while they type is told, and can cancel the new one"
    with test_tabs {
  play(() => {
    (manager, cy) = (as_manager(), new_clerk("cy"))
    id = add_driver(cy, "Dan")
    faults = policy.usual().faults
    cy.send(Server.scale.mark_fault(seen_driver(cy, id), faults[4], ""))
    office = manager.open_tab("/drivers/{id}")
    office.click("Cancel the mark from visit 1")
    office.type("Why is it being canceled?", "The scale was off.")
    cy.send(taking_back(cy))
    wait(each(0s, 5s))
    cy.send(Server.scale.mark_fault(seen_driver(cy, id), faults[2], ""))
    wait(5s)
    expect office.is_visible("Cancel “Overloaded”")
    office.click("Cancel the mark")
    expect office.has_text(css("dialog"), "This mark has changed since you saw it")
    office.click("Cancel the mark")
    expect points_of(cy, id) == 3

    office.click("Go back")
    office.click("Cancel the mark from visit 1")
    expect office.is_visible("Cancel “Speeding on site”")
    office.type("Why is it being canceled?", "Wrong driver")
    expect cy.send(Server.ratings.latest())[0].time_to_take_back is not none
    office.click("Cancel the mark")
    expect points_of(cy, id) == 0
    expect cy.send(Server.ratings.latest())[0].time_to_take_back is none
    expect cy.send(taking_back(cy)) fails e and e.message.contains("has canceled this mark")
  })
}

test "canceling a mark that was worked off frees its clean visits, and the driver is mailed" {
  play(() => {
    (manager, cy) = (as_manager(), new_clerk("cy"))
    (_, gus) = new_driver(cy, "gus")
    rate(cy, gus, "24.......")
    expect record_of(cy, gus).marks[0].fate is :worked_off(_)
    expect points_of(cy, gus) == 4
    expect manager.send(Server.cancellations.preview(gus, 1))?.points == 0
    wait(1m)

    since = checkpoint()
    cancel_mark(manager, gus, 1)
    wait(1m)
    expect since.outgoing_calls("MAIL").size == 1
    expect last_as_reply(since.outgoing_calls("MAIL gus@example.com"))
      .contains("https://app.example/record")
    kill()
    start([])
    expect points_of(cy, gus) == 0
  })
}

test "the driver and the managers read who canceled a mark and why, and a clerk doesn't"
    with test_tabs {
  play(() => {
    (manager, cy) = (as_manager(), new_clerk("cy"))
    id = add_driver(cy, "Fay")
    rate(cy, id, "3")
    wait(24h)
    cancel_mark(invited("max", :manager).0, id, 1)
    expect cy.open_tab("/drivers/{id}").texts(css(".thread :is(p, small)")) == ["Canceled"]

    fay = new_sign_in(cy, id, "fay")
    tab = if each(false, true) {
      fay.open_tab("/record")
    } else {
      manager.open_tab("/drivers/{id}")
    }

    expect tab.texts(css(".thread :is(p, small)"))
      == ["Canceled without a contest", "max · Mar 2, 2027", "Wrong driver"]
    expect tab.count(css(".mark button")) == 0
    expect contest(fay, 1) fails e and e.message.contains("has been canceled")
  })
}

test "the latest decisions are the ten newest, with a contest or without" with test_tabs {
  play(() => {
    manager = as_manager()
    (dan, id) = new_driver(manager, "dan")
    rate(manager, id, "111111111111")
    for visit in reverse 1..=12 {
      wait(1s)
      if visit % 3 == 0 {
        contest(dan, visit)
        rule_on(manager, id, visit, if visit == 3 { :canceled } else { :upheld })
      } else {
        cancel_mark(manager, id, visit)
      }
    }

    expect manager.send(Server.contest_queue.get()).decided.map(case => case.visit)
      == [1, 2, 3, 4, 5, 6, 7, 8, 9, 10]
    expect manager.open_tab("/contests").texts(css(".decided .status"))[1..6] == [
      "Canceled without a contest",
      "Canceled",
      "Canceled without a contest",
      "Canceled without a contest",
      "Upheld",
    ]
  })
}

test "only a manager cancels a mark, and never on a record that is or was their own"
    with test_tabs {
  play(() => {
    (manager, cy) = (as_manager(), new_clerk("cy"))
    (dan, id) = new_driver(cy, "dan")
    rate(cy, id, "3")
    call = canceling(manager, id, 1)
    for outsider in [cy, dan] {
      expect outsider.send(call) fails e and e.kind is :forbidden
      expect outsider.send(Server.cancellations.preview(id, 1)) fails e and e.kind is :forbidden
    }

    manager.send(Server.people.set_role(id_of(manager, "dan"), :manager))
    expect dan.send(call) fails e and e.message.contains("your own record")
    manager.send(removal(manager, id))
    expect dan.send(call) fails e and e.message.contains("your own record")
    expect dan.open_tab("/drivers/{id}").count(css(".mark button")) == 0
    expect points_of(cy, id) == 3
  })
}

test "a mark is canceled only if it's still open, and has no contest but those set aside" {
  play(() => {
    manager = as_manager()
    (stranger, id) = new_driver(manager, "dan")
    rate(manager, id, ".1234")
    for visit in 2..=4 { contest(stranger, visit) }
    rule_on(manager, id, 3, :upheld)
    rule_on(manager, id, 4, :canceled)
    cancel_mark(manager, id, 5)
    for visit in [Int.min_value(), 0, 1, 6] {
      expect manager.send(Server.cancellations.preview(id, visit)) is none
      expect cancel_mark(manager, id, visit) fails e and e.kind is :not_found
    }

    expect cancel_mark(manager, id, 2) fails e and e.message.contains("decide it under Contests")
    expect cancel_mark(manager, id, 3) fails e and e.message.contains("already been upheld")
    expect cancel_mark(manager, id, 4) fails e and e.message.contains("already been canceled")
    expect cancel_mark(manager, id, 5) fails e and e.message.contains("already been canceled")
    expect contest(stranger, 5) fails e and e.message.contains("has been canceled")
    expect points_of(manager, id) == 3

    remove_stranger(manager, id)
    cancel_mark(manager, id, 3)
    expect points_of(manager, id) == 1
  })
}

type Meanwhile = taken_back | replaced | given_again | now_clean | contested | set_aside

test "nothing is canceled if anything has happened to the mark since the manager saw it" {
  play(() => {
    (manager, cy) = (as_manager(), new_clerk("cy"))
    (dan, id) = new_driver(cy, "dan")
    rate(cy, id, "2")
    stale = canceling(manager, id, 1)
    wait(1s)
    change = each(Meanwhile.taken_back, :replaced, :given_again, :now_clean, :contested, :set_aside)
    if change is :contested | :set_aside { contest(dan, 1) } else { cy.send(taking_back(cy)) }
    match change {
      :replaced => rate(cy, id, "3")
      :given_again => rate(cy, id, "2")
      :now_clean => rate(cy, id, ".")
      :set_aside => remove_stranger(manager, id)
      :taken_back | :contested => {}
    }

    before = record_of(manager, id)
    expect manager.send(stale) fails e and (e.status else 500) < 500
    expect record_of(manager, id) == before
  })
}

test "of a cancellation, another, a contest and a take-back at once, only one succeeds" {
  play(() => {
    (manager, (max, _), cy) = (as_manager(), invited("max", :manager), new_clerk("cy"))
    (dan, id) = new_driver(cy, "dan")
    rate(cy, id, "3")
    attempts = [
      (copy manager, canceling(manager, id, 1)),
      (copy max, canceling(max, id, 1)),
      (copy dan, contesting(dan, 1, "It was covered.")),
      (copy cy, taking_back(cy)),
    ]

    _ = expect_one_winner(attempts)
  })
}
