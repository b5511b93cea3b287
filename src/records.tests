import test_tabs { css }
import server/scenarios { kill, start, wait }
import ./drivers
import ./main { play }
import ./policy { Fault }
import ./testing/actions { contest, fault_worth, rate, rule_on, taking_back }
import ./testing/cast { add_driver, as_manager, new_clerk, new_driver }
import ./testing/model { modeled_marks, modeled_points, then_clean }
import ./testing/readings { record_of }

with scenarios

test "a record shows the standing, and what has become of each mark" with test_tabs {
  play(() => {
    cy = new_clerk("cy")
    dan = add_driver(cy, "Dan")
    rate(cy, dan, "..3.1...")
    wait(24h)
    rate(cy, dan, ".24..")
    tab = cy.open_tab("/drivers/{dan}")
    expect tab.texts(css(".banner h2, .banner p")) == [
      "Supervise the loading",
      "8 more clean visits will end supervision, and 13 in all will clear the record.",
      "7 points",
    ]
    expect tab.texts(css(".remaining h3"))
      == ["Skipped the wheel wash", "No hard hat or hi-vis", "Ignoring directions"]
    expect tab.texts(css(".remaining .worth")) == ["1 point", "2 points", "4 points"]
    expect tab.texts(css(".remaining .fate"))
      == [3, 8, 13].map(count => "Gone after {count} more clean visits")
    expect tab.count(css(".pips .done")) == 2
    expect tab.texts(css(".past h3, .past .fate"))
      == ["Uncovered load", "Worked off on Mar 2, 2027"]
    expect tab.texts(css(".strip li")).join(",") == ",,3,,1,,,,,2,4,,"
  })
}

test "a record follows new visits, and its strip keeps to the last twenty" with test_tabs {
  play(() => {
    cy = new_clerk("cy")
    dan = add_driver(cy, "Dan")
    tab = cy.open_tab("/drivers/{dan}")
    expect tab.is_visible("No marks to work off.") and tab.is_visible("None. The record is clear.")

    rate(cy, dan, "4.....1.....2.....1.....3....")
    wait(5s)
    expect tab.is_visible("Give a warning")
    expect tab.is_visible("1 more clean visit will clear the record.")
    expect tab.is_visible("The last 20 of 29 visits, oldest first")
    expect tab.texts(css(".strip .marked")) == ["2", "1", "3"]
    expect tab.texts(css(".past .worth")) == ["1 point", "2 points", "1 point"]
    tab.click("Show all 4 past marks")
    expect tab.texts(css(".past .worth")).last() == "4 points"
  })
}

test "the strip's caption says how many visits there have been" with test_tabs {
  (history, caption) = each((".", "The only visit so far"), (".3.", "All 3 visits, oldest first"))
  play(() => {
    cy = new_clerk("cy")
    eve = add_driver(cy, "Eve")
    rate(cy, eve, history)
    expect cy.open_tab("/drivers/{eve}").texts(css(".strip figcaption")) == [caption]
  })
}

test "a warned driver is told when the warnings end, and when each mark was given" with test_tabs {
  play(() => {
    cy = new_clerk("cy")
    (dan, id) = new_driver(cy, "dan")
    rate(cy, id, "2")
    wait(25h)
    rate(cy, id, ".1")
    cab = dan.open_tab("/record")
    expect cab.is_visible(
      "4 more clean visits will end the warnings, and 9 in all will clear the record."
    )
    expect cab.texts(css(".mark hgroup p"))
      == ["Visit 1 · Mar 1, 2027, 9:00 AM", "Visit 3 · Mar 2, 2027, 10:00 AM"]
  })
}

// ## Against the plain model

type Worth = Int where 1 <= it <= 4
type Run = Int where 1 <= it <= 6
type Event = clean(Run) | fault(Worth) | won(u8) | lost(u8) | slip | restart

const most_events = 20

test "any run of ratings, contests and restarts leaves the standing that the model gives" (
  events: List<Event>,
) {
  set_time_limit(5m)
  play(() => {
    manager = as_manager()
    (dan, id) = new_driver(manager, "dan")
    var visits = List<Fault?>(), uncontested = List<Int>()
    for event in events[..min(events.size, most_events)] {
      match event {
        :clean(run) => {
          rate(manager, id, ".".repeat(run))
          visits.grow_by(run, none)
        }
        :fault(points) => {
          rate(manager, id, "{points}")
          visits.push(fault_worth(points))
          uncontested.push(visits.size)
        }
        :won(pick) | :lost(pick) => {
          if uncontested.is_empty() { continue }
          number = uncontested.remove(Int(pick) % uncontested.size)
          contest(dan, number)
          rule_on(manager, id, number, if event is :won(_) { :canceled } else { :upheld })
          if event is :won(_) { visits[number - 1] = none }
        }
        :slip => {
          rate(manager, id, "4")
          manager.send(taking_back(manager))
        }
        :restart => {
          kill()
          start([])
        }
      }

      expect_as_modeled(record_of(dan, id), visits)
      expect manager.send(Server.drivers.list())[0].points == modeled_points(visits)
    }

    expect record_of(dan, id).visit_count == visits.size
  })
}

fn expect_as_modeled(record: Record, visits: [Fault?]) {
  remaining = record.marks.filter(mark => mark.fate is :remaining(_))
  expect remaining.map(mark => mark.visit) == modeled_marks(visits)
  expect record.summary.points == modeled_points(visits)

  // Each mark goes after just as many clean visits as the record says.
  for mark in remaining {
    :remaining(progress) = mark.fate else never
    expect modeled_marks(then_clean(visits, progress.needed - 1)).has(mark.visit)
    expect not modeled_marks(then_clean(visits, progress.needed)).has(mark.visit)
  }

  Summary { points, handling, visits_to_ease, visits_to_clear } = record.summary
  expect modeled_points(then_clean(visits, visits_to_clear)) == 0
  expect points == 0 or modeled_points(then_clean(visits, visits_to_clear - 1)) > 0
  if handling is not :normal {
    limit = if handling is :supervised { 6 } else { 3 }
    expect modeled_points(then_clean(visits, visits_to_ease)) < limit
    expect modeled_points(then_clean(visits, visits_to_ease - 1)) >= limit
  }
}
