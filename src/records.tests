import test_tabs { css }
import server/scenarios { wait }
import ./drivers { add_driver }
import ./main { play }
import ./people { new_clerk }
import ./scale { rate }

with scenarios

test "a record shows the standing, and what has become of each mark" with test_tabs {
  play(() => {
    cy = new_clerk("cy")
    dan = add_driver(cy, "Dan")
    rate(cy, dan, "..3.1...")
    wait(24h)
    rate(cy, dan, ".24..")
    tab = cy.open_tab("/drivers/{dan}")
    expect tab.texts(css(".banner h2, .banner p")) == [
      "Supervise the loading",
      "8 more clean visits will end supervision. 13 more clean visits will clear the record.",
      "7 points",
    ]
    expect tab.texts(css(".remaining h3"))
      == ["Skipped the wheel wash", "No hard hat or hi-vis", "Ignoring directions"]
    expect tab.texts(css(".remaining .worth")) == ["1 point", "2 points", "4 points"]
    expect tab.texts(css(".remaining .fate"))
      == [3, 8, 13].map(count => "Gone after {count} more clean visits")
    expect tab.count(css(".pips .done")) == 2
    expect tab.texts(css(".past h3, .past .fate"))
      == ["Uncovered load", "Worked off on Mar 2, 2027"]
    expect tab.texts(css(".strip li")).join(",") == ",,3,,1,,,,,2,4,,"
  })
}

test "a record follows new visits, and its strip keeps to the last twenty" with test_tabs {
  play(() => {
    cy = new_clerk("cy")
    dan = add_driver(cy, "Dan")
    tab = cy.open_tab("/drivers/{dan}")
    expect tab.is_visible("No marks to work off.") and tab.is_visible("None. The record is clear.")

    rate(cy, dan, "4.....1.....2.....1.....3....")
    wait(5s)
    expect tab.is_visible("Give a warning")
    expect tab.is_visible("1 more clean visit will clear the record.")
    expect tab.is_visible("The last 20 of 29 visits, oldest first")
    expect tab.texts(css(".strip .marked")) == ["2", "1", "3"]
    expect tab.texts(css(".past .worth")) == ["1 point", "2 points", "1 point"]
    tab.click("Show all 4 past marks")
    expect tab.texts(css(".past .worth")).last() == "4 points"
  })
}
