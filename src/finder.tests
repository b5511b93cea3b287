// Finding a driver on the Scale screen.
import test_tabs { BrowserTab, css }
import server/scenarios { TestClient, kill, start, wait }
import ./drivers { Details }
import ./main { play }
import ./testing/actions { book, rate, taking_back }
import ./testing/cast { add_driver, new_clerk }
import ./testing/readings { record_of }

with scenarios, test_tabs

// Adds a driver who is then the latest rated, and returns their id.
fn add_rated(clerk: TestClient, name: Str, plate: Str, history: Str = ".") -> Text {
  id = add_driver(clerk, name, plate)
  wait(1s)
  rate(clerk, id, history)
  id
}

fn offered(tab: BrowserTab, typed: Str) -> List<Text> {
  tab.type("Find a driver", typed)
  tab.texts(css(".finder b"))
}

test "the search has the latest visitor first, and matches a name or a plate" {
  play(() => {
    cy = new_clerk("cy")
    _ = add_driver(cy, "Ada Núñez", "KL-77")
    rate(cy, add_driver(cy, "Dan Reyes", "AB 123"), "42")
    wait(1m)
    rate(cy, add_driver(cy, "Eve Marsh", "AB 999"), ".")
    tab = cy.open_tab("/scale")
    expect tab.texts(css(".finder b")) == ["Eve Marsh", "Dan Reyes", "Ada Núñez"]
    expect tab.texts(css(".finder .badge"))
      == ["Load as usual", "Supervised loading", "Load as usual"]
    expect tab.texts(css(".latest a")) == ["Eve Marsh", "Dan Reyes", "Dan Reyes"]

    tab.type("Find a driver", each("nunez", "kl77", "tor ada"))
    expect tab.texts(css(".finder b")) == ["Ada Núñez"]
  })
}

test "the search offers eight drivers, and says how many more there are" {
  play(() => {
    cy = new_clerk("cy")
    for number in 1..=11 { _ = add_driver(cy, "Driver {number}") }
    tab = cy.open_tab("/scale")
    expect tab.count(css(".finder b")) == 8
      and tab.is_visible("And 3 more. Type to narrow the list.")
    tab.type("Find a driver", "zed")
    expect tab.is_visible("Nobody by that name or plate. Add them as a new driver.")
  })
}

test "a driver is listed, and found by today's plate, until they're rated" {
  play(() => {
    (cy, cleo) = (new_clerk("cy"), new_clerk("cleo"))
    (dan, _) = (add_driver(cy, "Dan", "AB 123"), add_driver(cy, "Eve", "KL 77"))
    rate(cy, dan, "34")
    book(cy, dan, plate: "ZZ 9")
    kill()
    start([])
    wait(25m)
    tab = cleo.open_tab("/scale")
    expect tab.texts(css(".on-site li p > *"))
      == ["ZZ 9", "Dan", "25 min", "Supervised loading", "by Pat Okoro"]
    tab.type("Find a driver", each("ZZ 9", "zz9", "dan zz", "AB 123"))
    expect tab.texts(css(".finder :is(.plate, b, small)"))
      == ["ZZ 9", "Dan", "Tor Haulage · On site"]

    tab.click(css(".on-site a"))
    tab.click("Clean visit")
    expect tab.is_visible("Nobody is booked in.") and tab.count(css(".on-site li")) == 0
    tab.type("Find a driver", "ZZ 9")
    expect tab.count(css(".finder b")) == 0

    cleo.send(taking_back(cleo))
    wait(5s)
    expect tab.texts(css(".on-site .time, .finder b")) == ["Dan", "25 min"]
  })
}

test "a whole plate or name comes before those that only contain it" {
  play(() => {
    cy = new_clerk("cy")
    _ = add_rated(cy, "Dan Reyes", "TOR 1", history: "34")
    for number in 10..=17 { _ = add_rated(cy, "Driver {number}", "TOR {number}") }
    _ = add_rated(cy, "Jordan Reyes", "QQ 2")
    tab = cy.open_tab("/scale")
    expect offered(tab, "dan reyes") == ["Dan Reyes", "Jordan Reyes"]
    expect offered(tab, "Reyes") == ["Jordan Reyes", "Dan Reyes"]
    expect offered(tab, each("TOR 1", "tor1", "TOR-1"))[..2] == ["Dan Reyes", "Driver 17"]
    tab.press_in("Find a driver", "enter")
    expect tab.texts(css("h1, .banner :is(h2, .points)"))
      == ["Dan Reyes", "Supervise the loading", "7 points"]
  })
}

test "a shared truck's plate opens whoever is on site in it" {
  play(() => {
    cy = new_clerk("cy")
    (ned, _) = (add_rated(cy, "Ned", "NN 1"), add_rated(cy, "Max", "XY 99"))
    book(cy, ned, plate: "XY 99")
    tab = cy.open_tab("/scale")
    expect offered(tab, "XY 99") == ["Ned", "Max"]
    tab.press_in("Find a driver", "enter")
    tab.click("Clean visit")
    expect record_of(cy, ned).visit_count == 2 and record_of(cy, ned).on_site is none
    expect offered(tab, "XY 99") == ["Max"]
  })
}

test "everyone who has the plate is offered, however many they are" {
  play(() => {
    cy = new_clerk("cy")
    for number in 1..=10 { _ = add_rated(cy, "Driver {number}", "PL 5") }
    _ = add_rated(cy, "Eve", "PL 55")
    tab = cy.open_tab("/scale")
    expect offered(tab, "PL 5") == List.filled_by(10, i => "Driver {10 - i}")
    expect tab.is_visible("And 1 more. Type to narrow the list.")
  })
}

test "a whole name finds its driver, however it's spaced around its punctuation" {
  (listed, typed) = each(("J. P. Smith", "j.p. smith"), ("Ann - Marie Roy", "Ann-Marie Roy"))
  play(() => {
    cy = new_clerk("cy")
    _ = add_driver(cy, listed)
    expect offered(cy.open_tab("/scale"), typed) == [listed]
  })
}

test "a name isn't found with a space left out of it" {
  play(() => {
    cy = new_clerk("cy")
    _ = add_driver(cy, "Ann Marie", "AM 1")
    tab = cy.open_tab("/scale")
    expect offered(tab, "ann marie") == ["Ann Marie"] and offered(tab, "annmarie") == []
  })
}

// ## Any drivers, and one thing typed

// How a plate or a name compares with "Tor Ann", which is what the clerk types.
table Likeness | plate: Str      | driver: Str {
  same         | "TOR ANN"       | "Tor Ann"
  respelled    | "T\u{a0}ÖR‑ANN" | "Tór-Ann"
  longer       | "TOR ANN 2"     | "Victor Annan"
  unrelated    | "QQ 2"          | "Eve Marsh"
}

fn Likeness.is_whole(self) -> Bool { self is :same | :respelled }

// Those who have a higher `rated` are rated later.
data Visitor { name: Likeness, usual: Likeness, today: Likeness?, rated: u8? }

test "the search offers every whole match first, beginning with those on site" (
  drawn: List<Visitor>,
) {
  set_time_limit(5m)
  visitors = drawn[..min(drawn.size, 16)]
  play(() => {
    cy = new_clerk("cy")
    ids = List.filled_by(visitors.size, i => cy.send(Server.drivers.add(Details {
      name: visitors[i].name.driver,
      haulier: "Firm {i}",
      plate: visitors[i].usual.plate,
    })))

    places = List.filled_by(visitors.size, i => i)
    rated =
      places.filter(i => visitors[i].rated is not none).sorted_by(i => visitors[i].rated else 0)
    for i in rated {
      wait(1s)
      rate(cy, ids[i], ".")
    }

    for i, visitor in visitors {
      if visitor.today is some(today) { book(cy, ids[i], plate: today.plate) }
    }

    tab = cy.open_tab("/scale")
    for typed in ["Tor Ann", " tör  ANN ", "torann", "TOR-ANN"] {
      var on_site = List<Int>(), whole = List<Int>(), rest = List<Int>()
      for i in rated.reversed() + places.filter(it => not rated.has(it)) {
        Visitor { name, usual, today, .. } = visitors[i]

        // A name is found by its words, and a plate however it's split up.
        finds_name =
          name is not :unrelated and typed.has(' ') or (name is :respelled and typed.has('-'))
        if not finds_name and usual is :unrelated and today is none | some(:unrelated) { continue }

        if today?.is_whole() == true {
          on_site.push(i)
        } else if usual.is_whole() or name.is_whole() {
          whole.push(i)
        } else {
          rest.push(i)
        }
      }

      rest.truncate(max(0, 8 - on_site.size - whole.size))
      tab.type("Find a driver", typed)
      expect tab.texts(css(".finder .who small")).map(it => it.replace(" · On site", ""))
        == (on_site + whole + rest).map(i => "Firm {i}")
    }
  })
}
