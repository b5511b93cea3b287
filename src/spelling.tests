// Which names of drivers, hauliers and faults count as the same.
import test_tabs { css }
import unicode
import server/scenarios
import ../share/spelling { key }
import ./drivers { Details }
import ./main { play }
import ./policy
import ./policy { Fault }
import ./rows { Driver, Name }
import ./testing/actions { book, cancel_mark, change_details, change_policy, mark, rate, rename }
import ./testing/cast { add_driver, as_manager, new_clerk }
import ./testing/old_stores { play_on_old_store }
import ./testing/readings { costs_of, points_of, standing_of }

// ## Which names have the same key

// Each row is a different sign, with the ways of writing it that make no difference.
table Sign    | is_word: Bool | ways: Str {
  e           | true          | "e E"
  e_acute     | true          | "é É e\u{301} E\u{301}"
  i           | true          | "i I İ ı I\u{307} i\u{307}"
  i_acute     | true          | "í Í ı\u{301}"
  i_dot_below | true          | "ị Ị İ\u{323}"
  z           | true          | "z Z"
  z_dot_above | true          | "ż Ż z\u{307}"
  alpha       | true          | "α Α ά Ά ἀ Ἆ α\u{301}"
  iota        | true          | "ι Ι ί ϊ Ϊ ΐ"
  sigma       | true          | "σ ς Σ"
  cyrillic_i  | true          | "и И"
  short_i     | true          | "й Й и\u{306}"
  han         | true          | "王"
  four        | true          | "4"
  arabic_four | true          | "٤"
  ampersand   | false         | "&"
  period      | false         | "."
  hyphen      | false         | "-"
  apostrophe  | false         | "'"
  curly_quote | false         | "’"
  equals      | false         | "="
  not_equals  | false         | "≠ =\u{338}"
}

// Each way of writing these two signs side by side, and whether a space then counts.
fn writings(first: Sign, second: Sign) -> List<(Text, Bool)> {
  var found = List<(Text, Bool)>()
  for left in first.ways.words() {
    for right in second.ways.words() {
      for unseen in ["", "\u{200b}"] { found.push(("{left}{unseen}{right}", false)) }
      for gap in [" ", "\u{a0}\u{ad} "] {
        found.push((" {left}{gap}{right} ", first.is_word and second.is_word))
      }
    }
  }

  found
}

test "names are the same just if their signs are, and their spaces between letters or digits" {
  var readings = Map<Text, (Sign, Bool, Sign)>()
  for first in Sign.all {
    for second in Sign.all {
      for (written, is_spaced) in writings(first, second) {
        reading = (first, is_spaced, second)
        expect (written, readings.get_or_insert(key(written), reading)) == (written, reading)
      }
    }
  }

  // No key had two readings, so this leaves each reading just one key.
  expect readings.size == Sign.all.size.pow(2) + Sign.all.count(sign => sign.is_word).pow(2)
}

test "no letter of any alphabet differs from its capital" {
  for code in 0..0x20000 {
    letter = "{Char.of(code) else continue}"
    for other in [unicode.upper(letter), unicode.lower(letter)] {
      if other != letter { expect key(other) == key(letter) }
    }
  }
}

// What typing or pasting can leave between two words, and what it can leave anywhere unseen.
type Gap = space | two_spaces | no_break_space | tab
type Unseen = nothing | zero_width_space | soft_hyphen | direction_mark

table Gap.text(self) -> Str {
  :space          => " "
  :two_spaces     => "  "
  :no_break_space => "\u{a0}"
  :tab            => "\t"
}

table Unseen.text(self) -> Str {
  :nothing          => ""
  :zero_width_space => "\u{200b}"
  :soft_hyphen      => "\u{ad}"
  :direction_mark   => "\u{202a}"
}

data Typing { gap: Gap, unseen: Unseen, place: u8, is_upper: Bool }

// Returns ASCII words as they might be typed or pasted, which read just the same.
fn Typing.of(self, words: Str) -> Text {
  place = Int(@place) % (words.size + 1)
  typed = "{words[..place]}{@unseen.text()}{words[place..]}".replace(" ", @gap.text())
  if @is_upper { typed.upper_ascii() } else { typed }
}

// ## Drivers

fn driver(name: Name, haulier: Name = "Tor Haulage") -> Details {
  Details { name, haulier, plate: "AB 123" }
}

test "two drivers are the same just if their names and hauliers read the same" (
  name: Typing,
  haulier: Typing,
) {
  listed = Driver { name: "Dan Reyes", haulier: "Tor Haulage", plate: "AB 123" }
  for other in ["Dan Reyes", "Dan Reyes B", "Da Nreyes", "Dan Reyez"] {
    typed = Driver { name: name.of(other), haulier: haulier.of("Tor Haulage"), plate: "CD 456" }
    expect (typed.identity() == listed.identity()) == (other == "Dan Reyes")
  }

  expect Driver { ..listed, haulier: haulier.of("Tor Transport") }.identity() != listed.identity()
}

test "nobody is listed twice, though two drivers may share a truck" with scenarios {
  play(() => {
    cy = new_clerk("cy")
    _ = add_driver(cy, "Dan Reyes")
    expect add_driver(cy, " dan REYES", "ZZ 9") fails e and e.message.contains("already listed")
    eve = add_driver(cy, "Eve Marsh")
    expect rename(cy, eve, "Dan Reyes") fails e and e.message.contains("already listed")
    expect cy.send(Server.drivers.list()).size == 2
  })
}

test "an extra space doesn't give a driver a second, clean record" with scenarios {
  play(() => {
    cy = new_clerk("cy")
    rate(cy, add_driver(cy, "Dan Reyes"), "44")
    expect add_driver(cy, "Dan  Reyes") fails e and e.message.contains("already listed")
  })
}

test "a driver who is only respaced or recapitalized is already listed" with scenarios {
  (first, second) = each(
    (driver("Dan Reyes", haulier: "A&B Haulage"), driver("Dan Reyes", haulier: "A & B Haulage")),
    (driver("J.P. Smith"), driver("J. P. Smith")),
    (driver("Ali Yıldız"), driver("ALI YILDIZ")),
    (driver("İbrahim Yılmaz"), driver("İBRAHİM YILMAZ")),
    (driver("Νίκος Παππάς"), driver("ΝΙΚΟΣ ΠΑΠΠΑΣ")),
  )

  play(() => {
    cy = new_clerk("cy")
    _ = cy.send(Server.drivers.add(first))
    expect cy.send(Server.drivers.add(second)) fails e and e.message.contains("already listed")
    eve = cy.send(Server.drivers.add(driver("Eve Marsh")))
    expect change_details(cy, eve, details => details = copy second) fails e
      and e.message.contains("already listed")
  })
}

test "a space in a word, or a Latin accent, makes another driver" with scenarios {
  play(() => {
    cy = new_clerk("cy")
    names: List<Name> = ["Ann Marie", "Annmarie", "René Roy", "Rene Roy"]
    for name in names { _ = cy.send(Server.drivers.add(driver(name))) }
    expect cy.send(Server.drivers.list()).size == 4
  })
}

// ## Faults

test "no two faults read the same" (typing: Typing) {
  for name in ["Uncovered load", "Uncovered loads"] {
    var longer = policy.usual()
    longer.faults.push(Fault { id: 9, name: typing.of(name), points: 5 })
    expect (longer.problem() is none) == (name != "Uncovered load")
  }
}

test "a fault that's respelled is the same, even at 20 points, and one that's renamed isn't"
    with scenarios {
  respelled = each("OVERLOADED", " overloaded  ")
  play(() => {
    (manager, cy) = (as_manager(), new_clerk("cy"))
    hal = add_driver(cy, "Hal")
    mark(cy, hal, "Overloaded")
    change_policy(manager, rules => {
      rules.faults[4].name = respelled
      rules.faults[4].points = 20
    })

    mark(cy, hal, respelled)
    expect standing_of(cy, hal) == (23, :supervised)
    change_policy(manager, rules => rules.faults[4].name = "Too heavy")
    mark(cy, hal, "Too heavy")
    expect standing_of(cy, hal) == (43, :supervised)
    expect costs_of(cy, hal) == ["2", "21 repeat", "20"]

    // It's the name that counts, whichever entry in the list has it.
    change_policy(manager, rules => rules.faults[0].name = "Overloaded")
    mark(cy, hal, "Overloaded")
    expect costs_of(cy, hal).last() == "4 repeat"
  })
}

test "a fault that's only respaced or recapitalized is still repeated" with scenarios, test_tabs {
  (first, second) = each(
    ("No hard hat/hi-vis", "No hard hat / hi-vis"),
    ("Overloaded (>44t)", "Overloaded(>44t)"),
    ("Aşırı yük", "AŞIRI YÜK"),
  )

  play(() => {
    (manager, cy) = (as_manager(), new_clerk("cy"))
    dan = cy.send(Server.drivers.add(driver("Dan")))
    change_policy(manager, rules => rules.faults[3].name = first)
    mark(cy, dan, first)
    change_policy(manager, rules => rules.faults[3].name = second)
    expect cy.open_tab("/scale/{dan}").texts(css(".fault-buttons .badge"))[3] == "+3 repeat"
    mark(cy, dan, second)
    expect points_of(cy, dan) == 5
    cancel_mark(manager, dan, 1)
    expect points_of(cy, dan) == 2
    expect change_policy(manager, rules => rules.faults[0].name = first) fails e
      and e.message.contains("listed twice")
  })
}

test "other punctuation, or a space in a word, makes another fault" with scenarios {
  (first, second) = each(("Load >44t", "Load <44t"), ("Tailgate", "Tail gate"))
  play(() => {
    manager = as_manager()
    dan = manager.send(Server.drivers.add(driver("Dan")))
    for name in [first, second] {
      change_policy(manager, rules => rules.faults[3].name = name)
      mark(manager, dan, name)
    }

    expect points_of(manager, dan) == 4
  })
}

// ## Names that were saved before they counted as the same

// The last release that told these apart wrote this store. It has Dan Reyes of "A&B Haulage" and of
// "A & B Haulage". Eve had 4 points, for "No hard hat/hi-vis" and then "No hard hat / hi-vis". The
// list of faults ends in "Overloaded (>44t)" and "Overloaded(>44t)", of 2 points each.
test "saved names that are now the same still work, until an edit tells them apart" with scenarios {
  play_on_old_store(:before_respacing, () => {
    (manager, cy) = (as_manager(), new_clerk("cy"))
    [dan, twin, eve] =
      cy.send(Server.drivers.list()).map(it => it.id) else panic("three are listed")
    expect points_of(cy, eve) == 5
    for id in [dan, twin] {
      book(cy, id)
      mark(cy, id, "Overloaded (>44t)")
      mark(cy, id, "Overloaded(>44t)")
      rate(cy, id, ".")
      expect points_of(cy, id) == 5
      expect change_details(cy, id, details => details.plate = "ZZ 9") fails e
        and e.message.contains("already listed")
    }

    rename(cy, twin, "Dan J. Reyes")
    expect change_policy(manager, rules => rules.warning_at = 4) fails e
      and e.message == "“Overloaded(>44t)” is listed twice."
    change_policy(manager, rules => rules.faults[5].name = "Overloaded (>32t)")
  })
}
