// A record's sign-in turns out to have been someone else's.
import test_tabs { css }
import server/scenarios { TestClient, kill, move_clock, start, wait }
import ./contest_queue
import ./main { play }
import ./people
import ./ratings
import ./records
import ./rows { Verdict }
import ./sign_ins
import ./testing/actions {
  contest, contesting, rate, removal, remove_stranger, removing_stranger, rule_on, taking_back,
}
import ./testing/cast { add_driver, as_manager, id_of, invited, new_clerk, new_driver, new_sign_in }
import ./testing/races { expect_one_winner }
import ./testing/readings { record_of }

with scenarios

// Dan has 7 points. A stranger has contested both of his marks, and the first has been upheld.
fn contested_by_stranger(manager: TestClient, clerk: TestClient) -> Text {
  id = add_driver(clerk, "Dan")
  rate(clerk, id, "34..")
  stranger = new_sign_in(clerk, id, "stranger")
  contest(stranger, 1, "Forged first.")
  contest(stranger, 2, "Forged second.")
  rule_on(manager, id, 1, :upheld)
  id
}

test "a driver gets back the contests that someone else used, and isn't shown their words" {
  play(() => {
    (manager, cy) = (as_manager(), new_clerk("cy"))
    id = contested_by_stranger(manager, cy)
    remove_stranger(manager, id)

    dan = new_sign_in(manager, id, "dan")
    contest(dan, 1)
    expect not dan.post_call(Server.records.mine()).contains("Forged")
    contest(dan, 2)
    expect contest(dan, each(1, 2)) fails e and e.message.contains("only once")
  })
}

test "a manager says whose sign-in it was, and is told how many contests will go" with test_tabs {
  play(() => {
    (manager, cy) = (as_manager(), new_clerk("cy"))
    id = contested_by_stranger(manager, cy)
    expect manager.send(removal(manager, id, none)) fails e and e.message.contains("Say whether")
    office = manager.open_tab("/drivers/{id}")
    office.click("Remove")
    office.click("Someone else's")
    expect office.has_text(css("dialog"), "2 contests will be set aside.")
    office.click("Remove it")
    expect office.texts(css(".banner .points")) == ["7 points"]
    office.click("Contests")
    expect office.is_visible("Nothing is waiting.") and office.is_visible("None yet.")
    expect rule_on(manager, id, each(1, 2), :canceled) fails e and e.message.contains("set aside")

    dan = new_sign_in(manager, id, "dan")
    for reader in [dan, cy] {
      reply = reader.post_call(Server.records.get(id))
      expect not ["Forged", "stranger@", "camera"].any(secret => reply.contains(secret))
      expect record_of(reader, id).marks.all(mark => mark.contest is none)
    }

    contest(dan, 1)
    contest(dan, 2)
    rule_on(manager, id, 1, :canceled, earlier: 1)
    expect dan.open_tab("/record").texts(css(".banner h2, .banner p"))
      == ["You'll get a warning", "3 more clean visits will clear the record.", "4 points"]
  })
}

test "a manager reads every stranger's contest on the record, under its address" with test_tabs {
  play(() => {
    (manager, cy, (max, _)) = (as_manager(), new_clerk("cy"), invited("max", :manager))
    id = contested_by_stranger(manager, cy)
    wait(24h)
    remove_stranger(max, id)
    other = new_sign_in(manager, id, "other")
    contest(other, 1, "Forged again.")
    contest(other, 2, "Forged, and won.")
    rule_on(manager, id, 2, :canceled, earlier: 1)
    remove_stranger(manager, id)
    contest(new_sign_in(manager, id, "dan"), 1, "It was covered.")

    office = manager.open_tab("/drivers/{id}")
    expect office.texts(css(".remaining .thread :is(p, small)")) == [
      "Someone else's contest, which was upheld",
      "stranger@example.com · Mar 1, 2027",
      "Forged first.",
      "Site manager · Mar 1, 2027",
      "I checked the camera.",
      "Set aside by max on Mar 2, 2027, 9:00 AM",
      "Someone else's contest",
      "other@example.com · Mar 2, 2027",
      "Forged again.",
      "Set aside by Site manager on Mar 2, 2027, 9:00 AM",
      "Contested, and waiting for the manager",
      "Driver · Mar 2, 2027",
      "It was covered.",
    ]
    expect office.texts(css(".past .thread:not(.set-aside) :is(p, small)")) == [
      "Contested, and canceled",
      "other@example.com · Mar 2, 2027",
      "Forged, and won.",
      "Site manager · Mar 2, 2027",
      "I checked the camera.",
      "This came from someone else's sign-in, which Site manager removed on Mar 2, 2027.",
    ]
    expect office.texts(css(".past .set-aside .written")) == ["Forged second."]
  })
}

test "the contests of a sign-in that was the driver's own stay as they are" with test_tabs {
  play(() => {
    (manager, cy) = (as_manager(), new_clerk("cy"))
    id = contested_by_stranger(manager, cy)
    office = manager.open_tab("/drivers/{id}")
    office.click("Remove")
    office.click("The driver's own")
    expect not office.has_text(css("dialog"), "set aside")
    office.click("Remove it")
    expect manager.send(Server.contest_queue.get()).waiting.map(case => case.mark.visit) == [2]
    expect contest(new_sign_in(manager, id, "dan"), each(1, 2)) fails e
      and e.message.contains("only once")
  })
}

test "an earlier sign-in's contest stays, and so does a stranger's that was canceled"
    with test_tabs {
  play(() => {
    (manager, cy) = (as_manager(), new_clerk("cy"))
    (eve, id) = new_driver(cy, "eve")
    rate(cy, id, "342")
    contest(eve, 1, "It was covered.")
    rule_on(manager, id, 1, :upheld)
    manager.send(removal(manager, id))
    stranger = new_sign_in(manager, id, "stranger")
    contest(stranger, 2, "Forged second.")
    rule_on(manager, id, 2, :canceled)
    contest(stranger, 3, "Forged third.")
    rule_on(manager, id, 3, :upheld)
    expect manager.send(Server.sign_ins.of_driver(id))?.to_set_aside == 1
    remove_stranger(manager, id)
    kill()
    start([])

    eve_again = new_sign_in(manager, id, "eve2")
    cab = eve_again.open_tab("/record")
    expect cab.texts(css(".canceled h3, .canceled .status"))
      == ["Ignoring directions", "Contested, and canceled"]
    expect cab.texts(css(".said .written")) == ["It was covered.", "I checked the camera."]
    expect contest(eve_again, each(1, 2)) fails e and e.kind is :invalid
    contest(eve_again, 3)
  })
}

test "a verdict on a stranger's contest doesn't fall on the driver's that replaces it"
    with test_tabs {
  play(() => {
    (manager, cy) = (as_manager(), new_clerk("cy"))
    id = contested_by_stranger(manager, cy)
    office = manager.open_tab("/contests")
    office.type("Reply about Dan's mark from visit 2", "That's no excuse.")
    office.click("Uphold Dan's mark from visit 2")
    office.set_network(:late_request(8s))
    office.click("Uphold it")
    office.set_network(:ok)
    remove_stranger(manager, id)
    contest(new_sign_in(manager, id, "dan"), 2)
    expect not office.has_text(css("body"), "That contest has been set aside")
    wait(10s)
    expect office.has_text(css("body"), "That contest has been set aside")
    expect manager.send(Server.contest_queue.waiting_count()) == 1
    expect office.value("Reply about Dan's mark from visit 2") == ""
  })
}

test "a mark whose contest was set aside can't be taken back" {
  play(() => {
    (manager, cy) = (as_manager(), new_clerk("cy"))
    (stranger, id) = new_driver(cy, "dan")
    rate(cy, id, "3")
    contest(stranger, 1)
    remove_stranger(manager, id)
    expect cy.send(Server.ratings.latest())[0].time_to_take_back is none
    expect cy.send(taking_back(cy)) fails e
      and e.message == "This mark can no longer be taken back."
  })
}

test "only a manager sets contests aside, and not on a record that was their own" with test_tabs {
  play(() => {
    (manager, cy) = (as_manager(), new_clerk("cy"))
    (max, id) = new_driver(cy, "max")
    manager.send(Server.people.set_role(id_of(manager, "max"), :manager))
    manager.send(removal(manager, id))
    rate(cy, id, "3")
    stranger = new_sign_in(manager, id, "stranger")
    contest(stranger, 1)
    removing = removing_stranger(manager, id)
    for outsider in [cy, stranger, max] {
      expect outsider.send(removing) fails e and e.kind is :forbidden
    }

    expect cy.send(Server.sign_ins.of_driver(id))?.to_set_aside is none

    office = max.open_tab("/drivers/{id}")
    office.click("Remove")
    expect office.is_visible("The driver's own") and not office.is_visible("Someone else's")
    manager.send(removing)
  })
}

test "a manager is stopped if there's another contest by the time they confirm" with test_tabs {
  play(() => {
    manager = as_manager()
    (stranger, id) = new_driver(manager, "dan")
    rate(manager, id, "34")
    contest(stranger, 1)
    office = manager.open_tab("/drivers/{id}")
    office.click("Remove")
    office.click("Someone else's")
    contest(stranger, 2)
    wait(5s)
    expect office.has_text(css("dialog"), "1 contest will be set aside.")
    office.click("Remove it")
    expect office.has_text(css("body"), "The number of contests to set aside has changed.")
    expect manager.send(Server.contest_queue.waiting_count()) == 2

    office.click("Remove")
    office.click("Someone else's")
    office.click("Remove it")
    expect manager.send(Server.contest_queue.waiting_count()) == 0
  })
}

test "a contest that's raised just as its sign-in is removed is never set aside unannounced" {
  play(() => {
    manager = as_manager()
    (stranger, id) = new_driver(manager, "dan")
    rate(manager, id, "3")
    attempts = [
      (copy stranger, contesting(stranger, 1, "Forged.")),
      (copy manager, removing_stranger(manager, id)),
    ]
    _ = expect_one_winner(attempts)
    expect (manager.send(Server.sign_ins.of_driver(id)) is none)
      == (manager.send(Server.contest_queue.waiting_count()) == 0)
  })
}

// ## A record that passes from one sign-in to another

type Visit = Int where 1 <= it <= 3
type Account = ann | bo

// What happens to a mark while one sign-in has the record.
type Step = contest(Visit) | decide(Visit, Verdict) | clock_goes_back | restart

// One account's time on the record. The same account may be linked again later.
data Spell { account: Account, is_drivers: Bool, steps: List<Step> }

// A contest that still stands. `spell` is the place of the one that raised it.
data Raised { spell: Int, verdict: Verdict? = none }

test "whoever has held a record, its driver loses no contest to them and reads none of their words" (
  spells: List<Spell>,
) {
  set_time_limit(5m)
  pass_record_through(spells[..min(spells.size, 4)])
}

test "a sign-in that was the driver's and then someone else's only loses its later contests" {
  pass_record_through([
    Spell { account: :ann, is_drivers: true, steps: [:contest(1)] },
    Spell {
      account: :ann,
      is_drivers: false,
      steps: [:clock_goes_back, :contest(2), :contest(3), :decide(1, :upheld), :restart],
    },
    Spell { account: :bo, is_drivers: false, steps: [:contest(2), :decide(2, :canceled)] },
  ])
}

fn pass_record_through(spells: [Spell]) {
  play(() => {
    manager = as_manager()
    holders = Account.all.map(account => invited(account.name, :driver).0)
    id = add_driver(manager, "Dan")
    rate(manager, id, "342")
    var standing = Map<Int, Raised>(), raised_count = 0
    for place, spell in spells {
      manager.send(Server.sign_ins.give(id, "{spell.account.name}@example.com"))
      for step in spell.steps[..min(spell.steps.size, 6)] {
        take_step(manager, holders[Int(spell.account)], id, place, step, edit standing)
      }

      raised_count += standing.count((_, raised) => raised.spell == place)
      before = record_of(manager, id).summary
      if spell.is_drivers {
        manager.send(removal(manager, id))
      } else {
        remove_stranger(manager, id)
        standing.retain((_, raised) => raised.spell != place or raised.verdict is some(:canceled))
      }

      expect record_of(manager, id).summary == before
      expect manager.send(Server.contest_queue.waiting_count())
        == standing.count((_, raised) => raised.verdict is none)
    }

    // Nothing that was written is lost.
    on_record = record_of(manager, id).marks
    expect on_record.sum(mark => mark.set_aside.size) + standing.size == raised_count

    dan = new_sign_in(manager, id, "dan")
    for mark in record_of(dan, id).marks {
      raised = standing.get(mark.visit)
      is_his = raised is some(it) and spells[it.spell].is_drivers
      expect mark.contest?.verdict == raised?.verdict and mark.set_aside.is_empty()
      expect (mark.contest?.words is not none) == is_his
      expect (dan.post_call(contesting(dan, mark.visit, "Mine.")).status() == 200)
        == (raised is none)
    }
  })
}

fn take_step(
  manager: TestClient,
  holder: TestClient,
  driver_id: Str,
  spell: Int,
  step: Step,
  edit standing: Map<Int, Raised>,
) {
  match step {
    :contest(visit) => if not standing.has(visit) {
      contest(holder, visit)
      standing[visit] = Raised { spell }
    }
    :decide(visit, verdict) => if edit standing.get(visit) is some(raised)
        and raised.verdict is none {
      waiting = manager.send(Server.contest_queue.get()).waiting
      case = waiting.first_where(it => it.mark.visit == visit) else panic("it isn't in the queue")
      rule_on(manager, driver_id, visit, verdict, earlier: case.contest.earlier)
      raised.verdict = verdict
    }
    :clock_goes_back => move_clock(-1h)
    :restart => {
      kill()
      start([])
    }
  }
}
