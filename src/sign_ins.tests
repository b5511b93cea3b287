import tasks
import test_tabs { css }
import extra/data_table { Query }
import server/scenarios { TestClient, anonymous, checkpoint, kill, start, wait }
import ./contest_queue
import ./drivers
import ./history
import ./main { play }
import ./people
import ./reset
import ./roles { Role }
import ./testing/actions { contest, rate, removal, remove_stranger, rename, rule_on }
import ./testing/cast {
  add_driver, as_manager, id_of, invited, mailed_code, new_clerk, new_driver, new_sign_in,
  signed_in,
}
import ./testing/old_stores { play_on_old_store }
import ./testing/races { expect_one_winner }
import ./testing/readings { record_of }

with scenarios

test "a clerk corrects a mistyped address, and the driver then sees their record" with test_tabs {
  play(() => {
    (cy, since) = (new_clerk("cy"), checkpoint())
    dan = add_driver(cy, "Dan Reyes")
    rate(cy, dan, "3..")
    tab = cy.open_tab("/scale/{dan}")
    tab.type("Driver's email", "don@example.com")
    tab.click("Give a sign-in")
    strangers_code = mailed_code("don", since)
    tab.click("Remove")
    tab.click("Remove it")
    expect anonymous().send(Server.reset.set_password(strangers_code, "a-password")) fails _

    tab.type("Driver's email", "dan@example.com")
    tab.click("Give a sign-in")
    _ = mailed_code("dan", since)
    again = checkpoint()
    tab.click("Send again")
    anonymous().send(Server.reset.set_password(mailed_code("dan", again), "a-password"))

    cab = signed_in("dan").open_tab("/", browser: "phone")
    expect cab.texts(css("h1, .banner h2")) == ["Dan Reyes", "You'll get a warning"]
    expect cab.texts(css(".shell > header nav a")) == ["My record", "Rules"]
    expect cab.texts(css(".history td:nth-child(2) small"))[0] == "9:00 AM"
  })
}

test "someone else's record is refused as if it didn't exist" {
  play(() => {
    cy = new_clerk("cy")
    ((dan, _), (_, eve_id)) = (new_driver(cy, "dan"), new_driver(cy, "eve"))
    id = each(eve_id, "nobody")
    expect record_of(dan, id) fails e and e.message == "That record wasn't found."
    expect dan.send(Server.history.page(id, Query {})) fails e and e.kind is :not_found
    expect record_of(anonymous(), id) fails e and e.kind is :signed_out
  })
}

test "a driver is refused the staff's screens, even of their own record" with test_tabs {
  play(() => {
    (dan, id) = new_driver(new_clerk("cy"), "dan")
    cab = dan.open_tab("/{each("scale", "drivers")}/{id}")
    expect cab.is_visible("Back to the start") and cab.count(css(".banner")) == 0
  })
}

test "a driver has one sign-in, and a sign-in has one driver" {
  play(() => {
    manager = as_manager()
    ((_, dan), eve) = (new_driver(manager, "dan"), add_driver(manager, "eve"))
    expect manager.send(
      Server.sign_ins.give(dan, each("dan@example.com", "new@example.com"))
    ) fails e and e.message == "dan already has a sign-in."
    expect manager.send(Server.sign_ins.give(eve, "DAN@example.com")) fails e
      and e.message == "That address belongs to another driver."
  })
}

test "only a manager removes a sign-in that's in use, or links an account that exists" {
  play(() => {
    (manager, cy) = (as_manager(), new_clerk("cy"))
    (dan, id) = new_driver(cy, "dan")
    expect cy.send(Server.sign_ins.of_driver(id))?.may_remove == false
    expect cy.send(removal(cy, id)) fails e and e.kind is :forbidden
    manager.send(removal(manager, id))
    expect record_of(dan, id) fails e and e.kind is :not_found

    for record in [id, add_driver(cy, "eve")] {
      expect cy.send(Server.sign_ins.give(record, "dan@example.com")) fails e
        and e.kind is :forbidden
    }

    manager.send(Server.sign_ins.give(id, "dan@example.com"))
    expect record_of(dan, id).details.name == "dan"
  })
}

test "a clerk can't link an account that a manager has invited, though it isn't in use yet" {
  play(() => {
    (manager, cy) = (as_manager(), new_clerk("cy"))
    id = add_driver(cy, "dan")
    manager.send(Server.people.invite("Ann", "ann@example.com", each(:driver, :manager)))
    linking = Server.sign_ins.give(id, each("ann@example.com", "ANN@example.com"))
    expect cy.send(linking) fails e and e.kind is :forbidden
    manager.send(linking)
  })
}

test "a clerk can't bring back an invitation that a manager has disabled" {
  play(() => {
    (manager, cy) = (as_manager(), new_clerk("cy"))
    id = add_driver(cy, "dan")
    cy.send(Server.sign_ins.give(id, "don@example.com"))
    manager.send(Server.people.set_disabled(id_of(manager, "don"), true))
    cy.send(removal(cy, id))
    expect cy.send(Server.sign_ins.give(id, "don@example.com")) fails e and e.kind is :forbidden
    cy.send(Server.sign_ins.give(id, "dan@example.com"))
  })
}

type ClerksStep = gives | removes | renames

data LinkedAccount { role: Role, has_accepted: Bool, is_disabled: Bool }

test "whatever a clerk does with a record, its account keeps the role and status that it was given" {
  set_time_limit(2m)
  play(() => {
    account = LinkedAccount {
      role: each(:driver, :clerk, :manager),
      has_accepted: each(false, true),
      is_disabled: each(false, true),
    }

    (manager, cy) = (as_manager(), new_clerk("cy"))
    id = add_driver(cy, "ann")
    if account.has_accepted {
      _ = invited("ann", account.role)
    } else {
      manager.send(Server.people.invite("ann", "ann@example.com", account.role))
    }

    account_id = id_of(manager, "ann")
    manager.send(Server.sign_ins.give(id, "ann@example.com"))
    manager.send(Server.people.set_disabled(account_id, account.is_disabled))

    // A clerk could have made such an invitation, so they may withdraw it.
    may_go = account == LinkedAccount { role: :driver, has_accepted: false, is_disabled: false }
    for i in 0..2 {
      match each(ClerksStep.gives, :removes, :renames) {
        :gives => expect cy.post_call(Server.sign_ins.give(id, "ann@example.com")).status() < 500
        :removes => if cy.send(Server.sign_ins.of_driver(id)) is not none {
          expect cy.post_call(removal(cy, id)).status() < 500
        }
        :renames => rename(cy, id, "Ann {i}")
      }

      listed = manager.send(Server.people.list()).first_where(it => it.id == account_id)
      expect listed is not none or may_go
      person = listed else continue
      expect account == LinkedAccount {
        role: person.role,
        has_accepted: not person.is_invited,
        is_disabled: person.is_disabled,
      }

      expect person.name == "ann" or account.role is :driver
    }
  })
}

test "of two clerks who give a driver a sign-in at once, one succeeds" {
  play(() => {
    clerks = [new_clerk("cy"), new_clerk("cleo")]
    id = add_driver(clerks[0], "dan")
    replies =
      tasks.map_index(2, i => clerks[i].post_call(Server.sign_ins.give(id, "dan{i}@example.com")))
    expect replies.count(reply => reply.contains("already has a sign-in")) == 1
    winner = replies.find_where(reply => reply.status() < 300) else never
    shown = clerks[0].send(Server.sign_ins.of_driver(id))
    expect shown?.sign_in.email == "dan{winner}@example.com"
  })
}

test "a driver who joins the staff can't rate their own visits, or cut loose from their record" {
  play(() => {
    manager = as_manager()
    (dan, id) = new_driver(manager, "dan")
    manager.send(Server.people.set_role(id_of(manager, "dan"), :manager))
    expect rate(dan, id, ".") fails e and e.message.contains("your own visit")
    expect dan.send(removal(dan, id)) fails e and e.kind is :forbidden
  })
}

test "a driver who joins the staff can't rename their record and start a clean one" {
  play(() => {
    manager = as_manager()
    (dan, id) = new_driver(manager, "dan")
    rate(manager, id, "44")
    manager.send(Server.people.set_role(id_of(manager, "dan"), each(:clerk, :manager)))
    if each(false, true) { manager.send(removal(manager, id)) }

    expect rename(dan, id, "Somebody else") fails e and e.message.contains("your own record")
    expect add_driver(dan, "dan") fails e and e.message.contains("already listed")
    rename(manager, id, "Dan Reyes")
    rename(dan, add_driver(dan, "eve"), "Eve Marsh")
  })
}

test "losing their sign-in doesn't let a manager decide their own contest, or rate their visits" {
  play(() => {
    manager = as_manager()
    ((dan, id), eve_id) = (new_driver(manager, "dan"), add_driver(manager, "eve"))
    manager.send(Server.people.set_role(id_of(manager, "dan"), :manager))
    rate(manager, id, "3")
    contest(dan, 1)
    manager.send(removal(manager, id))

    expect rule_on(dan, id, 1, :canceled) fails e and e.message.contains("your own contest")
    expect not dan.send(Server.contest_queue.get()).waiting[0].may_decide
    expect rate(dan, id, each(".", "1")) fails e and e.message.contains("your own visit")

    // Nor does being given another record, and their other work goes on.
    rate(dan, eve_id, ".")
    manager.send(Server.sign_ins.give(eve_id, "dan@example.com"))
    expect rule_on(dan, id, 1, :canceled) fails e and e.message.contains("your own contest")
    rule_on(manager, id, 1, :canceled)
  })
}

test "withdrawing a driver's invitation on the People screen frees their record" {
  play(() => {
    manager = as_manager()
    id = add_driver(manager, "dan")
    manager.send(Server.sign_ins.give(id, "dan@example.com"))
    own_account = Server.people.withdraw(id_of(manager, "manager"))
    expect manager.send(own_account) fails e and e.kind is :forbidden
    manager.send(Server.people.withdraw(id_of(manager, "dan")))
    manager.send(Server.sign_ins.give(id, "other@example.com"))
    expect manager.send(Server.sign_ins.of_driver(id))?.sign_in.email == "other@example.com"
  })
}

test "an account that has no record says so" with test_tabs {
  play(() => {
    tab = invited("dan", :driver).0.open_tab("/")
    expect tab.has_text(css("main"), "No driver's record is linked to your account.")
  })
}

// ## Once a sign-in has been in use

const ask_a_manager = "This record has had a sign-in before. Ask a manager to give it another."

fn expect_needs_a_manager(clerk: TestClient, driver_id: Str) {
  (manager, since) = (as_manager(), checkpoint())
  people = manager.send(Server.people.list())
  expect clerk.send(Server.sign_ins.give(driver_id, "cy2@example.com")) fails e
    and e.message == ask_a_manager
  wait(1m)
  expect manager.send(Server.people.list()) == people
  expect since.outgoing_calls("MAIL cy2@example.com").is_empty()
}

test "a clerk can't give a record another sign-in, and so read its driver's contests" {
  (has_contested, was_his) = (each(true, false), each(true, false))
  play(() => {
    (manager, cy) = (as_manager(), new_clerk("cy"))
    (gus, id) = new_driver(cy, "gus")
    rate(cy, id, "3")
    if has_contested { contest(gus, 1, "The clerk was rude.") }
    if was_his { manager.send(removal(manager, id)) } else { remove_stranger(manager, id) }
    expect_needs_a_manager(cy, id)
    kill()
    start([])
    expect_needs_a_manager(cy, id)

    since = checkpoint()
    manager.send(Server.sign_ins.give(id, "gus2@example.com"))
    _ = mailed_code("gus2", since)
    again = checkpoint()
    cy.send(Server.sign_ins.give(id, "gus2@example.com"))
    _ = mailed_code("gus2", again)
    cy.send(removal(cy, id))
    expect_needs_a_manager(cy, id)
  })
}

test "a clerk is told to ask a manager, in place of the form" with test_tabs {
  play(() => {
    (manager, cy) = (as_manager(), new_clerk("cy"))
    (_, id) = new_driver(cy, "gus")
    manager.send(removal(manager, id))
    tab = cy.open_tab("/drivers/{id}")
    expect tab.is_visible(ask_a_manager) and not tab.is_visible("Give a sign-in")

    office = manager.open_tab("/drivers/{id}")
    office.type("Driver's email", "gus2@example.com")
    office.click("Give a sign-in")
    wait(5s)
    expect tab.is_visible("Send again") and not tab.is_visible(ask_a_manager)
    tab.click("Remove")
    tab.click("Remove it")
    expect tab.is_visible(ask_a_manager)
  })
}

test "an invitation that's accepted just as a clerk removes it is either in use or gone" {
  play(() => {
    (cy, since) = (new_clerk("cy"), checkpoint())
    id = add_driver(cy, "gus")
    cy.send(Server.sign_ins.give(id, "gus@example.com"))
    attempts = [
      (anonymous(), Server.reset.set_password(mailed_code("gus", since), "a-password")),
      (copy cy, removal(cy, id)),
    ]
    is_accepted = expect_one_winner(attempts) == 0
    expect (cy.post_call(Server.sign_ins.give(id, "cy2@example.com")).status() == 200)
      != is_accepted
  })
}

// The last release that let a clerk do so wrote this store. Gus, who had contested a mark, and Ivy,
// who hadn't, each had a sign-in removed that was in use. Hal and Zoe only had an invitation
// removed, and Zoe's was a clerk's, whose account is still there.
test "a sign-in that an earlier release removed counts too, if it was in use" {
  play_on_old_store(:before_manager_links, () => {
    cy = new_clerk("cy")
    [gus, ivy, hal, zoe] =
      cy.send(Server.drivers.list()).map(it => it.id) else panic("four are listed")
    for id in [gus, ivy] { expect_needs_a_manager(cy, id) }
    _ = new_sign_in(cy, hal, "hal")
    _ = new_sign_in(cy, zoe, "zoe")
    _ = new_sign_in(as_manager(), gus, "gus2")
  })
}

// How one sign-in's time on a record goes.
data Turn { is_made_staff: Bool, acceptance: Acceptance, is_disabled: Bool, ending: Ending }

type Acceptance = not_at_all | while_linked | afterward
type Ending = removed_by_clerk | withdrawn | the_drivers_own | someone_elses

test "a clerk can give a record a sign-in just if it has never had one in use" (turns: List<Turn>) {
  set_time_limit(5m)
  play(() => {
    (manager, cy) = (as_manager(), new_clerk("cy"))
    id = add_driver(cy, "Dan")
    var has_had_one = false
    for i, turn in turns[..min(turns.size, 4)] {
      if has_had_one { expect_needs_a_manager(cy, id) }
      take_turn(turn, "dan{i}", id, if has_had_one { manager } else { cy }, cy)
      has_had_one = has_had_one or turn.acceptance is :while_linked
    }

    kill()
    start([])
    if has_had_one { expect_needs_a_manager(cy, id) } else { _ = new_sign_in(cy, id, "dan") }
  })
}

fn take_turn(turn: Turn, name: Str, driver_id: Str, giver: TestClient, clerk: TestClient) {
  (manager, email, since) = (as_manager(), "{name}@example.com", checkpoint())
  giver.send(Server.sign_ins.give(driver_id, email))
  code = mailed_code(name, since)
  account_id = id_of(manager, name)
  if turn.is_made_staff { manager.send(Server.people.set_role(account_id, :clerk)) }

  is_in_use = turn.acceptance is :while_linked
  if is_in_use {
    anonymous().send(Server.reset.set_password(code, "a-password"))
  }

  manager.send(Server.people.set_disabled(account_id, turn.is_disabled))
  match turn.ending {
    :removed_by_clerk if not is_in_use => clerk.send(removal(clerk, driver_id))
    :withdrawn if not is_in_use => manager.send(Server.people.withdraw(account_id))
    :someone_elses => remove_stranger(manager, driver_id)
    else => manager.send(removal(manager, driver_id))
  }

  // An invitation that was made staff or disabled outlives its link, and can still be accepted.
  if turn.acceptance is :afterward {
    if manager.send(Server.people.list()).any(it => it.id == account_id) {
      manager.send(Server.people.set_disabled(account_id, false))
    }

    _ = invited(name, :clerk)
  }
}
