import test_tabs { css, open_tab }
import server/scenarios { becomes_true }
import ./main { play }
import ./people
import ./testing/cast { add_driver, as_manager, invited, sign_in_by_form }

test "signing in takes the right password, which its owner can change" with scenarios, test_tabs {
  play(() => {
    (_, tab) = (invited("ann", :clerk), open_tab("/"))
    sign_in_by_form(tab, "ann", "a-wrong-one")
    expect tab.is_visible("Those details don't match an account.")
    sign_in_by_form(tab, "ann", "a-password")
    tab.visit("/account")
    tab.type("Current password", "a-password")
    tab.type("New password", "another-password")
    tab.click("Change password")
    expect tab.is_visible("Your password has been changed.")
  })
}

test "a clerk whose session ends signs in again, and is back where they were"
    with scenarios, test_tabs {
  play(() => {
    (manager, (cy, cy_id)) = (as_manager(), invited("cy", :clerk))
    tab = cy.open_tab("/scale/{add_driver(cy, "Dan")}")
    tab.type("Today's plate", "ZZ 9")
    manager.send(Server.people.set_disabled(cy_id, true))
    expect becomes_true(40s, () => tab.is_visible("Your session has ended."))
    expect not tab.is_visible("Clean visit")

    manager.send(Server.people.set_disabled(cy_id, false))
    sign_in_by_form(tab, "cy", "a-password")
    expect tab.texts(css("h1")) == ["Dan"] and tab.is_visible("Clean visit")
    expect tab.value("Today's plate") == "ZZ 9"
  })
}
