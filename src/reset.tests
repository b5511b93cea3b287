import test_tabs { css, open_tab }
import server/scenarios { anonymous, checkpoint, wait }
import ./account
import ./main { play }
import ./testing/cast { invited, mailed_code, sign_in_by_form }

test "a mailed link replaces a forgotten password, and works once" with scenarios, test_tabs {
  play(() => {
    (old_session, tab, since) = (invited("ann", :clerk).0, open_tab("/"), checkpoint())
    tab.click("Forgot your password?")
    tab.type("Email", "ann@example.com")
    tab.click("Send a link")
    code = mailed_code("ann", since)

    tab.visit("/reset#{code}")
    tab.type("Password", "another-password")
    tab.click("Set password")
    tab.click("Sign in with it")
    sign_in_by_form(tab, "ann", "another-password")
    expect tab.is_visible("Sign out")
    expect old_session.send(Server.account.me()) fails e and e.kind is :signed_out
    expect anonymous().send(Server.reset.set_password(code, "a-third-password")) fails _
  })
}

test "asking for a link doesn't tell who has an account, or send a second one soon after"
    with scenarios, test_tabs {
  play(() => {
    (_, tab, since) = (invited("cy", :clerk), open_tab("/forgot-password"), checkpoint())
    for name in ["nobody", "cy", "cy"] {
      tab.type("Email", "{name}@example.com")
      tab.click("Send a link")
      expect tab.texts(css("form [role=status]")) == [
        "If that address has an account, a link is on its way. We send at most one every ten minutes. If your invitation has expired, ask to be invited again.",
      ]
      wait(1m)
    }

    expect since.outgoing_calls("MAIL").size == 1
    expect since.outgoing_calls("MAIL cy@example.com").size == 1
  })
}
