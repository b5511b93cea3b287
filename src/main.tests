// Scenes run the real main on a simulated network, disk and clock.
import test_tabs { css, open_tab }
import server/scenarios
import ./testing/cast { new_clerk, sign_in_by_form }

// Starts the server and runs a scene.
pub fn play(scene: fn()) { play_on([], scene) }

// The same, on a disk that has these files.
pub fn play_on(files: [(Str, [u8])], scene: fn()) {
  settings: [Str] = [
    "ADMIN_EMAIL=manager@example.com",
    "ADMIN_PASSWORD=a-password",
    "SMTP={scenarios.mail_relay_address("smtp")}",
    "MAIL_FROM=app@example.com",
    "SITE_URL=https://app.example",
  ]

  scenarios.run(main, settings: settings, files: files, scene)
}

test "an address that leads nowhere says so, and offers a way back" with scenarios, test_tabs {
  play(() => {
    tab = new_clerk("cy").open_tab("/nowhere")
    expect tab.texts(css("h1")) == ["There's nothing at this address."]
    tab.visit("/drivers/nobody")
    expect tab.texts(css("h1")) == ["That record wasn't found."]
    tab.click("Back to the start")
    expect tab.address() == "/scale" and tab.is_visible("Who's on the scale?")
  })
}

test "the README's example goes as it says" with scenarios, test_tabs {
  play(() => {
    (tab, standing) = (open_tab("/"), css(".banner :is(h2, p)"))
    sign_in_by_form(tab, "manager", "a-password")
    tab.click("New driver")
    tab.type("Name", "Dan Reyes")
    tab.type("Haulier", "Tor Haulage")
    tab.type("Plate", "AB 123")
    tab.click("Add driver")
    expect tab.is_visible("Load as usual")
    tab.click("Mark: Uncovered load")
    tab.click("Mark the fault")

    for needed in reverse 1..=5 {
      tab.type("Find a driver", "AB 123")
      tab.press_in("Find a driver", "enter")
      visits = needed.with_noun("more clean visit", "more clean visits")
      expect tab.texts(standing)
        == ["Give a warning", "{visits} will clear the record.", "3 points"]
      tab.click("I've given the warning")
      tab.click("Book in")
      tab.click(css(".on-site a", text: "Dan Reyes"))
      tab.click("Clean visit")
    }

    tab.type("Find a driver", "AB 123")
    tab.press_in("Find a driver", "enter")
    expect tab.texts(standing) == ["Load as usual", "No marks to work off.", "0 points"]
    tab.click("Full record")
    expect tab.is_visible("Worked off on Mar 1, 2027")
  })
}
