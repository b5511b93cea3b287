// Scenes run the real main on a simulated network, disk and clock.
import test_tabs { css }
import server/scenarios
import ./testing/cast { new_clerk }

// Starts the server and runs a scene.
pub fn play(scene: fn()) { play_on([], scene) }

// The same, on a disk that has these files.
pub fn play_on(files: [(Str, [u8])], scene: fn()) {
  settings: [Str] = [
    "ADMIN_EMAIL=manager@example.com",
    "ADMIN_PASSWORD=a-password",
    "SMTP={scenarios.mail_relay_address("smtp")}",
    "MAIL_FROM=app@example.com",
    "SITE_URL=https://app.example",
  ]

  scenarios.run(main, settings: settings, files: files, scene)
}

test "an address that leads nowhere says so, and offers a way back" with scenarios, test_tabs {
  play(() => {
    tab = new_clerk("cy").open_tab("/nowhere")
    expect tab.texts(css("h1")) == ["There's nothing at this address."]
    tab.visit("/drivers/nobody")
    expect tab.texts(css("h1")) == ["That record wasn't found."]
    tab.click("Back to the start")
    expect tab.address() == "/scale" and tab.is_visible("Who's on the scale?")
  })
}
