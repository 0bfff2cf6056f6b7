// Scenes run the real main on a simulated network, disk and clock.
import test_tabs { css, open_tab }
import server/scenarios
import ./helpers { coordinator, joined }  // so that stet eval has these

// Starts the server and runs a scene. Put any settings that the server needs here, as in "LIMIT=5".
pub fn play(scene: fn()) {
  settings: [Str] = [
    "ADMIN_EMAIL=admin@example.com",
    "ADMIN_PASSWORD=a-password",
    "SMTP={scenarios.mail_relay_address("smtp")}",
    "MAIL_FROM=app@example.com",
    "SITE_URL=https://app.example",
  ]

  scenarios.run(main, settings: settings, scene)
}

test "with no settings, the server starts and says how to add a coordinator"
    with scenarios, test_tabs {
  scenarios.run(main, () => {
    expect open_tab("/").has_text(css("main"), "Start it with ADMIN_EMAIL and ADMIN_PASSWORD set.")
  })
}

test "a visitor is asked to sign in, at any address" with scenarios, test_tabs {
  play(() => {
    tab = open_tab(each("/", "/owners", "/places/headquarters"))
    expect tab.is_visible("New here? Ask your coordinator for an invitation.")
  })
}
