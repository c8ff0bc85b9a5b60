// Scenes run the real main on a simulated network, disk and clock.
import server/scenarios
import ./people { invited }  // so that stet eval has it
import ./board

// Starts the server and runs a scene. Put any settings that the server needs here, as in "LIMIT=5".
pub fn play(scene: fn()) {
  settings: [Str] = [
    "ADMIN_EMAIL=admin@example.com",
    "ADMIN_PASSWORD=a-password",
    "SMTP={scenarios.mail_relay_address("smtp")}",
    "MAIL_FROM=app@example.com",
    "SITE_URL=https://app.example",
  ]

  scenarios.run(main, settings: settings, scene)
}

test "the server starts with no settings and no data, and shows a visitor nothing" with scenarios {
  scenarios.run(main, () => {
    visitor = scenarios.anonymous()
    expect visitor.get("/healthz").status() == 200
    expect visitor.send(Server.board.list(:open, "", 1)) fails e and e.kind is :signed_out
  })
}
