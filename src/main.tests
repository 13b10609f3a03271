// Scenes run the real main on a simulated network, disk and clock.
import server/scenarios
import ./helpers/company { company }                    // so that stet eval has it
import ./helpers/requests { decide, revise_to, shown }  // and these
import ./helpers/users { invited, signed_in }           // and these

// Starts the server and runs a scene.
pub fn play(scene: fn()) {
  play_after(() => {}, scene)
}

// `prepare` runs on the server's disk before each start. Put any settings that the server needs
// here, as in "LIMIT=5".
pub fn play_after(prepare: fn(), scene: fn()) {
  settings: [Str] = [
    "ADMIN_EMAIL=admin@example.com",
    "ADMIN_PASSWORD=a-password",
    "SMTP={scenarios.mail_relay_address("smtp")}",
    "MAIL_FROM=app@example.com",
    "SITE_URL=https://app.example",
  ]

  scenarios.run(() => {
    prepare()
    main()
  }, settings: settings, scene)
}
