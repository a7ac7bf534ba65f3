// Scenes run the real main on a simulated network, disk and clock.
import server/scenarios
import ./account { joined }  // so that stet eval has it

// Starts the server and runs a scene.
pub fn play(scene: fn()) { play_with_files([], scene) }

// The first release saved these files in a scene, on March 10. Bo's $30 for February was handed
// over on March 1, Ann has three entries of 240 minutes on March 10, and the fund has $1,000.
pub fn play_on_old_data(scene: fn()) {
  play_with_files([("data/state.0", old_state_0), ("data/state.1", old_state_1)], scene)
}

const old_state_0: [u8] = embed "first_release/state.0"
const old_state_1: [u8] = embed "first_release/state.1"

fn play_with_files(files: [(Str, [u8])], scene: fn()) {
  settings: [Str] = [
    "OWNER_EMAIL=owner@example.com",
    "OWNER_PASSWORD=a-password",
    "SMTP={scenarios.mail_relay_address("smtp")}",
    "MAIL_FROM=app@example.com",
    "SITE_URL=https://app.example",
  ]

  scenarios.run(main, settings: settings, files: files, scene)
}
