// Scenes run the real main on a simulated network, disk and clock.
import server/scenarios
import ./account { joined }  // so that stet eval has it
import ./before_stages
import ./before_swaps

// Put any settings that the server needs here, as in "LIMIT=5".
fn test_settings() -> List<Text> {
  [
    "ADMIN_EMAIL=admin@example.com",
    "ADMIN_PASSWORD=a-password",
    "SMTP={scenarios.mail_relay_address("smtp")}",
    "MAIL_FROM=app@example.com",
    "SITE_URL=https://app.example",
  ]
}

// Starts the server and runs a scene.
pub fn play(scene: fn()) { scenarios.run(main, settings: test_settings(), scene) }

pub type OldRelease = before_stages | before_swaps

// Has an old release save its data. The scene starts this one with `start(["RELEASE=new"])`.
pub fn play_after_old_release(release: OldRelease, scene: fn()) {
  scenarios.run(any_release, autostart: false, settings: test_settings(), () => {
    scenarios.start(["RELEASE={release.name}"])
    scenarios.wait(5s)
    scene()
  })
}

fn any_release() -> u8 {
  release = OldRelease.from_name(Env.get("RELEASE") else "new") else return main()
  match release {
    :before_stages => before_stages.save_rallies(state.store_options) catch _ { return 1 }
    :before_swaps => before_swaps.save_rally(state.store_options) catch _ { return 1 }
  }

  0
}
