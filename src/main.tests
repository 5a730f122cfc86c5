// Scenes run the real main on a simulated network, disk and clock.
import server/members
import server/rules
import server/scenarios
import ./helpers/users { joined }  // so that stet eval has it

// Starts the server and runs a scene.
pub fn play(scene: fn()) { scenarios.run(main, settings: scene_settings(), scene) }

pub fn scene_settings() -> List<Text> {
  [
    "ADMIN_EMAIL=admin@example.com",
    "ADMIN_PASSWORD=a-password",
    "SMTP={scenarios.mail_relay_address("smtp")}",
    "MAIL_FROM=app@example.com",
    "SITE_URL=https://app.example",
  ]
}

// Changes an account as an earlier release did, which neither paused courses nor ended waits.
fn earlier_release() {
  with saved_state.Store = database.open(state.store_options) {
    (disabled, demoted) = (Env.get("DISABLED"), Env.get("DEMOTED"))
    database.change(rules.no_caller(), (_, tx) => {
      if disabled is some(id) {
        members.disable(edit tx, id, members.allowed_by_app(), database)
      }

      if demoted is some(id) {
        members.set_role(edit tx, id, 0, members.allowed_by_app(), database)
      }
    })

    database.close()
  }
}

// Give this the id of an account in DISABLED or DEMOTED.
pub fn main_after_earlier_release() -> u8 {
  earlier_release() catch _ { return 1 }
  main()
}
