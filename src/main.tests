// The ways to start the real server for a scene, beside a database and on a simulated network and
// clock. The scenes are in src/scenes, a file for each subject, and share src/scenes/helpers.

import sql
import server/db { Schema }
import server/scenarios { mail_relay_address }
import server/test_db

pub fn with_server(scene: fn()) { with_database(database.Migrations.steps.size, [], scene) }

// Each is named for the first step of src/database.stet that it didn't have.
pub table OlderBuild                     | migrations: Size {
  before_rekey_holder_names              | 10
  before_first_admin_has_no_stored_token | 11
  before_add_edition                     | 13
  before_retire_name_key                 | 19
}

// Starts the server on a database that an older build left with these rows.
pub fn with_upgrade(build: OlderBuild, rows: [Sql], scene: fn()) {
  with_database(build.migrations, rows, scene)
}

// The server starts on a database that has had that many migrations, and runs the rest.
fn with_database(migrations: Size, inserts: [Sql], scene: fn()) {
  relay = "SMTP={mail_relay_address("smtp")}"
  test_db.run(
    main,
    database.Migrations.steps[..migrations],
    settings: [relay, "MAIL_FROM=rights@press.example"],
    inserts: inserts,
    scene,
  )
}

// ## A relay that's slow to decide

// The scenes' relay can't refuse a letter after its last line. So some scenes play the relay
// themselves, for a server that differs from `main` in not asking it for TLS.
fn serve_without_tls() {
  token = Keys.get("ADMIN_TOKEN") else panic("it's set")
  sender = smtp.Address.parse("rights@press.example") else panic("it's an address")
  (relay, delay) = (mail.relay_plain("SMTP"), chases.RequestDelay { wait: 10m })
  var opened = db.open_from_settings(db.all_read_committed())
  opened.migrate<database.Migrations>()
  with Db = opened, settings.Given = settings.give(delay) {
    http.serve(
      "127.0.0.1",
      scenarios.port,
      http.Config { staff_role: Int(Role.admin) },
      request => access.sign_in(request, token),
      http.json_errors,
      router => add_routes(edit router, relay, sender),
    )
  }
}

fn main_without_tls() -> u8 {
  serve_without_tls() catch e { panic("{e}") }
  0
}

pub fn with_own_relay(scene: fn()) {
  test_db.run(main_without_tls, database.Migrations.steps, settings: ["SMTP=127.0.0.1:2525"], scene)
}
