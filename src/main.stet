// A service that finds which of a book's quotations need permission, chases their rights holders,
// and holds the press date until they're cleared. Any number of copies can share the database.
// NOTES.md lists the rules that must always hold.

import cores
import keys
import settings
import smtp
import system
import server/config
import server/db { Db, Tx }
import server/http
import server/mail
import ./access { Role }
import ./accounts
import ./books
import ./chases
import ./clearance
import ./database
import ./holders
import ./ledger
import ./letters

// These are all the writes, and the ledger's claims cover each that changes a book. A new one has
// to lock the book first, and settle any holder whose quotations it changes.
claim never uses Db.write except [
  accounts.add_account,
  accounts.replace_token,
  ledger.add_book,
  ledger.set_edition,
  ledger.set_press_date,
  ledger.clear_press_date,
  ledger.add_holder,
  ledger.change_holder,
  ledger.take_back_letter,
  ledger.add_quotation,
  ledger.correct_quotation,
  ledger.remove_quotation,
]

// Only the code that sends a letter records one, or takes it back.
claim never uses clearance.Holder.hand_over except [letters.send]
claim never uses ledger.take_back_letter except [letters.try_letter]

fn add_routes(edit router: http.Router<Text>, relay: mail.Relay, sender: smtp.Address) {
  from relay

  accounts.add_routes(edit router)

  // A book at its quotas can take most of the usual 250 ms, and more on a slow machine.
  router.with(http.Options { cpu: 2s }, group => {
    books.add_routes(edit group)
    holders.add_routes(edit group)
  })

  router.background(() => letters.run(relay, sender))
  router.health("/healthz", () => true)
}

fn open_relay() -> mail.Relay {
  relay = mail.relay("SMTP")
  if settings.has("SMTP_LOGIN") { relay.with_login_from_env("SMTP_LOGIN") } else { relay }
}

// HOSTS lists the names that the server answers to, and DATABASE_URL names the database.
fn main() {
  system.private_file_modes()  // so that this machine's other users can't read what it saves
  host = settings.host("HOST") else "127.0.0.1"
  port = settings.port("PORT") else 8080
  admin_token = Keys.get("ADMIN_TOKEN") else fail config.invalid("ADMIN_TOKEN", "it isn't set")
  if not keys.has_min_size(admin_token, 16) {
    fail config.invalid("ADMIN_TOKEN", "it's under 16 bytes, so it could be guessed")
  }

  sender = settings.parsed("MAIL_FROM", smtp.Address.parse, "an email address")
    else fail config.invalid("MAIL_FROM", "it isn't set")
  request_delay = chases.RequestDelay { wait: settings.duration("REQUEST_DELAY") else 10m }
  http_config = http.Config { max_body: 1 << 20, staff_role: Int(Role.admin) }

  // Check the settings first, since a migration can't be undone.
  http_config.validate(host)
  _ = open_relay()

  // Changes to one book take turns, because ledger.stet locks the book's row for each.
  var opened = db.open_from_settings(db.all_read_committed())
  opened.migrate<database.Migrations>()

  // Up to four cores serve requests. They share what's created above, and the database's
  // connections. Each has its own copy of anything that's created inside this call
  // (`stet doc SERVICE.cores`).
  cores.each(config.core_count(port), _ => {
    relay = open_relay()
    with Db = opened, settings.Given = settings.give(request_delay) {
      http.serve(
        host,
        port,
        http_config,
        request => access.sign_in(request, admin_token),
        http.json_errors,
        router => add_routes(edit router, relay, sender),
      )
    }
  })
}
