// The Song Lifecycle Ledger. Any number of copies can share the database. NOTES.md lists the rules
// that must always hold.

import settings
import server/account
import server/db { Db }
import server/http
import server/session
import server/session_sql
import ./accounts
import ./airplay
import ./corrections
import ./database
import ./ledger
import ./moves
import ./name_index
import ./plays
import ./review
import ./songs
import ./station

// Every write to a song, a move, a play, a report or a correction goes through `change_song` or
// `replace_log`. A statement outside src/ledger.stet can't write to those tables, so the claims on
// `History.apply` cover every route. The only other writes are the keys of songs' names, the
// replies to logs, and the library's own, such as those to accounts.
claim never uses Db.write except [
  ledger.change_song,
  ledger.replace_log,
  name_index.save_keys,
  airplay.save_summary,
]

// Only these handlers ask for a change, and their claims say which one.
claim never uses ledger.change_song except [
  songs.add_song,
  corrections.correct_song,
  moves.move_song,
  plays.report_plays,
]

claim never uses ledger.replace_log except [airplay.send_log]

// A change goes by the time and the policy that its own transaction read from the station.
claim before ledger.change_song(_, _, _, _, now) inside db.change { last station.now returned now }
claim before ledger.replace_log(_, _, _, _, now) inside db.change { last station.now returned now }

fn add_routes(edit router: http.Router<Text>) {
  // Only signing in and joining are open to strangers.
  claim before http.Router.adds(_, route, _) {
    route.entry is :credential | :staff or route.text == "POST /login" or route.text == "POST /join"
  }

  accounts.add_routes(edit router)
  airplay.add_routes(edit router)
  songs.add_routes(edit router)
  corrections.add_routes(edit router)
  moves.add_routes(edit router)
  plays.add_routes(edit router)
  review.add_routes(edit router)
  station.add_routes(edit router)
}

fn main() {
  host = settings.host("HOST") else "127.0.0.1"
  port = settings.port("PORT") else 8080
  http_config = http.Config { max_body: 65_536, staff_role: accounts.admin_role }

  // Check the settings first, since a migration can't be undone.
  http_config.validate(host)
  given = settings.give(station.from_settings())

  var opened = db.open_from_settings(db.all_serializable())
  opened.migrate<database.Migrations>()

  account.reserve_hash_memory()
  session.bearer_only()
  with Db = opened, session.Sessions = session_sql.in_db(), settings.Given = given {
    accounts.add_admin_from_settings()
    name_index.fill_keys()
    http.serve(host, port, http_config, accounts.identify, http.json_errors, add_routes)
  }
}
