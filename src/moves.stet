// The routes that move a song, and show how the rotation changed.
import csv
import json { Json }
import sql { Row }
import server/db { Page, Tx }
import server/http { Created, SignedIn, Stream }
import server/members_sql
import server/owned
import server/sheets
import server/verbs { Verbs }
import ./batches
import ./ledger
import ./rotation { Category }
import ./songs { SongView }
import ./station
import ./weeks { Week }

pub fn add_routes(edit router: http.Router<Text>) {
  router.read("GET /moves", list_moves)
  router.stream("GET /moves.csv", export_moves)
  router.change("POST /songs/:id/moves", move_song)
}

// ## Moving a song

data NewMove is Json { to: Category }

fn move_song(member: SignedIn<Text>, edit tx: Tx, id: Int, move: NewMove) -> Created<SongView> {
  claim before ledger.change_song(_, _, song_id, change, now) {
    song_id == id
      and last ledger.logged_since(_, id, now.moment) returned logged
      and change == :move(move.to, logged)
  }

  claim ledger.change_song.calls.size <= 1
  claim if succeeds { ledger.change_song returned _ }

  now = station.now()
  logged = ledger.logged_since(edit tx, id, now.moment)
  ledger.change_song(edit tx, member, id, :move(move.to, logged), now)
  Created(songs.find_song(edit tx, id, now))
}

// ## The history

data Entry is Row {
  id: Int,
  week: Week,
  moved_at: Moment,
  song_id: Int,
  artist: Text,
  title: Text,
  from_category: Category?,
  to_category: Category,
  plays: Int,
  member_id: Text,
  member_name: Text,
}

Entry is Json { writes_null = true }
Entry is csv.Csv

// Both of the weeks are included.
data Filter is http.Query { song_id: Int?, first_week: Week?, last_week: Week? }

fn entries(filter: Filter) -> sql.Rows<Entry> {
  var rows: sql.Rows<Entry> = """
    select move.id, week, moved_at, song_id, artist, title, from_category, to_category, move.plays,
      member_id, member.name as member_name
    from {ledger.moves()}
    join {ledger.songs()} on song.id = song_id
    join {members_sql.member_names()} member on member.id = member_id
    """
  if filter.song_id is some(id) { rows = rows.where("song_id = {id}") }
  if filter.first_week is some(week) { rows = rows.where("week >= {week}") }
  if filter.last_week is some(week) { rows = rows.where("week <= {week}") }
  rows
}

fn list_moves(_: SignedIn<Text>, filter: Filter, paging: owned.Wanted<200>) -> Page<Entry> {
  db.page<Entry>(entries(filter), "id", paging.page())
}

// A sheet for people marks any title that a spreadsheet would run as a formula.
fn export_moves(_: SignedIn<Text>, edit out: Stream, filter: Filter) {
  // A song's moves are saved in the order of their ids. So stopping here keeps a later batch from
  // having a move whose predecessor hadn't been saved in time for an earlier one.
  last_id = batches.promptly(
    () => db.one<Int>("select id from {ledger.moves()} order by id desc limit 1")
  ) else 0

  head = http.bytes(200, sheets.content_type, []).as_attachment("rotation-history.csv")
  out.send_with(head, to => {
    to.add("\u{feff}")  // Excel needs this to read the file as UTF-8.
    var sheet = csv.Writer.for_people(',')
    sheet.write_header<Entry>()
    batches.send_each<Entry>(edit to, entries(filter).where("id <= {last_id}"), "id", batch => {
      for entry in batch {
        sheet.write_record(entry) catch _ { panic("each field of an Entry fits in a cell") }
      }

      sheet.take_text()
    })
  })
}
