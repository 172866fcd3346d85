// The routes for songs.
import error
import json { Json }
import sql { Row }
import server/db { Page, Tx }
import server/http { Created, SignedIn, Stream }
import server/members_sql
import server/owned
import server/row_ids { Id }
import server/verbs { Verbs }
import ./batches
import ./ledger { Songs }
import ./name_index
import ./names { Name, Words }
import ./rotation { Category, Standing }
import ./station { Now }
import ./weeks { Week }

pub fn add_routes(edit router: http.Router<Text>) {
  router.query("GET /songs", list_songs)
  router.query("GET /songs/:id", show_song)
  router.query("GET /songs/:id/plays", list_reports)
  router.query("GET /songs/:id/corrections", list_corrections)
  router.stream("GET /review", review)
  router.change("POST /songs", add_song)
  router.change("PATCH /songs/:id", correct_song)
  router.change("POST /songs/:id/moves", move_song)
  router.change("POST /songs/:id/plays", report_plays)
}

// ## Reading

data SongRow is Row { id: Id<Songs>, artist: Text, title: Text, standing: Standing }

data SongView {
  id: Id<Songs>,
  artist: Text,
  title: Text,
  category: Category,
  since: Week,
  weeks: Int,
  plays: Size,
  is_due: Bool,
  may_return_from: Week?,
}

SongView is Json { writes_null = true }

fn SongRow.view(self, now: Now) -> SongView {
  SongView {
    id: @id,
    artist: @artist,
    title: @title,
    category: @standing.category,
    since: @standing.since,
    weeks: weeks.between(@standing.since, now.week),
    plays: @standing.plays,
    is_due: @standing.is_due(now.week, now.policy),
    may_return_from: @standing.may_return_from(now.policy),
  }
}

fn find_song(edit tx: Tx, id: Int, now: Now) -> SongView {
  error.found(tx.find<SongRow>(ledger.songs(), id)).view(now)
}

fn show_song(_: SignedIn<Text>, edit tx: Tx, id: Int) -> SongView {
  find_song(edit tx, id, station.now())
}

data Filter is http.Query { category: Category? }

fn list_songs(
  _: SignedIn<Text>,
  edit tx: Tx,
  filter: Filter,
  paging: owned.Wanted<200>,
) -> Page<SongView> {
  var rows = ledger.songs()
  if filter.category is some(category) { rows = rows.where("category = {category}") }
  (page, now) = (tx.page<SongRow>(rows, "id", paging.page()), station.now())
  Page { items: page.items.map(song => song.view(now)), next: page.next }
}

// One of a song's reports or corrections, with the id that puts it in order but isn't shown.
data Numbered<V> { id: Int, view: V }
Numbered<V: Row> is Row

// Fails with 404 if there's no such song.
inline fn page_of_records<V: Row + Owned + Copy>(
  edit tx: Tx,
  song_id: Int,
  rows: sql.Rows<Numbered<V>>,
  wanted: db.PageRequest,
) -> Page<V> {
  _ = error.found(tx.one<Int>("select id from {ledger.songs()} where id = {song_id}"))
  page = tx.page<Numbered<V>>(rows, "id", wanted)
  Page { items: page.items.map(row => row.view), next: page.next }
}

// This asks the rule that a move asks, and not a copy of it in SQL, so the two can't disagree.
fn review(_: SignedIn<Text>, edit out: Stream) {
  now = station.now()
  rows: sql.Rows<SongRow> = "select * from {ledger.songs()} where category in ('power', 'current')"
  out.send_with(http.json(200, ""), to => {
    var reply = json.Encoder.new()
    reply.open_object()
    reply.add_name("week")
    reply.add_text("{now.week}")
    reply.add_name("due")
    reply.open_list()
    batches.send_each<SongRow>(edit to, rows, "since, id", batch => {
      for song in batch.map(song => song.view(now)) {
        if song.is_due { reply.add_value(song, json.encode_to<SongView>) }
      }

      reply.take_written()
    })

    reply.close_list()
    reply.close_object()
    to.add(reply.finish())
  })
}

// ## Adding

data NewSong is Json { artist: Words, title: Words }

fn add_song(member: SignedIn<Text>, edit tx: Tx, new: NewSong) -> Created<SongView> {
  // It's only added if no stored song was found to have that very name, or to hold it.
  claim before ledger.change_song(_, _, _, change, now) {
    change is :add(added)
      and (last name_index.find_twin(_, added, none) returned none)
      and (last name_index.find_holder(_, added, now, none) returned none)
  }

  (name, now) = (names.new(new.artist, new.title), station.now())
  name_index.check_is_free(edit tx, name, now, other_than: none)
  id = ledger.add_song(edit tx, member, name, now)
  Created(find_song(edit tx, id, now))
}

// ## Correcting

data NewName { artist: Words?, title: Words? }
NewName is Json { null_is_none = false }

fn correct_song(member: SignedIn<Text>, edit tx: Tx, id: Int, correction: NewName) -> SongView {
  // The new name is another spelling of the one that was read, or no other song was found to have
  // it or to hold it.
  claim before ledger.change_song(_, _, song_id, change, now) {
    song_id == id
      and change is :rename(renamed)
      and (((last name_index.find_twin(_, renamed, id) returned none)
          and (last name_index.find_holder(_, renamed, now, id) returned none))
        or any Tx.one<Name> returned some(was) { names.are_same(renamed, was) })
  }

  claim ledger.change_song.calls.size <= 1
  claim if succeeds { ledger.change_song returned _ }

  if correction.artist is none and correction.title is none {
    fail error.bad_request("Send an artist, a title or both.")
  }

  stored = error.found(tx.one<Name>("select * from {ledger.songs()} where id = {id}"))
  (name, now) = (names.corrected(stored, correction.artist, correction.title), station.now())

  // This mustn't make a second copy of a song. One that's already stored may still be respelled.
  if not names.are_same(name, stored) {
    name_index.check_is_free(edit tx, name, now, other_than: id)
  }

  ledger.change_song(edit tx, member, id, :rename(name), now)
  find_song(edit tx, id, now)
}

data CorrectionView is Row {
  old_artist: Text,
  old_title: Text,
  artist: Text,
  title: Text,
  member_name: Text,
  corrected_at: Moment,
}

CorrectionView is Json

fn list_corrections(
  _: SignedIn<Text>,
  edit tx: Tx,
  id: Int,
  paging: owned.Wanted<200>,
) -> Page<CorrectionView> {
  rows: sql.Rows<Numbered<CorrectionView>> = """
    select correction.id, old_artist, old_title, artist, title, member.name as member_name, corrected_at
    from {ledger.corrections()}
    join {members_sql.member_names()} member on member.id = member_id
    where song_id = {id}
    """
  page_of_records(edit tx, id, rows, paging.page())
}

// ## Moving

data NewMove is Json { to: Category }

fn move_song(member: SignedIn<Text>, edit tx: Tx, id: Int, move: NewMove) -> Created<SongView> {
  claim before ledger.change_song(_, _, song_id, change, now) {
    song_id == id
      and last ledger.logged_since(_, id, now.moment) returned logged
      and change == :move(move.to, logged)
  }

  claim ledger.change_song.calls.size <= 1
  claim if succeeds { ledger.change_song returned _ }

  now = station.now()
  logged = ledger.logged_since(edit tx, id, now.moment)
  ledger.change_song(edit tx, member, id, :move(move.to, logged), now)
  Created(find_song(edit tx, id, now))
}

// ## Plays

data PlayReport is Json { category: Category, count: Int }

fn report_plays(member: SignedIn<Text>, edit tx: Tx, id: Int, report: PlayReport) -> SongView {
  claim before ledger.change_song(_, _, song_id, change, _) {
    song_id == id
      and last ledger.logged_since_last_move(_, id) returned logged
      and change == :add_plays(report.category, report.count, logged)
  }

  claim ledger.change_song.calls.size <= 1
  claim if succeeds { ledger.change_song returned _ }

  now = station.now()
  logged = ledger.logged_since_last_move(edit tx, id)
  ledger.change_song(edit tx, member, id, :add_plays(report.category, report.count, logged), now)
  find_song(edit tx, id, now)
}

data ReportView is Row {
  count: Int,
  category: Category,
  log_week: Week?,
  member_name: Text,
  reported_at: Moment,
}

ReportView is Json { writes_null = true }

fn list_reports(
  _: SignedIn<Text>,
  edit tx: Tx,
  id: Int,
  paging: owned.Wanted<200>,
) -> Page<ReportView> {
  rows: sql.Rows<Numbered<ReportView>> = """
    select play_report.id, count, category, log_week, member.name as member_name, reported_at
    from {ledger.reports()}
    join {members_sql.member_names()} member on member.id = member_id
    where song_id = {id}
    """
  page_of_records(edit tx, id, rows, paging.page())
}
