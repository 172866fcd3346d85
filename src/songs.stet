// The routes that add and show songs, and how every other route shows one.
import error
import json { Json }
import sql { Row }
import server/db { Page, Tx }
import server/http { Created, SignedIn }
import server/owned
import server/row_ids { Id }
import server/verbs { Verbs }
import ./ledger { Songs }
import ./name_index
import ./names { Words }
import ./rotation { Category, Standing }
import ./station { Now }
import ./weeks { Week }

pub fn add_routes(edit router: http.Router<Text>) {
  router.query("GET /songs", list_songs)
  router.query("GET /songs/:id", show_song)
  router.change("POST /songs", add_song)
}

// ## Reading

pub data SongRow is Row { id: Id<Songs>, artist: Text, title: Text, standing: Standing }

pub data SongView {
  id: Id<Songs>,
  artist: Text,
  title: Text,
  category: Category,
  since: Week,
  weeks: Int,
  plays: Size,
  is_due: Bool,
  may_return_from: Week?,
}

pub SongView is Json { writes_null = true }

pub fn SongRow.view(self, now: Now) -> SongView {
  SongView {
    id: @id,
    artist: @artist,
    title: @title,
    category: @standing.category,
    since: @standing.since,
    weeks: weeks.between(@standing.since, now.week),
    plays: @standing.plays,
    is_due: @standing.is_due(now.week, now.policy),
    may_return_from: @standing.may_return_from(now.policy),
  }
}

pub fn find_song(edit tx: Tx, id: Int, now: Now) -> SongView {
  error.found(tx.find<SongRow>(ledger.songs(), id)).view(now)
}

fn show_song(_: SignedIn<Text>, edit tx: Tx, id: Int) -> SongView {
  find_song(edit tx, id, station.now())
}

data Filter is http.Query { category: Category? }

fn list_songs(
  _: SignedIn<Text>,
  edit tx: Tx,
  filter: Filter,
  paging: owned.Wanted<200>,
) -> Page<SongView> {
  var rows = ledger.songs()
  if filter.category is some(category) { rows = rows.where("category = {category}") }
  (page, now) = (tx.page<SongRow>(rows, "id", paging.page()), station.now())
  Page { items: page.items.map(song => song.view(now)), next: page.next }
}

// ## Adding

data NewSong is Json { artist: Words, title: Words }

fn add_song(member: SignedIn<Text>, edit tx: Tx, new: NewSong) -> Created<SongView> {
  // It's only added if no stored song was found to have that very name, or to hold it.
  claim before ledger.change_song(_, _, _, change, now) {
    change is :add(added)
      and (last name_index.find_twin(_, added, none) returned none)
      and (last name_index.find_holder(_, added, now, none) returned none)
  }

  (name, now) = (names.new(new.artist, new.title), station.now())
  name_index.check_is_free(edit tx, name, now, other_than: none)
  id = ledger.add_song(edit tx, member, name, now)
  Created(find_song(edit tx, id, now))
}

// ## A song's records

// One of a song's reports or corrections, with the id that puts it in order but isn't shown.
pub data Numbered<V> { id: Int, view: V }
pub Numbered<V: Row> is Row

// Fails with 404 if there's no such song.
pub inline fn page_of_records<V: Row + Owned + Copy>(
  edit tx: Tx,
  song_id: Int,
  rows: sql.Rows<Numbered<V>>,
  wanted: db.PageRequest,
) -> Page<V> {
  _ = error.found(tx.one<Int>("select id from {ledger.songs()} where id = {song_id}"))
  page = tx.page<Numbered<V>>(rows, "id", wanted)
  Page { items: page.items.map(row => row.view), next: page.next }
}
