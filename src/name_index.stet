// Finds the stored songs that have a name, or hold it, by the keys that src/names.stet gives.
import sql { Row }
import server/db { Tx }
import server/row
import ./ledger
import ./names { Name }
import ./station { Now }

// ## Stored songs

pub data NamedSong is Row { id: Int, name: Name }

pub fn save_keys(edit tx: Tx, songs: [NamedSong]) {
  (ids, keys) = (songs.map(song => song.id), songs.map(song => song.name.key()))
  tx.execute("""
    with done as (delete from unkeyed_song_2 where song_id = any({ids}))
    insert into song_key_2 select * from unnest({ids}::bigint[], {keys}::text[])
    on conflict (song_id) do update set key = excluded.key
    """)
}

// Returns the lowest id of the songs that have this name, even if they were stored without keys.
pub fn find(edit tx: Tx, name: Name) -> Int? { find_each(edit tx, [name.key()])[0] }

// Returns what `find` would if the song with this id weren't there.
pub fn find_other(edit tx: Tx, name: Name, id: Int) -> Int? {
  find_each(edit tx, [name.key()], other_than: id)[0]
}

// Returns what `find` does for the name that has each of these keys, in their order.
pub fn find_each(edit tx: Tx, keys: [Text], other_than: Int? = none) -> List<Int?> {
  var after: Text? = none
  loop { after = fill_batch(edit tx, after) else break }

  // The inner limit keeps Postgres from scanning every song.
  row.required(tx.one<List<Int?>>("""
    select array(
      select (
        select id from song_key_2
        cross join lateral (select id from {ledger.songs()} where id = song_key_2.song_id limit 1) keyed
        where key = wanted.key and song_id is distinct from {other_than}
        order by id limit 1)
      from unnest({keys}::text[]) with ordinality wanted (key, place)
      order by place)
    """))
}

// Call this before serving, so that a request doesn't have to fill in the keys of a whole ledger.
pub fn fill_keys() {
  var after: Text? = none
  loop {
    after = db.transaction(tx => fill_batch(edit tx, after)) else break
  }
}

// Fills in a page of the missing keys, and returns where the next one begins.
fn fill_batch(edit tx: Tx, after: Text?) -> Text? {
  // The limit keeps Postgres from planning this join as a scan of every song.
  rows: sql.Rows<NamedSong> = """
    select song_id as id, artist, title from unkeyed_song_2
    cross join lateral (
      select artist, title from {ledger.songs()} where id = unkeyed_song_2.song_id limit 1) named
    """
  page = tx.page<NamedSong>(rows, "id", db.PageRequest { after, limit: 1_000 })
  if not page.items.is_empty() { save_keys(edit tx, page.items) }
  page.next
}

// ## Held names

// Returns the lowest id of the songs that are cooling down, and were corrected from this name since
// they last left power. A song never leaves power twice in one week.
pub fn find_holder(edit tx: Tx, name: Name, now: Now, other_than: Int?) -> Int? {
  tx.one<Int>("""
    select song_id from {ledger.corrections()}
    join {ledger.songs()} on song.id = song_id and song.left_power = correction.left_power
    where old_key = {name.key()} and song_id is distinct from {other_than}
      and correction.left_power > {now.week}::date - 7 * {now.policy.cooldown_weeks}::int
    order by song_id limit 1
    """)
}
