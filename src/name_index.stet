// Finds the stored songs that have a name, or hold it, by the keys that src/names.stet gives.
import error
import sql { Row }
import server/db { Tx }
import server/row
import ./ledger
import ./names { Name }
import ./station { Now }

// ## Searching
// Each search leaves out the song whose id is `other_than`.

// Fails with 409 if another song has this name or holds it. A second copy of a song could be in
// another category, or get around the first one's cooldown.
pub fn check_is_free(edit tx: Tx, name: Name, now: Now, other_than: Int?) {
  if find_twin(edit tx, name, other_than) is some(twin) {
    fail error.conflict("That's already in the ledger, as song {twin}.", code: "duplicate_song")
  }

  if find_holder(edit tx, name, now, other_than) is some(holder) {
    fail error.conflict(
      "Until its cooldown ends, that name is held by song {holder}.",
      code: "cooling_down",
    )
  }
}

fn find_twin(edit tx: Tx, name: Name, other_than: Int?) -> Int? {
  find_each(edit tx, [name.key()], other_than)[0]
}

// For each of these keys, returns the lowest id of the songs whose names have it, even if they were
// stored without keys.
pub fn find_each(edit tx: Tx, keys: [Text], other_than: Int?) -> List<Int?> {
  var after: Text? = none
  loop { after = fill_batch(edit tx, after) else break }

  // The inner limit keeps Postgres from scanning every song.
  row.required(tx.one<List<Int?>>("""
    select array(
      select (
        select id from song_key_2
        cross join lateral (select id from {ledger.songs()} where id = song_key_2.song_id limit 1) keyed
        where key = wanted.key and song_id is distinct from {other_than}
        order by id limit 1)
      from unnest({keys}::text[]) with ordinality wanted (key, place)
      order by place)
    """))
}

// Returns the lowest id of the songs that are cooling down, and were corrected from this name since
// they last left power. A song never leaves power twice in one week.
fn find_holder(edit tx: Tx, name: Name, now: Now, other_than: Int?) -> Int? {
  tx.one<Int>("""
    select song_id from {ledger.corrections()}
    join {ledger.songs()} on song.id = song_id and song.left_power = correction.left_power
    where old_key = {name.key()} and song_id is distinct from {other_than}
      and correction.left_power > {now.week}::date - 7 * {now.policy.cooldown_weeks}::int
    order by song_id limit 1
    """)
}

// ## Storing the keys

pub data NamedSong is Row { id: Int, name: Name }

pub fn save_keys(edit tx: Tx, songs: [NamedSong]) {
  (ids, keys) = (songs.map(song => song.id), songs.map(song => song.name.key()))
  tx.execute("""
    with done as (delete from unkeyed_song_2 where song_id = any({ids}))
    insert into song_key_2 select * from unnest({ids}::bigint[], {keys}::text[])
    on conflict (song_id) do update set key = excluded.key
    """)
}

// Call this before serving, so that a request doesn't have to fill in the keys of a whole ledger.
pub fn fill_keys() {
  var after: Text? = none
  loop {
    after = db.transaction(tx => fill_batch(edit tx, after)) else break
  }
}

// Fills in a page of the missing keys, and returns where the next one begins.
fn fill_batch(edit tx: Tx, after: Text?) -> Text? {
  // The limit keeps Postgres from planning this join as a scan of every song.
  rows: sql.Rows<NamedSong> = """
    select song_id as id, artist, title from unkeyed_song_2
    cross join lateral (
      select artist, title from {ledger.songs()} where id = unkeyed_song_2.song_id limit 1) named
    """
  page = tx.page<NamedSong>(rows, "id", db.PageRequest { after, limit: 1_000 })
  if not page.items.is_empty() { save_keys(edit tx, page.items) }
  page.next
}
