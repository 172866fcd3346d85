// Helpers that write to a scene's database, as a person with psql or an earlier release would.
import json { Json }
import sql
import server/db { Db }
import server/test_db

// Returns whether the database took it.
pub fn try_by_hand(statement: sql.Statement) -> Bool {
  with db.Pool = db.new_pool(), Db = test_db.of_scene() {
    db.transaction(tx => tx.execute(statement)) catch _ { return false }
  }

  true
}

// These are the tables' columns. Dates are text, so that a test can try any that Postgres reads.
pub data StoredSong is Json {
  artist: Text = "Ida",
  title: Text,
  name_key: Text,
  category: Text,
  since: Text,
  plays: Int = 0,
  left_power: Text? = none,
  move_count: Int,
  moves: List<StoredMove>,
}

pub data StoredMove {
  number: Int,
  from_category: Text?,
  to_category: Text,
  plays: Int = 0,
  week: Text,
  moved_at: Text,
}

// Returns a song by Ida that was added in this week, and is still in power.
pub fn song_in_power(title: Str, week: Str, added_at: Str = "now") -> StoredSong {
  added = StoredMove {
    number: 1,
    from_category: none,
    to_category: "power",
    week,
    moved_at: added_at,
  }

  StoredSong {
    title,
    name_key: title,
    category: "power",
    since: week,
    move_count: 1,
    moves: [added],
  }
}

// Returns a song by Ida that entered power and left it for current in this week.
pub fn faded_song(
  title: Str,
  week: Str,
  moved_at: Str = "now",
  plays: Int = 0,
  plays_in_power: Int = 0,
) -> StoredSong {
  added = song_in_power(title, week, moved_at)
  exit = StoredMove {
    number: 2,
    from_category: "power",
    to_category: "current",
    plays: plays_in_power,
    week,
    moved_at,
  }

  StoredSong {
    ..added,
    category: "current",
    plays,
    left_power: week,
    move_count: 2,
    moves: added.moves + [exit],
  }
}

// Adds the songs and their moves in one statement, and returns whether the database took them. They
// get the next ids, in their order.
pub fn try_store(songs: [StoredSong]) -> Bool {
  expect try_by_hand(
    "insert into st_member (id, name, stamp) values ('old', 'old', '') on conflict do nothing"
  )
  try_by_hand("""
    with given as (
      select nextval('song_id_seq') as id, fields from jsonb_array_elements({json.encode(songs)}::text::jsonb) fields),
    added as (
      insert into song (id, artist, title, name_key, category, since, plays, left_power, move_count)
      select given.id, artist, title, name_key, category, since, plays, left_power, move_count
      from given, jsonb_populate_record(null::song, fields))
    insert into move (song_id, number, from_category, to_category, plays, week, moved_at, member_id)
    select given.id, number, from_category, to_category, plays, week, moved_at, 'old'
    from given, jsonb_populate_recordset(null::move, fields -> 'moves')
    order by given.id, number
    """)
}

// Returns the rows that a refused request has to leave alone.
pub fn stored_rows() -> List<List<Text?>> {
  test_db.rows("""
    select song::text from song union all select song_key_2::text from song_key_2
    union all select move::text from move union all select play_report::text from play_report
    union all select correction::text from correction
    order by 1
    """)
}
