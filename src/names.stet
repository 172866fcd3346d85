// Which songs have the same name, and which names are held.
import codec
import sha256
import sql { Row }
import unicode
import server/db { Tx }
import server/row
import ./history { Name }
import ./ledger
import ./station { Now }

// The name keeps its invisible characters, since emoji and some scripts need their joiners.
pub fn new(artist: Str, title: Str) -> Name { Name { artist: tidy(artist), title: tidy(title) } }

// A part that's left out stays just as it's stored.
pub fn corrected(stored: Name, artist: Str?, title: Str?) -> Name {
  claim if artist is none { result.artist == stored.artist }
  claim if title is none { result.title == stored.title }

  var name = stored
  if artist is some(typed) { name.artist = tidy(typed) }
  if title is some(typed) { name.title = tidy(typed) }
  name
}

pub fn are_same(a: Name, b: Name) -> Bool { key_of(a.artist, a.title) == key_of(b.artist, b.title) }

// Two songs are the same if they have the same key. If that rule changes, add migrations like
// "create_song_key_2" and the one after it. Each correction has its old name's key too.
pub fn key_of(artist: Str, title: Str) -> Text {
  var plain = ""
  for char in with_plain_i(letters_of(artist, title)).chars {
    match char {
      '\u{2018}' | '\u{2019}' | '\u{2bc}' => plain.add("'")
      '\u{201c}' | '\u{201d}' => plain.add("\"")
      '\u{2010}'..='\u{2015}' | '\u{2212}' => plain.add("-")
      '\u{2026}' => plain.add("...")
      else => plain.push_char(char)
    }
  }

  hash(plain)
}

// Turkish pairs I with ı and İ with i, so all four are one letter. In small letters, an İ is an i
// with a dot above, which may come after another of its accents.
fn with_plain_i(small_letters: Str) -> Text {
  var plain = "", is_on_i = false
  for char in unicode.nfd(small_letters).chars {
    if unicode.category(char) != :nonspacing_mark { is_on_i = char is 'i' | 'ı' }
    match char {
      'ı' => plain.add("i")
      '\u{307}' if is_on_i => {}
      else => plain.push_char(char)
    }
  }

  plain
}

// Ignores case, extra spaces and invisible characters.
pub fn letters_of(artist: Str, title: Str) -> Text {
  "{unicode.name_key(tidy(visible_part(artist)))}\n{unicode.name_key(tidy(visible_part(title)))}"
}

// A long name may not fit in an index.
fn hash(text: Str) -> Text { codec.hex(sha256.sha256(text)) }

// The Braille cell with no dots is drawn as a space, though Unicode calls it a symbol.
pub fn visible_part(text: Str) -> Text {
  unicode.split_where(text, is_invisible).join("").replace("\u{2800}", " ")
}

fn is_invisible(char: Char) -> Bool {
  unicode.is_default_ignorable(char) or (unicode.category(char) == :control and not char.is_space())
}

fn tidy(text: Str) -> Text { unicode.words(text).join(" ") }

// ## Stored songs

pub data NamedSong is Row { id: Int, artist: Text, title: Text }

pub fn save_keys(edit tx: Tx, songs: [NamedSong]) {
  (ids, keys) = (songs.map(song => song.id), songs.map(song => key_of(song.artist, song.title)))
  tx.execute("""
    with done as (delete from unkeyed_song_2 where song_id = any({ids}))
    insert into song_key_2 select * from unnest({ids}::bigint[], {keys}::text[])
    on conflict (song_id) do update set key = excluded.key
    """)
}

// Returns the lowest id of the songs that have this name, even if they were stored without keys.
pub fn find(edit tx: Tx, name: Name) -> Int? {
  find_each(edit tx, [key_of(name.artist, name.title)])[0]
}

// Returns what `find` would if the song with this id weren't there.
pub fn find_other(edit tx: Tx, name: Name, id: Int) -> Int? {
  find_each(edit tx, [key_of(name.artist, name.title)], other_than: id)[0]
}

// Returns what `find` does for the name that has each of these keys, in their order.
pub fn find_each(edit tx: Tx, keys: [Text], other_than: Int? = none) -> List<Int?> {
  var after: Text? = none
  loop { after = fill_batch(edit tx, after) else break }

  // The inner limit keeps Postgres from scanning every song.
  row.required(tx.one<List<Int?>>("""
    select array(
      select (
        select id from song_key_2
        cross join lateral (select id from {ledger.songs()} where id = song_key_2.song_id limit 1) keyed
        where key = wanted.key and song_id is distinct from {other_than}
        order by id limit 1)
      from unnest({keys}::text[]) with ordinality wanted (key, place)
      order by place)
    """))
}

// Call this before serving, so that a request doesn't have to fill in the keys of a whole ledger.
pub fn fill_keys() {
  var after: Text? = none
  loop {
    after = db.transaction(tx => fill_batch(edit tx, after)) else break
  }
}

// Fills in a page of the missing keys, and returns where the next one begins.
fn fill_batch(edit tx: Tx, after: Text?) -> Text? {
  // The limit keeps Postgres from planning this join as a scan of every song.
  rows: sql.Rows<NamedSong> = """
    select song_id as id, artist, title from unkeyed_song_2
    cross join lateral (
      select artist, title from {ledger.songs()} where id = unkeyed_song_2.song_id limit 1) named
    """
  page = tx.page<NamedSong>(rows, "id", db.PageRequest { after, limit: 1_000 })
  if not page.items.is_empty() { save_keys(edit tx, page.items) }
  page.next
}

// ## Held names

// Returns the lowest id of the songs that are cooling down, and were corrected from this name since
// they last left power. A song never leaves power twice in one week.
pub fn find_holder(edit tx: Tx, name: Name, now: Now, other_than: Int?) -> Int? {
  tx.one<Int>("""
    select song_id from {ledger.corrections()}
    join {ledger.songs()} on song.id = song_id and song.left_power = correction.left_power
    where old_key = {key_of(name.artist, name.title)} and song_id is distinct from {other_than}
      and correction.left_power > {now.week}::date - 7 * {now.policy.cooldown_weeks}::int
    order by song_id limit 1
    """)
}
