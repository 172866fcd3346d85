// What earlier releases stored. Their keys are worked out here, and never by the program's code.
import codec
import sha256
import unicode
import ./by_hand { StoredSong, song_in_power, try_by_hand, try_store }

// Each is named for what came next, and had this many of the migrations. All of them told a Turkish
// i from its capital, and U+2800 from a space. Those that didn't ignore marks compared punctuation
// as it was typed, and gave every admin the same role.
pub table Release           | step_count: Size | ignores_invisible: Bool | ignores_marks: Bool {
  before_history_checks     | 11               | false                   | false
  before_admin_ranks        | 18               | true                    | false
  before_airplay_logs       | 21               | true                    | true
  before_correction_records | 27               | true                    | true
}

// Adds these titles by Ida in the week 2027-03-01, with the keys that the release gave them.
pub fn store_songs(release: Release, titles: [Text]) {
  expect try_store(titles.map(title => {
    StoredSong { ..song_in_power(title, "2027-03-01"), name_key: name_key_of(release, title) }
  }))

  if not release.ignores_marks { return }
  expect try_by_hand("""
    with done as (delete from unkeyed_song)
    insert into song_key
    select id, key from song join unnest({titles}::text[], {titles.map(song_key_of)}::text[]) old (title, key) using (title)
    """)
}

// Returns what the release put in `song.name_key` for this title by Ida.
pub fn name_key_of(release: Release, title: Str) -> Text {
  compared: Text = if release.ignores_invisible { title.replace("\u{200b}", "") } else { title }
  hash(unicode.name_key(compared))
}

// The releases that ignored marks also kept this key, in the table song_key.
fn song_key_of(title: Text) -> Text {
  var plain = unicode.name_key(unicode.words(title.replace("\u{200b}", "")).join(" "))
  for (marks, meaning) in [("’ʼ", "'"), ("“”", "\""), ("–−", "-"), ("…", "...")] {
    for mark in marks.chars { plain = plain.replace("{mark}", meaning) }
  }

  hash(plain)
}

fn hash(title: Str) -> Text { codec.hex(sha256.sha256("ida\n{title}")) }
