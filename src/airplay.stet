// The routes for each week's airplay log.
import error
import json { Json }
import server/db { Tx }
import server/http { SignedIn }
import server/members_sql
import server/row
import server/row_ids
import server/verbs { Verbs }
import ./history { History }
import ./ledger { LoggedPlay }
import ./name_index
import ./names { Name }
import ./playout { Play }
import ./rotation { Category }
import ./station
import ./weeks { Week }

pub fn add_routes(edit router: http.Router<Text>) {
  router.query("GET /airplay/:week", show_log)

  // The largest logs compute for a quarter of a second at a time, or take 15 s in the database.
  router.with(http.Options { max_body: playout.max_bytes, cpu: 2s, time_limit: 2m }, group => {
    group.change("PUT /airplay/:week", send_log)
  })
}

data Summary {
  week: Week,
  member_name: Text,
  sent_at: Moment,
  songs: List<SongCount>,
  unmatched: List<NameCount>,
}

data SongCount { song_id: Int, artist: Text, title: Text, category: Category?, count: Int }
data NameCount { artist: Text, title: Text, count: Int }

Summary is Json { is_saved = true }
SongCount is Json { writes_null = true }

// Songs and members are never removed, so a repeated reply can't show one that's gone.
Summary is row_ids.Searchable {
  skip member_name
  skip songs
  skip unmatched
}

fn show_log(_: SignedIn<Text>, edit tx: Tx, week: Str) -> Summary {
  monday = error.found(weeks.read(week))
  saved = error.found(tx.one<Text>("select summary from airplay_log where week = {monday}"))
  json.decode<Summary>(saved) catch e { fail error.other("a log's reply is damaged: {e}") }
}

// A `json.AsText` would refuse a name that has a NUL in it.
fn save_summary(edit tx: Tx, summary: Summary) {
  tx.execute("""
    insert into airplay_log (week, summary) values ({summary.week}, {json.encode(summary)})
    on conflict (week) do update set summary = excluded.summary
    """)
}

// Only "true" allows it. A Bool would take other words too.
data LogOptions is http.Query { allow_empty: Text = "" }

// The week is taken as text, since a path that doesn't fit its type would get 404.
fn send_log(
  member: SignedIn<Text>,
  edit tx: Tx,
  week: Str,
  options: LogOptions,
  file: http.Body,
) -> Summary {
  // A week is only left with no rows if the sender asked for that.
  claim before ledger.replace_log(_, _, _, _, _) {
    options.allow_empty == "true" or (last playout.read returned found and found.size > 0)
  }

  claim ledger.replace_log.calls.size <= 1
  claim if succeeds { ledger.replace_log returned _ }

  now = station.now()
  monday = weeks.read(week) else fail error.bad_request("A week is the date of its Monday.")
  if monday > now.week { fail error.bad_request("That week is still to come.") }

  rows = playout.read(file.bytes, monday, station.time_zone(), now.moment)

  // A file that has lost its line breaks may read as a header alone.
  if rows.is_empty() and options.allow_empty != "true" {
    fail error.bad_request(
      "In this log, no rows were found. If the week had no plays, send it with ?allow_empty=true."
    )
  }

  (plays, unmatched) = match_rows(edit tx, rows)
  histories = ledger.replace_log(edit tx, member, monday, plays, now)
  sender = row.required(tx.find<members_sql.MemberName>(members_sql.member_names(), member.id))
  summary = Summary {
    week: monday,
    member_name: sender.name,
    sent_at: now.moment,
    songs: count_by_category(plays, histories).sorted_by(entry => -entry.count),
    unmatched: unmatched.sorted_by(entry => -entry.count),
  }

  save_summary(edit tx, summary)
  summary
}

type Subject = song(id: Int) | unmatched(key: Text)

// Returns the plays of the ledger's songs, and counts those of other names. Both are in the file's
// order, and leave out a row that repeats an earlier one's name and time.
fn match_rows(edit tx: Tx, rows: [Play]) -> (List<LoggedPlay>, List<NameCount>) {
  subjects = find_subjects(edit tx, rows)
  var seen = Set<(Subject, Moment)>()
  var plays = List<LoggedPlay>(), unmatched = Map<Text, NameCount>()
  for Play { name, played_at } in rows {
    subject = subjects[name]
    if not seen.add((subject, played_at)) { continue }
    match subject {
      :song(song_id) => plays.push(LoggedPlay { song_id, played_at })
      :unmatched(key) => unmatched.get_or_insert(key, NameCount {
        artist: name.artist,
        title: name.title,
        count: 0,
      }).count += 1
    }
  }

  (plays, unmatched.values())
}

// Returns what each name in the file stands for.
fn find_subjects(edit tx: Tx, rows: [Play]) -> Map<Name, Subject> {
  spellings = Set.of(rows.map(play => play.name)).keys()
  keys = spellings.map(name => name.key())
  ids = name_index.find_each(edit tx, keys, other_than: none)
  var subjects = Map<Name, Subject>()
  for at, spelling in spellings {
    subjects[spelling] = if ids[at] is some(id) { :song(id) } else { :unmatched(keys[at]) }
  }

  subjects
}

// The entries are in the order of their first plays.
fn count_by_category(plays: [LoggedPlay], histories: Map<Int, History>) -> List<SongCount> {
  var counts = Map<(Int, Category?), Int>()
  for play in plays {
    counts.increment((play.song_id, histories[play.song_id].category_at(play.played_at)))
  }

  counts.map(((song_id, category), count) => {
    name = histories[song_id].song?.name else panic("a song that was changed is in the ledger")
    SongCount { song_id, artist: name.artist, title: name.title, category, count }
  })
}
