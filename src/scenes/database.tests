// What the database refuses when someone goes around the routes, and what becomes of a song that
// was damaged before it did.
import keys
import server/scenarios { day, move_clock, start }
import /src/main { after_upgrade, database_key, two_buses, with_server, with_songs }
import ./by_hand { StoredSong, faded_song, try_by_hand, try_store }
import ./helpers {
  corrections_of, header_alone, hire, log_in, make_history, move, pass_weeks, play_of, report_plays,
  reports_of, retitle, send_log, try_add, try_move, twin_of,
}

with scenarios, Keys, keys.KeyChecks = database_key()

test "the database refuses to rewrite the history, or to move a song without a record" {
  with_server(() => {
    _ = make_history()
    expect try_by_hand("update song set title = 'Day Bus' where id = 1")
    expect not try_by_hand("update move set plays = 1 where id = 3")
    expect not try_by_hand("delete from move where id = 3")
    expect not try_by_hand("update song set category = 'current' where id = 1")
  })
}

test "the database refuses to change or lose a report of plays" {
  with_server(() => {
    ann = make_history()
    expect not try_by_hand("update play_report set count = 1")
    expect not try_by_hand("delete from play_report")
    expect not try_by_hand("truncate play_report")
    expect reports_of(ann, "/songs/1") == ["120|power|null|ann"]
  })
}

test "the database refuses to change or lose a correction's record, or to take an unreadable one" {
  with_songs(two_buses, (_, ann) => {
    _ = retitle(ann, "/songs/1", "Late Bus")
    expect not try_by_hand("update correction set old_title = 'Day Bus'")
    expect not try_by_hand("delete from correction")
    expect not try_by_hand("truncate correction")
    expect corrections_of(ann, "/songs/1") == ["The Lanterns|Night Bus|The Lanterns|Late Bus|ann"]

    for moment in ["2027-01-05", "20270-01-05", "0001-01-01 BC", "infinity"] {
      is_taken = try_by_hand("""
        insert into correction
        select (jsonb_populate_record(correction, jsonb_build_object(
          'id', (select max(id) + 1 from correction), 'corrected_at', {moment}::text))).*
        from correction where id = 1
        """)
      expect is_taken == (moment == "2027-01-05")
    }

    expect corrections_of(ann, "/songs/1").size == 2
  })
}

test "the database refuses a song that disagrees with its moves" {
  with_server(() => {
    _ = make_history()
    expect not try_by_hand("update song set left_power = left_power + 700 where id = 1")
    expect not try_by_hand("update song set left_power = left_power - 7 where id = 1")
    expect not try_by_hand("update song set left_power = null where id = 1")
    expect not try_by_hand("update song set left_power = since where id = 2")
    expect not try_by_hand("update song set since = since - 7 where id = 2")
    expect not try_by_hand("update song set move_count = 2 where id = 2")
    expect not try_by_hand("delete from song where id = 2")
    expect not try_by_hand("truncate song, move")
  })
}

// Takes song 2 to current and back, which leaves it in the category that it's in.
fn try_round_trip_by_hand(left: Str, plays: Int, move_count: Int) -> Bool {
  try_by_hand("""
    with added as (
      insert into move (song_id, number, from_category, to_category, plays, week, moved_at, member_id)
      select 2, trip.*, now(), member_id
      from move, (values
        (2, 'power', 'current', {plays}::bigint, {left}::text::date),
        (3, 'current', 'power', 0, '2027-03-15')) trip
      where song_id = 2)
    update song set move_count = {move_count}, since = '2027-03-15' where id = 2 and {move_count} > 1::bigint
    """)
}

test "moves that are added by hand need a Monday, real plays and a song that counts them" {
  with_server(() => {
    _ = make_history()
    expect not try_round_trip_by_hand("2027-03-09", plays: 5, move_count: 3)
    expect not try_round_trip_by_hand("2027-03-08", plays: -5, move_count: 3)
    expect not try_round_trip_by_hand("2027-03-08", plays: 5, move_count: 1)
    expect try_round_trip_by_hand("2027-03-08", plays: 5, move_count: 3)
  })
}

test "a move with a mistyped year can't freeze its song, or stop everyone's reads" {
  with_server(() => {
    ann = make_history()
    expect not try_store([faded_song("Faded", "2207-01-05", "2207-01-05 12:00Z")])
    expect not try_store([faded_song("Faded", "2027-03-15", "20277-03-15 09:00Z")])
    expect ann.get("/moves.csv").status() == 200
  })
}

// Each has a week, a time, the song's plays and those on its move.
const sound_rows: [(Str, Str, Int, Int)] = [
  ("2027-03-15", "2027-03-15 09:00Z", 1 << 56, 1 << 56),
  ("0001-01-01", "0001-01-01 00:00Z", 0, 0),
]

const odd_rows: [(Str, Str, Int, Int)] = [
  ("2027-03-22", "2027-03-15 09:00Z", 0, 0),
  ("9999-12-27", "2027-03-15 09:00Z", 0, 0),
  ("10000-01-03", "2027-03-15 09:00Z", 0, 0),
  ("infinity", "2027-03-15 09:00Z", 0, 0),
  ("0002-01-04 BC", "2027-03-15 09:00Z", 0, 0),
  ("-infinity", "2027-03-15 09:00Z", 0, 0),
  ("2027-03-15", "294276-01-01 00:00Z", 0, 0),
  ("2027-03-15", "infinity", 0, 0),
  ("2027-03-15", "4000-01-01 00:00Z BC", 0, 0),
  ("2027-03-15", "-infinity", 0, 0),
  ("2027-03-15", "2027-03-15 09:00Z", (1 << 56) + 1, 0),
  ("2027-03-15", "2027-03-15 09:00Z", 0, (1 << 56) + 1),
]

test "whatever the database takes can be read, and can return to power a cooldown from now" {
  at = each(0..sound_rows.size + odd_rows.size)
  (week, moved_at, plays, plays_in_power) = (sound_rows + odd_rows)[at]
  with_server(() => {
    _ = make_history()
    is_taken = try_store([faded_song("Faded", week, moved_at, plays, plays_in_power)])
    expect is_taken or at >= sound_rows.size
    if not is_taken { return }

    pass_weeks(3)
    admin = log_in("pat")
    played = header_alone + [play_of("Faded", "2027-03-01 08:00:00", "Ida")]
    expect send_log(admin, "2027-03-01", played).status() == 200
    for (method, pattern) in scenarios.served_routes() {
      if method == "GET" {
        expect admin.get(pattern.replace(":id", "3").replace(":week", "2027-03-01")).status() == 200
      }
    }

    expect move(admin, "/songs/3", "power") == "power"
  })
}

test "the database takes a move in the first minute of the week, in the earliest time zone" {
  with_server(() => {
    start(["STATION_ZONE=Pacific/Kiritimati"])
    move_clock(day * 6 + 1h)  // to 10:00 UTC on Sunday
    expect try_add(hire("ann"), "Ida", "Hey").text_at("since") == "2027-03-08"
  })
}

// Each of these left power in the week 2027-01-11. Only the last agrees with its moves.
fn damaged_songs() -> List<StoredSong> {
  var songs = ["Shortened", "Lengthened", "Skipped", "Misnumbered", "Sound"].map(
    title => faded_song(title, "2027-01-11")
  )
  for edit song in songs { song.moves[0].week = "2027-01-04" }
  songs[0].left_power = "2026-01-05"
  songs[1].left_power = "2028-12-11"
  songs[2].category = "recurrent"
  songs[2].moves[1].to_category = "recurrent"
  songs[3].move_count = 7
  songs[3].moves[1].number = 7
  songs
}

test "a song that was damaged before the database refused it can't change, and others still can" {
  after_upgrade(
    :before_history_checks,
    () => { expect try_store(damaged_songs()) },
    () => {
      ann = hire("ann")
      before = ann.get("/songs").body
      for id in 1..=4 {
        category = ann.get("/songs/{id}").text_at("category")
        expect try_move(ann, "/songs/{id}", "power").status() == 500
        expect report_plays(ann, "/songs/{id}", category, 1).status() == 500
        expect retitle(ann, "/songs/{id}", "Mended").status() == 500
      }

      played = ["Sound", "Skipped"].map(title => play_of(title, "2027-03-01 08:30:00", "Ida"))
      expect send_log(ann, "2027-03-01", header_alone + played).status() == 500

      expect ann.get("/songs").body == before
      expect twin_of(ann, "Ida", "Skipped") == 3
      expect move(ann, "/songs/5", "power") == "power"

      // The song's own row can be put right by hand.
      expect try_by_hand("update song set left_power = since where id = 2")
      expect move(ann, "/songs/2", "power") == "power"
    },
  )
}
