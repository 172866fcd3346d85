// These tests run the real server beside an empty database, on a simulated network and clock.
import csv
import json
import keys { FakeKeys }
import random
import time { Date }
import zone
import server/db { Schema }
import server/scenarios { TestClient, day, kill, move_clock, start }
import server/test_db
import ./scenes/by_hand { StoredSong, faded_song, try_by_hand, try_store }
import ./scenes/helpers {
  add_song, allow_empty, corrections_of, expect_no_rows, header_alone, hire, holder_in, log_in,
  make_history, move, pass_weeks, play_of, report_plays, reports_of, retitle, send_log, set_clock,
  songs_in, start_as, try_add, try_move, try_title, twin_in, twin_of,
}
import ./scenes/releases { Release }

with scenarios, Keys, KeyChecks = database_key()

// The test database accepts any client, so its password is empty.
pub fn database_key() -> FakeKeys { FakeKeys.with_keys([("DATABASE_URL", "".bytes)]) }

const short_policy: [Str] = [
  "POWER_WEEKS=2",
  "POWER_PLAYS=100",
  "CURRENT_WEEKS=1",
  "CURRENT_PLAYS=50",
  "COOLDOWN_WEEKS=3",
]

pub const default_policy: [Str] = []

// The scene begins on Monday 2027-03-01, just after 09:00 UTC, with pat as the only admin.
pub fn with_server(policy: [Str] = short_policy, scene: fn()) {
  admin: [Str] = ["ADMIN_NAME=pat", "ADMIN_PASSWORD=secret of pat"]
  test_db.run(main, database.Migrations.steps, settings: admin + policy, scene)
}

pub const two_buses: [(Str, Str)] = [("The Lanterns", "Night Bus"), ("The Lanterns", "Day Bus")]
pub const misspelled_songs: [(Str, Str)] = [("The Lanterns", "Nigth Bus"), ("Ida", "don't stop")]

// Pat adds each artist and title on Monday 2027-01-04 at 09:00, so their ids count from 1. The
// scene is given pat and ann, on Thursday at noon. Three plays make a song due.
pub fn with_songs(songs: [(Str, Str)], scene: fn(TestClient, TestClient)) {
  with_server(["POWER_PLAYS=3"], () => {
    set_clock("2027-01-04 09:00:00")
    (pat, ann) = (log_in("pat"), hire("ann"))
    for at, (artist, title) in songs { expect try_add(pat, artist, title).int_at("id") == at + 1 }
    set_clock("2027-01-07 12:00:00")
    scene(pat, ann)
  })
}

// Calls `fill` on that release's database, and then starts today's on it, with the default policy.
pub fn after_upgrade(from: Release, fill: fn(), scene: fn()) {
  test_db.run(main, database.Migrations.steps[..from.step_count], autostart: false, () => {
    fill()
    start_as("pat")
    scene()
  })
}

// ## The whole server against a model
// The model is a list of the moves so far, with weeks as plain numbers. It works out everything
// that the routes show from that list, the titles, the reports by hand and the latest logs, and
// calls none of the program's code. Each action has a turn of ten minutes, and plays are just
// before a turn begins.

type Who = ann | bo
type SongId = Int where 1 <= it <= 2
type Place = power | current | recurrent
type Report = few | many | taken_back
type WeeksAgo = Int where 0 <= it <= 2
type TitleNumber = Int where 1 <= it <= 3

type Action =
  | next_week
  | report(SongId, Place, Report)
  | send_log(Who, WeeksAgo, seed: u8)
  | move(Who, SongId, Place)
  | retitle(Who, SongId, TitleNumber, in_capitals: Bool)
  | add_taken_title(TitleNumber)
  | retitle_by_hand(SongId, TitleNumber)
  | restart(has_long_cooldown: Bool)

type Actions = List<Action> where it.size <= 20

data ModelMove { song: Int, from: Place?, to: Place, plays: Int, week: Int, turn: Int, by: Who }
data ModelPlay { song: Int, turn: Int }
data ModelCorrection { song: Int, old_title: Text, title: Text, turn: Int, by: Who }
data ModelRow { title: Text, turn: Int }

data Model {
  moves: List<ModelMove> = [],
  titles: List<Text> = ["Song 1", "Song 2"],
  by_hand: Map<Int, Int> = Map(),
  logs: Map<Int, List<ModelPlay>> = Map(),
  reports: List<(Int, Text)> = [],
  corrections: List<ModelCorrection> = [],
  week: Int = 0,
  turn_weeks: List<Int> = [0],
  cooldown: Int = 3,
  held_count: Int = 0,  // how many requests were refused for a held title
}

fn monday(week: Int) -> Text {
  "{Date { year: 2027, month: 3, day: 1 }.plus_days(7 * week) else panic("that's a date")}"
}

fn Model.last_move(self, song: Int) -> ModelMove {
  @moves.last_where(made => made.song == song) else panic("it was added")
}

fn Model.turn(self) -> Int { @turn_weeks.size - 1 }

fn Model.plays(self, song: Int) -> Int {
  @by_hand[song] + @logs.values()
    .sum(log => log.count(play => play.song == song and play.turn > @last_move(song).turn))
}

fn Model.add_report(edit self, song: Int, count: Int, log_week: Str, by: Who) {
  @reports.push((song, "{count}|{@last_move(song).to.name}|{log_week}|{by.name}"))
}

fn Model.song_called(self, title: Str) -> Int? {
  @titles.find_where(stored => stored.lower_ascii() == title.lower_ascii()).map(at => at + 1)
}

fn Model.correct(edit self, by: Who, song: Int, title: Str) {
  old_title = replace(edit @titles[song - 1], title)
  if old_title != title {
    @corrections.push(ModelCorrection { song, old_title, title, turn: @turn(), by })
  }
}

// Returns some plays from the week's turns, in no order, and with some of them repeated.
fn Model.draw_rows(self, week: Int, seed: u8) -> List<ModelRow> {
  turns = List.filled_by(@turn_weeks.size, turn => turn).filter(turn => @turn_weeks[turn] == week)
  if turns.is_empty() { return [] }
  var rng = random.new(seed)
  List.filled_by(rng.below(18), _ => ModelRow {
    title: "Song {1 + rng.below(3)}",
    turn: turns[rng.below(turns.size)],
  })
}

// Returns the entries of the reply's `songs`.
fn Model.take_log(edit self, by: Who, week: Int, rows: [ModelRow]) -> List<Text> {
  matched =
    rows.filter_map(row => @song_called(row.title).map(song => ModelPlay { song, turn: row.turn }))
  (plays, before) = (Set.of(matched).keys(), [1, 2].map(song => @plays(song)))
  @logs[week] = plays
  for song in 1..=2 {
    difference = @plays(song) - before[song - 1]
    if difference != 0 { @add_report(song, difference, monday(week), by) }
  }

  entries = plays.map(play => {
    stay = @moves.last_where(made => made.song == play.song and made.turn < play.turn)
    "{play.song}|{stay?.to.name else "null"}"
  })

  Set.of(entries)
    .keys()
    .sorted_by(entry => (-entries.count(other => other == entry), entries.find(entry) else 0))
    .map(entry => "{entry}|{entries.count(other => other == entry)}")
}

fn log_of(week: Int, rows: [ModelRow]) -> List<Text> {
  nine = time.parse("{monday(week)}T09:00:00Z") else panic("that's a time")
  header_alone + rows.map(row => {
    play_of(row.title, zone.format("%F %T", nine + 10m * row.turn - 1s))
  })
}

fn Model.is_due(self, song: Int) -> Bool {
  last = @last_move(song)
  match last.to {
    :power => @week - last.week >= 2 or @plays(song) >= 100
    :current => @week - last.week >= 1 or @plays(song) >= 50
    :recurrent => false
  }
}

fn Model.return_week(self, song: Int) -> Int? {
  if @last_move(song).to == :power { return none }
  exit = try @moves.last_where(made => made.song == song and made.from == :power)
  exit.week + @cooldown
}

fn Model.holds(self, song: Int, title: Str) -> Bool {
  exit = @moves.last_where(made => made.song == song and made.from == :power) else return false
  @return_week(song) is some(first) and @week < first and @corrections.any(made => {
    made.song == song
      and made.turn > exit.turn
      and made.old_title.lower_ascii() == title.lower_ascii()
  })
}

// If this song, or a new one, can't be given the title, checks that the request is refused for the
// right reason, and returns true.
fn Model.expect_if_taken(
  edit self,
  song: Int?,
  title: Str,
  request: fn() -> scenarios.Reply,
) -> Bool {
  if song is some(id) and @titles[id - 1].lower_ascii() == title.lower_ascii() { return false }
  if @song_called(title) is some(twin) {
    expect twin_in(request()) == twin
    return true
  }

  holder = [1, 2].first_where(other => other != song and @holds(other, title)) else return false
  expect holder_in(request()) == holder
  @held_count += 1
  true
}

// Returns the song's new category, or the code of the refusal.
fn Model.move(edit self, by: Who, song: Int, to: Place) -> Text {
  from = @last_move(song).to
  match (from, to) {
    (:power, :current) | (:current, :recurrent) => if not @is_due(song) { return "not_due" }
    (:current, :power) | (:recurrent, :power) => {
      if @return_week(song) is some(first) and @week < first { return "cooling_down" }
    }
    else => return "out_of_order"
  }

  @moves.push(ModelMove { song, from, to, plays: @plays(song), week: @week, turn: @turn(), by })
  @by_hand[song] = 0
  to.name
}

fn Model.song_json(self, song: Int) -> Text {
  last = @last_move(song)
  json.object()
    .put("id", song)
    .put("artist", "The Lanterns")
    .put("title", @titles[song - 1])
    .put("category", last.to.name)
    .put("since", monday(last.week))
    .put("weeks", @week - last.week)
    .put("plays", @plays(song))
    .put("is_due", @is_due(song))
    .put("may_return_from", @return_week(song).map(week => monday(week)))
    .finish()
}

fn Model.songs_json(self, songs: [Int]) -> Text {
  "[{songs.map(song => @song_json(song)).join(",")}]"
}

fn Model.expect_songs(self, member: TestClient) {
  expect member.get("/songs").json_at("items") == @songs_json([1, 2])
  for place in Place.all {
    there = [1, 2].filter(song => @last_move(song).to == place)
    expect member.get("/songs?category={place.name}").json_at("items") == @songs_json(there)
  }

  due = [1, 2].filter(song => @is_due(song)).sorted_by(song => @last_move(song).week)
  expect member.get("/review").json_at("due") == @songs_json(due)
}

fn Model.expect_history(self, member: TestClient) {
  exported = csv.rows(member.get("/moves.csv").body, ',')[1..]
    .map(row => [row[1], row[3], row[5], row[6], row[7], row[8], row[10]].join("|"))
  expect exported == @moves.map(made => {
    ModelMove { song, from, to, plays, week, by, .. } = made
    "{monday(week)}|{song}|{@titles[song - 1]}|{from?.name else ""}|{to.name}|{plays}|{by.name}"
  })

  for song in 1..=2 {
    expect reports_of(member, "/songs/{song}")
      == @reports.filter(report => report.0 == song).map(report => report.1)
    expect corrections_of(member, "/songs/{song}")
      == @corrections.filter(made => made.song == song).map(made => {
        "The Lanterns|{made.old_title}|The Lanterns|{made.title}|{made.by.name}"
      })
  }
}

// Takes each action in both the server and the model, and returns the model.
fn compare_with_model(actions: [Action]) -> Model {
  var staff = [hire("ann"), hire("bo")], model = Model {}
  for song in 1..=2 {
    expect add_song(staff[0], "Song {song}") == "/songs/{song}"
    model.moves.push(ModelMove {
      song,
      from: none,
      to: :power,
      plays: 0,
      week: 0,
      turn: 0,
      by: :ann,
    })

    model.by_hand[song] = 0
  }

  for action in actions {
    move_clock(10m)
    model.turn_weeks.push(model.week)
    match action {
      :next_week => {
        pass_weeks(1)
        model.week += 1
        staff = [log_in("ann"), log_in("bo")]
      }
      :report(song, place, report) => {
        count = match report {
          :few => 1
          :many => 49
          :taken_back => -49
        }

        reply = report_plays(staff[1], "/songs/{song}", place.name, count)
        if place != model.last_move(song).to {
          expect reply.text_at("code") == "other_category"
        } else if model.by_hand[song] + count < 0 {
          expect reply.text_at("code") == "plays_out_of_range"
        } else {
          model.by_hand[song] += count
          model.add_report(song, count, "null", :bo)
          expect reply.body == model.song_json(song)
        }
      }
      :send_log(by, weeks_ago, seed) => {
        week = model.week - weeks_ago
        rows = model.draw_rows(week, seed)
        query = if seed % 2 == 0 { allow_empty } else { "" }
        reply = send_log(staff[Int(by)], monday(week), log_of(week, rows), query)
        if rows.is_empty() and query == "" {
          expect_no_rows(reply)
        } else {
          expect songs_in(reply) == model.take_log(by, week, rows)
        }
      }
      :move(by, song, to) => {
        expect move(staff[Int(by)], "/songs/{song}", to.name) == model.move(by, song, to)
      }
      :retitle(by, song, number, in_capitals) => {
        title = if in_capitals { "SONG {number}" } else { "Song {number}" }
        (member, path) = (staff[Int(by)], "/songs/{song}")
        if not model.expect_if_taken(song, title, () => retitle(member, path, title)) {
          model.correct(by, song, title)
          expect retitle(member, path, title).body == model.song_json(song)
        }
      }
      :add_taken_title(number) => {
        title = "Song {number}"
        _ = model.expect_if_taken(none, title, () => try_title(staff[0], title))
      }
      :retitle_by_hand(song, number) => {
        title = "Song {number}"
        expect try_by_hand("update song set title = {title} where id = {song}")
        model.titles[song - 1] = title
      }
      :restart(has_long_cooldown) => {
        model.cooldown = if has_long_cooldown { 3 } else { 1 }
        kill()
        start(["COOLDOWN_WEEKS={model.cooldown}"])
      }
    }

    model.expect_songs(staff[0])
  }

  model.expect_history(staff[0])
  model
}

test "the server agrees with the model" (actions: Actions) {
  set_time_limit(5m)
  with_server(() => { _ = compare_with_model(actions) })
}

// A generated run is seldom long enough to take a song around the rotation more than once.
test "the server agrees with the model over a long run, which has every kind of move" {
  set_time_limit(120s)
  var rng = random.new(1)
  var actions = List.filled_by(450, _ => {
    (song, place) = (1 + rng.below(2), Place.all[rng.below(3)])
    match rng.below(29) {
      0 => Action.restart(rng.below(2) == 0)
      1..=2 => :next_week
      3..=11 => :report(song, place, Report.all[rng.below(3)])
      12..=17 => :send_log(Who.all[rng.below(2)], rng.below(3), u8(rng.below(256)))
      18..=20 => :retitle(Who.all[rng.below(2)], song, 1 + rng.below(3), rng.below(2) == 0)
      else => :move(Who.all[rng.below(2)], song, place)
    }
  })

  for _ in 0..15 {
    actions.insert(rng.below(actions.size), :retitle_by_hand(1 + rng.below(2), 1 + rng.below(3)))
  }

  // Each of these corrections is followed by a try at adding every title.
  for _ in 0..20 {
    at = rng.below(actions.size)
    for number in 1..=3 { actions.insert(at, :add_taken_title(number)) }
    actions.insert(at, :retitle(:ann, 1 + rng.below(2), 1 + rng.below(3), false))
  }

  with_server(() => {
    Model { moves, reports, held_count, .. } = compare_with_model(actions)
    expect held_count > 2
    expect reports.count(((_, line)) => line.starts_with("-") and not line.contains("null")) > 2
    expect Set.of(moves.map(made => (made.from, made.to))).size == 5
    expect moves.count(made => made.song == 1 and made.from == :power) > 2
  })
}

// ## Going around the routes

test "the database refuses to rewrite the history, or to move a song without a record" {
  with_server(() => {
    _ = make_history()
    expect try_by_hand("update song set title = 'Day Bus' where id = 1")
    expect not try_by_hand("update move set plays = 1 where id = 3")
    expect not try_by_hand("delete from move where id = 3")
    expect not try_by_hand("update song set category = 'current' where id = 1")
  })
}

test "the database refuses to change or lose a report of plays" {
  with_server(() => {
    ann = make_history()
    expect not try_by_hand("update play_report set count = 1")
    expect not try_by_hand("delete from play_report")
    expect not try_by_hand("truncate play_report")
    expect reports_of(ann, "/songs/1") == ["120|power|null|ann"]
  })
}

test "the database refuses to change or lose a correction's record, or to take an unreadable one" {
  with_songs(two_buses, (_, ann) => {
    _ = retitle(ann, "/songs/1", "Late Bus")
    expect not try_by_hand("update correction set old_title = 'Day Bus'")
    expect not try_by_hand("delete from correction")
    expect not try_by_hand("truncate correction")
    expect corrections_of(ann, "/songs/1") == ["The Lanterns|Night Bus|The Lanterns|Late Bus|ann"]

    for moment in ["2027-01-05", "20270-01-05", "0001-01-01 BC", "infinity"] {
      is_taken = try_by_hand("""
        insert into correction
        select (jsonb_populate_record(correction, jsonb_build_object(
          'id', (select max(id) + 1 from correction), 'corrected_at', {moment}::text))).*
        from correction where id = 1
        """)
      expect is_taken == (moment == "2027-01-05")
    }

    expect corrections_of(ann, "/songs/1").size == 2
  })
}

test "the database refuses a song that disagrees with its moves" {
  with_server(() => {
    _ = make_history()
    expect not try_by_hand("update song set left_power = left_power + 700 where id = 1")
    expect not try_by_hand("update song set left_power = left_power - 7 where id = 1")
    expect not try_by_hand("update song set left_power = null where id = 1")
    expect not try_by_hand("update song set left_power = since where id = 2")
    expect not try_by_hand("update song set since = since - 7 where id = 2")
    expect not try_by_hand("update song set move_count = 2 where id = 2")
    expect not try_by_hand("delete from song where id = 2")
    expect not try_by_hand("truncate song, move")
  })
}

// Takes song 2 to current and back, which leaves it in the category that it's in.
fn try_round_trip_by_hand(left: Str, plays: Int, move_count: Int) -> Bool {
  try_by_hand("""
    with added as (
      insert into move (song_id, number, from_category, to_category, plays, week, moved_at, member_id)
      select 2, trip.*, now(), member_id
      from move, (values
        (2, 'power', 'current', {plays}::bigint, {left}::text::date),
        (3, 'current', 'power', 0, '2027-03-15')) trip
      where song_id = 2)
    update song set move_count = {move_count}, since = '2027-03-15' where id = 2 and {move_count} > 1::bigint
    """)
}

test "moves that are added by hand need a Monday, real plays and a song that counts them" {
  with_server(() => {
    _ = make_history()
    expect not try_round_trip_by_hand("2027-03-09", plays: 5, move_count: 3)
    expect not try_round_trip_by_hand("2027-03-08", plays: -5, move_count: 3)
    expect not try_round_trip_by_hand("2027-03-08", plays: 5, move_count: 1)
    expect try_round_trip_by_hand("2027-03-08", plays: 5, move_count: 3)
  })
}

test "a move with a mistyped year can't freeze its song, or stop everyone's reads" {
  with_server(() => {
    ann = make_history()
    expect not try_store([faded_song("Faded", "2207-01-05", "2207-01-05 12:00Z")])
    expect not try_store([faded_song("Faded", "2027-03-15", "20277-03-15 09:00Z")])
    expect ann.get("/moves.csv").status() == 200
  })
}

// Each has a week, a time, the song's plays and those on its move.
const sound_rows: [(Str, Str, Int, Int)] = [
  ("2027-03-15", "2027-03-15 09:00Z", 1 << 56, 1 << 56),
  ("0001-01-01", "0001-01-01 00:00Z", 0, 0),
]

const odd_rows: [(Str, Str, Int, Int)] = [
  ("2027-03-22", "2027-03-15 09:00Z", 0, 0),
  ("9999-12-27", "2027-03-15 09:00Z", 0, 0),
  ("10000-01-03", "2027-03-15 09:00Z", 0, 0),
  ("infinity", "2027-03-15 09:00Z", 0, 0),
  ("0002-01-04 BC", "2027-03-15 09:00Z", 0, 0),
  ("-infinity", "2027-03-15 09:00Z", 0, 0),
  ("2027-03-15", "294276-01-01 00:00Z", 0, 0),
  ("2027-03-15", "infinity", 0, 0),
  ("2027-03-15", "4000-01-01 00:00Z BC", 0, 0),
  ("2027-03-15", "-infinity", 0, 0),
  ("2027-03-15", "2027-03-15 09:00Z", (1 << 56) + 1, 0),
  ("2027-03-15", "2027-03-15 09:00Z", 0, (1 << 56) + 1),
]

test "whatever the database takes can be read, and can return to power a cooldown from now" {
  at = each(0..sound_rows.size + odd_rows.size)
  (week, moved_at, plays, plays_in_power) = (sound_rows + odd_rows)[at]
  with_server(() => {
    _ = make_history()
    is_taken = try_store([faded_song("Faded", week, moved_at, plays, plays_in_power)])
    expect is_taken or at >= sound_rows.size
    if not is_taken { return }

    pass_weeks(3)
    admin = log_in("pat")
    played = header_alone + [play_of("Faded", "2027-03-01 08:00:00", "Ida")]
    expect send_log(admin, "2027-03-01", played).status() == 200
    for (method, pattern) in scenarios.served_routes() {
      if method == "GET" {
        expect admin.get(pattern.replace(":id", "3").replace(":week", "2027-03-01")).status() == 200
      }
    }

    expect move(admin, "/songs/3", "power") == "power"
  })
}

test "the database takes a move in the first minute of the week, in the earliest time zone" {
  with_server(() => {
    start(["STATION_ZONE=Pacific/Kiritimati"])
    move_clock(day * 6 + 1h)  // to 10:00 UTC on Sunday
    expect try_add(hire("ann"), "Ida", "Hey").text_at("since") == "2027-03-08"
  })
}

// Each of these left power in the week 2027-01-11. Only the last agrees with its moves.
fn damaged_songs() -> List<StoredSong> {
  var songs = ["Shortened", "Lengthened", "Skipped", "Misnumbered", "Sound"].map(
    title => faded_song(title, "2027-01-11")
  )
  for edit song in songs { song.moves[0].week = "2027-01-04" }
  songs[0].left_power = "2026-01-05"
  songs[1].left_power = "2028-12-11"
  songs[2].category = "recurrent"
  songs[2].moves[1].to_category = "recurrent"
  songs[3].move_count = 7
  songs[3].moves[1].number = 7
  songs
}

test "a song that was damaged before the database refused it can't change, and others still can" {
  after_upgrade(
    :before_history_checks,
    () => { expect try_store(damaged_songs()) },
    () => {
      ann = hire("ann")
      before = ann.get("/songs").body
      for id in 1..=4 {
        category = ann.get("/songs/{id}").text_at("category")
        expect try_move(ann, "/songs/{id}", "power").status() == 500
        expect report_plays(ann, "/songs/{id}", category, 1).status() == 500
        expect retitle(ann, "/songs/{id}", "Mended").status() == 500
      }

      played = ["Sound", "Skipped"].map(title => play_of(title, "2027-03-01 08:30:00", "Ida"))
      expect send_log(ann, "2027-03-01", header_alone + played).status() == 500

      expect ann.get("/songs").body == before
      expect twin_of(ann, "Ida", "Skipped") == 3
      expect move(ann, "/songs/5", "power") == "power"

      // The song's own row can be put right by hand.
      expect try_by_hand("update song set left_power = since where id = 2")
      expect move(ann, "/songs/2", "power") == "power"
    },
  )
}
