// The whole server against a model.
//
// The model is a list of the moves so far, with weeks as plain numbers. It works out everything
// that the routes show from that list, the titles, the reports by hand and the latest logs, and
// calls none of the program's code. Each action has a turn of ten minutes, and plays are just
// before a turn begins.
import csv
import json
import keys
import random
import time { Date }
import zone
import server/scenarios { Reply, TestClient, day, kill, move_clock, start }
import /src/main { database_key, with_server }
import ./by_hand { try_by_hand }
import ./helpers {
  add_song, allow_empty, corrections_of, expect_no_rows, header_alone, hire, holder_in, log_in,
  move, pass_weeks, play_of, report_plays, reports_of, retitle, send_log, songs_in, try_title,
  twin_in,
}

with scenarios, Keys, keys.KeyChecks = database_key()

type Who = ann | bo
type SongId = Int where 1 <= it <= 2
type Place = power | current | recurrent
type Report = few | many | taken_back
type WeeksAgo = Int where 0 <= it <= 2
type TitleNumber = Int where 1 <= it <= 3

type Action =
  | next_week
  | report(SongId, Place, Report)
  | send_log(Who, WeeksAgo, seed: u8)
  | move(Who, SongId, Place)
  | retitle(Who, SongId, TitleNumber, in_capitals: Bool)
  | add_taken_title(TitleNumber)
  | retitle_by_hand(SongId, TitleNumber)
  | restart(has_long_cooldown: Bool)

type Actions = List<Action> where it.size <= 20

data ModelMove { song: Int, from: Place?, to: Place, plays: Int, week: Int, turn: Int, by: Who }
data ModelPlay { song: Int, turn: Int }
data ModelCorrection { song: Int, old_title: Text, title: Text, turn: Int, by: Who }
data ModelRow { title: Text, turn: Int }

data Model {
  moves: List<ModelMove> = [],
  titles: List<Text> = ["Song 1", "Song 2"],
  by_hand: Map<Int, Int> = Map(),
  logs: Map<Int, List<ModelPlay>> = Map(),
  reports: List<(Int, Text)> = [],
  corrections: List<ModelCorrection> = [],
  week: Int = 0,
  turn_weeks: List<Int> = [0],
  cooldown: Int = 3,
  held_count: Int = 0,  // how many requests were refused for a held title
}

fn monday(week: Int) -> Text {
  "{Date { year: 2027, month: 3, day: 1 }.plus_days(7 * week) else panic("that's a date")}"
}

fn Model.last_move(self, song: Int) -> ModelMove {
  @moves.last_where(made => made.song == song) else panic("it was added")
}

fn Model.turn(self) -> Int { @turn_weeks.size - 1 }

fn Model.plays(self, song: Int) -> Int {
  @by_hand[song] + @logs.values()
    .sum(log => log.count(play => play.song == song and play.turn > @last_move(song).turn))
}

fn Model.add_report(edit self, song: Int, count: Int, log_week: Str, by: Who) {
  @reports.push((song, "{count}|{@last_move(song).to.name}|{log_week}|{by.name}"))
}

fn Model.song_called(self, title: Str) -> Int? {
  @titles.find_where(stored => stored.lower_ascii() == title.lower_ascii()).map(at => at + 1)
}

fn Model.correct(edit self, by: Who, song: Int, title: Str) {
  old_title = replace(edit @titles[song - 1], title)
  if old_title != title {
    @corrections.push(ModelCorrection { song, old_title, title, turn: @turn(), by })
  }
}

// Returns some plays from the week's turns, in no order, and with some of them repeated.
fn Model.draw_rows(self, week: Int, seed: u8) -> List<ModelRow> {
  turns = List.filled_by(@turn_weeks.size, turn => turn).filter(turn => @turn_weeks[turn] == week)
  if turns.is_empty() { return [] }
  var rng = random.new(seed)
  List.filled_by(rng.below(18), _ => ModelRow {
    title: "Song {1 + rng.below(3)}",
    turn: turns[rng.below(turns.size)],
  })
}

// Returns the entries of the reply's `songs`.
fn Model.take_log(edit self, by: Who, week: Int, rows: [ModelRow]) -> List<Text> {
  matched =
    rows.filter_map(row => @song_called(row.title).map(song => ModelPlay { song, turn: row.turn }))
  (plays, before) = (Set.of(matched).keys(), [1, 2].map(song => @plays(song)))
  @logs[week] = plays
  for song in 1..=2 {
    difference = @plays(song) - before[song - 1]
    if difference != 0 { @add_report(song, difference, monday(week), by) }
  }

  entries = plays.map(play => {
    stay = @moves.last_where(made => made.song == play.song and made.turn < play.turn)
    "{play.song}|{stay?.to.name else "null"}"
  })

  Set.of(entries)
    .keys()
    .sorted_by(entry => (-entries.count(other => other == entry), entries.find(entry) else 0))
    .map(entry => "{entry}|{entries.count(other => other == entry)}")
}

fn log_of(week: Int, rows: [ModelRow]) -> List<Text> {
  nine = time.parse("{monday(week)}T09:00:00Z") else panic("that's a time")
  header_alone + rows.map(row => {
    play_of(row.title, zone.format("%F %T", nine + 10m * row.turn - 1s))
  })
}

fn Model.is_due(self, song: Int) -> Bool {
  last = @last_move(song)
  match last.to {
    :power => @week - last.week >= 2 or @plays(song) >= 100
    :current => @week - last.week >= 1 or @plays(song) >= 50
    :recurrent => false
  }
}

fn Model.return_week(self, song: Int) -> Int? {
  if @last_move(song).to == :power { return none }
  exit = try @moves.last_where(made => made.song == song and made.from == :power)
  exit.week + @cooldown
}

fn Model.holds(self, song: Int, title: Str) -> Bool {
  exit = @moves.last_where(made => made.song == song and made.from == :power) else return false
  @return_week(song) is some(first) and @week < first and @corrections.any(made => {
    made.song == song
      and made.turn > exit.turn
      and made.old_title.lower_ascii() == title.lower_ascii()
  })
}

// If this song, or a new one, can't be given the title, checks that the request is refused for the
// right reason, and returns true.
fn Model.expect_if_taken(edit self, song: Int?, title: Str, request: fn() -> Reply) -> Bool {
  if song is some(id) and @titles[id - 1].lower_ascii() == title.lower_ascii() { return false }
  if @song_called(title) is some(twin) {
    expect twin_in(request()) == twin
    return true
  }

  holder = [1, 2].first_where(other => other != song and @holds(other, title)) else return false
  expect holder_in(request()) == holder
  @held_count += 1
  true
}

// Returns the song's new category, or the code of the refusal.
fn Model.move(edit self, by: Who, song: Int, to: Place) -> Text {
  from = @last_move(song).to
  match (from, to) {
    (:power, :current) | (:current, :recurrent) => if not @is_due(song) { return "not_due" }
    (:current, :power) | (:recurrent, :power) => {
      if @return_week(song) is some(first) and @week < first { return "cooling_down" }
    }
    else => return "out_of_order"
  }

  @moves.push(ModelMove { song, from, to, plays: @plays(song), week: @week, turn: @turn(), by })
  @by_hand[song] = 0
  to.name
}

fn Model.song_json(self, song: Int) -> Text {
  last = @last_move(song)
  json.object()
    .put("id", song)
    .put("artist", "The Lanterns")
    .put("title", @titles[song - 1])
    .put("category", last.to.name)
    .put("since", monday(last.week))
    .put("weeks", @week - last.week)
    .put("plays", @plays(song))
    .put("is_due", @is_due(song))
    .put("may_return_from", @return_week(song).map(week => monday(week)))
    .finish()
}

fn Model.songs_json(self, songs: [Int]) -> Text {
  "[{songs.map(song => @song_json(song)).join(",")}]"
}

fn Model.expect_songs(self, member: TestClient) {
  expect member.get("/songs").json_at("items") == @songs_json([1, 2])
  for place in Place.all {
    there = [1, 2].filter(song => @last_move(song).to == place)
    expect member.get("/songs?category={place.name}").json_at("items") == @songs_json(there)
  }

  due = [1, 2].filter(song => @is_due(song)).sorted_by(song => @last_move(song).week)
  expect member.get("/review").json_at("due") == @songs_json(due)
}

fn Model.expect_history(self, member: TestClient) {
  exported = csv.rows(member.get("/moves.csv").body, ',')[1..]
    .map(row => [row[1], row[3], row[5], row[6], row[7], row[8], row[10]].join("|"))
  expect exported == @moves.map(made => {
    ModelMove { song, from, to, plays, week, by, .. } = made
    "{monday(week)}|{song}|{@titles[song - 1]}|{from?.name else ""}|{to.name}|{plays}|{by.name}"
  })

  for song in 1..=2 {
    expect reports_of(member, "/songs/{song}")
      == @reports.filter(report => report.0 == song).map(report => report.1)
    expect corrections_of(member, "/songs/{song}")
      == @corrections.filter(made => made.song == song).map(made => {
        "The Lanterns|{made.old_title}|The Lanterns|{made.title}|{made.by.name}"
      })
  }
}

// Takes each action in both the server and the model, and returns the model.
fn compare_with_model(actions: [Action]) -> Model {
  var staff = [hire("ann"), hire("bo")], model = Model {}
  for song in 1..=2 {
    expect add_song(staff[0], "Song {song}") == "/songs/{song}"
    model.moves.push(ModelMove {
      song,
      from: none,
      to: :power,
      plays: 0,
      week: 0,
      turn: 0,
      by: :ann,
    })

    model.by_hand[song] = 0
  }

  for action in actions {
    move_clock(10m)
    model.turn_weeks.push(model.week)
    match action {
      :next_week => {
        pass_weeks(1)
        model.week += 1
        staff = [log_in("ann"), log_in("bo")]
      }
      :report(song, place, report) => {
        count = match report {
          :few => 1
          :many => 49
          :taken_back => -49
        }

        reply = report_plays(staff[1], "/songs/{song}", place.name, count)
        if place != model.last_move(song).to {
          expect reply.text_at("code") == "other_category"
        } else if model.by_hand[song] + count < 0 {
          expect reply.text_at("code") == "plays_out_of_range"
        } else {
          model.by_hand[song] += count
          model.add_report(song, count, "null", :bo)
          expect reply.body == model.song_json(song)
        }
      }
      :send_log(by, weeks_ago, seed) => {
        week = model.week - weeks_ago
        rows = model.draw_rows(week, seed)
        query = if seed % 2 == 0 { allow_empty } else { "" }
        reply = send_log(staff[Int(by)], monday(week), log_of(week, rows), query)
        if rows.is_empty() and query == "" {
          expect_no_rows(reply)
        } else {
          expect songs_in(reply) == model.take_log(by, week, rows)
        }
      }
      :move(by, song, to) => {
        expect move(staff[Int(by)], "/songs/{song}", to.name) == model.move(by, song, to)
      }
      :retitle(by, song, number, in_capitals) => {
        title = if in_capitals { "SONG {number}" } else { "Song {number}" }
        (member, path) = (staff[Int(by)], "/songs/{song}")
        if not model.expect_if_taken(song, title, () => retitle(member, path, title)) {
          model.correct(by, song, title)
          expect retitle(member, path, title).body == model.song_json(song)
        }
      }
      :add_taken_title(number) => {
        title = "Song {number}"
        _ = model.expect_if_taken(none, title, () => try_title(staff[0], title))
      }
      :retitle_by_hand(song, number) => {
        title = "Song {number}"
        expect try_by_hand("update song set title = {title} where id = {song}")
        model.titles[song - 1] = title
      }
      :restart(has_long_cooldown) => {
        model.cooldown = if has_long_cooldown { 3 } else { 1 }
        kill()
        start(["COOLDOWN_WEEKS={model.cooldown}"])
      }
    }

    model.expect_songs(staff[0])
  }

  model.expect_history(staff[0])
  model
}

test "the server agrees with the model" (actions: Actions) {
  set_time_limit(5m)
  with_server(() => { _ = compare_with_model(actions) })
}

// A generated run is seldom long enough to take a song around the rotation more than once.
test "the server agrees with the model over a long run, which has every kind of move" {
  set_time_limit(120s)
  var rng = random.new(1)
  var actions = List.filled_by(450, _ => {
    (song, place) = (1 + rng.below(2), Place.all[rng.below(3)])
    match rng.below(29) {
      0 => Action.restart(rng.below(2) == 0)
      1..=2 => :next_week
      3..=11 => :report(song, place, Report.all[rng.below(3)])
      12..=17 => :send_log(Who.all[rng.below(2)], rng.below(3), u8(rng.below(256)))
      18..=20 => :retitle(Who.all[rng.below(2)], song, 1 + rng.below(3), rng.below(2) == 0)
      else => :move(Who.all[rng.below(2)], song, place)
    }
  })

  for _ in 0..15 {
    actions.insert(rng.below(actions.size), :retitle_by_hand(1 + rng.below(2), 1 + rng.below(3)))
  }

  // Each of these corrections is followed by a try at adding every title.
  for _ in 0..20 {
    at = rng.below(actions.size)
    for number in 1..=3 { actions.insert(at, :add_taken_title(number)) }
    actions.insert(at, :retitle(:ann, 1 + rng.below(2), 1 + rng.below(3), false))
  }

  with_server(() => {
    Model { moves, reports, held_count, .. } = compare_with_model(actions)
    expect held_count > 2
    expect reports.count(((_, line)) => line.starts_with("-") and not line.contains("null")) > 2
    expect Set.of(moves.map(made => (made.from, made.to))).size == 5
    expect moves.count(made => made.song == 1 and made.from == :power) > 2
  })
}
