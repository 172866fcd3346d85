// The requests that scenes send, and the ways in which they read the replies.
import json
import time
import server/scenarios {
  Reply, TestClient, anonymous, as_user, becomes_true, checkpoint, day, main_host, move_clock,
  start,
}

// ## Members

pub fn password_of(name: Str) -> Text { "secret of {name}" }

pub fn try_login(name: Str, password: Str) -> Reply {
  anonymous().post("/login", json.object().put("name", name).put("password", password).finish())
}

pub fn log_in(name: Str) -> TestClient {
  as_user(name).with_login(try_login(name, password_of(name)))
}

pub fn invite(by: TestClient, name: Str) -> Reply {
  by.post("/members", json.object().put("name", name).finish())
}

pub fn join(code: Str, password: Str) -> Reply {
  anonymous().post("/join", json.object().put("code", code).put("password", password).finish())
}

// Adds a member, and signs them in.
pub fn hire(name: Str) -> TestClient {
  expect join(invite(log_in("pat"), name).text_at("code"), password_of(name)).status() == 204
  log_in(name)
}

pub fn start_as(admin: Str) {
  start(["ADMIN_NAME={admin}", "ADMIN_PASSWORD={password_of(admin)}"])
  expect becomes_true(1m, () => anonymous().get("/songs").end is :status(401))
}

// Starts the server again with a new admin, and signs them in.
pub fn add_admin(name: Str) -> TestClient {
  start_as(name)
  log_in(name)
}

pub fn id_of(admin: TestClient, name: Str) -> Text {
  list = admin.get("/members")
  for at in 0..list.int_at("items.size") {
    if list.text_at("items.{at}.name") == name { return list.text_at("items.{at}.id") }
  }

  panic("nobody has that name")
}

// Returns the status, with the code if it's a 403.
pub fn outcome(reply: Reply) -> Text {
  if reply.status() == 403 { "403 {reply.text_at("code")}" } else { "{reply.status()}" }
}

// Disables, enables or resets a member, and returns the outcome.
pub fn manage(by: TestClient, action: Str, id: Str) -> Text {
  outcome(by.post("/members/{id}/{action}", ""))
}

// ## Songs

pub fn try_add(by: TestClient, artist: Str, title: Str) -> Reply {
  by.post("/songs", json.object().put("artist", artist).put("title", title).finish())
}

// Tries to add a song. Returns the id that it's refused as a duplicate of, or none if it's added.
pub fn twin_of(by: TestClient, artist: Str, title: Str) -> Int? {
  reply = try_add(by, artist, title)
  if reply.status() == 201 { none } else { twin_in(reply) }
}

pub fn twin_in(reply: Reply) -> Int {
  expect reply.status() == 409 and reply.text_at("code") == "duplicate_song"
  id = reply.text_at("error").trim_prefix("That's already in the ledger, as song ").trim_suffix(".")
  id.to_int() else panic("the refusal names a song")
}

// Returns the id of the song that holds the name which was refused.
pub fn holder_in(reply: Reply) -> Int {
  expect reply.status() == 409 and reply.text_at("code") == "cooling_down"
  id = reply.text_at("error").cut_text("held by song ").1?.trim_suffix(".").to_int()
  id else panic("the refusal names a song")
}

pub fn try_title(by: TestClient, title: Str) -> Reply { try_add(by, "The Lanterns", title) }

// Returns the new song's path.
pub fn add_song(by: TestClient, title: Str) -> Text { "/songs/{try_title(by, title).int_at("id")}" }

pub fn retitle(by: TestClient, song: Str, title: Str) -> Reply {
  by.patch(song, json.object().put("title", title).finish())
}

pub fn name_in(song: Reply) -> Text { "{song.text_at("artist")}|{song.text_at("title")}" }

pub fn try_move(by: TestClient, song: Str, to: Str) -> Reply {
  by.post("{song}/moves", json.object().put("to", to).finish())
}

// Returns the song's new category, or the code of the refusal.
pub fn move(by: TestClient, song: Str, to: Str) -> Text {
  reply = try_move(by, song, to)
  expect reply.status() is 201 | 409
  reply.text_at(if reply.status() == 201 { "category" } else { "code" })
}

pub fn report_plays(by: TestClient, song: Str, category: Str, count: Int) -> Reply {
  by.post("{song}/plays", json.object().put("category", category).put("count", count).finish())
}

// Ann adds two songs in the first week, and Bo moves the first in each of the next two.
pub fn make_history() -> TestClient {
  (ann, bo) = (hire("ann"), hire("bo"))
  (song, _) = (add_song(ann, "Night Bus"), try_add(ann, "=Ida", `Hey, "You"`))
  _ = report_plays(ann, song, "power", 120)
  for to in ["current", "recurrent"] {
    pass_weeks(1)
    expect move(bo, song, to) == to
  }

  ann
}

// ## Lists

// Returns these fields of each item in one of the reply's lists, with a | between them.
pub fn lines_of(reply: Reply, list: Str, fields: [Str]) -> List<Text> {
  List.filled_by(reply.int_at("{list}.size"), at => {
    fields
      .map(field => {
        path = "{list}.{at}.{field}"
        if reply.json_at(path) == "null" { "null" } else { reply.text_at(path) }
      })
      .join("|")
  })
}

pub fn reports_of(by: TestClient, song: Str) -> List<Text> {
  lines_of(by.get("{song}/plays"), "items", ["count", "category", "log_week", "member_name"])
}

pub fn corrections_of(by: TestClient, song: Str) -> List<Text> {
  fields: [Str] = ["old_artist", "old_title", "artist", "title", "member_name"]
  lines_of(by.get("{song}/corrections"), "items", fields)
}

// Returns every song's plays, in the order of their ids.
pub fn all_plays(by: TestClient) -> List<Int> {
  lines_of(by.get("/songs"), "items", ["plays"])
    .map(plays => plays.to_int() else panic("it's a number"))
}

pub fn due_titles(by: TestClient) -> List<Text> { lines_of(by.get("/review"), "due", ["title"]) }

// ## Logs

pub const first_week = "2027-01-04"
pub const header_alone: [Text] = ["title,played_at,artist,length"]
pub const allow_empty = "?allow_empty=true"

// Returns a row that goes under `header_alone`.
pub fn play_of(title: Str, played_at: Str, artist: Str = "The Lanterns") -> Text {
  "{title},{played_at},{artist},3:41"
}

// Returns a log in which each title is played at 10:00 on the week's first few days.
pub fn daily_log(week: Str, titles: [Str], days: Int, artist: Str = "The Lanterns") -> List<Text> {
  monday = time.Date.read(week) else panic("that's a date")
  dates = List.filled_by(days, at => monday.plus_days(at) else panic("that's a date"))
  header_alone
    + titles.flat_map(title => dates.map(date => play_of(title, "{date} 10:00:00", artist)))
}

pub fn send_log(
  by: TestClient,
  week: Str,
  lines: [Text],
  query: Str = "",
  ending: Str = "\n",
) -> Reply {
  by.with_header("content-type", "text/csv")
    .put("/airplay/{week}{query}", lines.join("\n") + ending)
}

pub fn expect_no_rows(reply: Reply) {
  expect reply.status() == 400
  expect reply.contains("no rows were found") and reply.contains("allow_empty=true")
}

pub fn songs_in(summary: Reply) -> List<Text> {
  lines_of(summary, "songs", ["song_id", "category", "count"])
}

pub fn unmatched_in(summary: Reply) -> List<Text> {
  lines_of(summary, "unmatched", ["artist", "title", "count"])
}

// ## Time

// Stops the server's clock at this time in UTC, such as 2027-01-07 12:00:00. The simulation adds up
// to a millisecond to each reading.
pub fn set_clock(utc: Str) {
  main_host().set_clock_speed(0)
  move_clock((time.parse("{utc}Z") else panic("that's a time")) - Moment.from_ms(checkpoint().at))
}

// Everyone has to sign in again after 30 days.
pub fn pass_weeks(count: Int) { move_clock(day * 7 * count) }
