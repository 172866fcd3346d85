// Moving songs, and the history of their moves.
import csv
import keys
import tasks
import server/scenarios { becomes_true, day, move_clock, start }
import server/test_db
import /src/main { database_key, two_buses, with_server, with_songs }
import ./helpers {
  add_song, first_week, hire, lines_of, log_in, make_history, move, pass_weeks, password_of,
  report_plays, try_login, try_move,
}

with scenarios, Keys, keys.KeyChecks = database_key()

// ## Moving a song

test "a song goes from power to current to recurrent, and back after its cooldown" {
  with_server(() => {
    ann = hire("ann")
    song = add_song(ann, "Night Bus")
    pass_weeks(1)
    expect move(ann, song, "current") == "not_due"
    pass_weeks(1)
    expect move(ann, song, "recurrent") == "out_of_order"
    expect move(ann, song, "current") == "current"
    expect move(ann, song, "recurrent") == "not_due"
    pass_weeks(1)
    expect move(ann, song, "recurrent") == "recurrent"
    expect move(ann, song, "current") == "out_of_order"

    // It left power in the week of March 15.
    expect ann.get(song).text_at("may_return_from") == "2027-04-05"
    move_clock(day * 13 + 14h + 58m)  // to 23:58 on Sunday, April 4
    bo = hire("bo")
    too_soon = try_move(bo, song, "power")
    expect too_soon.text_at("code") == "cooling_down" and too_soon.contains("cooldown: 1.")
    move_clock(2m)
    expect move(bo, song, "power") == "power"

    expect test_db.rows("""
      select concat_ws(' ', from_category, to_category, week, name)
      from move join st_member on st_member.id = member_id order by number
      """)
        .map(row => row[0] else "")
      == [
        "power 2027-03-01 ann",
        "power current 2027-03-15 ann",
        "current recurrent 2027-03-22 ann",
        "recurrent power 2027-04-05 bo",
      ]
  })
}

test "a song's weeks are the Mondays since it moved, by the station's clocks" {
  with_server(() => {
    start(["STATION_ZONE=Pacific/Honolulu"])  // It's 23:00 on Sunday there.
    ann = hire("ann")
    song = add_song(ann, "Night Bus")
    expect ann.get(song).int_at("weeks") == 0
    move_clock(1h)
    expect ann.get(song).int_at("weeks") == 1
    pass_weeks(2)
    expect ann.get(song).int_at("weeks") == 3
    expect ann.get("/songs").int_at("items.0.weeks") == 3
    expect ann.get("/review").int_at("due.0.weeks") == 3

    // They start again in each category.
    expect try_move(ann, song, "current").int_at("weeks") == 0
    pass_weeks(1)
    expect try_move(ann, song, "recurrent").int_at("weeks") == 0
    pass_weeks(1)
    expect ann.get(song).int_at("weeks") == 1
    expect ann.get("/moves").text_at("items.0.week") == "2027-02-22"
  })
}

test "a changed cooldown applies to a song that's already cooling down" {
  with_server(() => {
    ann = hire("ann")
    song = add_song(ann, "Night Bus")
    _ = report_plays(ann, song, "power", 100)
    expect try_move(ann, song, "current").text_at("may_return_from") == "2027-03-22"

    pass_weeks(3)
    start(["COOLDOWN_WEEKS=5200"])
    expect ann.get(song).text_at("may_return_from") == "2126-10-28"
    expect move(ann, song, "power") == "cooling_down"
    start(["COOLDOWN_WEEKS=1"])
    expect ann.get(song).text_at("may_return_from") == "2027-03-08"
    expect move(ann, song, "power") == "power"

    // A longer cooldown doesn't make that return look like damage.
    start(["COOLDOWN_WEEKS=5200"])
    expect report_plays(ann, song, "power", 1).status() == 200
  })
}

test "a move needs a real song and a real category" {
  with_server(() => {
    ann = hire("ann")
    expect try_move(ann, "/songs/7", "current").status() == 404
    expect try_move(ann, add_song(ann, "Night Bus"), "gold").status() == 400
  })
}

test "a clock that's set back can't date a move before the last one" {
  with_server(() => {
    ann = hire("ann")
    song = add_song(ann, "Night Bus")
    pass_weeks(-1)
    expect move(log_in("ann"), song, "current") == "clock_is_behind"
  })
}

test "when several members move a song at once, it moves once" {
  with_server(() => {
    staff = [hire("ann"), hire("bo"), hire("cy")]
    song = add_song(staff[0], "Night Bus")
    pass_weeks(2)
    outcomes = tasks.map_index(3, i => move(staff[i], song, "current"))
    expect outcomes.sorted() == ["current", "out_of_order", "out_of_order"]

    winner = staff[outcomes.find("current") else panic("one did")]
    expect test_db.rows(
      "select name from move join st_member on st_member.id = member_id where number > 1"
    ) == [[some(winner.name)]]
  })
}

test "a move is saved with its record or not at all, whatever fails, and a retry doesn't repeat it" {
  set_time_limit(5m)
  with_server(() => {
    ann = hire("ann")
    song = add_song(ann, "Night Bus")
    pass_weeks(2)
    retrying = ann.with_header("idempotency-key", "k")
    _ = simulate(() => try_move(retrying, song, "current"))
    expect becomes_true(1m, () => ann.get(song).end is :status(200))
    expect test_db.rows("select category from song")
      == test_db.rows("select to_category from move order by number desc limit 1")

    expect move(retrying, song, "current") == "current"
    expect test_db.rows("select count(*) from move") == [[some("2")]]
  })
}

// ## The history

test "the history says who made each move and when, even after they've left" {
  with_server(() => {
    ann = make_history()
    bo_id = try_login("bo", password_of("bo")).text_at("id")
    expect log_in("pat").post("/members/{bo_id}/disable", "").status() == 204

    page = ann.get("/moves")
    expect page.json_at("items.0.from_category") == "null"
    expect page.int_at("items.0.id") == 1 and page.text_at("items.0.member_name") == "ann"
    expect page.text_at("items.2.moved_at").starts_with("2027-03-08T09:00:")
    fields = ["week", "title", "from_category", "to_category", "plays", "member_id", "member_name"]
    expect fields.map(field => page.text_at("items.2.{field}")).join("|")
      == "2027-03-08|Night Bus|power|current|120|{bo_id}|bo"
  })
}

test "the history is filtered by song and by week, and read a page at a time" {
  with_server(() => {
    ann = make_history()
    expect lines_of(ann.get("/moves"), "items", ["id"]) == ["1", "2", "3", "4"]
    expect lines_of(ann.get("/moves?song_id=1"), "items", ["id"]) == ["1", "3", "4"]
    expect lines_of(ann.get("/moves?first_week=2027-03-08"), "items", ["id"]) == ["3", "4"]
    expect lines_of(ann.get("/moves?song_id=1&last_week=2027-03-08"), "items", ["id"]) == ["1", "3"]
    next = ann.get("/moves?limit=3").text_at("next")
    expect lines_of(ann.get("/moves?after={next}"), "items", ["id"]) == ["4"]
    expect ann.get("/moves?first_week=2027-03-09").status() == 400
  })
}

test "the history has no moves if its first week is after its last" {
  with_songs(two_buses, (_, ann) => {
    query = "?first_week=2027-01-11&last_week=2027-01-04"
    listed = ann.get("/moves{query}")
    expect listed.status() == 200 and listed.json_at("items") == "[]"
    expect csv.rows(ann.get("/moves.csv{query}").body, ',')
      == csv.rows(ann.get("/moves.csv").body, ',')[..1]
  })
}

test "the export has the same moves, and no title in it can run as a formula" {
  with_server(() => {
    ann = make_history()
    download = ann.get("/moves.csv")
    expect download.header("content-type") == "text/csv; charset=utf-8"
    expect download.header("content-disposition").contains("rotation-history.csv")

    expect download.body.starts_with("\u{feff}id,")

    rows = csv.rows(download.body, ',')
    expect rows[0].join(",")
      == "id,week,moved_at,song_id,artist,title,from_category,to_category,plays,member_id,member_name"
    expect rows.size == 5
    expect rows[2][3..9].join("|") == `2|'=Ida|Hey, "You"||power|0`

    listed = ann.get("/moves")
    for at, column in rows[0] { expect rows[3][at] == listed.text_at("items.2.{column}") }

    expect csv.rows(ann.get("/moves.csv?first_week=2027-03-15").body, ',')[1..] == rows[4..]
    expect csv.rows(ann.get("/moves.csv?song_id=9").body, ',') == rows[..1]
  })
}

test "the export also marks a member's name, and a title that would change as a number" {
  with_server(() => {
    _ = add_song(hire("-ann"), "007")
    row = csv.rows(log_in("pat").get("/moves.csv").body, ',')[1]
    expect row[5] == "'007" and row[10] == "'-ann"
  })
}

test "whatever fails, an export or a review that looks complete is" {
  set_time_limit(5m)
  path = each("/moves.csv", "/review")
  with_server(() => {
    ann = make_history()
    whole = ann.get(path).body
    reply = simulate(() => ann.get(path))
    expect reply.end is not :status(200) or reply.body == whole
  })
}
