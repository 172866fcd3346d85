// Correcting a song's name, and the record of that. names.tests and held_names.tests have the
// names that it can't be given.
import csv
import json
import keys
import tasks
import time
import server/scenarios { anonymous, becomes_true, kill, start }
import /src/main { database_key, misspelled_songs, two_buses, with_server, with_songs }
import ./by_hand { stored_rows, try_by_hand }
import ./helpers {
  add_song, all_plays, corrections_of, daily_log, due_titles, first_week, hire, lines_of, move,
  name_in, pass_weeks, report_plays, reports_of, retitle, send_log, set_clock, songs_in, twin_of,
  unmatched_in,
}

with scenarios, Keys, keys.KeyChecks = database_key()

test "a corrected title is shown in the lists, the moves and the export" {
  with_songs(misspelled_songs, (_, ann) => {
    (other, moves) = (ann.get("/songs/2").body, ann.get("/moves?song_id=1").body)
    corrected = retitle(ann, "/songs/1", "Night Bus")
    expect corrected.status() == 200
    expect corrected.body
      == `{"id":1,"artist":"The Lanterns","title":"Night Bus","category":"power",`
        + `"since":"2027-01-04","weeks":0,"plays":0,"is_due":false,"may_return_from":null}`
    expect ann.get("/songs/1").body == corrected.body
    expect ann.get("/songs").json_at("items") == "[{corrected.body},{other}]"

    listed = ann.get("/moves?song_id=1")
    expect listed.body == moves.replace("Nigth", "Night")
    expect lines_of(listed, "items", ["title", "member_name"]) == ["Night Bus|pat"]
    moved_at = listed.text_at("items.0.moved_at")
    expect moved_at.starts_with("2027-01-04T09:00:00")
    exported = csv.rows(ann.get("/moves.csv").body, ',').filter(row => row[3] == "1")
    expect exported.map(row => "{row[2]}|{row[5]}|{row[10]}") == ["{moved_at}|Night Bus|pat"]

    before = stored_rows()
    again = retitle(ann, "/songs/1", "Night Bus")
    expect again.status() == 200 and again.body == corrected.body and stored_rows() == before
  })
}

test "an earlier log counts for a corrected name only when it's sent again" {
  with_songs(misspelled_songs, (_, ann) => {
    first = send_log(ann, first_week, daily_log(first_week, ["Night Bus"], 3))
    expect songs_in(first).is_empty() and unmatched_in(first) == ["The Lanterns|Night Bus|3"]

    expect retitle(ann, "/songs/1", "Night Bus").int_at("plays") == 0
    expect reports_of(ann, "/songs/1").is_empty()
    expect ann.get("/airplay/2027-01-04").body == first.body

    again = send_log(ann, first_week, daily_log(first_week, ["Night Bus"], 3))
    expect songs_in(again) == ["1|power|3"] and unmatched_in(again).is_empty()
    expect all_plays(ann) == [3, 0] and due_titles(ann) == ["Night Bus"]
  })
}

test "plays that were logged under the old name stay until that log is sent again" {
  with_songs(misspelled_songs, (_, ann) => {
    first = send_log(ann, first_week, daily_log(first_week, ["Nigth Bus"], 3))
    expect retitle(ann, "/songs/1", "Night Bus").int_at("plays") == 3
    expect ann.get("/airplay/2027-01-04").body == first.body

    _ = send_log(ann, first_week, daily_log(first_week, ["Night Bus"], 3))
    expect all_plays(ann) == [3, 0] and reports_of(ann, "/songs/1") == ["3|power|2027-01-04|ann"]
    expect unmatched_in(send_log(ann, first_week, daily_log(first_week, ["Nigth Bus"], 3)))
      == ["The Lanterns|Nigth Bus|3"]
    expect all_plays(ann) == [0, 0]
  })
}

test "a correction may be only of capitals and marks, and leaves the part that isn't sent" {
  with_songs(misspelled_songs, (_, ann) => {
    both = ann.patch("/songs/2", `{"artist":"  IDA ","title":"Don’t   Stop"}`)
    expect both.status() == 200 and name_in(both) == "IDA|Don’t Stop"
    one = ann.patch("/songs/2", `{"artist":"Ida"}`)
    expect one.status() == 200 and name_in(one) == "Ida|Don’t Stop"

    expect try_by_hand("update song set artist = ' Ida  Mae' where id = 2")
    expect name_in(retitle(ann, "/songs/2", "Stop")) == " Ida  Mae|Stop"
    expect corrections_of(ann, "/songs/2") == [
      "Ida|don't stop|IDA|Don’t Stop|ann",
      "IDA|Don’t Stop|Ida|Don’t Stop|ann",
      " Ida  Mae|Don’t Stop| Ida  Mae|Stop|ann",
    ]
  })
}

test "a correction that only adds spaces changes nothing, and isn't recorded" {
  with_songs(two_buses, (_, ann) => {
    expect retitle(ann, "/songs/2", "  Day \t Bus\n").status() == 200
    expect ann.get("/songs/2").text_at("title") == "Day Bus"
    expect corrections_of(ann, "/songs/2").is_empty()
  })
}

test "a corrected song keeps its category, its cooldown, its plays and its records" {
  with_songs(misspelled_songs, (_, ann) => {
    _ = report_plays(ann, "/songs/1", "power", 3)
    expect move(ann, "/songs/1", "current") == "current"
    _ = report_plays(ann, "/songs/1", "current", 2)

    expect retitle(ann, "/songs/1", "Night Bus").body
      == `{"id":1,"artist":"The Lanterns","title":"Night Bus","category":"current",`
        + `"since":"2027-01-04","weeks":0,"plays":2,"is_due":false,"may_return_from":"2027-02-15"}`
    expect lines_of(ann.get("/moves?song_id=1"), "items", ["plays"]) == ["0", "3"]
    expect reports_of(ann, "/songs/1") == ["3|power|null|ann", "2|current|null|ann"]
    expect report_plays(ann, "/songs/1", "current", -2).int_at("plays") == 0
  })
}

test "a correction that's refused changes nothing" {
  with_songs(misspelled_songs, (_, ann) => {
    before = stored_rows()
    for bad in [`" "`, `""`, `"\u200b"`, `"a\u0000b"`, json.quote("x".repeat(301)), "null", "7"] {
      for (field, other) in [("artist", "title"), ("title", "artist")] {
        refusal = ann.patch("/songs/1", "\{\"{other}\":\"Lanterns\",\"{field}\":{bad}\}")
        expect refusal.status() == 400 and refusal.text_at("field") == field
      }
    }

    for body in [`{}`, "", `{"title":"Night Bus","category":"current"}`] {
      expect ann.patch("/songs/1", body).status() == 400
    }

    expect retitle(anonymous(), "/songs/1", "Night Bus").status() == 401
    expect retitle(ann, "/songs/99", "Night Bus").status() == 404
    expect name_in(ann.get("/songs/1")) == "The Lanterns|Nigth Bus" and stored_rows() == before
  })
}

test "a bad body is refused before a missing song, and that before a name that's taken" {
  with_songs(two_buses, (_, ann) => {
    expect ann.patch("/songs/99", `{}`).status() == 400
    blank = retitle(ann, "/songs/99", " ")
    expect blank.status() == 400 and blank.text_at("field") == "title"
    expect retitle(ann, "/songs/99", "Night Bus").status() == 404
  })
}

test "an artist and a title that are corrected at once are both kept" {
  set_time_limit(120s)
  with_songs(misspelled_songs, (_, ann) => {
    bodies = [`{"title":"Night Bus"}`, `{"artist":"Lanterns"}`]
    statuses =
      simulate(only: [], () => tasks.map_index(2, i => ann.patch("/songs/1", bodies[i]).status()))
    expect statuses == [200, 200] and name_in(ann.get("/songs/1")) == "Lanterns|Night Bus"
    expect twin_of(ann, "Lanterns", "Night Bus") == 1

    // The second record begins where the first one ended.
    expect ["The Lanterns|Night Bus", "Lanterns|Nigth Bus"].any(between => {
      corrections_of(ann, "/songs/1")
        == ["The Lanterns|Nigth Bus|{between}|ann", "{between}|Lanterns|Night Bus|ann"]
    })
  })
}

test "a correction that races a log and a report loses no plays, and the log has one of the names" {
  set_time_limit(5m)
  with_server(() => {
    ann = hire("ann")
    song = add_song(ann, "Old")
    pass_weeks(1)
    log = daily_log("2027-03-01", ["Old"], 1) + daily_log("2027-03-01", ["New"], 2)[1..]
    replies = simulate(only: [], () => tasks.map_index(3, i => match i {
      0 => send_log(ann, "2027-03-01", log)
      1 => retitle(ann, song, "New")
      else => report_plays(ann, song, "power", 10)
    }))

    expect replies.all(reply => reply.status() == 200)
    counted = lines_of(replies[0], "songs", ["title", "count"])
    expect counted == ["Old|1"] or counted == ["New|2"]
    expect all_plays(ann) == [if counted == ["Old|1"] { 11 } else { 12 }]
    expect ann.get(song).text_at("title") == "New"
  })
}

test "a correction is saved whole or not at all, whatever fails" {
  set_time_limit(5m)
  with_server(() => {
    ann = hire("ann")
    song = add_song(ann, "It’s Old")
    reply = simulate(() => ann.patch(song, `{"artist":"Ida","title":"It’s New"}`))
    expect becomes_true(1m, () => ann.get(song).end is :status(200))

    is_saved = name_in(ann.get(song)) == "Ida|It’s New"
    expect is_saved
      or (reply.end is not :status(200) and name_in(ann.get(song)) == "The Lanterns|It’s Old")
    expect corrections_of(ann, song).size == if is_saved { 1 } else { 0 }
    expect (twin_of(ann, "Ida", "It's New") == 1) == is_saved
    expect (twin_of(ann, "The Lanterns", "It's Old") is none) == is_saved
  })
}

test "a retry under the same key doesn't undo a later correction" {
  with_songs(misspelled_songs, (_, ann) => {
    retrying = ann.with_header("idempotency-key", "k")
    first = retitle(retrying, "/songs/1", "Night Bsu")
    _ = retitle(ann, "/songs/1", "Night Bus")
    expect retitle(retrying, "/songs/1", "Night Bsu").body == first.body
    expect ann.get("/songs/1").text_at("title") == "Night Bus"
    expect corrections_of(ann, "/songs/1").size == 2
  })
}

test "each correction that changes a name is listed with who made it and when, a page at a time" {
  with_songs(two_buses, (pat, ann) => {
    for (title, status) in [("Night Train", 200), ("Night Train", 200), (" ", 400)] {
      expect retitle(ann, "/songs/2", title).status() == status
    }

    set_clock("2027-01-07 12:05:00")
    expect pat.patch("/songs/2", `{"artist":"THE LANTERNS"}`).status() == 200

    expect corrections_of(ann, "/songs/2") == [
      "The Lanterns|Day Bus|The Lanterns|Night Train|ann",
      "The Lanterns|Night Train|THE LANTERNS|Night Train|pat",
    ]
    listed = ann.get("/songs/2/corrections")
    expect lines_of(listed, "items", ["corrected_at"]).map(time => time.cut('.').0)
      == ["2027-01-07T12:00:00", "2027-01-07T12:05:00"]
    expect listed.json_at("items.0").replace(listed.text_at("items.0.corrected_at"), "noon")
      == `{"old_artist":"The Lanterns","old_title":"Day Bus","artist":"The Lanterns",`
        + `"title":"Night Train","member_name":"ann","corrected_at":"noon"}`

    first = ann.get("/songs/2/corrections?limit=1")
    rest = ann.get("/songs/2/corrections?after={first.text_at("next")}")
    for at, page in [first, rest] {
      expect page.json_at("items") == "[{listed.json_at("items.{at}")}]"
    }

    kill()
    start([])
    expect ann.get("/songs/2/corrections").body == listed.body
    expect lines_of(ann.get("/moves?song_id=2"), "items", ["id"]) == ["2"]
      and reports_of(ann, "/songs/2").is_empty()

    expect corrections_of(ann, "/songs/1").is_empty()
    expect ann.get("/songs/99/corrections").status() == 404
    expect anonymous().get("/songs/2/corrections").status() == 401
  })
}
