// Each week's airplay log. src/playout.tests has the ways in which its file may be written.
import keys
import tasks
import server/scenarios { TestClient, anonymous, becomes_true, start }
import /src/main { after_upgrade, database_key, two_buses, with_server, with_songs }
import ./by_hand { StoredSong, faded_song, song_in_power, try_by_hand, try_store }
import ./helpers {
  add_song, all_plays, allow_empty, daily_log, due_titles, expect_no_rows, first_week, header_alone,
  hire, lines_of, log_in, move, pass_weeks, play_of, report_plays, reports_of, send_log, set_clock,
  songs_in, try_move, unmatched_in,
}
import ./releases { store_songs }

with scenarios, Keys, keys.KeyChecks = database_key()

const logged_songs: [(Str, Str)] = [("The Lanterns", "Night Bus"), ("Ida", "Don't Stop")]

// "Night Bus" has three plays, of which one is listed twice. "Don't Stop" has two, of which the
// first is from before it was added. One row isn't a song.
const usual_log: [Text] = [
  "title,played_at,artist,length",
  "Don’t Stop,2027-01-04 08:00:00,IDA,3:10",
  "Night Bus,2027-01-04 10:00:00,The Lanterns,3:41",
  "Station ID,2027-01-04 10:03:41,,0:05",
  "night bus,2027-01-05 10:00:00,the lanterns,3:41",
  "Night Bus,2027-01-05 10:00:00,The Lanterns,3:41",
  "Don't Stop,2027-01-05 11:00:00,Ida,3:10",
  "Night Bus,2027-01-06 10:00:00,The Lanterns,3:41",
]

fn expect_only_usual_log(member: TestClient) {
  expect songs_in(member.get("/airplay/2027-01-04")) == ["1|power|3", "2|null|1", "2|power|1"]
  expect all_plays(member) == [3, 1] and due_titles(member) == ["Night Bus"]
  expect reports_of(member, "/songs/1") == ["3|power|2027-01-04|ann"]
  expect reports_of(member, "/songs/2") == ["1|power|2027-01-04|ann"]
}

// ## Counting plays

test "a log counts each play once, in the category that its song was in" {
  with_songs(logged_songs, (_, ann) => {
    summary = send_log(ann, first_week, usual_log)
    expect summary.status() == 200
    expect summary.text_at("sent_at").starts_with("2027-01-07T12:00:00.000")
    expect summary.body.replace(summary.text_at("sent_at"), "noon")
      == `{"week":"2027-01-04","member_name":"ann","sent_at":"noon","songs":[`
        + `{"song_id":1,"artist":"The Lanterns","title":"Night Bus","category":"power","count":3},`
        + `{"song_id":2,"artist":"Ida","title":"Don't Stop","category":null,"count":1},`
        + `{"song_id":2,"artist":"Ida","title":"Don't Stop","category":"power","count":1}],`
        + `"unmatched":[{"artist":"","title":"Station ID","count":1}]}`
    expect_only_usual_log(ann)
    expect ann.get("/songs/1/plays").text_at("items.0.reported_at") == summary.text_at("sent_at")

    expect ann.get("/airplay/2027-01-04").body == summary.body
    for week in ["2026-12-28", "2027-01-05", "2027-01-11", "0000-01-03", "this"] {
      expect ann.get("/airplay/{week}").status() == 404
    }
  })
}

test "a log replaces the earlier one for its week" {
  with_songs(logged_songs, (pat, ann) => {
    _ = send_log(ann, first_week, usual_log)
    expect send_log(pat, first_week, usual_log).text_at("member_name") == "pat"
    expect ann.get("/airplay/2027-01-04").text_at("member_name") == "pat"
    expect_only_usual_log(ann)

    _ = send_log(ann, first_week, usual_log[..7])
    expect all_plays(ann) == [2, 1] and due_titles(ann).is_empty()
    expect reports_of(ann, "/songs/1") == ["3|power|2027-01-04|ann", "-1|power|2027-01-04|ann"]

    emptied = send_log(ann, first_week, header_alone, allow_empty)
    expect emptied.json_at("songs") == "[]" and emptied.json_at("unmatched") == "[]"
    expect ann.get("/airplay/2027-01-04").body == emptied.body
    expect all_plays(ann) == [0, 0]
  })
}

test "a report by hand adds to the logged plays, and can't take them back" {
  with_songs(logged_songs, (pat, ann) => {
    _ = send_log(ann, first_week, usual_log)
    added = report_plays(pat, "/songs/2", "power", 2)
    expect added.int_at("plays") == 3 and added.json_at("is_due") == "true"
    too_many = report_plays(pat, "/songs/2", "power", -3)
    expect too_many.status() == 409 and too_many.text_at("code") == "plays_out_of_range"
    expect report_plays(pat, "/songs/2", "power", -2).int_at("plays") == 1
    expect reports_of(ann, "/songs/2")
      == ["1|power|2027-01-04|ann", "2|power|null|pat", "-2|power|null|pat"]

    expect not try_by_hand("update song set plays = 0 where id = 2")
  })
}

// test/airplay.py sends them to two copies of the server.
test "plays that an earlier release stored count as reported by hand, beside eight logs at once" {
  stored =
    ["Night Bus", "Don't Stop"].map(title => song_in_power(title, first_week, "2027-01-04 09:00Z"))
  after_upgrade(
    :before_airplay_logs,
    () => {
      expect try_store([StoredSong { ..stored[0], artist: "The Lanterns", plays: 2 }, stored[1]])
    },
    () => {
      ann = hire("ann")
      expect tasks.map_index(8, _ => send_log(ann, first_week, usual_log).status())
        == List.filled(8, 200)
      expect all_plays(ann) == [5, 1] and reports_of(ann, "/songs/1") == ["3|power|2027-01-04|ann"]
      expect report_plays(ann, "/songs/1", "power", -2).int_at("plays") == 3
    },
  )
}

// ## Logs and moves

test "a late log counts only the plays since a move, and leaves the move as it was recorded" {
  with_songs(logged_songs, (_, ann) => {
    _ = send_log(ann, first_week, usual_log)
    set_clock("2027-01-07 12:59:59.999")  // src/history.tests has a move at the very moment.
    expect move(ann, "/songs/1", "current") == "current"
    history = ann.get("/moves")
    expect history.int_at("items.2.plays") == 3

    set_clock("2027-01-11 09:00:00")
    around_move = ["2027-01-07 12:59:59", "2027-01-07 13:00:00"].map(at => play_of("Night Bus", at))
    expect songs_in(send_log(ann, first_week, usual_log + around_move))
      == ["1|power|4", "2|null|1", "2|power|1", "1|current|1"]
    expect all_plays(ann) == [1, 1] and ann.get("/moves").body == history.body
    expect reports_of(ann, "/songs/1") == ["3|power|2027-01-04|ann", "1|current|2027-01-04|ann"]

    _ = send_log(ann, first_week, header_alone, allow_empty)
    expect all_plays(ann) == [0, 0] and ann.get("/moves").body == history.body
    expect ann.get("/songs/1").text_at("category") == "current"
  })
}

test "plays from an earlier stay in power don't count toward the next" {
  with_songs(logged_songs, (_, ann) => {
    first = send_log(ann, first_week, usual_log)
    set_clock("2027-01-07 13:00:00")
    expect move(ann, "/songs/1", "current") == "current"
    set_clock("2027-02-15 09:00:00")
    back = log_in("ann")
    expect move(back, "/songs/1", "power") == "power"

    again = send_log(back, first_week, usual_log)
    for list in ["songs", "unmatched"] { expect again.json_at(list) == first.json_at(list) }
    expect all_plays(back) == [0, 1] and due_titles(back).is_empty()
    expect reports_of(back, "/songs/1") == ["3|power|2027-01-04|ann"]
  })
}

test "a play at the very moment of a move counts after it, and only a log takes it back" {
  with_songs(logged_songs, (_, ann) => {
    expect try_store([faded_song("Faded", "2027-01-04", "2027-01-05 10:00Z", plays: 1)])
    played = ["09:59:59", "10:00:00"].map(at => play_of("Faded", "2027-01-05 {at}", "Ida"))
    expect songs_in(send_log(ann, first_week, header_alone + played)) == ["3|null|1", "3|current|1"]
    expect report_plays(ann, "/songs/3", "current", -2).status() == 409
    expect report_plays(ann, "/songs/3", "current", -1).int_at("plays") == 1
    expect not try_by_hand("update song set plays = 0 where id = 3")
  })
}

test "a logged play counts after a move that's dated before it by a slower clock" {
  with_songs(logged_songs, (_, ann) => {
    late = ["2027-01-07 11:59:58", "2027-01-07 12:00:00"].map(at => play_of("Night Bus", at))
    _ = send_log(ann, first_week, usual_log + late)
    set_clock("2027-01-07 11:59:59")
    expect try_move(ann, "/songs/1", "current").int_at("plays") == 1
    expect ann.get("/moves").int_at("items.2.plays") == 5
    expect report_plays(ann, "/songs/1", "current", -1).status() == 409

    set_clock("2027-01-07 12:00:00")
    expect songs_in(send_log(ann, first_week, usual_log + late)).has("1|current|1")
    expect all_plays(ann) == [1, 1]
    _ = send_log(ann, first_week, header_alone, allow_empty)
    expect all_plays(ann) == [0, 0]
  })
}

// ## Weeks and times

test "a log's times and its week go by the station's clocks" {
  with_songs(logged_songs, (_, _) => {
    start(["STATION_ZONE=America/Chicago"])
    set_clock("2027-03-15 17:00:00")
    ann = log_in("ann")
    for (week, played_at, status, plays) in [
      ("2027-03-08", "2027-03-14 23:30:00", 200, 1),
      ("2027-03-08", "2027-03-14 02:30:00", 400, 1),
      ("2027-03-15", "2027-03-15 00:30:00", 200, 2),
    ] {
      expect send_log(ann, week, header_alone + [play_of("Night Bus", played_at)]).status()
        == status
      expect all_plays(ann) == [plays, 0]
    }
  })
}

test "a log may be for any earlier week" {
  (week, station_zone) = (each("0001-01-01", "1969-12-29"), each("UTC", "Asia/Tokyo"))
  with_songs(logged_songs, (_, ann) => {
    start(["STATION_ZONE={station_zone}"])
    for _ in 0..2 {
      summary = send_log(ann, week, header_alone + [play_of("Night Bus", "{week} 00:00:00")])
      expect songs_in(summary) == ["1|null|1"]
    }
  })
}

// ## Whose play a row is

test "other names are grouped as they'd match, and spelled as in their first rows" {
  with_songs(logged_songs, (_, ann) => {
    long = "x".repeat(301)
    summary = send_log(ann, first_week, [
      "played_at,artist,title",
      "2027-01-05 09:00:00,,",
      "2027-01-05 08:00:00, Bo ,It’s\u{0} Late",
      "2027-01-05 08:00:00,BO,it's late",
      "2027-01-05 08:00:00,Ida,Dont Stop",
      "2027-01-05 08:00:00,Ida,{long}",
      "2027-01-05 07:00:00,Bo,It's  Late",
    ])

    expect unmatched_in(summary)
      == [" Bo |It’s\u{0} Late|2", "||1", "Ida|Dont Stop|1", "Ida|{long}|1"]
    expect ann.get("/airplay/2027-01-04").body == summary.body
    expect all_plays(ann) == [0, 0]
  })
}

test "a row belongs to the lowest of the songs that match, even if they have no keys yet" {
  with_songs(logged_songs, (_, ann) => {
    set_clock("2027-03-02 09:00:00")
    store_songs(:before_admin_ranks, ["It’s Late", "It's Late"])
    set_clock("2027-03-02 11:00:00")
    late: [Text] = ["played_at,artist,title", "2027-03-02 10:00:00,Ida,It's Late"]
    summary = send_log(log_in(ann.name), "2027-03-01", late)
    expect lines_of(summary, "songs", ["song_id", "title", "category"]) == ["3|It’s Late|power"]
  })
}

test "rows for a song that's added later match when they're sent again, but count for nothing" {
  log = ["played_at,artist,title"]
    + [4, 5, 6].map(date => "2027-01-0{date} 10:00:00,The Lanterns,Late Bus")
  with_songs(two_buses, (_, ann) => {
    first = send_log(ann, first_week, log)
    expect songs_in(first).is_empty() and unmatched_in(first) == ["The Lanterns|Late Bus|3"]
    expect add_song(ann, "Late Bus") == "/songs/3"
    expect ann.get("/airplay/2027-01-04").body == first.body

    again = send_log(ann, first_week, log)
    expect songs_in(again) == ["3|null|3"] and unmatched_in(again).is_empty()
    expect all_plays(ann) == [0, 0, 0] and ann.get("/songs/3").json_at("is_due") == "false"
    expect reports_of(ann, "/songs/3").is_empty()
  })
}

// ## Logs that are refused

test "a log that's refused changes nothing" {
  with_songs(logged_songs, (pat, ann) => {
    summary = send_log(ann, first_week, usual_log)
    for played_at in ["2027-01-03 23:59:59", "2027-01-07 12:00:01", "Wednesday"] {
      refusal = send_log(pat, first_week, usual_log[..7] + [play_of("Night Bus", played_at)])
      expect refusal.status() == 400 and refusal.text_at("error").contains("line 8:")
    }

    no_artist = send_log(pat, first_week, ["title,played_at,length"])
    expect no_artist.status() == 400 and no_artist.text_at("error").contains("line 1:")
    for week in ["2027-01-05", "2027-01-11", "0000-01-03", "this"] {
      expect send_log(pat, week, header_alone, allow_empty).status() == 400
    }

    too_many = header_alone + List.filled(10_001, play_of("Night Bus", "2027-01-06 10:00:00"))
    expect send_log(pat, first_week, too_many).status() == 413
    expect send_log(anonymous(), first_week, usual_log).status() == 401
    expect ann.get("/airplay/2027-01-04").body == summary.body
    expect_only_usual_log(ann)
  })
}

test "a log may have 2 MB, and other bodies still only 64 KiB" {
  with_songs(logged_songs, (_, ann) => {
    header = "played_at,artist,title,"
    expect send_log(ann, first_week, [header.pad_end(1_999_999, 'x')], allow_empty).status() == 200
    expect send_log(ann, first_week, [header.pad_end(2_000_000, 'x')]).status() == 413
    expect ann.post("/songs", " ".repeat(65_537)).status() == 413
  })
}

test "a log is refused whole if one of its songs can't take the plays" {
  with_songs(logged_songs, (_, ann) => {
    _ = report_plays(ann, "/songs/2", "power", 1 << 56)
    expect send_log(ann, first_week, usual_log).text_at("code") == "plays_out_of_range"
    expect all_plays(ann) == [0, 1 << 56] and reports_of(ann, "/songs/1").is_empty()
    expect ann.get("/airplay/2027-01-04").status() == 404
  })
}

// ## Logs with no rows

test "a log that lost its line breaks, or has no rows, only empties its week if that's asked for" {
  with_songs(two_buses, (_, ann) => {
    log = daily_log(first_week, ["Night Bus"], 3)
    expect_no_rows(send_log(ann, first_week, [log.join("")], ending: ""))
    expect ann.get("/airplay/2027-01-04").status() == 404

    summary = send_log(ann, first_week, log)
    expect_no_rows(send_log(ann, first_week, [log.join("")], ending: ""))
    expect_no_rows(send_log(ann, first_week, header_alone))
    expect all_plays(ann) == [3, 0] and reports_of(ann, "/songs/1") == ["3|power|2027-01-04|ann"]
    expect ann.get("/airplay/2027-01-04").body == summary.body

    expect send_log(ann, first_week, header_alone, allow_empty).status() == 200
    expect all_plays(ann) == [0, 0]
    expect reports_of(ann, "/songs/1") == ["3|power|2027-01-04|ann", "-3|power|2027-01-04|ann"]

    expect send_log(ann, first_week, log, allow_empty).status() == 200
    expect all_plays(ann) == [3, 0]
  })
}

test "only true allows an empty log, and it allows no other fault" {
  with_songs(two_buses, (_, ann) => {
    retrying = ann.with_header("idempotency-key", "k")
    for query in [
      "", "?allow_empty=false", "?allow_empty=", "?allow_empty=no", "?allow_empty=1",
      "?allow_empty=on", "?allow_empty",
    ] {
      expect send_log(retrying, first_week, header_alone, query, ending: "").status() == 400
    }

    for file in ["", "played_at,title", "{header_alone[0]}\n{play_of("Hey", "Wednesday")}"] {
      expect send_log(ann, first_week, [file], allow_empty, ending: "").status() == 400
    }

    expect ann.get("/airplay/2027-01-04").status() == 404
    expect send_log(retrying, first_week, header_alone, allow_empty, ending: "").status() == 200
  })
}

test "a log whose rows are all unmatched isn't empty" {
  with_songs(two_buses, (_, ann) => {
    _ = send_log(ann, first_week, daily_log(first_week, ["Night Bus"], 3))
    expect send_log(ann, first_week, daily_log(first_week, ["Station ID"], 3)).status() == 200
    expect all_plays(ann) == [0, 0]
  })
}

test "whatever becomes of a log's line breaks, it's counted in full or changes nothing" {
  set_time_limit(120s)
  with_songs(two_buses, (_, ann) => {
    log = daily_log(first_week, ["Night Bus"], 3)
    _ = send_log(ann, first_week, log)
    for first in 0..4 {
      // Each column takes a turn at being last.
      lines = log.map(line => {
        cells = line.split(',').list()
        (cells[first..] + cells[..first]).join(",")
      })

      for between in ["\n", "\r\n", "\n\n", "", " ", ",", "\r", "\t", `\n`, "%0A", "\u{2028}"] {
        for ending in ["", "\n", "\r\n\r\n"] {
          reply = send_log(ann, first_week, [lines.join(between)], ending: ending)
          expect reply.status() == if between.has('\n') { 200 } else { 400 }
          expect songs_in(ann.get("/airplay/2027-01-04")) == ["1|power|3"]
        }
      }
    }

    expect all_plays(ann) == [3, 0] and reports_of(ann, "/songs/1") == ["3|power|2027-01-04|ann"]
  })
}

// ## Races, faults and retries

test "however logs race, the plays and their records are those of the log that's shown" {
  set_time_limit(5m)
  with_server(() => {
    staff = [hire("ann"), hire("bo")]
    songs = ["One", "Two", "Three"].map(title => add_song(staff[0], title))
    pass_weeks(1)
    logs = [
      daily_log("2027-03-01", ["One", "Two"], 1),
      daily_log("2027-03-01", ["Three", "Two"], 2),
    ]
    replies =
      simulate(only: [], () => tasks.map_index(2, i => send_log(staff[i], "2027-03-01", logs[i])))
    expect replies.all(reply => reply.status() == 200)

    shown = staff[0].get("/airplay/2027-03-01").body
    is_anns = shown == replies[0].body
    expect is_anns or shown == replies[1].body
    expect all_plays(staff[0]) == if is_anns { [1, 1, 0] } else { [0, 2, 2] }
    expect reports_of(staff[0], songs[1])
      == if is_anns {
        ["2|power|2027-03-01|bo", "-1|power|2027-03-01|ann"]
      } else {
        ["1|power|2027-03-01|ann", "1|power|2027-03-01|bo"]
      }
  })
}

test "a log that races a move and a report is on that move's record, or else counts for nothing" {
  set_time_limit(5m)
  with_server(() => {
    (ann, bo) = (hire("ann"), hire("bo"))
    song = add_song(ann, "One")
    pass_weeks(2)
    replies = simulate(only: [], () => tasks.map_index(3, i => match i {
      0 => send_log(bo, "2027-03-01", daily_log("2027-03-01", ["One"], 3))
      1 => try_move(ann, song, "current")
      else => report_plays(bo, song, "power", 10)
    }))

    expect songs_in(replies[0]) == ["1|power|3"] and replies[1].status() == 201
    counts = lines_of(ann.get("{song}/plays"), "items", ["count"])
    expect counts.has("10") == (replies[2].status() == 200)
    expect ann.get("/moves").int_at("items.1.plays")
      == counts.sum(count => count.to_int() else panic("it's a number"))
    _ = send_log(bo, "2027-03-01", header_alone, allow_empty)
    expect all_plays(ann) == [0]
  })
}

test "a log is saved with its records or not at all, whatever fails, and counts once if it's resent" {
  set_time_limit(5m)
  with_server(() => {
    ann = hire("ann")
    (one, two) = (add_song(ann, "One"), add_song(ann, "Two"))
    pass_weeks(1)
    _ = send_log(ann, "2027-03-01", daily_log("2027-03-01", ["One"], 1))
    reply = simulate(() => send_log(ann, "2027-03-01", daily_log("2027-03-01", ["Two"], 2)))
    expect becomes_true(1m, () => ann.get(one).end is :status(200))

    is_saved = songs_in(ann.get("/airplay/2027-03-01")) == ["2|power|2"]
    expect is_saved or reply.end is not :status(200)
    expect all_plays(ann) == if is_saved { [0, 2] } else { [1, 0] }
    expect reports_of(ann, two).size == if is_saved { 1 } else { 0 }

    _ = send_log(ann, "2027-03-01", daily_log("2027-03-01", ["Two"], 2))
    expect all_plays(ann) == [0, 2] and reports_of(ann, two) == ["2|power|2027-03-01|ann"]
    expect reports_of(ann, one) == ["1|power|2027-03-01|ann", "-1|power|2027-03-01|ann"]
  })
}

test "a retry under the same key doesn't undo a later log" {
  with_songs(logged_songs, (pat, ann) => {
    retrying = ann.with_header("idempotency-key", "k")
    first = send_log(retrying, first_week, usual_log)
    _ = send_log(pat, first_week, header_alone, allow_empty)
    expect send_log(retrying, first_week, usual_log).body == first.body
    expect all_plays(ann) == [0, 0]
  })
}

test "a retry of a log whose reply was too large to keep is told that it's already done" {
  set_time_limit(120s)
  log = ["played_at,artist,title"]
    + List.filled_by(10_000, at => "2027-01-05 10:00:00,X,{(at + 1).zero_pad(5)}{"x".repeat(145)}")
  with_songs(two_buses, (_, ann) => {
    retrying = ann.with_header("idempotency-key", "k")
    first = send_log(retrying, first_week, log)
    expect first.status() == 200 and first.int_at("unmatched.size") == 10_000

    again = send_log(retrying, first_week, log)
    expect again.status() == 409 and again.text_at("code") == "already_done"
    expect ann.get("/airplay/2027-01-04").body == first.body
  })
}
