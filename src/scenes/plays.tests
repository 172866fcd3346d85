// Plays that are reported by hand.
import keys
import tasks
import server/scenarios
import /src/main { database_key, two_buses, with_server, with_songs }
import ./helpers { add_song, hire, lines_of, move, pass_weeks, report_plays, reports_of, try_move }

with scenarios, Keys, keys.KeyChecks = database_key()

test "plays make a song due, and count only toward the category that they were in" {
  with_server(() => {
    ann = hire("ann")
    song = add_song(ann, "Night Bus")
    expect report_plays(ann, song, "power", 99).json_at("is_due") == "false"
    expect move(ann, song, "current") == "not_due"
    expect report_plays(ann, song, "power", 1).json_at("is_due") == "true"
    expect try_move(ann, song, "current").int_at("plays") == 0

    expect report_plays(ann, song, "power", 60).text_at("code") == "other_category"
    expect move(ann, song, "recurrent") == "not_due"
    expect report_plays(ann, song, "current", 50).int_at("plays") == 50
    expect move(ann, song, "recurrent") == "recurrent"
    expect report_plays(ann, song, "recurrent", 9_999).json_at("is_due") == "false"
    expect move(ann, song, "power") == "cooling_down"
  })
}

test "a mistaken report can be taken back, but not to below zero" {
  with_server(() => {
    ann = hire("ann")
    song = add_song(ann, "Night Bus")
    _ = report_plays(ann, song, "power", 700)
    expect report_plays(ann, song, "power", -630).int_at("plays") == 70
    for count in [-71, Int.min_value(), 1 << 56, Int.max_value()] {
      expect report_plays(ann, song, "power", count).text_at("code") == "plays_out_of_range"
    }

    expect ann.get(song).int_at("plays") == 70
    expect report_plays(ann, "/songs/7", "power", 1).status() == 404
  })
}

test "reports that come at once all count, and a retry counts once" {
  with_server(() => {
    ann = hire("ann")
    song = add_song(ann, "Night Bus")
    statuses = tasks.map_index(6, i => {
      report_plays(ann.with_header("idempotency-key", "k{i % 4}"), song, "power", 10).status()
    })

    expect statuses.all(status => status == 200)
    expect ann.get(song).int_at("plays") == 40
    expect reports_of(ann, song) == List.filled(4, "10|power|null|ann")
  })
}

test "a key is for one member's one request" {
  with_songs(two_buses, (pat, ann) => {
    retrying = ann.with_header("idempotency-key", "k")
    expect report_plays(retrying, "/songs/1", "power", 1).status() == 200
    for (song, count) in [("/songs/1", 2), ("/songs/2", 1)] {
      refusal = report_plays(retrying, song, "power", count)
      expect refusal.status() == 409 and refusal.text_at("code") == "key_reused"
    }

    for (member, plays) in [(ann, 1), (pat, 2)] {
      reply = report_plays(member.with_header("idempotency-key", "k"), "/songs/1", "power", 1)
      expect reply.status() == 200 and reply.int_at("plays") == plays
    }

    expect reports_of(ann, "/songs/1") == ["1|power|null|ann", "1|power|null|pat"]
    expect reports_of(ann, "/songs/2").is_empty()
  })
}

test "a report that races a move is on that move's record, or else is refused" {
  set_time_limit(120s)
  with_server(() => {
    (ann, bo) = (hire("ann"), hire("bo"))
    song = add_song(ann, "Night Bus")
    pass_weeks(2)

    // The second caller moves the song, and the others report 1 and 100 plays.
    counts = [1, 0, 100]
    replies = simulate(only: [], () => tasks.map_index(3, i => {
      if i == 1 {
        try_move(ann, song, "current")
      } else {
        report_plays(bo, song, "power", counts[i])
      }
    }))

    expect replies[1].status() == 201
    var accepted = 0
    for i in [0, 2] {
      if replies[i].status() == 200 {
        accepted += counts[i]
      } else {
        expect replies[i].text_at("code") == "other_category"
      }
    }

    expect ann.get("/moves").int_at("items.1.plays") == accepted
    expect ann.get(song).int_at("plays") == 0
  })
}

test "each accepted report is listed with who sent it and when, a page at a time" {
  with_server(() => {
    (ann, bo) = (hire("ann"), hire("bo"))
    (song, other) = (add_song(ann, "Night Bus"), add_song(ann, "Day Bus"))
    _ = report_plays(ann, song, "power", 120)
    expect report_plays(ann, song, "power", -121).status() == 409
    _ = report_plays(bo, song, "power", -20)
    expect move(ann, song, "current") == "current"
    pass_weeks(1)
    _ = report_plays(bo, song, "current", 0)

    expect reports_of(ann, song) == ["120|power|null|ann", "-20|power|null|bo", "0|current|null|bo"]
    expect reports_of(ann, other).is_empty()
    expect ann.get("/songs/7/plays").status() == 404

    first = ann.get("{song}/plays?limit=2")
    expect lines_of(first, "items", ["count"]) == ["120", "-20"]
    rest = ann.get("{song}/plays?after={first.text_at("next")}")
    expect rest.int_at("items.size") == 1
    expect rest.text_at("items.0.reported_at").starts_with("2027-03-08T09:00:")
  })
}
