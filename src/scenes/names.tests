// Which names match, so that a song can't be in the ledger twice. src/names.tests tries the rule
// itself on every character.
import json
import keys
import tasks
import server/scenarios { TestClient, kill }
import server/test_db
import /src/main {
  after_upgrade, database_key, default_policy, misspelled_songs, two_buses, with_server, with_songs,
}
import ./by_hand { stored_rows, try_by_hand }
import ./helpers {
  add_song, all_plays, daily_log, first_week, hire, lines_of, log_in, move, name_in, pass_weeks,
  report_plays, retitle, send_log, songs_in, start_as, try_add, twin_in, twin_of, unmatched_in,
}
import ./releases { Release, name_key_of, store_songs }

with scenarios, Keys, keys.KeyChecks = database_key()

// ## Spellings

test "a song can't be added twice, whatever its case or spacing, even at the same time" {
  with_server(() => {
    (ann, titles) = (hire("ann"), ["Café Lights", "CAFÉ  lights ", "Cafe\u{301}\u{a0}Lights"])
    statuses = tasks.map_index(3, i => try_add(ann, "Ida", titles[i]).status())
    expect statuses.sorted() == [201, 409, 409]
    expect try_add(ann, "ida", "café lights").text_at("code") == "duplicate_song"

    expect try_add(ann, "Another Artist", "Café Lights").status() == 201
    expect try_add(ann, "Ida Café", "Lights").status() == 201
  })
}

test "an invisible character doesn't get a song around its cooldown" {
  with_server(() => {
    ann = hire("ann")
    song = add_song(ann, "Night Bus")
    _ = report_plays(ann, song, "power", 100)
    expect move(ann, song, "current") == "current"

    expect try_add(ann, "The Lanterns", "Night Bus\u{200b}").status() == 409
    expect try_add(ann, "\u{feff}The Lanterns", "Night Bus").status() == 409
    expect try_add(ann, "The Lanterns", "\u{200b}").status() == 400
    expect ann.get("/songs?category=power").int_at("items.size") == 0
  })
}

test "a curly apostrophe doesn't get a song around its cooldown" {
  with_server(default_policy, () => {
    pat = log_in("pat")
    song = add_song(pat, "Don't Stop")
    _ = report_plays(pat, song, "power", 500)
    expect move(pat, song, "current") == "current"

    for title in ["Don’t Stop", "DON‘T STOP", "Donʼt Stop"] {
      expect twin_of(pat, "The Lanterns", title) == 1
    }

    expect try_add(pat, "The Lanterns", "Dont Stop").status() == 201
  })
}

test "a name keeps the marks that it was typed with, and differs from one that has none" {
  with_server(default_policy, () => {
    pat = log_in("pat")
    added = try_add(pat, "Ida–Mae", "“Wait…”")
    expect added.status() == 201
    for shown in [added, pat.get("/songs/1")] {
      expect shown.text_at("artist") == "Ida–Mae" and shown.text_at("title") == "“Wait…”"
    }

    expect twin_of(pat, "Ida-Mae", `"Wait..."`) == 1
    expect twin_of(pat, "Ida-Mae", "Wait...") is none
  })
}

test "a Turkish name matches itself in capitals, and is shown as it was typed" {
  with_songs(two_buses, (_, ann) => {
    expect ann.patch("/songs/1", `{"artist":"Yıldız Tilbe","title":"Delikanlım"}`).status() == 200
    summary = send_log(ann, first_week, [
      "played_at,artist,title",
      "2027-01-04 10:00:00,YILDIZ TİLBE,DELİKANLIM",
      "2027-01-05 10:00:00,YILDIZ TILBE,DELIKANLIM",
    ])

    expect all_plays(ann) == [2, 0] and unmatched_in(summary).is_empty()
    for capital in ["İ", "I", "I\u{307}"] {
      expect twin_of(ann, "YILDIZ T{capital}LBE", "DEL{capital}KANLIM") == 1
    }

    expect name_in(ann.get("/songs/1")) == "Yıldız Tilbe|Delikanlım"
  })
}

fn expect_bad_title(member: TestClient, title: Str) {
  for refusal in [try_add(member, "The Lanterns", title), retitle(member, "/songs/1", title)] {
    expect refusal.status() == 400 and refusal.text_at("field") == "title"
  }
}

test "a blank Braille cell is a space in a name, and isn't a name by itself" {
  with_songs(two_buses, (_, ann) => {
    for title in ["Night Bus\u{2800}", "Night\u{2800}Bus"] {
      expect twin_of(ann, "The Lanterns", title) == 1
    }

    expect_bad_title(ann, "\u{2800}")
  })
}

test "when a song is added in several spellings at once, one is taken" {
  set_time_limit(120s)
  with_server(() => {
    (ann, titles) = (hire("ann"), ["Don't Stop", "Don’t Stop", "Don‘t Stop"])
    twins = simulate(only: [], () => tasks.map_index(3, i => twin_of(ann, "Ida", titles[i])))
    id = ann.get("/songs").int_at("items.0.id")
    expect twins.count(twin => twin is none) == 1 and twins.count(twin => twin == id) == 2
  })
}

// ## Corrected names

test "a correction can't make a second copy of a song, in any spelling" {
  with_songs(misspelled_songs, (_, ann) => {
    before = stored_rows()
    for title in ["don't stop", "DON’T\u{200b}  STOP"] {
      body = json.object().put("artist", "Ida").put("title", title).finish()
      expect twin_in(ann.patch("/songs/1", body)) == 2
    }

    expect stored_rows() == before

    // The part that's left out is compared too.
    expect retitle(ann, "/songs/1", "Don’t Stop").status() == 200
    expect twin_in(ann.patch("/songs/1", `{"artist":"Ida"}`)) == 2
    expect twin_in(ann.patch("/songs/2", `{"artist":"The Lanterns"}`)) == 1
  })
}

test "a corrected name can't be added again, and the old one can" {
  with_songs(misspelled_songs, (_, ann) => {
    for title in ["Nigth bus", "Night’s Bus"] {
      expect retitle(ann, "/songs/1", title).status() == 200
    }

    expect twin_of(ann, "The Lanterns", "Night's Bus") == 1
    expect twin_of(ann, "The Lanterns", "Nigth Bus") is none
  })
}

test "when corrections and an addition race for one name, one song gets it" {
  set_time_limit(5m)
  with_server(() => {
    ann = hire("ann")
    songs = ["One", "Two"].map(title => add_song(ann, title))
    titles = ["Don't Stop", "Don’t Stop", "Don‘t Stop"]
    replies = simulate(only: [], () => tasks.map_index(3, i => {
      if i < 2 {
        retitle(ann, songs[i], titles[i])
      } else {
        try_add(ann, "The Lanterns", titles[i])
      }
    }))

    winner = replies.find_where(reply => reply.status() is 200 | 201) else panic("one did")
    for i, reply in replies {
      if i != winner { expect twin_in(reply) == replies[winner].int_at("id") }
    }

    expect lines_of(ann.get("/songs"), "items", ["title"]) == match winner {
      0 => [titles[0], "Two"]
      1 => ["One", titles[1]]
      else => ["One", "Two", titles[2]]
    }
  })
}

// ## Songs that were renamed by hand

test "a song whose name is mended by hand matches its new name" {
  with_server(() => {
    ann = hire("ann")
    _ = add_song(ann, "Dont Stop")
    expect try_by_hand("update song set title = 'Don’t Stop'")
    expect twin_of(ann, "The Lanterns", "Don't Stop") == 1
  })
}

test "a song that was renamed by hand can have its name back, unless another has taken it" {
  is_taken = each(false, true)
  with_songs(misspelled_songs, (_, ann) => {
    expect try_by_hand("update song set title = 'Go' where id = 2")
    if is_taken { expect twin_of(ann, "Ida", "Don’t Stop") is none }
    reply = retitle(ann, "/songs/2", "Don't Stop")
    expect if is_taken { twin_in(reply) == 3 } else { name_in(reply) == "Ida|Don't Stop" }
  })
}

// Song 1 was called "Night Bus", and is now "Skyfall". The log has three rows for its old name.
fn expect_old_name_is_free(member: TestClient, artist: Str, week: Str, log: [Text]) {
  summary = send_log(member, week, log)
  expect songs_in(summary).is_empty() and unmatched_in(summary) == ["{artist}|Night Bus|3"]
  expect twin_of(member, artist, "Skyfall") == 1
  if each(true, false) {
    expect twin_of(member, artist, "Night Bus") is none
  } else {
    expect retitle(member, "/songs/2", "Night Bus").status() == 200
  }
}

test "a song that was renamed by hand no longer answers to its old name" {
  with_songs(two_buses, (_, ann) => {
    expect try_by_hand("update song set title = 'Skyfall' where id = 1")
    expect_old_name_is_free(
      ann,
      "The Lanterns",
      first_week,
      daily_log(first_week, ["Night Bus"], 3),
    )
  })
}

test "a song that was renamed by hand before an upgrade doesn't answer to its old name" {
  set_time_limit(120s)
  release = each(Release.all)
  after_upgrade(
    release,
    () => {
      store_songs(release, ["Night Bus", "Night Buss"])
      expect try_by_hand("update song set title = 'Skyfall' where id = 1")
    },
    () => {
      pass_weeks(1)
      expect_old_name_is_free(
        log_in("pat"),
        "Ida",
        "2027-03-01",
        daily_log("2027-03-01", ["Night Bus"], 3, "Ida"),
      )
    },
  )
}

// ## Songs that an earlier release stored

test "a song whose stored key has an invisible character still can't be added twice" {
  with_server(() => {
    kill()
    store_songs(:before_history_checks, ["Hey\u{200b}"])
    start_as("pat")
    expect try_add(hire("ann"), "IDA", "hey\u{200b}").text_at("code") == "duplicate_song"
  })
}

test "stored songs that now match all stay, and one more copy is refused for the lowest id" {
  titles: [Text] = ["It’s Late", "It's Late", "We’re Here"]
  after_upgrade(
    :before_admin_ranks,
    () => store_songs(:before_admin_ranks, titles),
    () => {
      pat = log_in("pat")
      listed = pat.get("/songs")
      expect lines_of(listed, "items", ["title"]) == titles
      expect twin_of(pat, "Ida", "It's Late") == 1
      expect twin_of(pat, "Ida", "We're Here") == 3

      expect report_plays(pat, "/songs/2", "power", 500).status() == 200
      expect move(pat, "/songs/2", "current") == "current"
      expect pat.get("/songs/1").body == listed.json_at("items.0")
      expect lines_of(pat.get("/moves?song_id=1"), "items", ["id"]) == ["1"]
        and lines_of(pat.get("/moves?song_id=2"), "items", ["id"]) == ["2", "4"]
    },
  )
}

test "a song that was stored when invisible characters still counted matches its plain name" {
  after_upgrade(
    :before_history_checks,
    () => store_songs(:before_history_checks, ["Halo\u{200b}"]),
    () => { expect twin_of(log_in("pat"), "Ida", "Halo") == 1 },
  )
}

const spellings: [Str] = [
  `"It's Late-ish..." at the Café`,
  "“İt’s Late–ısh…” at the Café",
  "\u{200b}\"ITʼS LATE−ISH...” AT \u{200b} THE\u{2800}CAFE\u{301}",
]

// An earlier release may still be serving beside this one, or be gone back to for a while.
type StoredWhen = before_upgrade | while_serving | while_stopped

test "a stored song matches every spelling, whichever release stored it, and whenever" {
  set_time_limit(120s)
  (release, when) = (each(Release.all), each(StoredWhen.all))

  // There are more than a batch of them.
  titles = List.filled_by(1_005, at => "{spellings[at % 3]} {at + 1}")
  after_upgrade(
    release,
    () => if when == :before_upgrade { store_songs(release, titles) },
    () => {
      if when == :while_stopped { kill() }
      if when != :before_upgrade { store_songs(release, titles) }
      if when == :while_stopped { start_as("pat") }

      pat = log_in("pat")
      expect twin_of(pat, "Ida", "{spellings[0]} 1005") == 1_005
      expect twin_of(pat, "Ida", "{spellings[0]} 1006") is none
      for id in [1, 2, 3, 1_000, 1_001] {
        for spelling in spellings { expect twin_of(pat, "IDA", "{spelling} {id}") == id }
      }
    },
  )
}

test "stored songs that match can be respelled or parted, and no other can join them" {
  release = each(Release.all)
  after_upgrade(
    release,
    () => store_songs(release, ["It’s Late", "It's Late", "Its Late"]),
    () => {
      (pat, before) = (log_in("pat"), stored_rows())
      expect retitle(pat, "/songs/2", "It's Late").status() == 200
      expect twin_in(retitle(pat, "/songs/3", "Itʼs Late")) == 1
      expect stored_rows() == before

      expect name_in(retitle(pat, "/songs/1", "It's Late")) == "Ida|It's Late"
      expect name_in(retitle(pat, "/songs/2", "IT’S LATE")) == "Ida|IT’S LATE"

      expect retitle(pat, "/songs/1", "It's Late (Live)").status() == 200
      expect twin_in(retitle(pat, "/songs/1", "It’s Late")) == 2
      expect twin_of(pat, "Ida", "It’s Late") == 2
    },
  )
}

test "stored songs that differ only by a Turkish i or a blank cell all stay, and can be moved and corrected" {
  titles: [Text] = ["Night Bus", "Night Buss", "NıGHT BUS", "Night Bus\u{2800}", "\u{2800}"]
  after_upgrade(
    :before_correction_records,
    () => store_songs(:before_correction_records, titles),
    () => {
      pass_weeks(1)
      pat = log_in("pat")
      expect lines_of(pat.get("/songs"), "items", ["title"]) == titles

      expect songs_in(send_log(pat, "2027-03-01", daily_log("2027-03-01", ["Night Bus"], 3, "Ida")))
        == ["1|power|3"]

      _ = report_plays(pat, "/songs/4", "power", 500)
      expect move(pat, "/songs/4", "current") == "current"
      expect name_in(retitle(pat, "/songs/3", "NIGHT BUS")) == "Ida|NIGHT BUS"
      expect name_in(retitle(pat, "/songs/5", "Dawn")) == "Ida|Dawn"
      expect twin_in(retitle(pat, "/songs/5", "Night Bus\u{2800}")) == 1
    },
  )
}

test "an addition or a correction saves the key that earlier releases search by, and nothing else does" {
  with_songs([("Ida", " It’s\u{200b}  LATE")], (_, ann) => {
    expect_name_key("It’s Late")
    expect retitle(ann, "/songs/1", "Night–Bus").status() == 200
    expect_name_key("Night–Bus")

    expect try_by_hand("update song set title = 'Skyfall' where id = 1")
    expect songs_in(send_log(ann, first_week, daily_log(first_week, ["Skyfall"], 3, "Ida")))
      == ["1|power|3"]
    expect report_plays(ann, "/songs/1", "power", 1).status() == 200
    expect move(ann, "/songs/1", "current") == "current"
    expect_name_key("Night–Bus")

    // Even a correction that changes nothing brings it up to date.
    expect retitle(ann, "/songs/1", "Skyfall").status() == 200
    expect_name_key("Skyfall")
  })
}

fn expect_name_key(title: Str) {
  expect test_db.rows("select name_key from song")
    == [[some(name_key_of(:before_correction_records, title))]]
}
