// The old names that a song holds while it cools down.
import keys
import tasks
import server/scenarios { TestClient, start }
import /src/main { database_key, two_buses, with_server, with_songs }
import ./by_hand { stored_rows, try_by_hand }
import ./helpers {
  add_song, corrections_of, daily_log, first_week, hire, holder_in, lines_of, log_in, move,
  pass_weeks, report_plays, retitle, send_log, set_clock, try_add, try_move, try_title, twin_in,
  unmatched_in,
}

with scenarios, Keys, keys.KeyChecks = database_key()

// Takes a song out of power, on Thursday 2027-01-07 unless the clock has been moved since.
fn cool(member: TestClient, song: Str) {
  expect report_plays(member, song, "power", 3).status() == 200
  expect move(member, song, "current") == "current"
}

fn correct(member: TestClient, song: Str, titles: [Str]) {
  for title in titles { expect retitle(member, song, title).status() == 200 }
}

test "a song holds its old names until its cooldown ends, though logs don't match them" {
  with_songs(two_buses, (_, ann) => {
    cool(ann, "/songs/1")
    correct(ann, "/songs/1", ["Night Bus (old)", "Late Bus"])
    before = stored_rows()
    for title in ["NIGHT BUS", "Night Bus (old)"] { expect holder_in(try_title(ann, title)) == 1 }
    expect holder_in(retitle(ann, "/songs/2", "Night Bus")) == 1
    expect twin_in(try_title(ann, "Late Bus")) == 1
    expect stored_rows() == before and corrections_of(ann, "/songs/2").is_empty()

    log = daily_log(first_week, ["Night Bus"], 3)
    expect unmatched_in(send_log(ann, first_week, log)) == ["The Lanterns|Night Bus|3"]

    set_clock("2027-02-14 23:59:59")
    later = log_in("ann")
    expect holder_in(try_title(later, "Night Bus")) == 1
    set_clock("2027-02-15 00:00:00")
    expect try_title(later, "Night Bus").status() == 201
  })
}

test "a song holds only the names that it has had since it left power, and may take them back" {
  with_songs(two_buses, (_, ann) => {
    correct(ann, "/songs/1", ["Late Bus"])
    cool(ann, "/songs/1")
    expect try_title(ann, "Night Bus").status() == 201

    correct(ann, "/songs/1", ["Last Bus", "Late Bus"])
    expect holder_in(try_title(ann, "Last Bus")) == 1
    expect twin_in(try_title(ann, "Late Bus")) == 1
  })
}

test "a name is held in any spelling, through recurrent, and for one cooldown of the set length" {
  with_songs(two_buses, (_, ann) => {
    cool(ann, "/songs/1")
    expect ann.patch("/songs/1", `{"artist":"Ida"}`).status() == 200
    _ = report_plays(ann, "/songs/1", "current", 400)
    expect move(ann, "/songs/1", "recurrent") == "recurrent"
    expect holder_in(try_title(ann, "NİGHT\u{2800}BUS\u{200b}")) == 1
    expect try_add(ann, "Bo", "Night Bus").status() == 201

    pass_weeks(1)
    expect holder_in(try_title(ann, "Night Bus")) == 1
    start(["COOLDOWN_WEEKS=1"])
    expect move(ann, "/songs/1", "power") == "power"

    // Its next cooldown holds only the names that it has from then on.
    start(["COOLDOWN_WEEKS=5200"])
    cool(ann, "/songs/1")
    expect try_title(ann, "Night Bus").status() == 201
  })
}

test "whether a name is held goes by the order of the changes, and not by their clocks" {
  with_songs(two_buses, (_, ann) => {
    correct(ann, "/songs/1", ["Late Bus"])
    set_clock("2027-01-07 11:00:00")
    cool(ann, "/songs/1")
    set_clock("2027-01-07 10:00:00")
    correct(ann, "/songs/1", ["Last Bus"])
    expect holder_in(try_title(ann, "Late Bus")) == 1
    expect try_title(ann, "Night Bus").status() == 201
  })
}

test "a rename by hand holds no name, and frees none that's held" {
  with_songs(two_buses, (_, ann) => {
    cool(ann, "/songs/1")
    correct(ann, "/songs/1", ["Late Bus"])
    expect try_by_hand("update song set title = 'Skyfall' where id = 1")
    expect holder_in(try_title(ann, "Night Bus")) == 1
    expect try_title(ann, "Late Bus").status() == 201
  })
}

test "a song that already has a held name may respell it, but can't get it back once it's gone" {
  with_songs(two_buses, (_, ann) => {
    expect try_by_hand("update song set title = 'Night Bus' where id = 2")
    for song in ["/songs/1", "/songs/2"] { cool(ann, song) }
    correct(ann, "/songs/1", ["Late Bus"])
    correct(ann, "/songs/2", ["NIGHT BUS"])
    expect twin_in(try_title(ann, "Night Bus")) == 2
    expect twin_in(retitle(ann, "/songs/1", "Night Bus")) == 2

    // Now both hold it.
    correct(ann, "/songs/2", ["Last Bus"])
    expect holder_in(try_title(ann, "Night Bus")) == 1
    expect holder_in(retitle(ann, "/songs/1", "Night Bus")) == 2
    expect holder_in(retitle(ann, "/songs/2", "Night Bus")) == 1
  })
}

test "however a move and a correction race others for a name, it's only free if it was dropped in power" {
  set_time_limit(5m)
  has_cooled = each(true, false)
  with_server(() => {
    ann = hire("ann")
    (song, other) = (add_song(ann, "Night Bus"), add_song(ann, "Night Buss"))
    _ = report_plays(ann, song, "power", 100)
    if has_cooled { expect move(ann, song, "current") == "current" }
    replies = simulate(only: [], () => tasks.map_index(4, i => match i {
      0 => retitle(ann, song, "Late Bus")
      1 => try_title(ann, "Night Bus")
      2 => retitle(ann, other, "Night Bus")
      else => try_move(ann, song, "current")
    }))

    expect replies[0].status() == 200
    if has_cooled or replies[3].text_at("title") == "Night Bus" {
      expect replies[1].status() == 409 and replies[2].status() == 409
      expect holder_in(try_title(ann, "Night Bus")) == 1
    } else {
      _ = try_title(ann, "Night Bus")
      expect lines_of(ann.get("/songs"), "items", ["title"]).count(title => title == "Night Bus")
        == 1
    }
  })
}
