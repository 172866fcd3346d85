import tzdata

const header = "played_at,artist,title\n"

fn read_in(zone_name: Str, week: Str, file: [u8]) -> List<Play> {
  station_zone = tzdata.load(zone_name) else panic("that's a zone")
  now = time.parse("2027-01-07T12:00:00Z") else panic("that's a time")
  read(file, time.Date.read(week) else panic("that's a date"), station_zone, now)
}

// Returns the plays, or the status and the line of the refusal.
fn outcome(file: [u8], week: Str = "2027-01-04", zone_name: Str = "UTC") -> Text {
  plays = read_in(zone_name, week, file) catch e {
    place = e.reason.cut(':').0.trim_prefix("The log has a problem on ")
    return "{e.status} {place}"
  }

  plays.map(play => "{play.played_at}|{play.name.artist}|{play.name.title}").join(";")
}

fn outcome_of_time(cell: Str, week: Str = "2027-01-04", zone_name: Str = "UTC") -> Text {
  outcome("{header}{cell},Ida,Hey", week, zone_name).trim_suffix("|Ida|Hey")
}

test "the columns come in any order, among any others, with any mark and line endings" {
  (mark, ending, last) = (each("", "\u{feff}"), each("\n", "\r\n"), each(0..=2))
  lines = ["\"title\",,x,played_at,x,artist,", `" Hey, ""You""",,1,2027-01-05 14:03:00,2,,`]
  expect outcome(mark + lines.join(ending) + ending.repeat(last))
    == `2027-01-05T14:03:00.000Z|| Hey, "You"`
}

test "a header needs each of the three columns once" {
  expect outcome(header) == "" and outcome(header.trim()) == ""
  for bad in ["", "\u{feff}", "played_at,title", "played_at;artist;title", "title,{header}"] {
    expect outcome(bad) == "400 line 1"
  }
}

test "a time has to be written in full, and be on the calendar" {
  cell = each(
    "",
    "Wednesday",
    "2027-01-05",
    "2027-01-05 14:03",
    "2027-1-5 14:03:00",
    "2027-01-05T14:03:00",
    "2027-01-0514:03:00",
    "2027-01-05 14:03:00Z",
    "2027-01-05 14:03:00.5",
    " 2027-01-05 14:03:00",
    "2027-01-05 24:00:00",
    "2027-01-05 23:59:60",
    "2026-12-36 14:03:00",
    "9999-12-31 23:59:60",
  )
  expect outcome_of_time(cell) == "400 line 2"
}

test outcome_of_time {
  "2027-01-03 23:59:59", "2027-01-04", "UTC"             => "400 line 2"
  "2027-01-04 00:00:00", "2027-01-04", "UTC"             => "2027-01-04T00:00:00.000Z"
  "2027-01-03 23:59:59", "2026-12-28", "UTC"             => "2027-01-03T23:59:59.000Z"
  "2027-01-04 00:00:00", "2026-12-28", "UTC"             => "400 line 2"
  "2027-01-07 12:00:00", "2027-01-04", "UTC"             => "2027-01-07T12:00:00.000Z"
  "2027-01-07 12:00:01", "2027-01-04", "UTC"             => "400 line 2"
  "2027-01-07 06:00:00", "2027-01-04", "America/Chicago" => "2027-01-07T12:00:00.000Z"
  "2027-01-07 06:00:01", "2027-01-04", "America/Chicago" => "400 line 2"
  "2027-01-03 23:30:00", "2026-12-28", "America/Chicago" => "2027-01-04T05:30:00.000Z"

  // The clocks skipped the first of these, and showed the second twice.
  "2026-03-08 02:30:00", "2026-03-02", "America/Chicago" => "400 line 2"
  "2026-11-01 01:30:00", "2026-10-26", "America/Chicago" => "2026-11-01T06:30:00.000Z"
}

const bad_rows: List<List<u8>> = [
  concat(["Wednesday,Ida,Hey\n"]),
  concat([",,\n"]),
  concat(["2027-01-05 14:03:00,Ida\n"]),
  concat(["2027-01-05 14:03:00,Ida,Hey, You\n"]),
  concat(["2027-01-05 14:03:00,Ida,\"Hey\" You\n"]),
  concat(["2027-01-05 14:03:00,Ida,\"Hey\n"]),
  concat(["2027-01-05 14:03:00,Ida,Hey\rYou\n"]),
  concat(["2027-01-05 14:03:00,Ida,Caf", [0xe9], "\n"]),
  concat(["2027-01-05 14:03:00,\"Ida\nMae\",Caf", [0xe9], "\n"]),
]

test "the first bad line is named, whatever is wrong with it and with later ones" {
  good = "{header}2027-01-05 14:03:00,\"Ida\nMae\",Hey\n\n"
  for first in bad_rows {
    expect outcome(concat([good, first])) == "400 line 5"
    for second in bad_rows {
      expect outcome(concat([good, first, second])) == "400 line 5"
    }
  }
}

test "a log has at most 10,000 rows, of any length" {
  full = header + "2027-01-05 14:03:00,Ida,Hey\n\n".repeat(10_000)
  expect read_in("UTC", "2027-01-04", full).size == 10_000
  expect outcome(full + "2027-01-05 14:03:00,Ida,Hey").starts_with("413")
  expect read_in("UTC", "2027-01-04", "{header}2027-01-05 14:03:00,,{"x".repeat(1_999_000)}").size
    == 1
}

test "any file is read or refused" (bytes: List<u8>, has_header: Bool) {
  file = if has_header { concat([header, bytes]) } else { bytes }
  _ = read_in("UTC", "2027-01-04", file) catch e { expect e.status == 400 }
}
