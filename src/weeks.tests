import tzdata

fn week_in(zone_name: Str, timestamp: Str) -> Text {
  station_zone = tzdata.load(zone_name) else panic("that's a zone")
  "{week_at(time.parse(timestamp) else panic("that's a time"), station_zone)}"
}

test week_in {
  "UTC", "2027-03-07T23:59:59.999Z"          => "2027-03-01"
  "UTC", "2027-03-08T00:00:00Z"              => "2027-03-08"
  "UTC", "2027-01-03T12:00:00Z"              => "2026-12-28"
  "Pacific/Auckland", "2027-03-07T10:59:59Z" => "2027-03-01"
  "Pacific/Auckland", "2027-03-07T11:00:00Z" => "2027-03-08"

  // The clocks go forward on March 14, so that week is an hour short.
  "America/Chicago", "2027-03-08T05:59:59Z"  => "2027-03-01"
  "America/Chicago", "2027-03-08T06:00:00Z"  => "2027-03-08"
  "America/Chicago", "2027-03-15T04:59:59Z"  => "2027-03-08"
  "America/Chicago", "2027-03-15T05:00:00Z"  => "2027-03-15"
}

test "weeks are counted across the end of a year that has 53" {
  december = week_of(Date { year: 2026, month: 12, day: 21 })
  january = week_of(Date { year: 2027, month: 1, day: 10 })
  expect between(december, january) == 2 and between(january, december) == -2
  expect after(december, 2) == january
}
