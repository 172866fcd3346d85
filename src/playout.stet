// Reading the CSV that the playout system exports.
import csv
import error
import time
import zone { Zone }
import ./names { Name }
import ./weeks { Week }

pub const max_bytes = 2_000_000
const max_rows = 10_000

// The name is spelled as it is in the file.
pub data Play { name: Name, played_at: Moment }

data Columns { played_at: Size, artist: Size, title: Size, count: Size }

// Returns a play for each row, in the file's order. Fails with 400 at the first bad line, or with
// 413 at the first row too many.
pub fn read(file: [u8], week: Week, station_zone: Zone, now: Moment) -> List<Play> {
  claim if succeeds {
    result.size <= 10_000 and every play in result { play.played_at <= now }
  }

  var rows = Rows { reader: csv.line_reader(','), rest: file }, plays = List<Play>()
  rows.reader.max_row_bytes = max_bytes
  if not rows.next() { fail bad_line(1, "there's no header") }
  columns = Columns.of_header(rows.reader.row, rows.reader.line)

  while rows.next() {
    if plays.size == max_rows { fail error.new(413, "A log has at most {max_rows} rows.") }
    (row, line) = (rows.reader.row, rows.reader.line)
    if row.size != columns.count {
      fail bad_line(line, csv.ErrorKind.wrong_cell_count.message())
    }

    played_at = read_time(row[columns.played_at], week, station_zone, line)
    if played_at > now { fail bad_line(line, "played_at is still to come") }
    name = Name { artist: row[columns.artist], title: row[columns.title] }
    plays.push(Play { name, played_at })
  }

  plays
}

// Goes a line at a time, so that bytes which aren't UTF-8 can't hide an earlier bad line.
type Rows { reader: csv.LineReader, rest: [u8] }

fn Rows.next(edit self) -> Bool {
  loop {
    is_at_end = @rest.is_empty()
    line_size = @rest.find('\n').map(at => at + 1) else @rest.size
    outcome = if is_at_end { @reader.end() } else { @reader.add_line(@rest[..line_size]) }
    @rest = @rest[line_size..]
    match outcome {
      :row => return true
      :invalid(reason) => fail bad_line(@reader.line, reason.message())
      :need_input => if is_at_end { return false }
    }
  }
}

// The other columns are ignored, even if their names repeat.
fn Columns.of_header(header: [Text], line: Int) -> Columns {
  [played_at, artist, title] = ["played_at", "artist", "title"].filter_map(
    name => if header.count(cell => cell == name) == 1 { header.find(name) } else { none }
  ) else fail bad_line(line, "the header needs played_at, artist and title, once each")

  Columns { played_at, artist, title, count: header.size }
}

fn read_time(cell: Str, week: Week, station_zone: Zone, line: Int) -> Moment {
  wall = wall_time(cell) else fail bad_line(line, "played_at has to be like 2027-01-05 14:03:00")
  if not 0 <= time.days_between(week, wall.date) < 7 {
    fail bad_line(line, "played_at is outside the log's week")
  }

  match station_zone.to_moment(wall) {
    :unique(moment) | :ambiguous(moment, _) => moment
    :skipped(_, _) => fail bad_line(line, "the station's clocks skipped that played_at")
  }
}

// The parser also takes other spellings, and reads a 60th second as part of the next minute.
fn wall_time(cell: Str) -> zone.LocalTime? {
  parsed = try zone.parse("%F %T", cell)
  :unique(in_utc) = parsed.moment_in(Zone.new_utc()) else return none
  if zone.format("%F %T", in_utc) == cell { parsed.local_time() } else { none }
}

fn bad_line(line: Int, problem: error.Sentence) -> error.Error {
  error.bad_request("The log has a problem on line {line}: {problem}.")
}
