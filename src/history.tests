// Compares a History with a model that's written from the spec. The model keeps only a list of what
// happened, with weeks as plain numbers, and works everything else out from that each time.
import fake_net
import time { Date }
import server/db
import server/test_db
import ./database
import ./rotation { Policy, Threshold }

const policy = Policy {
  power: Threshold { weeks: 2, plays: 4 },
  current: Threshold { weeks: 1, plays: 3 },
  cooldown_weeks: 3,
}

type PlayCount = Int where 0 <= it <= 4
type Step = next_week | play(PlayCount) | move(Category)

data Stay { category: Category, first_week: Int, plays: Int = 0 }

fn model_allows(stays: [Stay], to: Category, week: Int) -> Bool {
  stay = stays[stays.size - 1]
  match (stay.category, to) {
    (:power, :current) => week - stay.first_week >= 2 or stay.plays >= 4
    (:current, :recurrent) => week - stay.first_week >= 1 or stay.plays >= 3
    (:current, :power) | (:recurrent, :power) => every at in 1..stays.size {
      stays[at - 1].category != :power or week >= stays[at].first_week + 3
    }
    else => false
  }
}

fn in_week(number: Int) -> Now {
  week = weeks.after(Date { year: 2026, month: 12, day: 14 }, number)
  Now { moment: week.start_of_day(), week, policy }
}

fn try_change(edit history: History, change: Change, week: Int) -> Bool {
  if not history.is_consistent() { panic("a change left the history inconsistent") }
  _ = history.apply(change, "ann", in_week(week)) catch _ { return false }
  true
}

test "a song's history agrees with the model" (steps: List<Step>) {
  var history = History {}, stays: List<Stay> = [Stay { category: :power, first_week: 0 }], week = 0
  expect try_change(edit history, :add(Name { artist: "Ida", title: "Hey" }), week)

  // Going through the steps several times takes a song around the rotation more than once.
  for step in steps + steps + steps {
    match step {
      :next_week => week += 1
      :play(count) => {
        edit stay = stays[stays.size - 1]
        expect try_change(edit history, :add_plays(stay.category, count, 0), week)
        stay.plays += count
      }
      :move(to) => {
        is_allowed = model_allows(stays, to, week)
        expect try_change(edit history, :move(to, 0), week) == is_allowed
        if is_allowed { stays.push(Stay { category: to, first_week: week }) }
      }
    }
  }

  expect history.moves.size == stays.size
  for at, stay in stays {
    move = history.moves[at + 1]
    expect move.to_category == stay.category and move.week == in_week(stay.first_week).week
    if at > 0 {
      expect move.from_category == stays[at - 1].category and move.plays == stays[at - 1].plays
    }
  }
}

// ## Logs

fn at_hour(hour: Int) -> Moment { in_week(0).moment + 1h * hour }

// The song is added at hour 10, and moves to current at hour 20 with 4 plays.
fn moved_at_hour_20() -> History {
  var history = History {}
  name = Name { artist: "Ida", title: "Hey" }
  for (change, hour) in [
    (Change.add(name), 10),
    (:add_plays(:power, 4, 0), 11),
    (:move(:current, 0), 20),
  ] {
    if not history.is_consistent() { panic("a change left the history inconsistent") }
    _ = history.apply(change, "ann", Now { ..in_week(0), moment: at_hour(hour) })
  }

  history
}

test "a play is in the category of the last move that isn't after it" {
  history = moved_at_hour_20()
  expect history.category_at(at_hour(10) - 1us) is none
  expect history.category_at(at_hour(10)) == :power
  expect history.category_at(at_hour(20) - 1us) == :power
  expect history.category_at(at_hour(20)) == :current
}

// Returns the count that's recorded for the new log.
fn replace_log(edit history: History, earlier: [Int], later: [Int]) -> Int? {
  if not history.is_consistent() { panic("a change left the history inconsistent") }
  change = Change.replace_log(in_week(0).week, earlier.map(at_hour), later.map(at_hour))
  record = try history.apply(change, "ann", in_week(1))
  :report(report) = record else panic("a log renames no song")
  report.count
}

test "a log counts the plays since the last move, in place of the earlier log's" {
  var history = moved_at_hour_20()
  expect replace_log(edit history, [], [30, 9, 19, 20]) == 2
  expect replace_log(edit history, [30, 9, 19, 20], [21, 22]) is none
  expect replace_log(edit history, [21, 22], [15, 22]) == -1
  expect history.song?.standing.plays == 1 and history.moves == moved_at_hour_20().moves
}

// ## Corrections

test "a correction changes only the name, even by a clock that's behind the last move" {
  name = Name { artist: "Ida Mae", title: "Hey You" }
  var history = moved_at_hour_20()
  _ = replace_log(edit history, [], [21, 22])
  before = history.song else panic("it was added")

  expect try_change(edit history, :rename(name), each(-1, 0, 9))
  expect history == History { song: Song { ..before, name }, moves: moved_at_hour_20().moves }
}

test "a correction doesn't create a song" {
  var history = History {}
  expect not try_change(edit history, :rename(Name { artist: "Ida", title: "Hey" }), 0)
  expect history == History {}
}

// ## Histories that were written by hand

// A move's number, where it's from and to, and its week.
type Line = (Int, Category?, Category, Int)

// Returns these moves, with a song that stands where the last of them put it.
fn written(lines: [Line], left_power_in: Int?) -> History {
  var history = History {}
  for (number, from_category, to_category, week_number) in lines {
    Now { moment, week, .. } = in_week(week_number)
    history.moves[number] = Move {
      from_category,
      to_category,
      plays: 0,
      week,
      moved_at: moment,
      member_id: "ann",
    }
  }

  (move_count, _, category, since) = lines[lines.size - 1]
  left_power = left_power_in.map(number => in_week(number).week)
  history.song = Song {
    name: Name { artist: "Ida", title: "Hey" },
    standing: Standing { category, since: in_week(since).week, plays: 0, left_power },
    move_count,
  }

  history
}

const added: Line = (1, none, :power, 0)
const to_current: Line = (2, :power, :current, 2)
const to_recurrent: Line = (3, :current, :recurrent, 4)

test "a history that the shortest cooldown and the lowest thresholds allow is consistent" {
  expect History {}.is_consistent()
  expect written([added], none).is_consistent()
  expect written([added, (2, :power, :current, 0), (3, :current, :recurrent, 0)], 0).is_consistent()
  expect written([added, to_current, (3, :current, :power, 3)], none).is_consistent()
  expect written([added, to_current, to_recurrent, (4, :recurrent, :power, 4)], none)
    .is_consistent()
}

test "a history with a move that's out of order isn't consistent" {
  expect not written([added, (2, :power, :recurrent, 2)], 2).is_consistent()
  expect not written([added, (2, :power, :power, 2)], none).is_consistent()
  expect not written([added, to_current, to_recurrent, (4, :recurrent, :current, 5)], 5)
    .is_consistent()

  // The song wasn't in the category that the move is from.
  expect not written([added, to_current, to_recurrent, (4, :current, :power, 9)], none)
    .is_consistent()
  expect not written([added, to_current, (3, none, :power, 9)], none).is_consistent()
}

test "a history has to begin with an addition to power, and skip no number" {
  expect not written([(1, none, :current, 0)], 0).is_consistent()
  expect not written([(1, :current, :power, 0)], none).is_consistent()
  expect not written([to_current], 2).is_consistent()
  expect not written([(0, none, :power, 0), added], none).is_consistent()
  expect not written([added, to_current, (7, :current, :power, 9)], none).is_consistent()
  expect not History { ..written([added], none), song: none }.is_consistent()
}

test "a history can't go back in time, or return to power in the week that it left" {
  expect not written([added, (2, :power, :current, -1), (3, :current, :power, 9)], none)
    .is_consistent()
  expect not written([added, to_current, (3, :current, :power, 2)], none).is_consistent()
  expect not written(
    [added, to_current, (3, :current, :recurrent, 2), (4, :recurrent, :power, 2)],
    none,
  ).is_consistent()
}

test "a song's cooldown runs from the week of its last recorded exit, and from no other" {
  left = each(-1, 0, 1, 2, 3, 4, 5, 6, 7, 8, 102)
  expect written([added, to_current], left).is_consistent() == (left == 2)
  expect written([added, to_current, to_recurrent], left).is_consistent() == (left == 2)

  twice: [Line] = [added, to_current, (3, :current, :power, 5), (4, :power, :current, 7)]
  expect written(twice, left).is_consistent() == (left == 7)
}

// ## The database's own rules

// Saves the song and the moves that the database doesn't have yet, in one transaction.
fn try_save(id: Int, history: History) -> Bool {
  Song { standing, move_count, .. } = history.song else panic("it has a song")
  Standing { category, since, left_power, .. } = standing
  name_key = "song {id}"
  db.transaction(tx => {
    _ = tx.execute("""
      insert into song (id, artist, title, name_key, category, since, plays, left_power, move_count)
      values ({id}, 'Ida', 'Hey', {name_key}, {category}, {since}, 0, {left_power}, {move_count})
      on conflict (id) do update
      set category = {category}, since = {since}, left_power = {left_power}, move_count = {move_count}
      """)
    for number, move in history.moves {
      _ = tx.execute("""
        insert into move (song_id, number, from_category, to_category, plays, week, moved_at, member_id)
        values ({id}, {number}, {move.from_category}, {move.to_category}, 0, {move.week}, now(), 'ann')
        on conflict do nothing
        """)
    }
  }) catch _ {
    return false
  }

  true
}

test "the database takes a move by hand just if the history stays consistent"
    with fake_net.Network = test_db.network(),
      Net = fake_net.FakeNet {},
      test_db.TestDb = test_db.new(database.Migrations.steps) {
  move_count = each(0..=3)
  earlier = [added, to_current, (3, :current, :recurrent, 2)][..move_count]
  test_db.connect(connection => with db.Pool = db.new_pool(), db.Db = connection {
    _ = db.transaction(
      tx => tx.execute("insert into st_member (id, name, stamp) values ('ann', 'ann', '')")
    )
    var id = 0, taken_count = 0
    for history in with_one_more(earlier) {
      id += 1
      if move_count > 0 {
        expect try_save(id, written(earlier, if move_count > 1 { 2 } else { none }))
      }

      expect try_save(id, history) == history.is_consistent()
      if history.is_consistent() { taken_count += 1 }
    }

    // An addition in any of the weeks; a move to current in any; one to recurrent in two of them or
    // to power in the last; and one to power in the last.
    expect taken_count == [3, 3, 3, 1][move_count]
  })
}

// Returns the history with each kind of move after these, whether or not the rules allow it.
fn with_one_more(lines: [Line]) -> List<History> {
  var histories = List<History>()
  origins: [Category?] = [none, :power, :current, :recurrent]
  for number in [lines.size + 1, lines.size + 2] {
    for from in origins {
      for to in Category.all {
        for week in 1..=3 {
          longer = lines + [(number, from, to, week)]
          if to == :power {
            histories.push(written(longer, none))
          } else {
            for left in 1..=3 { histories.push(written(longer, left)) }
          }
        }
      }
    }
  }

  histories
}
