// Compares a History with a model that's written from the spec. The model keeps only a list of what
// happened, with weeks as plain numbers, and works everything else out from that each time.
import time { Date }
import ./rotation { Policy, Threshold }

const policy = Policy {
  power: Threshold { weeks: 2, plays: 4 },
  current: Threshold { weeks: 1, plays: 3 },
  cooldown_weeks: 3,
}

type PlayCount = Int where 0 <= it <= 4
type Step = next_week | play(PlayCount) | move(Category)

data Stay { category: Category, first_week: Int, plays: Int = 0 }

fn model_allows(stays: [Stay], to: Category, week: Int) -> Bool {
  stay = stays[stays.size - 1]
  match (stay.category, to) {
    (:power, :current) => week - stay.first_week >= 2 or stay.plays >= 4
    (:current, :recurrent) => week - stay.first_week >= 1 or stay.plays >= 3
    (:current, :power) | (:recurrent, :power) => every at in 1..stays.size {
      stays[at - 1].category != :power or week >= stays[at].first_week + 3
    }
    else => false
  }
}

fn in_week(number: Int) -> Now {
  week = weeks.after(Date { year: 2026, month: 12, day: 14 }, number)
  Now { moment: week.start_of_day(), week, policy }
}

fn try_change(edit history: History, change: Change, week: Int) -> Bool {
  if not history.is_consistent() { panic("a change left the history inconsistent") }
  history.apply(change, "ann", in_week(week)) catch _ { return false }
  true
}

test "a song's history agrees with the model" (steps: List<Step>) {
  var history = History {}, stays: List<Stay> = [Stay { category: :power, first_week: 0 }], week = 0
  expect try_change(edit history, :add(Name { artist: "Ida", title: "Hey", name_key: "" }), week)

  // Going through the steps several times takes a song around the rotation more than once.
  for step in steps + steps + steps {
    match step {
      :next_week => week += 1
      :play(count) => {
        edit stay = stays[stays.size - 1]
        expect try_change(edit history, :add_plays(stay.category, count), week)
        stay.plays += count
      }
      :move(to) => {
        is_allowed = model_allows(stays, to, week)
        expect try_change(edit history, :move(to), week) == is_allowed
        if is_allowed { stays.push(Stay { category: to, first_week: week }) }
      }
    }
  }

  expect history.moves.size == stays.size
  for at, stay in stays {
    move = history.moves[at + 1]
    expect move.to_category == stay.category and move.week == in_week(stay.first_week).week
    if at > 0 {
      expect move.from_category == stays[at - 1].category and move.plays == stays[at - 1].plays
    }
  }
}
