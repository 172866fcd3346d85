import time { Date }

const policy = Policy {
  power: Threshold { weeks: 3, plays: 100 },
  current: Threshold { weeks: 2, plays: 50 },
  cooldown_weeks: 4,
}

fn week(number: Int) -> Week { weeks.after(Date { year: 2027, month: 3, day: 1 }, number) }

// The song entered its category in week 10. If that isn't power, it left power in the same week.
fn refusal_of(from: Category, plays: Size, to: Category, in_week: Int) -> Refusal? {
  left_power: Week? = if from == :power { none } else { week(10) }
  Standing { category: from, since: week(10), plays, left_power }.refusal(to, week(in_week), policy)
}

test "either the weeks or the plays make a song due" {
  expect refusal_of(:power, 99, :current, 12) == :not_due
  expect refusal_of(:power, 100, :current, 10) is none
  expect refusal_of(:power, 0, :current, 13) is none
  expect refusal_of(:current, 49, :recurrent, 11) == :not_due
  expect refusal_of(:current, 50, :recurrent, 10) is none
  expect refusal_of(:current, 0, :recurrent, 12) is none
}

test "no number of weeks or plays lets a song skip, step back or move in place" {
  category = each(Category.all)
  expect refusal_of(category, 9_999, category, 9_999) == :out_of_order
  expect refusal_of(:power, 9_999, :recurrent, 9_999) == :out_of_order
  expect refusal_of(:recurrent, 9_999, :current, 9_999) == :out_of_order
}

test "a song returns to power in the week that its cooldown ends, and not before" {
  from = each(Category.current, Category.recurrent)
  expect refusal_of(from, 9_999, :power, 13) == :cooling_down(weeks_left: 1)
  expect refusal_of(from, 0, :power, 14) is none
}

test "the cooldown runs from the last time that a song left power" {
  faded = Standing.entering_power(week(0))
    .moved(:current, week(3), policy)
    .moved(:recurrent, week(6), policy)
  expect faded.may_return_from(policy) == week(7)

  again = faded.moved(:power, week(7), policy).moved(:current, week(10), policy)
  expect again.moved(:power, week(13), policy) fails :cooling_down(_)
}

test "a move can't be dated before the song's last one" {
  expect refusal_of(:power, 100, :current, 9) == :clock_is_behind
}
