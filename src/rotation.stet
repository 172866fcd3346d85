// The rules of rotation: where a song stands, and when it may move.
import json { Json }
import sql { Row }
import time
import ./weeks { Week }

pub type Category = power | current | recurrent
pub Category is Json
pub Category is Row

// A century, which keeps the end of a cooldown on the calendar.
pub const max_cooldown_weeks = 5_200
pub type CooldownWeeks = Int where 1 <= it <= max_cooldown_weeks

// A song is due to move on when it reaches either of these.
pub data Threshold { weeks: Int, plays: Int }

pub data Policy { power: Threshold, current: Threshold, cooldown_weeks: CooldownWeeks }

pub data Standing {
  category: Category,
  since: Week,        // when it entered that category
  plays: Size,        // in that category, since then
  left_power: Week?,  // the last time that it did
} where (category == :power) == (left_power is none)

pub Standing is Row

pub type Refusal =
  | clock_is_behind
  | out_of_order
  | not_due
  | cooling_down(weeks_left: Int)
  | other_category
  | plays_out_of_range

pub fn Standing.entering_power(week: Week) -> Standing {
  Standing { category: :power, since: week, plays: 0, left_power: none }
}

pub fn Standing.is_due(self, week: Week, policy: Policy) -> Bool {
  claim result == has_earned_move(self, week, policy)

  threshold = match @category {
    :power => policy.power
    :current => policy.current
    :recurrent => return false
  }

  weeks.between(@since, week) >= threshold.weeks or @plays >= threshold.plays
}

// Returns the first week in which the song may be back in power, or none if it's there now.
pub fn Standing.may_return_from(self, policy: Policy) -> Week? {
  claim (result is none) == (@category == :power)
  claim if result is some(first) and @left_power is some(left) {
    time.days_between(left, first) == 7 * policy.cooldown_weeks
  }

  weeks.after(try @left_power, policy.cooldown_weeks)
}

pub fn Standing.refusal(self, to: Category, week: Week, policy: Policy) -> Refusal? {
  claim (result is none) == is_allowed(self, to, week, policy)

  // Dating a move too early would start its cooldown too early.
  if weeks.between(@since, week) < 0 { return :clock_is_behind }

  match (@category, to) {
    (:power, :current) | (:current, :recurrent) => {
      if @is_due(week, policy) { none } else { :not_due }
    }
    (_, :power) if @may_return_from(policy) is some(first) => {
      weeks_left = weeks.between(week, first)
      if weeks_left > 0 { :cooling_down(weeks_left) } else { none }
    }
    else => :out_of_order
  }
}

pub fn Standing.moved(self, to: Category, week: Week, policy: Policy) -> Standing {
  claim succeeds == is_allowed(self, to, week, policy)
  claim if succeeds {
    result.category == to and result.since == week and result.plays == 0
  }

  claim if succeeds and @category == :power { result.left_power == some(week) }

  // Moving on to recurrent doesn't start the cooldown again.
  claim if succeeds and to == :recurrent { result.left_power == @left_power }

  if @refusal(to, week, policy) is some(reason) { fail reason }
  if to == :power { return Standing.entering_power(week) }
  Standing { category: to, since: week, plays: 0, left_power: @left_power else week }
}

// A negative count takes back plays that were reported by mistake, but has to leave `least` of
// them. The report names the category that they were in, so that one which comes after a move can't
// count toward the next move too.
pub fn Standing.add_plays(edit self, category: Category, count: Int, least: Size) {
  claim succeeds == (category == old @category and least <= old @plays + count <= 1 << 56)
  claim if succeeds { @plays == old @plays + count }

  if category != @category { fail Refusal.other_category }
  total = @plays.checked_add(count) else fail Refusal.plays_out_of_range
  if total < least { fail Refusal.plays_out_of_range }
  @plays = Size.of(total) else fail Refusal.plays_out_of_range
}

// ## The spec's words
// The claims use these. They share nothing with the code above, so a slip there fails the proof.

pub spec fn is_allowed(song: Standing, to: Category, week: Week, policy: Policy) -> Bool {
  has_cooled = song.left_power is some(left) and have_passed(policy.cooldown_weeks, left, week)
  have_passed(0, song.since, week)
    and ((is_forward(song.category, to) and has_earned_move(song, week, policy))
      or (is_return(song.category, to) and has_cooled))
}

pub spec fn is_forward(from: Category, to: Category) -> Bool {
  (from == :power and to == :current) or (from == :current and to == :recurrent)
}

pub spec fn is_return(from: Category, to: Category) -> Bool { from != :power and to == :power }

spec fn has_earned_move(song: Standing, week: Week, policy: Policy) -> Bool {
  (song.category == :power and has_reached(song, week, policy.power))
    or (song.category == :current and has_reached(song, week, policy.current))
}

spec fn has_reached(song: Standing, week: Week, threshold: Threshold) -> Bool {
  have_passed(threshold.weeks, song.since, week) or song.plays >= threshold.plays
}

pub spec fn have_passed(week_count: Int, since: Week, week: Week) -> Bool {
  time.days_between(since, week) >= 7 * week_count
}
