// One song and all of its moves, and the only ways in which they change.
import error
import sql { Row }
import time
import ./names { Name }
import ./rotation { Category, Policy, Standing }
import ./station { Now }
import ./weeks { Week }

pub data Song is Row { name: Name, standing: Standing, move_count: Size }

// A song's first move is its addition, which is from no category.
pub data Move is Row {
  from_category: Category?,
  to_category: Category,
  plays: Size,  // in the category that it left
  week: Week,
  moved_at: Moment,
  member_id: Text,
}

// The moves are numbered from 1.
pub data History { song: Song? = none, moves: Map<Int, Move> = Map() }

// Returns none for a moment before the song was added. The very moment of a move comes after it.
pub fn History.category_at(self, moment: Moment) -> Category? {
  claim if @is_consistent() {
    if result is some(category) {
      any number, move in @moves {
        move.to_category == category
          and move.moved_at <= moment
          and every later, next in @moves { later <= number or moment < next.moved_at }
      }
    } else {
      every _, move in @moves { moment < move.moved_at }
    }
  }

  for number in reverse 1..@moves.size + 1 {
    if @moves[number].moved_at <= moment { return @moves[number].to_category }
  }

  none
}

// ## Checking a stored history

// Returns whether the moves are an unbroken chain that the rules allow, and the song stands where
// they put it. The policy may have changed since a move, so this asks only what every policy does.
pub fn History.is_consistent(self) -> Bool {
  Song { standing, move_count, .. } = @song else return @moves.is_empty()
  last = @moves.get(move_count) else return false
  latest_exit = standing.left_power else standing.since
  last.to_category == standing.category
    and last.week == standing.since
    and standing.left_power == @left_power_as_of(move_count)
    and @moves.size == move_count
    and every number, move in @moves {
      1 <= number <= move_count
        and @can_follow(number - 1, move)
        and weeks.between(move.week, standing.since) >= 0
        and (move.from_category != :power or weeks.between(move.week, latest_exit) >= 0)
    }
}

// Returns whether `move` can come next after the one with this number.
fn History.can_follow(self, number: Int, move: Move) -> Bool {
  if number == 0 {
    return move.from_category is none and move.to_category == :power and move.plays == 0
  }

  previous = @moves.get(number) else return false
  move.from_category == previous.to_category
    and weeks.between(previous.week, move.week) >= 0
    and match move.to_category {
      :current => previous.to_category == :power
      :recurrent => previous.to_category == :current

      // The shortest cooldown is a week.
      :power => @left_power_as_of(number) is some(left) and weeks.between(left, move.week) >= 1
    }
}

// Returns the week in which the song had last left power, just after the move with this number, or
// none if that move put it in power.
fn History.left_power_as_of(self, number: Int) -> Week? {
  move = try @moves.get(number)
  match move.to_category {
    :power => none
    :current => move.week
    :recurrent => @moves.get(number - 1)?.week
  }
}

// What `is_consistent` has to mean, so that a slip which lets a bad history through fails a proof.
pub proof fn consistent_moves_follow_the_rules(history: History, number: Int) {
  require history.is_consistent()

  // The first move is the song's addition to power.
  claim if history.moves.get(1) is some(first) {
    first.from_category is none and first.to_category == :power
  }

  // Each of the others has the next number, begins where the one before it ended, and goes forward
  // or back to power.
  claim if number != 1 and history.moves.get(number) is some(later) {
    number > 1
      and history.moves.get(number - 1) is some(earlier)
      and later.from_category == earlier.to_category
      and (rotation.is_forward(earlier.to_category, later.to_category)
        or rotation.is_return(earlier.to_category, later.to_category))
      and rotation.have_passed(0, earlier.week, later.week)
  }
}

// The week that a song may return from is a cooldown after the last recorded time that it left.
pub proof fn return_week_follows_the_last_exit(history: History, song: Song, policy: Policy) {
  require history.is_consistent(), history.song == song

  claim if song.standing.may_return_from(policy) is some(first) {
    (any _, move in history.moves {
      move.from_category == :power
        and time.days_between(move.week, first) == 7 * policy.cooldown_weeks
    }) and has_rested(history, first, policy)
  }
}

// ## Changing a history

pub type Change =
  | add(Name)
  | rename(Name)

  // `logged` is how many plays are already logged for this moment or later, as when the clock is
  // behind the one that took their log. They count in the new category.
  | move(to: Category, logged: Size)

  // `logged` is how many of the song's plays are from logs, which a report can't take back.
  | add_plays(category: Category, count: Int, logged: Size)

  // These are the times of the song's plays in the week's earlier log, and in the new one.
  | replace_log(week: Week, earlier: List<Moment>, later: List<Moment>)

// Returns the name that the change gives its song, if it's one that does.
pub fn Change.new_name(self) -> Name? {
  match self {
    :add(name) | :rename(name) => name
    :move(_, _) | :add_plays(_, _, _) | :replace_log(_, _, _) => none
  }
}

// What a member did to a song's plays.
pub data Report is Row {
  count: Int,
  category: Category,
  log_week: Week?,  // none for a report by hand
  member_id: Text,
  reported_at: Moment,
}

// What a member did to a song's name.
pub data Correction is Row {
  old_artist: Text,
  old_title: Text,
  artist: Text,
  title: Text,
  left_power: Week?,  // as the song stood then, which tells its cooldowns apart
  member_id: Text,
  corrected_at: Moment,
}

pub fn Correction.old_name(self) -> Name { Name { artist: @old_artist, title: @old_title } }

// These are kept apart from a History, so that a change doesn't have to load all the earlier ones.
pub type ReportOrCorrection = report(Report) | correction(Correction)

// Returns the record that has to be saved with the change, if there is one. The claims here cover
// every kind of change, including any that's added later.
pub fn History.apply(edit self, change: Change, member_id: Str, now: Now) -> ReportOrCorrection? {
  proved require @is_consistent()

  claim if succeeds { @is_consistent() }
  claim if fails { identical(self, old self) }

  // The other claims are about calls that return, so this keeps a panic from refusing a change.
  claim never panics except [id_is_taken, weeks.after]

  // ### Adding

  // A new song starts in power, and that's recorded too.
  claim if succeeds and old @song is none and @song is some(song) {
    song.standing.category == :power and has_recorded_move(old self, self, member_id, now)
  }

  // An addition under a new id is never refused, and gives the song the name that was asked for.
  claim if change is :add(name) and old @song is none {
    succeeds and @song is some(song) and song.name == name
  }

  // Nothing else creates a song.
  claim if change is not :add(_) and old @song is none { fails }

  // ### Moves

  // A song is in the category of its last move.
  claim if succeeds {
    @song is some(song)
      and @moves.get(song.move_count) is some(last)
      and last.to_category == song.standing.category
      and every number, _ in @moves { number <= song.move_count }
  }

  // A recorded move is never changed or lost.
  claim every number: Int {
    if succeeds and (old @moves).get(number) is some(move) { @moves.get(number) == some(move) }
  }

  // A song only moves when a member asks it to, so a report, a log or a correction never moves it.
  claim if change is not :move(_, _) and old @song is some(before) {
    @moves == old @moves
      and @song is some(after)
      and after.standing.category == before.standing.category
  }

  // A song stays as it was, or makes one move that the rules allow and that's recorded truly.
  claim if succeeds and old @song is some(before) and @song is some(after) {
    if after.standing.category == before.standing.category {
      @moves == old @moves
        and after.standing.since == before.standing.since
        and after.standing.left_power == before.standing.left_power
    } else {
      rotation.is_allowed(before.standing, after.standing.category, now.week, now.policy)
        and has_recorded_move(old self, self, member_id, now)
    }
  }

  // A move that the rules allow is never refused, and goes where it was asked to.
  claim if change is :move(to, _) and old @song is some(before) {
    if rotation.is_allowed(before.standing, to, now.week, now.policy) {
      succeeds and @song is some(after) and after.standing.category == to
    } else {
      fails
    }
  }

  // ### The cooldown

  // Going only by the recorded moves, listeners get a whole cooldown's rest from a song.
  claim every number: Int {
    if succeeds
        and @moves.size > old @moves.size
        and @song is some(song)
        and song.standing.category == :power
        and (old @moves).get(number) is some(exit)
        and exit.from_category == :power {
      rotation.have_passed(now.policy.cooldown_weeks, exit.week, now.week)
    }
  }

  // Going only by the recorded moves, a song that's out of power may return once it has had that
  // rest, unless the clock is behind its last move.
  claim if change is :move(:power, _)
      and old @song is some(before)
      and (old @moves).get(before.move_count) is some(last)
      and last.to_category != :power
      and rotation.have_passed(0, last.week, now.week)
      and has_rested(old self, now.week, now.policy) {
    succeeds and @song is some(after) and after.standing.category == :power
  }

  // ### Plays

  // A song enters a category with no plays but those logged from then on, and they change only by
  // what's reported or logged for it there.
  claim if succeeds and @song is some(after) {
    if change is :add_plays(category, count, _) {
      old @song is some(before)
        and category == before.standing.category
        and after.standing.plays == before.standing.plays + count
    } else if change is :replace_log(_, earlier, later) {
      old @song is some(before)
        and after.standing.plays
          == before.standing.plays + since_last_move(self, later) - since_last_move(self, earlier)
    } else if change is :move(_, logged) {
      after.standing.plays == logged
    } else if change is :rename(_) {
      old @song is some(before) and after.standing.plays == before.standing.plays
    } else {
      after.standing.plays == 0
    }
  }

  // A report of plays is accepted if it's for the song's category, and leaves a total from its
  // logged plays to 2^56.
  claim if change is :add_plays(category, count, logged) and old @song is some(before) {
    succeeds
      == (category == before.standing.category
        and logged <= before.standing.plays + count <= 1 << 56)
  }

  // A log is accepted unless it would make the total negative, or more than 2^56.
  claim if change is :replace_log(_, earlier, later) and old @song is some(before) {
    succeeds
      == (0
        <= before.standing.plays
          + since_last_move(old self, later)
          - since_last_move(old self, earlier)
        <= 1 << 56)
  }

  // A log that's sent again is accepted, and counts nothing twice.
  claim if change is :replace_log(_, earlier, later)
      and earlier == later
      and old @song is not none {
    succeeds and @song == old @song and result is none
  }

  // Every report by hand is recorded, and so is a log that changes the plays. Nothing else is.
  claim if succeeds {
    (result is some(:report(_))) == match change {
      :add_plays(_, _, _) => true
      :replace_log(_, _, _) => @song?.standing.plays != (old @song)?.standing.plays
      :add(_) | :rename(_) | :move(_, _) => false
    }
  }

  // The record says what happened to the song's plays, who did it and when.
  claim if succeeds and result is some(:report(report)) {
    old @song is some(before)
      and @song is some(after)
      and report.count == after.standing.plays - before.standing.plays
      and report.category == after.standing.category
      and report.log_week == if change is :replace_log(week, _, _) { some(week) } else { none }
      and report.member_id == member_id
      and report.reported_at == now.moment
  }

  // ### Names

  // A song keeps its name, unless a member corrects it.
  claim if succeeds and change is not :rename(_) and old @song is some(before) {
    @song is some(after) and after.name == before.name
  }

  // A correction gives the song the name that was asked for, and changes nothing else.
  claim if change is :rename(name) and old @song is some(before) {
    succeeds and @song == some(Song { ..before, name }) and @moves == old @moves
  }

  // A name never changes without a record, however slightly, and a name that stays gets none.
  claim if succeeds and old @song is some(before) and @song is some(after) {
    (result is some(:correction(_)))
      == (after.name.artist != before.name.artist or after.name.title != before.name.title)
  }

  // That record has both names, the song's last exit from power, who changed it and when.
  claim if succeeds and result is some(:correction(correction)) {
    old @song is some(before)
      and @song is some(after)
      and correction.old_artist == before.name.artist
      and correction.old_title == before.name.title
      and correction.artist == after.name.artist
      and correction.title == after.name.title
      and correction.left_power == before.standing.left_power
      and correction.member_id == member_id
      and correction.corrected_at == now.moment
  }

  // ### The change itself

  match change {
    :add(name) => {
      if @song is not none { id_is_taken() }
      @song = Song { name, standing: Standing.entering_power(now.week), move_count: 1 }
      @moves[1] = Move.new(none, :power, member_id, now)
      none
    }
    :rename(name) => {
      edit song = @song else fail error.not_found()
      was = replace(edit song.name, name)
      if (was.artist, was.title) == (name.artist, name.title) { return none }
      :correction(Correction {
        old_artist: was.artist,
        old_title: was.title,
        artist: name.artist,
        title: name.title,
        left_power: song.standing.left_power,
        member_id,
        corrected_at: now.moment,
      })
    }
    :move(to, logged) => {
      edit song = @song else fail error.not_found()
      before = replace(edit song.standing, song.standing.moved(to, now.week, now.policy))
      song.standing.plays = logged
      song.move_count += 1
      @moves[song.move_count] = Move.new(before, to, member_id, now)
      none
    }
    :add_plays(category, count, logged) => {
      edit song = @song else fail error.not_found()
      song.standing.add_plays(category, count, least: logged)
      :report(Report { count, category, log_week: none, member_id, reported_at: now.moment })
    }
    :replace_log(week, earlier, later) => {
      edit song = @song else fail error.not_found()
      (category, since) = (song.standing.category, @moves[song.move_count].moved_at)
      count = later.count(play => play >= since) - earlier.count(play => play >= since)
      if count == 0 { return none }
      song.standing.add_plays(category, count, least: 0)
      :report(Report { count, category, log_week: week, member_id, reported_at: now.moment })
    }
  }
}

fn id_is_taken() -> never { panic("a new song has a new id") }

fn Move.new(from: Standing?, to: Category, member_id: Str, now: Now) -> Move {
  Move {
    from_category: from?.category,
    to_category: to,
    plays: from?.plays else 0,
    week: now.week,
    moved_at: now.moment,
    member_id,
  }
}

// ## The claims' words
// These share nothing with the code above, so a slip there fails a proof.

// How many of these plays came at or after the song's last move.
spec fn since_last_move(history: History, plays: [Moment]) -> Int {
  last = history.moves.get(history.moves.size) else return 0
  plays.count(played_at => played_at >= last.moved_at)
}

// Whether a whole cooldown has passed, by this week, since every recorded move out of power.
spec fn has_rested(history: History, week: Week, policy: Policy) -> Bool {
  every _, move in history.moves {
    move.from_category != :power or rotation.have_passed(policy.cooldown_weeks, move.week, week)
  }
}

// Whether `after` has just one more move than `before`, which this member made now. It's from the
// category that the song was in, with the plays that it had there.
spec fn has_recorded_move(before: History, after: History, member_id: Str, now: Now) -> Bool {
  after.moves.size == before.moves.size + 1
    and after.song is some(song)
    and not before.moves.has(song.move_count)
    and after.moves.get(song.move_count) is some(move)
    and move.to_category == song.standing.category
    and move.member_id == member_id
    and move.moved_at == now.moment
    and move.week == now.week
    and if before.song is some(was) {
      move.from_category == was.standing.category and move.plays == was.standing.plays
    } else {
      move.from_category is none and move.plays == 0
    }
}
