// One song and all of its moves, and the only ways in which they change.
import sql { Row }
import ./rotation { Category, Standing }
import ./station { Now }
import ./weeks { Week }

pub data Name { artist: Text, title: Text, name_key: Text }
pub data Song is Row { name: Name, standing: Standing, move_count: Size }

// A song's first move is its addition, which is from no category.
pub data Move is Row {
  from_category: Category?,
  to_category: Category,
  plays: Size,  // in the category that it left
  week: Week,
  moved_at: Moment,
  member_id: Text,
}

// The moves are numbered from 1.
pub data History { song: Song? = none, moves: Map<Int, Move> = Map() }

pub type Change = add(Name)

// Returns whether the song stands where its moves put it.
pub fn History.is_consistent(self) -> Bool {
  Song { standing, move_count, .. } = @song else return @moves.is_empty()
  last = @moves.get(move_count) else return false
  last.to_category == standing.category
    and last.week == standing.since
    and every number, move in @moves {
      number <= move_count and weeks.between(move.week, standing.since) >= 0
    }
}

// The claims here cover every kind of change, including any that's added later.
pub fn History.apply(edit self, change: Change, member_id: Str, now: Now) {
  proved require @is_consistent()

  claim if succeeds { @is_consistent() }

  match change {
    :add(name) => @add(name, member_id, now)
  }
}

fn History.add(edit self, name: Name, member_id: Str, now: Now) {
  if @song is not none { panic("a new song has a new id") }
  @song = Song { name, standing: Standing.entering_power(now.week), move_count: 1 }
  @moves[1] = Move {
    from_category: none,
    to_category: :power,
    plays: 0,
    week: now.week,
    moved_at: now.moment,
    member_id,
  }
}
