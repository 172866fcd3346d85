// The songs, their moves, plays and corrections in the database. Other modules may read the rows,
// but every write is here, and goes through `History.apply`.
import error
import sql { Row }
import server/db { Tx }
import server/db_group
import server/http { SignedIn }
import server/row
import server/row_ids
import server/tables
import ./earlier_releases
import ./history { Change, Correction, History, Report, ReportOrCorrection, Song }
import ./name_index { NamedSong }
import ./names { Name }
import ./rotation { Refusal }
import ./station { Now }
import ./weeks { Week }

pub type Songs {}
Songs is tables.Shared { name = "song" }

pub Songs is row_ids.Table {
  Key = Int
  fn column() -> row_ids.Column { Songs.whole().ids_in("id") }
}

pub type Moves {}
Moves is tables.Shared { name = "move" }

pub type Reports {}
Reports is tables.Shared { name = "play_report" }

data SongReport is Row { song_id: Int, report: Report }

pub type Corrections {}
Corrections is tables.Shared { name = "correction" }

data SongCorrection is Row { song_id: Int, correction: Correction, old_key: Text }

type LoggedPlays {}
LoggedPlays is tables.Shared { name = "logged_play" }

pub data LoggedPlay is Row { song_id: Int, played_at: Moment }
data PlayInWeek is Row { week: Week, play: LoggedPlay }

// ## Reading

pub fn songs() -> sql.Rows<Songs> { Songs.rows().read_only() }
pub fn moves() -> sql.Rows<Moves> { Moves.rows().read_only() }
pub fn reports() -> sql.Rows<Reports> { Reports.rows().read_only() }
pub fn corrections() -> sql.Rows<Corrections> { Corrections.rows().read_only() }

// Returns how many of a song's plays are from logs. The rest were reported by hand. This isn't kept
// in the song's row, where an earlier release's move would leave it stale.
pub fn logged_since_last_move(edit tx: Tx, id: Int) -> Size {
  moved_at = error.found(
    tx.one<Moment>(
      "select moved_at from {moves()} where song_id = {id} order by number desc limit 1"
    )
  )
  logged_since(edit tx, id, moved_at)
}

// Counts a song's logged plays at this moment or later.
pub fn logged_since(edit tx: Tx, id: Int, since: Moment) -> Size {
  row.required(
    tx.one<Size>(
      "select count(*) from {LoggedPlays.rows()} where song_id = {id} and played_at >= {since}"
    )
  )
}

// ## Changing one song

// Returns the new song's id.
pub fn add_song(edit tx: Tx, member: SignedIn<Text>, name: Name, now: Now) -> Int {
  id = db_group.next_id(edit tx, "song (id)")
  change_song(edit tx, member, id, :add(name), now)
  id
}

// Holds the song's lock while the change is checked and saved.
pub fn change_song(edit tx: Tx, member: SignedIn<Text>, id: Int, change: Change, now: Now) {
  // What's applied is the change that was asked for, under the name of the member who's signed in.
  claim before History.apply(_, applied, member_id, at) {
    applied == change and member_id == member.id and identical(at, now)
  }

  // It's applied to the song that was asked for.
  claim before db_group.key(values) { values.size == 1 and values[0] == "{id}" }

  // The only writes are one update of the group, its record and a new name's key, and a call that
  // succeeds has made them.
  claim never uses db.Db.write except [
    db_group.update,
    save_reports,
    save_correction,
    name_index.save_keys,
  ]
  claim db_group.update.calls.size <= 1
  claim save_reports.calls.size + save_correction.calls.size <= 1
  claim if succeeds {
    any db_group.update<Stored, ReportOrCorrection?> returned (made, _) {
      match made {
        some(:report(report)) => any save_reports(_, saved) returned _ {
          saved == [SongReport { song_id: id, report }]
        }
        some(:correction(correction)) => save_correction(_, id, correction) returned _
        none => (save_reports never called) and (save_correction never called)
      }
    }
  }

  claim before name_index.save_keys(_, keyed) {
    (change is :add(name) | :rename(name)) and keyed == [NamedSong { id, name }]
  }

  claim if succeeds and (change is :add(_) | :rename(_)) { name_index.save_keys returned _ }

  key = db_group.key(["{id}"])
  (record, _) = db_group.update(
    edit tx,
    key,
    Stored {},
    Stored.tables,
    Stored.is_consistent,
    stored => {
      // It's given the history that was loaded, and what it leaves and records is what's saved.
      claim before History.apply(given, _, _, _) { identical(given, old stored.history) }
      claim if succeeds {
        any History.apply(left, _, _, _) returned made {
          identical(left, stored.history) and result == made
        }
      }

      stored.apply(id, change, member.id, now)
    },
  )

  match record {
    some(:report(report)) => save_reports(edit tx, [SongReport { song_id: id, report }])
    some(:correction(correction)) => save_correction(edit tx, id, correction)
    none => {}
  }

  if change.new_name() is some(name) { name_index.save_keys(edit tx, [NamedSong { id, name }]) }
}

fn save_correction(edit tx: Tx, song_id: Int, correction: Correction) {
  old_key = correction.old_name().key()
  tx.insert(Corrections.rows(), SongCorrection { song_id, correction, old_key })
}

// ## Replacing a week's log

// Makes these the week's logged plays, and changes each song that has any of them or had any
// before. Returns those songs' histories, by id.
pub fn replace_log(
  edit tx: Tx,
  member: SignedIn<Text>,
  week: Week,
  plays: [LoggedPlay],
  now: Now,
) -> Map<Int, History> {
  // All that's applied is this week's log, under the name of the member who's signed in.
  claim before History.apply(_, applied, member_id, at) {
    applied is :replace_log(of_week, _, _)
      and of_week == week
      and member_id == member.id
      and identical(at, now)
  }

  // It has no other way to write, and a call that succeeds has saved each song's report.
  claim never uses db.Db.write except [
    db_group.update_each,
    take_logged_plays,
    save_logged_plays,
    save_reports,
    plan_simply,
  ]
  claim save_reports.calls.size <= 1
  claim if succeeds {
    any db_group.update_each<Int, Stored, ChangedSong> returned changed {
      any save_reports(_, saved) returned _ { saved == changed.filter_map(song => song.report) }
    }
  }

  plan_simply(edit tx)
  times = times_by_song(take_logged_plays(edit tx, week), plays)
  changed = recount_songs(edit tx, member.id, week, times, now)
  save_logged_plays(edit tx, week, plays)
  save_reports(edit tx, changed.filter_map(song => song.report))
  Map.of(changed, song => (song.id, song.history))
}

// When a song played, by the week's earlier log and by the one that replaces it.
data PlayTimes { earlier: List<Moment> = [], later: List<Moment> = [] }

fn times_by_song(earlier: [LoggedPlay], later: [LoggedPlay]) -> Map<Int, PlayTimes> {
  var times = Map<Int, PlayTimes>()
  for play in earlier {
    times.get_or_insert(play.song_id, PlayTimes {}).earlier.push(play.played_at)
  }

  for play in later {
    times.get_or_insert(play.song_id, PlayTimes {}).later.push(play.played_at)
  }

  times
}

data ChangedSong { id: Int, history: History, report: SongReport? }

// Locks these songs, and counts each one's later plays in place of its earlier ones.
fn recount_songs(
  edit tx: Tx,
  member_id: Str,
  week: Week,
  times: Map<Int, PlayTimes>,
  now: Now,
) -> List<ChangedSong> {
  db_group.update_each(
    edit tx,
    times.keys(),
    Stored {},
    (stored, groups, id) => {
      groups.add(db_group.key(["{id}"]), edit stored, Stored.tables, Stored.is_consistent)
    },
    (stored, id) => {
      // It's given the history that was loaded, and what it leaves and reports is what's saved.
      claim before History.apply(given, _, _, _) { identical(given, old stored.history) }
      claim if succeeds {
        any History.apply(left, _, _, _) returned made {
          identical(left, stored.history) and match made {
            some(:report(report)) => result.report == SongReport { song_id: id, report }
            some(:correction(_)) => false
            none => result.report is none
          }
        }
      }

      PlayTimes { earlier, later } = times[id]
      made = stored.apply(id, :replace_log(week, earlier, later), member_id, now)
      report = if made is some(:report(found)) {
        some(SongReport { song_id: id, report: found })
      } else {
        none
      }

      ChangedSong { id, history: stored.history, report }
    },
  )
}

// Songs are loaded by one long statement for each batch. Until Postgres has analyzed a large
// ledger, it would spend seconds compiling those and starting workers for them.
fn plan_simply(edit tx: Tx) {
  tx.execute("""
    select set_config('jit', 'off', true), set_config('max_parallel_workers_per_gather', '0', true)
    """)
}

fn take_logged_plays(edit tx: Tx, week: Week) -> List<LoggedPlay> {
  tx.execute_all<LoggedPlay>(
    "delete from {LoggedPlays.rows()} where week = {week} returning song_id, played_at"
  )
}

fn save_logged_plays(edit tx: Tx, week: Week, plays: [LoggedPlay]) {
  _ = tx.insert_all(LoggedPlays.rows(), plays.map(play => PlayInWeek { week, play }))
}

// ## What both kinds of write share

// All that's loaded and saved under a song's lock. The rules never see the `name_key` in its row,
// which is only for earlier releases.
data Stored { history: History = History {}, name_key: Text = "" }
data StoredSong is Row { song: Song, name_key: Text }

fn Stored.is_consistent(self) -> Bool { @history.is_consistent() }

// The library calls this both to load the fields and to save them.
fn Stored.tables(edit self, edit group: db_group.Tables) {
  // The row that's saved has the song and its key, and they're then what the loaded row has.
  claim before db_group.Tables.row<StoredSong>(_, _, given) {
    given?.song == old @history.song and (given is none or given?.name_key == old @name_key)
  }

  claim any db_group.Tables.row<StoredSong>(_, _, left) returned _ {
    left?.song == @history.song and (left is none or left?.name_key == @name_key)
  }

  var found = @history.song.map(song => StoredSong { song, name_key: @name_key })
  group.row("song (id)", edit found)
  @history.song = found?.song
  @name_key = found?.name_key else ""
  group.rows("move (song_id, number)", edit @history.moves)
}

// Fails with 500 if the song's history is damaged, and with 409 if a rule refuses the change.
fn Stored.apply(
  edit self,
  id: Int,
  change: Change,
  member_id: Str,
  now: Now,
) -> ReportOrCorrection? {
  claim if change is not :add(_) | :rename(_) { @name_key == old @name_key }

  if not @history.is_consistent() { fail error.other("song {id} doesn't agree with its moves") }
  if change.new_name() is some(name) { @name_key = earlier_releases.name_key(name) }
  @history.apply(change, member_id, now) catch Refusal(reason) { fail explain(reason) }
}

fn explain(reason: Refusal) -> error.Error {
  match reason {
    :out_of_order => error.conflict(
      "A song only moves from power to current, from current to recurrent, or back to power.",
      code: "out_of_order",
    )
    :not_due =>
      error.conflict("The song has neither the weeks nor the plays to move on.", code: "not_due")
    :cooling_down(weeks_left) => error.conflict(
      "The song can't return to power yet. Weeks left in its cooldown: {weeks_left}.",
      code: "cooling_down",
    )
    :other_category =>
      error.conflict("The song isn't in that category now.", code: "other_category")
    :plays_out_of_range => error.conflict(
      "That would take back more plays than were reported by hand, or make too many to count.",
      code: "plays_out_of_range",
    )
    :clock_is_behind => error.conflict(
      "The song last moved in a later week than the server's clock shows.",
      code: "clock_is_behind",
    )
  }
}

// The songs are locked by now, so each one's reports are saved in the order of their ids.
fn save_reports(edit tx: Tx, made: [SongReport]) { _ = tx.insert_all(Reports.rows(), made) }
