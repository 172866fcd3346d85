// The routes that report a song's plays by hand, and list what reports and logs did to them.
import json { Json }
import sql { Row }
import server/db { Page, Tx }
import server/http { SignedIn }
import server/members_sql
import server/owned
import server/verbs { Verbs }
import ./ledger
import ./rotation { Category }
import ./songs { Numbered, SongView }
import ./station
import ./weeks { Week }

pub fn add_routes(edit router: http.Router<Text>) {
  router.query("GET /songs/:id/plays", list_reports)
  router.change("POST /songs/:id/plays", report_plays)
}

data PlayReport is Json { category: Category, count: Int }

fn report_plays(member: SignedIn<Text>, edit tx: Tx, id: Int, report: PlayReport) -> SongView {
  claim before ledger.change_song(_, _, song_id, change, _) {
    song_id == id
      and last ledger.logged_since_last_move(_, id) returned logged
      and change == :add_plays(report.category, report.count, logged)
  }

  claim ledger.change_song.calls.size <= 1
  claim if succeeds { ledger.change_song returned _ }

  now = station.now()
  logged = ledger.logged_since_last_move(edit tx, id)
  ledger.change_song(edit tx, member, id, :add_plays(report.category, report.count, logged), now)
  songs.find_song(edit tx, id, now)
}

data ReportView is Row {
  count: Int,
  category: Category,
  log_week: Week?,
  member_name: Text,
  reported_at: Moment,
}

ReportView is Json { writes_null = true }

fn list_reports(
  _: SignedIn<Text>,
  edit tx: Tx,
  id: Int,
  paging: owned.Wanted<200>,
) -> Page<ReportView> {
  rows: sql.Rows<Numbered<ReportView>> = """
    select play_report.id, count, category, log_week, member.name as member_name, reported_at
    from {ledger.reports()}
    join {members_sql.member_names()} member on member.id = member_id
    where song_id = {id}
    """
  songs.page_of_records(edit tx, id, rows, paging.page())
}
