// The weekly review of the songs that are due to move on.
import json
import sql
import server/http { SignedIn, Stream }
import server/verbs { Verbs }
import ./batches
import ./ledger
import ./songs { SongRow, SongView }
import ./station

pub fn add_routes(edit router: http.Router<Text>) { router.stream("GET /review", review) }

// This asks the rule that a move asks, and not a copy of it in SQL, so the two can't disagree.
fn review(_: SignedIn<Text>, edit out: Stream) {
  now = station.now()
  rows: sql.Rows<SongRow> = "select * from {ledger.songs()} where category in ('power', 'current')"
  out.send_with(http.json(200, ""), to => {
    var reply = json.Encoder.new()
    reply.open_object()
    reply.add_name("week")
    reply.add_text("{now.week}")
    reply.add_name("due")
    reply.open_list()
    batches.send_each<SongRow>(edit to, rows, "since, id", batch => {
      for song in batch.map(song => song.view(now)) {
        if song.is_due { reply.add_value(song, json.encode_to<SongView>) }
      }

      reply.take_written()
    })

    reply.close_list()
    reply.close_object()
    to.add(reply.finish())
  })
}
