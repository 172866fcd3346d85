// The routes that correct a song's name, and list its corrections.
import error
import json { Json }
import sql { Row }
import server/db { Page, Tx }
import server/http { SignedIn }
import server/members_sql
import server/owned
import server/verbs { Verbs }
import ./ledger
import ./name_index
import ./names { Name, Words }
import ./songs { Numbered, SongView }
import ./station

pub fn add_routes(edit router: http.Router<Text>) {
  router.query("GET /songs/:id/corrections", list_corrections)
  router.change("PATCH /songs/:id", correct_song)
}

data NewName { artist: Words?, title: Words? }
NewName is Json { null_is_none = false }

fn correct_song(member: SignedIn<Text>, edit tx: Tx, id: Int, correction: NewName) -> SongView {
  // The new name is another spelling of the one that was read, or no other song was found to have
  // it or to hold it.
  claim before ledger.change_song(_, _, song_id, change, now) {
    song_id == id
      and change is :rename(renamed)
      and (((last name_index.find_twin(_, renamed, id) returned none)
          and (last name_index.find_holder(_, renamed, now, id) returned none))
        or any Tx.one<Name> returned some(was) { names.are_same(renamed, was) })
  }

  claim ledger.change_song.calls.size <= 1
  claim if succeeds { ledger.change_song returned _ }

  if correction.artist is none and correction.title is none {
    fail error.bad_request("Send an artist, a title or both.")
  }

  stored = error.found(tx.one<Name>("select * from {ledger.songs()} where id = {id}"))
  (name, now) = (names.corrected(stored, correction.artist, correction.title), station.now())

  // This mustn't make a second copy of a song. One that's already stored may still be respelled.
  if not names.are_same(name, stored) {
    name_index.check_is_free(edit tx, name, now, other_than: id)
  }

  ledger.change_song(edit tx, member, id, :rename(name), now)
  songs.find_song(edit tx, id, now)
}

data CorrectionView is Row {
  old_artist: Text,
  old_title: Text,
  artist: Text,
  title: Text,
  member_name: Text,
  corrected_at: Moment,
}

CorrectionView is Json

fn list_corrections(
  _: SignedIn<Text>,
  edit tx: Tx,
  id: Int,
  paging: owned.Wanted<200>,
) -> Page<CorrectionView> {
  rows: sql.Rows<Numbered<CorrectionView>> = """
    select correction.id, old_artist, old_title, artist, title, member.name as member_name, corrected_at
    from {ledger.corrections()}
    join {members_sql.member_names()} member on member.id = member_id
    where song_id = {id}
    """
  songs.page_of_records(edit tx, id, rows, paging.page())
}
