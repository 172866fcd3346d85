// Reading any number of rows, for a reply that's sent as it's read.
import error
import sql
import tasks
import server/db
import server/http { BodyWriter }

const size = 1_000

// Each batch is a query of its own, so a slow client holds no connection to the database. That
// means that the rows aren't from one snapshot. A caller who's shut out gets no more batches.
pub inline fn send_each<R: sql.Row + sql.Named + Owned>(
  edit to: BodyWriter,
  rows: sql.Rows<R>,
  order: sql.Order<R>,
  text_of: fn([R]) -> Text fails error.Error,
) {
  var after: Text? = none
  loop {
    page = promptly(() => db.page<R>(rows, order, db.PageRequest { after, limit: size }))
    if to.still_signed_in() is not :yes { fail error.unavailable() }
    to.add(text_of(page.items))
    after = page.next else return
  }
}

// A stream has no time limit, so this gives one of its queries the time that a request would have.
pub inline fn promptly<T: Owned>(query: fn() -> T fails error.Error) -> T {
  tasks.limit_waits(30s, query)
}
