// Reading any number of rows, for a reply that's sent as it's read.
import error
import sql
import tasks
import server/db

const size = 1_000

// Each batch is a query of its own, so a slow client holds no connection to the database. That
// means that the rows aren't from one snapshot.
pub inline fn for_each<R: sql.Row + sql.Named + Owned>(
  rows: sql.Rows<R>,
  order: sql.Order<R>,
  handle: fn([R]) fails error.Error,
) {
  var after: Text? = none
  loop {
    page = promptly(() => db.page<R>(rows, order, db.PageRequest { after, limit: size }))
    handle(page.items)
    after = page.next else return
  }
}

// A stream has no time limit, so this gives one of its queries the time that a request would have.
pub inline fn promptly<T: Owned>(query: fn() -> T fails error.Error) -> T {
  tasks.limit_waits(30s, query)
}
