// The tables.
import server/db
import server/db_group
import server/db_rules
import server/idempotency_sql
import server/jobs_sql
import server/members_sql
import server/session_sql

pub type Migrations {}

// At startup the server runs any of these that it hasn't run before. To change a table, add a step
// at the end, and never edit one that has run.
pub Migrations is db.Schema {
  steps = [
    db.app_id("79f7b32295de513d"),
    idempotency_sql.create_table,
    members_sql.create_table,
    session_sql.create_table,
    members_sql.create_reset_table,
    jobs_sql.create_calls_table,  // Invitations need it.
    db_group.create_table,
    db.step(
      "create_song_and_move",
      """
        create table song (
          id bigserial primary key,
          artist text not null,
          title text not null,
          name_key text not null unique,
          category text not null check (category in ('power', 'current', 'recurrent')),
          since date not null,
          plays bigint not null check (plays >= 0),
          left_power date,
          move_count bigint not null);
        create index song_by_category on song (category, id);

        create table move (
          id bigserial primary key,
          song_id bigint not null references song,
          number bigint not null,
          from_category text,
          to_category text not null,
          plays bigint not null,
          week date not null,
          moved_at timestamptz not null,
          member_id text not null references st_member,
          unique (song_id, number))
        """,
    ),

    // These also stop a statement that's sent by hand, or by another program.
    db_rules.on_update("move_is_never_changed", "move", "false"),
    db_rules.on_delete("move_is_never_deleted", "move", "false"),
    db_rules.always(
      "song_is_where_it_last_moved",
      "song",
      """
        category = (select to_category from move where song_id = song.id order by number desc limit 1)
        """,
    ),
  ]
}
