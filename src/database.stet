// The tables.
import server/db
import server/db_group
import server/db_rules
import server/idempotency_sql
import server/jobs_sql
import server/members_sql
import server/session_sql

pub type Migrations {}

// This is part of two steps that have run, so don't edit it.
const agrees_with_its_moves: Literal = """
  (select (move_count, since, left_power) from song where id = new.id) is not distinct from (
    select (number, week, case when to_category <> 'power' then (
      select week from move
      where song_id = new.id and from_category = 'power' order by number desc limit 1) end)
    from move where song_id = new.id order by number desc limit 1)
  """

// At startup the server runs any of these that it hasn't run before. To change a table, add a step
// at the end, and never edit one that has run.
pub Migrations is db.Schema {
  steps = [
    db.app_id("79f7b32295de513d"),
    idempotency_sql.create_table,
    members_sql.create_table,
    session_sql.create_table,
    members_sql.create_reset_table,
    jobs_sql.create_calls_table,  // Invitations need it.
    db_group.create_table,
    db.step(
      "create_song_and_move",
      """
        create table song (
          id bigserial primary key,
          artist text not null,
          title text not null,
          name_key text not null unique,
          category text not null check (category in ('power', 'current', 'recurrent')),
          since date not null,
          plays bigint not null check (plays >= 0),
          left_power date,
          move_count bigint not null);
        create index song_by_category on song (category, id);

        create table move (
          id bigserial primary key,
          song_id bigint not null references song,
          number bigint not null,
          from_category text,
          to_category text not null,
          plays bigint not null,
          week date not null,
          moved_at timestamptz not null,
          member_id text not null references st_member,
          unique (song_id, number))
        """,
    ),

    // These also stop a statement that's sent by hand, or by another program.
    db_rules.on_update("move_is_never_changed", "move", "false"),
    db_rules.on_delete("move_is_never_deleted", "move", "false"),
    db_rules.always(
      "song_is_where_it_last_moved",
      "song",
      """
        category = (select to_category from move where song_id = song.id order by number desc limit 1)
        """,
    ),

    // These ask of each write what `History.is_consistent` asks of a whole history. They don't
    // read the stored rows, so one song that was damaged earlier can't stop the server starting.
    db_rules.on_insert(
      "move_follows_the_one_before",
      "move",
      """
        new.plays >= 0
        and extract(isodow from new.week) = 1
        and new.number <= (select move_count from song where id = new.song_id)
        and case when new.number = 1 then
          new.from_category is null and new.to_category = 'power' and new.plays = 0
        else
          (new.from_category, new.to_category) in (
            ('power', 'current'), ('current', 'recurrent'), ('current', 'power'), ('recurrent', 'power'))
          and exists (
            select 1 from move
            where song_id = new.song_id and number = new.number - 1
              and to_category = new.from_category and week <= new.week)
          and (new.to_category <> 'power' or new.week > (
            select week from move
            where song_id = new.song_id
              and number = new.number - case new.from_category when 'current' then 1 else 2 end))
        end
        """,
    ),
    db_rules.on_insert("new_song_agrees_with_its_moves", "song", agrees_with_its_moves),
    db_rules.on_update("song_agrees_with_its_moves", "song", agrees_with_its_moves),

    // A move is there for good, so one that's in the future would freeze its song, and one that the
    // server can't read would stop every read that includes it. The day allows for time zones.
    db_rules.on_insert(
      "move_is_not_in_the_future",
      "move",
      """
        new.week <= (now() at time zone 'UTC')::date + 1 and new.moved_at <= now() + interval '24 hours'
        """,
    ).ignorable(),
    db.step(
      "move_is_readable",
      """
        alter table move add constraint move_is_readable check (
          week >= '0001-01-01' and moved_at >= '0001-01-01 00:00Z' and plays <= 1::bigint << 56) not valid
        """,
    ).ignorable(),
    db.step(
      "song_is_readable",
      "alter table song add constraint song_is_readable check (plays <= 1::bigint << 56) not valid",
    ).ignorable(),

    // The review reads its songs a batch at a time, in this order.
    db.step(
      "index_song_by_since",
      """
        create index concurrently if not exists song_by_since on song (since, id)
        where category in ('power', 'current')
        """,
    ),

    // Each admin's role is higher than that of every admin before them. The database sees to that,
    // so it doesn't depend on a server's clock or release. Those who are already stored go by their
    // ids, which begin with the time when they were added.
    db.step(
      "rank_admins",
      """
        create function rank_new_admin() returns trigger language plpgsql set search_path from current as $$
        begin
          new.role := (select coalesce(max(role), 0) + 1 from st_member);
          return new;
        end $$;
        create trigger rank_new_admin before insert on st_member
        for each row when (new.role > 0) execute function rank_new_admin();

        update st_member set role = admin.place
        from (
          select id, row_number() over (order by id collate "C") as place from st_member where role > 0
        ) admin
        where admin.id = st_member.id
        """,
    ).ignorable(),

    // A song that's stored without a key, by an earlier release or by hand, waits in unkeyed_song
    // for the server. The keys aren't unique, since songs that match may already be stored.
    // They aren't in the song's own row, since the rules above refuse any update of a damaged song.
    db.step(
      "create_song_key",
      """
        create table song_key (song_id bigint primary key, key text collate "C" not null);
        create index song_key_by_key on song_key (key);
        create table unkeyed_song (song_id bigint primary key);

        create function ask_for_song_key() returns trigger language plpgsql set search_path from current as $$
        begin
          if tg_op = 'UPDATE' or not exists (select 1 from song_key where song_id = new.id) then
            insert into unkeyed_song values (new.id) on conflict do nothing;
          end if;
          return null;
        end $$;
        create constraint trigger new_song_needs_key after insert on song deferrable initially deferred
        for each row execute function ask_for_song_key();
        create trigger renamed_song_needs_key after update on song
        for each row when ((old.artist, old.title) <> (new.artist, new.title))
        execute function ask_for_song_key()
        """,
    ).ignorable(),
    db.step(
      "stored_songs_need_keys",
      "insert into unkeyed_song select id from song order by id on conflict do nothing",
    ).ignorable(),

    db.step(
      "create_play_report",
      """
        create table play_report (
          id bigserial primary key,
          song_id bigint not null references song,
          count bigint not null,
          category text not null check (category in ('power', 'current', 'recurrent')),
          log_week date,
          member_id text not null references st_member,
          reported_at timestamptz not null);
        create index play_report_by_song on play_report (song_id, id)
        """,
    ),
    db_rules.on_update("play_report_is_never_changed", "play_report", "false"),
    db_rules.on_delete("play_report_is_never_deleted", "play_report", "false"),

    // The plays of the ledger's songs in each week's latest log.
    db.step(
      "create_logged_play",
      """
        create table logged_play (
          song_id bigint not null references song,
          played_at timestamptz not null,
          week date not null,
          primary key (song_id, played_at, week));
        create index logged_play_by_week on logged_play (week)
        """,
    ),

    // The reply to each week's latest log. It isn't jsonb, which can't hold every name in a file.
    db.step(
      "create_airplay_log",
      "create table airplay_log (week date primary key, summary text not null)",
    ),

    // An earlier release that's still serving can't tell logged plays from reported ones. If it
    // took them back, the next log would take them back again.
    db_rules.on_update(
      "song_keeps_its_logged_plays",
      "song",
      """
        new.plays >= old.plays or new.plays >= (
          select count(*) from logged_play
          where song_id = new.id and played_at >= (
            select moved_at from move where song_id = new.id order by number desc limit 1))
        """,
    ),

    // These take the place of song_key and unkeyed_song, for a new rule of which names match. An
    // earlier release that's still serving, or is gone back to, keeps its own rule's keys in those.
    // A song that's already waiting has its row updated, so that a server which has just read its
    // old name can't take it off the list.
    db.step(
      "create_song_key_2",
      """
        create table song_key_2 (song_id bigint primary key, key text collate "C" not null);
        create index song_key_2_by_key on song_key_2 (key);
        create table unkeyed_song_2 (song_id bigint primary key);

        create function ask_for_song_key_2() returns trigger language plpgsql set search_path from current as $$
        begin
          if tg_op = 'UPDATE' or not exists (select 1 from song_key_2 where song_id = new.id) then
            insert into unkeyed_song_2 values (new.id) on conflict (song_id) do update set song_id = new.id;
          end if;
          return null;
        end $$;
        create constraint trigger new_song_needs_key_2 after insert on song deferrable initially deferred
        for each row execute function ask_for_song_key_2();
        create trigger renamed_song_needs_key_2 after update on song
        for each row when ((old.artist, old.title) <> (new.artist, new.title))
        execute function ask_for_song_key_2()
        """,
    ).ignorable(),
    db.step(
      "stored_songs_need_keys_2",
      "insert into unkeyed_song_2 select id from song order by id on conflict do nothing",
    ).ignorable(),

    // A song that's renamed by hand keeps its `name_key`, which mustn't stop another song from
    // having that name. Earlier releases still search by it.
    db.step(
      "index_song_by_name_key",
      "create index concurrently if not exists song_by_name_key on song (name_key)",
    ),
    db.step("name_key_may_repeat", "alter table song drop constraint song_name_key_key")
      .ignorable(),

    db.step(
      "create_correction",
      """
        create table correction (
          id bigserial primary key,
          song_id bigint not null references song,
          old_artist text not null,
          old_title text not null,
          artist text not null,
          title text not null,
          old_key text collate "C" not null,
          left_power date,
          member_id text not null references st_member,
          corrected_at timestamptz not null
            check (corrected_at >= '0001-01-01 00:00Z' and corrected_at < '10000-01-01 00:00Z'));
        create index correction_by_song on correction (song_id, id);
        create index correction_by_old_key on correction (old_key)
        """,
    ),
    db_rules.on_update("correction_is_never_changed", "correction", "false"),
    db_rules.on_delete("correction_is_never_deleted", "correction", "false"),
  ]
}
