// Which admin may shut out which.
import keys
import sim
import tasks
import server/db { Db }
import server/members
import server/members_sql
import server/scenarios { TestClient, as_user, move_clock }
import server/test_db
import /src/main { after_upgrade, database_key, default_policy, with_server }
import ./by_hand { try_by_hand }
import ./helpers {
  add_admin, add_song, hire, id_of, invite, join, log_in, manage, outcome, pass_weeks, password_of,
  start_as, try_login,
}

with scenarios, Keys, keys.KeyChecks = database_key()

test "a new admin shuts out one who has left, and starting with the old settings doesn't undo it" {
  with_server(default_policy, () => {
    pat = log_in("pat")
    _ = add_song(pat, "Night Bus")
    sam = add_admin("sam")
    expect manage(sam, "disable", id_of(sam, "pat")) == "204"
    expect pat.get("/songs").status() == 401
    expect outcome(try_login("pat", password_of("pat"))) == "403 shut_out"
    expect sam.get("/moves").text_at("items.0.member_name") == "pat"

    listed = sam.get("/members")
    expect not listed.contains("shut")
    expect listed.json_at("items.0.disabled") == "true"
    expect listed.json_at("items.1.disabled") == "false"

    start_as("pat")
    expect outcome(try_login("pat", password_of("pat"))) == "403 shut_out"
  })
}

test "an admin manages only those who were added before them" {
  with_server(default_policy, () => {
    (pat, sam, kim) = (log_in("pat"), add_admin("sam"), add_admin("kim"))
    for admin in [pat, sam, kim] {
      expect invite(admin, "friend of {admin.name}").status() == 201
    }

    (pat_id, sam_id, kim_id) = (id_of(kim, "pat"), id_of(kim, "sam"), id_of(kim, "kim"))
    expect manage(pat, "disable", sam_id) == "403 outranked"
    expect manage(sam, "reset", kim_id) == "403 outranked"
    expect manage(kim, "disable", kim_id) == "403 outranked"

    expect manage(sam, "disable", pat_id) == "204"
    expect manage(kim, "disable", sam_id) == "204"
    expect manage(kim, "enable", pat_id) == "204"
    expect manage(log_in("pat"), "enable", sam_id) == "403 outranked"
  })
}

test "an admin who's reset loses their password and tokens, and keeps their place" {
  with_server(default_policy, () => {
    (pat, sam) = (log_in("pat"), add_admin("sam"))
    reset = sam.post("/members/{id_of(sam, "pat")}/reset", "")
    expect reset.status() == 201
    expect pat.get("/songs").status() == 401
    expect try_login("pat", password_of("pat")).status() == 401

    expect join(reset.text_at("code"), "a newer secret").status() == 204
    start_as("pat")
    expect try_login("pat", password_of("pat")).status() == 401
    expect pat.get("/songs").status() == 401

    back = as_user("pat").with_login(try_login("pat", "a newer secret"))
    expect invite(back, "ann").status() == 201
    expect manage(back, "disable", id_of(sam, "sam")) == "403 outranked"
  })
}

test "the members whom an admin invited stay when that admin is shut out" {
  action = each("disable", "reset")
  with_server(() => {
    (ann, code) = (hire("ann"), invite(log_in("pat"), "bo").text_at("code"))
    sam = add_admin("sam")
    expect manage(sam, action, id_of(sam, "pat")) is "204" | "201"
    expect ann.get("/songs").status() == 200
    expect join(code, password_of("bo")).status() == 204
  })
}

// Adds pat and then sam as admins, as an earlier release did, and cy as a member.
fn store_old_admins() {
  sim.fast_hashes()
  stored = members_sql.Accounts {}
  with db.Pool = db.new_pool(), Db = test_db.of_scene() {
    for name in ["pat", "cy", "sam"] {
      password = members.hash_password(password_of(name), stored)
      _ = db.transaction(tx => members.add_account(edit tx, name, password, stored))
      move_clock(1m)
    }
  }

  // A row moves when it's updated, so this leaves the table in another order.
  for name in ["sam", "pat"] {
    expect try_by_hand("update st_member set role = 1 where name = {name}")
  }
}

test "admins whom an earlier release added are in the order that it added them" {
  after_upgrade(
    :before_admin_ranks,
    () => store_old_admins(),
    () => {
      (pat, sam) = (log_in("pat"), log_in("sam"))
      expect manage(pat, "disable", id_of(pat, "sam")) == "403 outranked"
      expect manage(sam, "disable", id_of(pat, "pat")) == "204"
      expect invite(log_in("cy"), "ann").status() == 403
    },
  )
}

// An invitation is among the tries, since it gives a new code for a member who's waiting for one.
fn expect_powerless(admins: [Str], target: Str) {
  for name in admins {
    admin = log_in(name)
    before = admin.get("/members").body
    for action in ["disable", "enable", "reset"] {
      expect manage(admin, action, id_of(admin, target)) == "403 outranked"
    }

    expect invite(admin, target).status() is 403 | 409
    expect admin.get("/members").body == before
  }
}

fn expect_shut_out(session: TestClient) {
  for (method, pattern) in scenarios.served_routes() {
    if pattern is not "/login" | "/join" {
      expect session.call(method, pattern.replace(":id", "1"), "").status() == 401
    }
  }
}

test "of any two admins the later has the last word, however and whenever they were added" {
  set_time_limit(120s)
  after_upgrade(
    :before_admin_ranks,
    () => store_old_admins(),
    () => {
      start_as("kim")
      pass_weeks(-52)
      start_as("al")
      start_as("sam")

      // Each is reset before they take their turn at managing others.
      admins: [Str] = ["pat", "sam", "kim", "al"]
      for at, target in admins {
        expect_powerless(admins[..at + 1], target)
        for later in admins[at + 1..] {
          (admin, session) = (log_in(later), log_in(target))
          id = id_of(admin, target)
          expect manage(admin, "disable", id) == "204"
          expect_shut_out(session)
          expect_powerless(admins[..at], target)
          expect outcome(try_login(target, password_of(target))) == "403 shut_out"

          expect manage(admin, "enable", id) == "204"
          expect_shut_out(session)

          next_session = log_in(target)
          code = admin.post("/members/{id}/reset", "").text_at("code")
          expect_shut_out(next_session)
          expect_powerless(admins[..at], target)
          expect try_login(target, password_of(target)).status() == 401
          expect join(code, password_of(target)).status() == 204
        }
      }
    },
  )
}

test "however admins race to shut each other out, the newest wins" {
  set_time_limit(5m)
  action = each("disable", "reset")
  with_server(default_policy, () => {
    (pat, sam) = (log_in("pat"), add_admin("sam"))
    (pat_id, sam_id) = (id_of(sam, "pat"), id_of(sam, "sam"))
    replies = simulate(only: [], () => tasks.map_index(4, i => match i {
      0 => pat.post("/members/{sam_id}/{action}", "")
      1 => sam.post("/members/{pat_id}/{action}", "")
      2 => try_login("pat", password_of("pat"))
      else =>
        pat.post("/password", `{"old_password":"secret of pat","new_password":"a thief's secret"}`)
    }))

    expect outcome(replies[0]) is "403 outranked" | "401"
    expect replies[1].status() == if action == "reset" { 201 } else { 204 }
    expect sam.get("/members").status() == 200 and log_in("sam").get("/members").status() == 200

    expect pat.get("/songs").status() == 401
    for reply in replies[2..] {
      if reply.status() == 200 {
        expect as_user("pat").with_login(reply).get("/songs").status() == 401
      }
    }

    for password in ["secret of pat", "a thief's secret"] {
      expect try_login("pat", password).status() is 401 | 403
    }
  })
}
