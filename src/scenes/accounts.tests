// Joining, signing in, and what ends a code or a session.
import keys
import server/scenarios { TestClient, anonymous, as_user, day, move_clock }
import /src/main { database_key, two_buses, with_server, with_songs }
import ./helpers { hire, invite, join, log_in, password_of, try_login }

with scenarios, Keys, keys.KeyChecks = database_key()

test "the first admin signs in with their password, and no other" {
  with_server(() => {
    expect try_login("pat", "secret of pat").text_at("name") == "pat"
    expect try_login("pat", "a wrong guess").status() == 401
    expect try_login("nobody", "secret of pat").status() == 401
  })
}

test "only an admin invites, and a code works once" {
  with_server(() => {
    code = invite(log_in("pat"), "ann").text_at("code")
    expect join("not the code", password_of("ann")).status() == 403
    expect join(code, password_of("ann")).status() == 204
    expect join(code, "a stranger's password").status() == 403
    expect invite(log_in("pat"), "Ann").status() == 409

    expect invite(log_in("ann"), "bo").status() == 403
    expect invite(anonymous(), "bo").status() == 401
    expect log_in("pat").get("/members").int_at("items.size") == 2
  })
}

test "the list shows a member just as an invitation, a reset and a login do" {
  with_server(() => {
    admin = log_in("pat")
    invited = invite(admin, "ann")
    reset = admin.post("/members/{invited.text_at("id")}/reset", "")
    listed = admin.get("/members")
    for (at, reply) in [(0, try_login("pat", password_of("pat"))), (1, invited), (1, reset)] {
      // Each of those replies has a token or a code as its last field.
      expect "{reply.body.cut_last(',').0}\}" == listed.json_at("items.{at}")
    }
  })
}

test "signing out or changing a password ends a session" {
  with_server(() => {
    ann = hire("ann")
    expect ann.post("/logout", "").status() == 204
    expect ann.post("/logout", "").status() == 401

    (desk, laptop) = (log_in("ann"), log_in("ann"))
    changed =
      desk.post("/password", `{"old_password":"secret of ann","new_password":"a newer secret"}`)
    expect laptop.post("/logout", "").status() == 401
    expect as_user("ann").with_login(changed).post("/logout", "").status() == 204
    expect try_login("ann", password_of("ann")).status() == 401
    expect try_login("ann", "a newer secret").status() == 200
  })
}

test "a disabled member is shut out until they're enabled" {
  with_server(() => {
    (ann, admin) = (hire("ann"), log_in("pat"))
    id = try_login("ann", password_of("ann")).text_at("id")
    expect admin.post("/members/{id}/disable", "").status() == 204
    expect ann.post("/logout", "").status() == 401
    expect try_login("ann", password_of("ann")).status() == 403

    expect admin.post("/members/{id}/enable", "").status() == 204
    expect try_login("ann", password_of("ann")).status() == 200
  })
}

test "a member who forgot their password gets a new code, and keeps their account" {
  with_server(() => {
    (ann, admin) = (hire("ann"), log_in("pat"))
    id = try_login("ann", password_of("ann")).text_at("id")
    code = admin.post("/members/{id}/reset", "").text_at("code")
    expect ann.post("/logout", "").status() == 401
    expect try_login("ann", password_of("ann")).status() == 401

    expect join(code, "a newer secret").status() == 204
    expect try_login("ann", "a newer secret").text_at("id") == id
    expect admin.post("/members/nobody/reset", "").status() == 404
  })
}

test "a member who was disabled for a stolen password comes back without it ever working again" {
  with_server(() => {
    (_, admin) = (hire("ann"), log_in("pat"))
    id = try_login("ann", password_of("ann")).text_at("id")
    expect admin.post("/members/{id}/disable", "").status() == 204

    reset = admin.post("/members/{id}/reset", "")
    expect reset.status() == 201
    expect try_login("ann", password_of("ann")).status() == 401
    expect join(reset.text_at("code"), "a newer secret").status() == 204
    expect try_login("ann", "a newer secret").text_at("id") == id
  })
}

type AccountStep = disable | enable | reset | join

test "after any steps on an account, only its latest password or code works, unless it's disabled" {
  set_time_limit(120s)
  steps = [
    AccountStep.join,
    each(AccountStep.all),
    each(AccountStep.all),
    each(AccountStep.all),
    :join,
  ]
  with_server(() => {
    admin = log_in("pat")
    invited = invite(admin, "ann")
    var codes: List<Text> = [invited.text_at("code")], passwords = List<Text>()
    var has_code = true, has_password = false, is_disabled = false
    for at, step in steps {
      path = "/members/{invited.text_at("id")}/{step.name}"
      match step {
        :disable | :enable => {
          expect admin.post(path, "").status() == 204
          is_disabled = step == :disable
          if is_disabled { has_code = false }
        }
        :reset => {
          reset = admin.post(path, "")
          expect reset.status() == 201
          codes.push(reset.text_at("code"))
          has_code = true
          has_password = false
          is_disabled = false
        }
        :join => {
          password = "secret number {at}"
          for old_code in codes[..codes.size - 1] {
            expect join(old_code, password).status() == 403
          }

          expect join(codes[codes.size - 1], password).status() == if has_code { 204 } else { 403 }
          if has_code {
            passwords.push(password)
            has_password = true
            has_code = false
          }
        }
      }

      for number, password in passwords {
        should_work = number == passwords.size - 1 and has_password and not is_disabled
        expect (try_login("ann", password).status() == 200) == should_work
      }
    }
  })
}

test "a code lasts a week, whether it's from an invitation or a reset" {
  is_reset = each(false, true)
  with_server(() => {
    admin = log_in("pat")
    codes = ["ann", "bo"].map(name => {
      invited = invite(admin, name)
      if not is_reset { return invited.text_at("code") }
      admin.post("/members/{invited.text_at("id")}/reset", "").text_at("code")
    })

    move_clock(day * 7 - 1m)
    expect join(codes[0], password_of("ann")).status() == 204
    move_clock(2m)
    expect join(codes[1], password_of("bo")).status() == 403
    expect try_login("bo", password_of("bo")).status() == 401
  })
}

test "a session lasts 30 days, whether or not it's used" {
  with_server(() => {
    (busy, idle) = (hire("ann"), log_in("ann"))
    for _ in 0..29 {
      move_clock(day)
      expect busy.get("/songs").status() == 200
    }

    move_clock(day - 1m)
    for session in [busy, idle] { expect session.get("/songs").status() == 200 }
    move_clock(2m)
    for session in [busy, idle] { expect session.get("/songs").status() == 401 }
    expect log_in("ann").get("/songs").status() == 200
  })
}

test "a member has up to 20 sessions, and one more ends the first of them" {
  with_songs(two_buses, (pat, _) => {
    expect join(invite(pat, "cy").text_at("code"), password_of("cy")).status() == 204

    // The scene's clock is stopped, and would give every session the same time.
    var sessions = List<TestClient>()
    for _ in 0..20 {
      sessions.push(log_in("cy"))
      move_clock(1s)
    }

    for session in sessions { expect session.get("/songs").status() == 200 }

    sessions.push(log_in("cy"))
    expect sessions.map(session => session.get("/songs").status()) == [401] + List.filled(20, 200)
  })
}
