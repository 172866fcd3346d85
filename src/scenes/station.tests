// The station's settings.
import keys
import server/scenarios { becomes_true, checkpoint, day, kill, move_clock, start }
import /src/main { database_key, default_policy, with_server }
import ./helpers { log_in }

with scenarios, Keys, keys.KeyChecks = database_key()

test "with no settings, the policy is the one in README.md, and weeks go by UTC" {
  with_server(default_policy, () => {
    admin = log_in("pat")
    expect admin.get("/station").json_at("policy")
      == `{"power":{"weeks":8,"plays":500},"current":{"weeks":12,"plays":400},"cooldown_weeks":6}`

    move_clock(day * 6 + 14h + 58m)  // to 23:58 on Sunday
    expect admin.get("/station").text_at("week") == "2027-03-01"
    move_clock(2m)
    expect admin.get("/station").text_at("week") == "2027-03-08"
  })
}

test "the station shows its policy, and the week by its own clocks" {
  with_server(() => {
    admin = log_in("pat")
    expect admin.get("/station").json_at("policy")
      == `{"power":{"weeks":2,"plays":100},"current":{"weeks":1,"plays":50},"cooldown_weeks":3}`
    expect admin.get("/station").text_at("week") == "2027-03-01"

    kill()
    start(["STATION_ZONE=Pacific/Honolulu"])  // It's still Sunday there.
    expect admin.get("/station").text_at("week") == "2027-02-22"
    move_clock(1h)
    expect admin.get("/station").text_at("week") == "2027-03-01"
  })
}

test "a bad setting stops the server" {
  setting = each(
    "COOLDOWN_WEEKS=0",
    "COOLDOWN_WEEKS=5201",
    "POWER_WEEKS=0",
    "POWER_PLAYS=0",
    "POWER_PLAYS=many",
    "CURRENT_WEEKS=0",
    "CURRENT_PLAYS=0",
    "STATION_ZONE=Mars/Olympus",
  )
  with_server(() => {
    kill()
    since = checkpoint()
    start([setting])
    expect becomes_true(5s, () => since.exit_codes().has(2))
  })
}
