// The ways to begin a scene, which runs the real server beside an empty database, on a simulated
// network and clock. The scenes are in scenes/, with a file for each subject.
import keys { FakeKeys }
import server/db { Schema }
import server/scenarios { TestClient }
import server/test_db
import ./scenes/helpers { hire, log_in, set_clock, start_as, try_add }
import ./scenes/releases { Release }

// The test database accepts any client, so its password is empty.
pub fn database_key() -> FakeKeys { FakeKeys.with_keys([("DATABASE_URL", "".bytes)]) }

const short_policy: [Str] = [
  "POWER_WEEKS=2",
  "POWER_PLAYS=100",
  "CURRENT_WEEKS=1",
  "CURRENT_PLAYS=50",
  "COOLDOWN_WEEKS=3",
]

pub const default_policy: [Str] = []

// The scene begins on Monday 2027-03-01, just after 09:00 UTC, with pat as the only admin.
pub fn with_server(policy: [Str] = short_policy, scene: fn()) {
  admin: [Str] = ["ADMIN_NAME=pat", "ADMIN_PASSWORD=secret of pat"]
  test_db.run(main, database.Migrations.steps, settings: admin + policy, scene)
}

pub const two_buses: [(Str, Str)] = [("The Lanterns", "Night Bus"), ("The Lanterns", "Day Bus")]
pub const misspelled_songs: [(Str, Str)] = [("The Lanterns", "Nigth Bus"), ("Ida", "don't stop")]

// Pat adds each artist and title on Monday 2027-01-04 at 09:00, so their ids count from 1. The
// scene is given pat and ann, on Thursday at noon. Three plays make a song due.
pub fn with_songs(songs: [(Str, Str)], scene: fn(TestClient, TestClient)) {
  with_server(["POWER_PLAYS=3"], () => {
    set_clock("2027-01-04 09:00:00")
    (pat, ann) = (log_in("pat"), hire("ann"))
    for at, (artist, title) in songs { expect try_add(pat, artist, title).int_at("id") == at + 1 }
    set_clock("2027-01-07 12:00:00")
    scene(pat, ann)
  })
}

// Calls `fill` on that release's database, and then starts today's on it, with the default policy.
pub fn after_upgrade(from: Release, fill: fn(), scene: fn()) {
  test_db.run(main, database.Migrations.steps[..from.step_count], autostart: false, () => {
    fill()
    start_as("pat")
    scene()
  })
}
