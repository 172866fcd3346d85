// The station's settings, which are read once, at the start.
import json { Json }
import settings
import tzdata
import zone { Zone }
import server/http { SignedIn }
import server/verbs { Verbs }
import ./rotation { Policy, Threshold }
import ./weeks { Week }

pub data Station { zone: Zone, policy: Policy }

pub fn from_settings() -> Station {
  Station {
    zone: settings.parsed("STATION_ZONE", tzdata.load, "a time zone such as America/Chicago")
      else Zone.new_utc(),
    policy: Policy {
      power: Threshold {
        weeks: settings.int("POWER_WEEKS", 1) else 8,
        plays: settings.int("POWER_PLAYS", 1) else 500,
      },
      current: Threshold {
        weeks: settings.int("CURRENT_WEEKS", 1) else 12,
        plays: settings.int("CURRENT_PLAYS", 1) else 400,
      },
      cooldown_weeks: settings.int("COOLDOWN_WEEKS", 1, rotation.max_cooldown_weeks) else 6,
    },
  }
}

// What the rules go by at one moment. A request reads it once, so it never sees two weeks.
pub data Now { moment: Moment, week: Week, policy: Policy }

pub fn now() -> Now {
  // The time is the clock's, and the week is that time's in the zone that goes with the policy.
  claim any Clock.now() returned read { read == result.moment }
  claim any settings.Given<Station>.get() returned given {
    result.policy == given.policy and result.week == weeks.week_at(result.moment, given.zone)
  }

  station = settings.Given<Station>.get()
  moment = Clock.now()
  Now { moment, week: weeks.week_at(moment, station.zone), policy: station.policy }
}

pub fn time_zone() -> Zone { settings.Given<Station>.get().zone }

pub fn add_routes(edit router: http.Router<Text>) { router.read("GET /station", show) }

data StationView is Json { week: Week, policy: Policy }

fn show(_: SignedIn<Text>) -> StationView {
  Now { week, policy, .. } = now()
  StationView { week, policy }
}
