// Who may call each route.
import keys
import server/scenarios { anonymous }
import server/two_worlds
import /src/main { database_key, with_server }
import ./helpers {
  header_alone, hire, join, log_in, make_history, password_of, play_of, retitle, send_log, try_add,
  try_login, try_move,
}

with scenarios, Keys, keys.KeyChecks = database_key()

// This finds the routes by itself, so it covers any that are added.
test "strangers and disabled members get nothing, and only an admin manages accounts" {
  with_server(() => {
    (ann, cy) = (make_history(), hire("cy"))
    cy_id = try_login("cy", password_of("cy")).text_at("id")
    expect log_in("pat").post("/members/{cy_id}/disable", "").status() == 204

    routes = scenarios.served_routes().filter(((_, path)) => path is not "/login" | "/join")
    expect routes.size >= 20
    for (method, pattern) in routes {
      path = pattern.replace(":id", "1")
      for outsider in [anonymous(), cy] { expect outsider.call(method, path, "").status() == 401 }
      if path.starts_with("/members") { expect ann.call(method, path, "").status() == 403 }
    }
  })
}

test "no reply to a stranger or a disabled member depends on the rotation" {
  two_worlds.run(
    scene => with_server(scene),
    worlds => {
      (ann, cy) = (hire("ann"), hire("cy"))
      cy_id = try_login("cy", password_of("cy")).text_at("id")
      expect log_in("pat").post("/members/{cy_id}/disable", "").status() == 204

      _ = worlds.secretly(
        owner: ann,
        outsiders: [anonymous(), cy],
        () => try_add(ann, "Ida", "Hey"),
      )
      _ = try_login("cy", password_of("cy"))
      _ = try_login("nobody", "a wrong guess")
      _ = join("not the code", "a stranger's password")
      for outsider in [anonymous(), cy] {
        _ = try_move(outsider, "/songs/1", "current")
        _ = retitle(outsider, "/songs/1", "Hey")
        _ = outsider.get("/airplay/2027-03-01")
        _ = send_log(
          outsider,
          "2027-03-01",
          header_alone + [play_of("Hey", "2027-03-01 08:00:00", "Ida")],
        )
        for action in ["enable", "reset"] { _ = outsider.post("/members/{cy_id}/{action}", "") }
      }
    },
  )
}
