// The weekly review.
import keys
import server/scenarios
import /src/main { database_key, with_server }
import ./helpers { add_song, due_titles, hire, move, pass_weeks, report_plays }

with scenarios, Keys, keys.KeyChecks = database_key()

test "the review has the songs that are due, longest in their category first" {
  with_server(() => {
    ann = hire("ann")
    (hit, _) = (add_song(ann, "Hit"), add_song(ann, "Slow Burner"))
    expect due_titles(ann).is_empty()

    pass_weeks(1)
    _ = add_song(ann, "Newcomer")
    _ = report_plays(ann, hit, "power", 100)
    expect due_titles(ann) == ["Hit"]
    expect move(ann, hit, "current") == "current"
    expect due_titles(ann).is_empty()

    pass_weeks(1)
    expect due_titles(ann) == ["Slow Burner", "Hit"]
    expect move(ann, hit, "recurrent") == "recurrent"
    pass_weeks(2)
    expect due_titles(ann) == ["Slow Burner", "Newcomer"]
  })
}
