// Adding and listing songs.
import keys
import server/scenarios
import /src/main { database_key, two_buses, with_server, with_songs }
import ./helpers { add_song, hire, try_add, try_title }

with scenarios, Keys, keys.KeyChecks = database_key()

test "a new song starts in power" {
  with_server(() => {
    ann = hire("ann")
    added = try_add(ann, " The  Lanterns ", "Night Bus")
    expect added.status() == 201
    expect added.body
      == `{"id":1,"artist":"The Lanterns","title":"Night Bus","category":"power",`
        + `"since":"2027-03-01","weeks":0,"plays":0,"is_due":false,"may_return_from":null}`
    expect ann.get("/songs/1").body == added.body
    expect ann.get("/songs/2").status() == 404
  })
}

test "a name has to be 1 to 300 characters" {
  with_server(() => {
    ann = hire("ann")
    for bad in ["", " \u{a0}", "a\u{0}b", "x".repeat(301)] {
      for (field, refusal) in [
        ("title", try_add(ann, "Ida", bad)),
        ("artist", try_add(ann, bad, "Hey")),
      ] {
        expect refusal.status() == 400 and refusal.text_at("field") == field
      }
    }

    expect try_add(ann, "🎵".repeat(300), "🎶".repeat(300)).status() == 201
  })
}

test "a title's 300 characters include the spaces that are then dropped" {
  with_songs(two_buses, (_, ann) => {
    expect try_title(ann, "x".repeat(299) + " ").status() == 201
    expect try_title(ann, "x".repeat(300) + " ").status() == 400
  })
}

test "songs are listed a page at a time" {
  with_server(() => {
    ann = hire("ann")
    for title in ["One", "Two", "Three"] { _ = add_song(ann, title) }
    first = ann.get("/songs?limit=2")
    expect first.int_at("items.size") == 2
    expect ann.get("/songs?after={first.text_at("next")}").text_at("items.0.title") == "Three"

    expect ann.get("/songs?category=power").int_at("items.size") == 3
    expect ann.get("/songs?category=current").int_at("items.size") == 0
    expect ann.get("/songs?category=gold").status() == 400
  })
}

test "each list that has pages refuses a bad limit or a bad place to begin" {
  with_songs(two_buses, (_, ann) => {
    for list in ["/songs", "/moves", "/songs/1/plays", "/songs/1/corrections"] {
      refusal = ann.get("{list}?limit=0")
      expect refusal.status() == 400 and refusal.text_at("field") == "limit"
      expect ann.get("{list}?after=zzz").status() == 400
      expect ann.get("{list}?limit=200").status() == 200
      expect ann.get("{list}?limit=201").status() == 400
    }
  })
}
