#!/usr/bin/env python3
# Asks two copies of the built server for names that are taken or held, in a ledger of 100,000 songs that
# were loaded by hand: by adding songs, by correcting them, and in races.
# The checks share the ledger, but none relies on a name that another changes, so they can run in any order.
from collections import Counter

from harness import Admin, Servers, Timer, at_once, fill_ledger, psql

SONG_COUNT = 100_000
OLDEST = SONG_COUNT  # This song has gone in and out of power for 20 years.


def spellings(before, after):
    """Returns 20 titles that match."""
    return [f"{before}{apostrophe}{after} Late{dash}ish" for apostrophe in "'‘’ʼ" for dash in "-‐–—−"]


def names_song(refusal, song):
    return refusal["error"].endswith(f"song {song}.")


def check_adding(pat):
    """Uses the songs 1, 2,001 and so on."""
    with Timer("100 POST /songs"):
        for song in range(1, SONG_COUNT, 2_000):
            refusal = pat.expect(409, "POST", "/songs", {"artist": "the lanterns", "title": f"SONG {song}"})
            assert names_song(refusal, song), refusal
            pat.expect(201, "POST", "/songs", {"artist": "Ida", "title": f"Song {song}"})

    titles = spellings("It", "s")
    statuses = Counter(at_once(20, lambda i: pat.call("POST", "/songs", {"artist": "Ida", "title": titles[i]}, copy=i)[0]))
    assert statuses == {201: 1, 409: 19}, statuses


def check_correcting(pat):
    """Uses the songs 3, 2,003 and so on, the one after each of those, 100 to 119, and the oldest."""
    with Timer("100 PATCH /songs/:id"):
        for song in range(3, SONG_COUNT, 2_000):
            refusal = pat.expect(409, "PATCH", f"/songs/{song}", {"title": f"SONG {song + 1}"})
            assert names_song(refusal, song + 1), refusal
            pat.expect(200, "PATCH", f"/songs/{song}", {"title": f"Tune {song}"}, copy=1)

    # The longest name goes to the song with the longest history.
    path, longest = f"/songs/{OLDEST}", {"artist": "🎵" * 300, "title": "🎶" * 300}
    expected = {**pat.get(path), **longest}
    assert pat.expect(200, "PATCH", path, longest) == expected

    titles = spellings("We", "re")
    statuses = Counter(at_once(20, lambda i: pat.call("PATCH", f"/songs/{100 + i}", {"title": titles[i]}, copy=i)[0]))
    assert statuses == {200: 1, 409: 19}, statuses


def check_held_names(pat):
    """The oldest song has had a great many names, and is renamed while it cools down, as new songs and the songs
    200 to 219 ask for its name."""
    path = f"/songs/{OLDEST}"
    pat.expect(201, "POST", f"{path}/moves", {"to": "current"})
    psql(f"""
        insert into correction (song_id, old_artist, old_title, artist, title, old_key, left_power, member_id, corrected_at)
        select id, artist, n, artist, title, n, left_power, (select min(id) from st_member), now()
        from song, generate_series(1, 20000) n where id = {OLDEST}
        """)
    assert len(pat.get(f"{path}/corrections")["items"]) == 200

    with Timer("10 races for a held name"):
        for turn in range(10):
            name = {"artist": "Ida", "title": f"Held {turn}"}
            pat.expect(200, "PATCH", path, name)

            def send(i):
                if i == turn:
                    return pat.call("PATCH", path, {"title": "Late Bus"}, copy=i)
                if i % 4 < 2:
                    return pat.call("POST", "/songs", name, copy=i)
                return pat.call("PATCH", f"/songs/{200 + i}", name, copy=i)

            replies = at_once(20, send)
            assert replies.pop(turn)[0] == 200
            assert all(status == 409 and names_song(body, OLDEST) for status, body in replies), replies
            assert pat.expect(409, "POST", "/songs", name)["code"] == "cooling_down"


with Servers() as servers:
    # The songs are loaded without keys, which both copies then fill in as they start.
    fill_ledger(SONG_COUNT, last_move_count=1_001, has_rules=True)
    psql("analyze song, move")
    servers.restart_all()

    admin = Admin()
    for check in [check_adding, check_correcting, check_held_names]:
        check(admin)
