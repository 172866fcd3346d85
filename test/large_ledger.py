#!/usr/bin/env python3
# Lists, reviews, moves and exports a ledger of 100,000 songs through the built server.
import csv
import io

from harness import Admin, Servers, Timer, fill_ledger, psql

SONG_COUNT = 100_000

with Servers(copy_count=1):
    # Every song is due. The last has gone in and out of power for 20 years.
    fill_ledger(SONG_COUNT, last_move_count=1_001)
    psql("analyze song, move")

    pat = Admin()
    with Timer("GET /review"):
        assert len(pat.get("/review")["due"]) == SONG_COUNT
    assert len(pat.get("/songs?category=power")["items"]) == 200

    for song in [1, SONG_COUNT]:
        pat.expect(201, "POST", f"/songs/{song}/moves", {"to": "current"})
    assert [move["song_id"] for move in pat.get("/moves?first_week=2020-01-13")["items"]] == [1, SONG_COUNT]

    with Timer("GET /moves.csv"):
        rows = list(csv.DictReader(io.StringIO(pat.get("/moves.csv"), newline="")))
    assert len(rows) == SONG_COUNT + 1_002, len(rows)
    assert (rows[-1]["title"], rows[-1]["to_category"]) == (f"Song {SONG_COUNT}", "current")
