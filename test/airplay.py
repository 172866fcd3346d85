#!/usr/bin/env python3
# Sends airplay logs to two copies of the built server: at once, on a large ledger, and at their largest.
# The checks share the ledger, but each has its own songs and weeks, so they can run in any order.
from datetime import datetime, timedelta

from harness import Admin, Servers, Timer, at_once, fill_ledger, psql

SONG_COUNT = 50_000
HEADER = "played_at,artist,title\n"


def log_of(week, titles):
    began = datetime.fromisoformat(week)
    return HEADER + "".join(f"{began + timedelta(minutes=at)},The Lanterns,{title}\n" for at, title in enumerate(titles))


def songs(ids):
    return [f"Song {id}" for id in ids]


def send_timed(pat, what, week, log, query=""):
    with Timer(what) as timer:
        reply = pat.expect(200, "PUT", f"/airplay/{week}{query}", log)
    assert pat.get(f"/airplay/{week}", copy=1) == reply
    return reply, timer.seconds


def counts_of(pat, song):
    return [item["count"] for item in pat.get(f"/songs/{song}/plays")["items"]]


def check_eight_at_once(pat):
    """Uses songs 1 and 2."""
    log = log_of("2026-01-05", songs([1, 2, 1, 1]))
    at_once(8, lambda i: pat.expect(200, "PUT", "/airplay/2026-01-05", log, copy=i))
    assert pat.get("/songs/1")["plays"] == 5 and counts_of(pat, 1) == [3]
    assert pat.expect(200, "POST", "/songs/1/plays", {"category": "power", "count": -2})["plays"] == 3


def check_usual_week(pat):
    """Uses songs from 26,001 on."""
    ids = range(26_001, 50_001, 40)
    reply, took = send_timed(pat, "3,000 rows for 600 songs", "2026-01-12", log_of("2026-01-12", songs(ids) * 5))
    assert [(song["song_id"], song["count"]) for song in reply["songs"]] == [(id, 5) for id in ids]
    assert took < 5, took


def check_logs_among_reports(pat):
    """Six logs for two weeks, with songs in common, race each other and a stream of reports. Uses songs
    1,001 to 1,850."""
    weeks = ["2026-01-19", "2026-01-26"]

    def send(i):
        if i >= 6:
            for _ in range(25):
                pat.expect(200, "POST", f"/songs/{1_300 + i}/plays", {"category": "power", "count": 1}, copy=i)
            return
        week = weeks[i // 3]
        log = log_of(week, songs(range(1_001 + 50 * i, 1_601 + 50 * i)) * (i + 1))
        pat.expect(200, "PUT", f"/airplay/{week}", log, copy=i)

    at_once(8, send)
    logged = [song for week in weeks for song in pat.get(f"/airplay/{week}")["songs"]]
    for id in range(1_001, 1_851, 5):
        plays = 2 + (25 if id in (1_306, 1_307) else 0) + sum(song["count"] for song in logged if song["song_id"] == id)
        assert pat.get(f"/songs/{id}")["plays"] == plays == 2 + sum(counts_of(pat, id)), id


def check_largest_logs(pat):
    """Uses songs 5,001 to 25,000."""
    week = "2026-02-02"
    for what, ids in [("10,000 songs", range(5_001, 15_001)), ("10,000 others in their place", range(15_001, 25_001))]:
        reply, _ = send_timed(pat, what, week, log_of(week, songs(ids)))
        assert [song["song_id"] for song in reply["songs"]] == list(ids)
    assert (counts_of(pat, 5_001), counts_of(pat, 24_999)) == ([1, -1], [1])

    # The ligature has 18 letters when names are compared, and JSON takes 6 bytes for the control.
    week = "2026-02-09"
    for what, titles in [
        ("10,000 long names", [f"{n:04}" + "\ufdfa" * 53 + "xx" for n in range(10_000)]),
        ("10,000 names of controls", [f"{n:04}" + "\x01" * 161 for n in range(10_000)]),
        ("one name of accents", ["e" + "\u0301\u0316" * 499_980]),
        ("one name of dots on an i", ["i" + "\u0307\u0316" * 499_980]),
    ]:
        log = log_of(week, titles)
        assert 1_990_000 < len(log.encode()) <= 2_000_000
        reply, _ = send_timed(pat, what, week, log)
        assert [name["title"] for name in reply["unmatched"]] == titles
    send_timed(pat, "2 million columns", week, HEADER.strip() + "," * 1_999_900, "?allow_empty=true")


with Servers() as servers:
    # Each song has 2 plays that have no record, as an earlier release left them. The tables aren't analyzed,
    # which is when a log is hardest for Postgres to plan.
    fill_ledger(SONG_COUNT, plays=2)
    psql("insert into unkeyed_song_2 select id from song")
    servers.restart_all()

    admin = Admin()
    for check in [check_eight_at_once, check_usual_week, check_logs_among_reports, check_largest_logs]:
        check(admin)
