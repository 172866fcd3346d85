#!/usr/bin/env python3
# Sends airplay logs to two copies of the built server: at once, on a large ledger, and at their largest.
# It's given the program's path in PROGRAM, a free port in PORT, and an empty database in DATABASE_URL.
import http.client
import json
import os
import socket
import subprocess
import time
from concurrent.futures import ThreadPoolExecutor
from datetime import datetime, timedelta

PORTS = [int(os.environ["PORT"]), int(os.environ["PORT"]) + 1]
SETTINGS = {"ADMIN_NAME": "admin", "ADMIN_PASSWORD": "secret of admin"}
SONG_COUNT = 50_000
HEADER = "played_at,artist,title\n"
servers = []
token = None


def start_both():
    for port in PORTS:
        server = subprocess.Popen([os.environ["PROGRAM"]], env={**os.environ, **SETTINGS, "PORT": str(port)})
        servers.append(server)
        while True:
            assert server.poll() is None, "the server didn't start"
            try:
                socket.create_connection(("127.0.0.1", port)).close()
                break
            except ConnectionRefusedError:
                time.sleep(0.05)


def stop_both():
    for server in servers:
        server.kill()
        server.wait()


def call(method, path, body=None, copy=0):
    """Sends a text as CSV, and anything else as JSON. Returns the reply, which has to be a 200."""
    is_csv = isinstance(body, str)
    headers = {"Content-Type": "text/csv" if is_csv else "application/json"}
    if token:
        headers["Authorization"] = f"Bearer {token}"
    connection = http.client.HTTPConnection("127.0.0.1", PORTS[copy % 2], timeout=60)
    connection.request(method, path, body and (body if is_csv else json.dumps(body)).encode(), headers)
    response = connection.getresponse()
    reply = json.load(response)
    connection.close()
    assert response.status == 200, (response.status, reply)
    return reply


def psql(statements):
    command = ["psql", "-q", "-1", "-v", "ON_ERROR_STOP=1", os.environ["DATABASE_URL"]]
    subprocess.run(command, check=True, text=True, input=statements)


def fill_ledger():
    """Each song has 2 plays that have no record, as an earlier release left them. The rows are sound,
    and the database's rules are off only to save time."""
    psql(f"""
        alter table song disable trigger user;
        alter table move disable trigger user;
        insert into song (id, artist, title, name_key, category, since, plays, move_count)
        select n, 'The Lanterns', 'Song ' || n, n, 'power', '2020-01-06', 2, 1 from generate_series(1, {SONG_COUNT}) n;
        insert into move (song_id, number, to_category, plays, week, moved_at, member_id)
        select id, 1, 'power', 0, since, since, (select id from st_member) from song;
        insert into unkeyed_song_2 select id from song;
        alter table song enable trigger user;
        alter table move enable trigger user
        """)


def log_of(week, titles):
    began = datetime.fromisoformat(week)
    return HEADER + "".join(f"{began + timedelta(minutes=at)},The Lanterns,{title}\n" for at, title in enumerate(titles))


def songs(ids):
    return [f"Song {id}" for id in ids]


def send_timed(what, week, log, query=""):
    began = time.monotonic()
    reply = call("PUT", f"/airplay/{week}{query}", log)
    took = time.monotonic() - began
    print(f"{what}: {took:.2f} s")
    assert call("GET", f"/airplay/{week}", copy=1) == reply
    return reply, took


def counts_of(song):
    return [item["count"] for item in call("GET", f"/songs/{song}/plays")["items"]]


def check_eight_at_once():
    log = log_of("2026-01-05", songs([1, 2, 1, 1]))
    with ThreadPoolExecutor(8) as pool:
        list(pool.map(lambda i: call("PUT", "/airplay/2026-01-05", log, copy=i), range(8)))
    assert call("GET", "/songs/1")["plays"] == 5 and counts_of(1) == [3]
    assert call("POST", "/songs/1/plays", {"category": "power", "count": -2})["plays"] == 3


def check_usual_week():
    ids = range(80, 48_001, 80)
    reply, took = send_timed("3,000 rows for 600 songs", "2026-01-12", log_of("2026-01-12", songs(ids) * 5))
    assert [(song["song_id"], song["count"]) for song in reply["songs"]] == [(id, 5) for id in ids]
    assert took < 5, took


def check_logs_among_reports():
    """Six logs for two weeks, with songs in common, race each other and a stream of reports."""
    weeks = ["2026-01-19", "2026-01-26"]

    def send(i):
        if i >= 6:
            for _ in range(25):
                call("POST", f"/songs/{1_300 + i}/plays", {"category": "power", "count": 1}, copy=i)
            return
        week = weeks[i // 3]
        call("PUT", f"/airplay/{week}", log_of(week, songs(range(1_001 + 50 * i, 1_601 + 50 * i)) * (i + 1)), copy=i)

    with ThreadPoolExecutor(8) as pool:
        list(pool.map(send, range(8)))

    logged = [song for week in weeks for song in call("GET", f"/airplay/{week}")["songs"]]
    for id in range(1_001, 1_851, 5):
        plays = 2 + (25 if id in (1_306, 1_307) else 0) + sum(song["count"] for song in logged if song["song_id"] == id)
        assert call("GET", f"/songs/{id}")["plays"] == plays == 2 + sum(counts_of(id)), id


def check_largest_logs():
    week = "2026-02-02"
    for what, ids in [("10,000 songs", range(20_001, 30_001)), ("10,000 others in their place", range(30_001, 40_001))]:
        reply, _ = send_timed(what, week, log_of(week, songs(ids)))
        assert [song["song_id"] for song in reply["songs"]] == list(ids)
    assert (counts_of(20_001), counts_of(39_999)) == ([1, -1], [1])

    # The ligature has 18 letters when names are compared, and JSON takes 6 bytes for the control.
    week = "2026-02-09"
    for what, titles in [
        ("10,000 long names", [f"{n:04}" + "\ufdfa" * 53 + "xx" for n in range(10_000)]),
        ("10,000 names of controls", [f"{n:04}" + "\x01" * 161 for n in range(10_000)]),
        ("one name of accents", ["e" + "\u0301\u0316" * 499_980]),
        ("one name of dots on an i", ["i" + "\u0307\u0316" * 499_980]),
    ]:
        log = log_of(week, titles)
        assert 1_990_000 < len(log.encode()) <= 2_000_000
        reply, _ = send_timed(what, week, log)
        assert [name["title"] for name in reply["unmatched"]] == titles
    send_timed("2 million columns", week, HEADER.strip() + "," * 1_999_900, "?allow_empty=true")


try:
    start_both()
    token = call("POST", "/login", {"name": "admin", "password": "secret of admin"})["token"]
    fill_ledger()
    stop_both()
    start_both()
    check_eight_at_once()
    check_usual_week()
    check_logs_among_reports()
    check_largest_logs()
finally:
    stop_both()
