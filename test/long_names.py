#!/usr/bin/env python3
# Reads a ledger that's larger than one request's memory through the built server. Its names are the
# longest that POST /songs takes, and all of its songs are due.
# It's given the program's path in PROGRAM, a free port in PORT, and an empty database in DATABASE_URL.
import csv
import http.client
import io
import json
import os
import socket
import subprocess
import time
import urllib.request

URL = f"http://127.0.0.1:{os.environ['PORT']}"
ADMIN = {"name": "admin", "password": "secret of admin"}
SETTINGS = {"ADMIN_NAME": ADMIN["name"], "ADMIN_PASSWORD": ADMIN["password"], "SQL_POOL": "2"}
SONG_COUNT = 120_000
ARTIST = "🎵" * 300


def wait_for(server):
    while server.poll() is None:
        try:
            socket.create_connection(("127.0.0.1", int(os.environ["PORT"]))).close()
            return
        except ConnectionRefusedError:
            time.sleep(0.05)
    raise AssertionError("the server didn't start")


def fill_ledger():
    """The rows are sound, and the database's rules are off only to save time."""
    subprocess.run(["psql", "-q", "-1", "-v", "ON_ERROR_STOP=1", os.environ["DATABASE_URL"]], check=True, encoding="utf-8", input=f"""
        set client_encoding = 'UTF8';
        alter table song disable trigger user;
        alter table move disable trigger user;
        insert into song (id, artist, title, name_key, category, since, plays, move_count)
        select n, '{ARTIST}', lpad(n::text, 300, '🎶'), n, 'power', date '2020-01-06' - n % 3 * 7, 0, 1
        from generate_series(1, {SONG_COUNT}) n;
        insert into move (song_id, number, to_category, plays, week, moved_at, member_id)
        select id, 1, 'power', 0, since, since, (select id from st_member) from song order by song.id;
        analyze song, move
        """)


def call(path, headers, body=None):
    """Raises an error unless the status is 2xx."""
    return urllib.request.urlopen(urllib.request.Request(URL + path, body, headers), timeout=60)


def log_in(member):
    login = call("/login", {"Content-Type": "application/json"}, json.dumps(member).encode())
    return {"Authorization": f"Bearer {json.load(login)['token']}"}


def check_reads():
    headers = log_in(ADMIN)
    ids = range(1, SONG_COUNT + 1)

    # More clients stop reading than the server has connections to the database, and a move still goes
    # through. It isn't in an export that had already begun.
    stalled = [call(path, headers) for path in ["/moves.csv", "/review", "/moves.csv"]]
    call("/songs/1/moves", {**headers, "Content-Type": "application/json"}, b'{"to": "current"}')

    rows = csv.DictReader(io.TextIOWrapper(stalled[0], "utf-8-sig", newline=""))
    assert [int(row["song_id"]) for row in rows if row["artist"] == ARTIST] == list(ids)

    due = json.load(call("/review", headers))["due"]
    assert [song["id"] for song in due] == sorted(ids[1:], key=lambda n: -(n % 3))


def check_downloads_end_when_shut_out():
    old, new = log_in(ADMIN), log_in({**ADMIN, "name": "sam"})
    downloads = [call(path, old) for path in ["/moves.csv", "/review"]]
    old_id = json.load(call("/members", new))["items"][0]["id"]
    call(f"/members/{old_id}/disable", new, b"")

    for download in downloads:
        try:
            download.read()
        except (http.client.IncompleteRead, ConnectionResetError):
            continue
        raise AssertionError(f"a disabled admin read all of {download.url}")


def peak_megabytes(server):
    with open(f"/proc/{server.pid}/status") as status:
        return next(int(line.split()[1]) for line in status if line.startswith("VmHWM:")) // 1024


server = subprocess.Popen([os.environ["PROGRAM"]], env={**os.environ, **SETTINGS})
try:
    wait_for(server)
    fill_ledger()
    check_reads()
    assert peak_megabytes(server) < 100, peak_megabytes(server)  # Each reply has about 300.

    server.kill()
    server.wait()
    server = subprocess.Popen([os.environ["PROGRAM"]], env={**os.environ, **SETTINGS, "ADMIN_NAME": "sam"})
    wait_for(server)
    check_downloads_end_when_shut_out()
finally:
    server.kill()
    server.wait()
