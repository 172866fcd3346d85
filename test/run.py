#!/usr/bin/env python3
# Races two copies of the built server on one database, and then reads a large ledger through them.
# It's given the program's path in PROGRAM, a free port in PORT, and an empty database in DATABASE_URL.
import csv
import http.client
import io
import json
import os
import socket
import subprocess
import time
from collections import Counter
from concurrent.futures import ThreadPoolExecutor

PORTS = [int(os.environ["PORT"]), int(os.environ["PORT"]) + 1]
SETTINGS = {"ADMIN_NAME": "admin", "ADMIN_PASSWORD": "secret of admin", "POWER_PLAYS": "100"}
MANY_SONGS = 100_000
servers = []
token = None


def start(port, **settings):
    env = {**os.environ, **SETTINGS, **settings, "PORT": str(port)}
    server = subprocess.Popen([os.environ["PROGRAM"]], env=env)
    servers.append(server)
    while server.poll() is None:
        try:
            socket.create_connection(("127.0.0.1", port)).close()
            return
        except ConnectionRefusedError:
            time.sleep(0.05)
    raise AssertionError("the server didn't start")


def call(method, path, body=None, copy=0):
    """Returns the response's status, and its JSON or its text."""
    headers = {"Content-Type": "application/json"}
    if token:
        headers["Authorization"] = f"Bearer {token}"
    connection = http.client.HTTPConnection("127.0.0.1", PORTS[copy % 2], timeout=60)
    connection.request(method, path, None if body is None else json.dumps(body), headers)
    response = connection.getresponse()
    text = response.read().decode("utf-8-sig")
    connection.close()
    return response.status, json.loads(text) if "json" in response.getheader("Content-Type") else text


def get(path):
    began = time.monotonic()
    status, body = call("GET", path)
    print(f"GET {path}: {status} in {time.monotonic() - began:.2f} s")
    assert status == 200, body
    return body


def race(count, path, body):
    """Sends the same write to both copies, 20 at a time, and counts the statuses."""
    with ThreadPoolExecutor(20) as pool:
        return Counter(pool.map(lambda i: call("POST", path, body, copy=i)[0], range(count)))


def psql(statements):
    command = ["psql", "-q", "-1", "-v", "ON_ERROR_STOP=1", os.environ["DATABASE_URL"]]
    subprocess.run(command, check=True, text=True, input=statements)


def check_races():
    statuses = race(20, "/songs", {"artist": "Ida", "title": "Night Bus"})
    assert statuses == {201: 1, 409: 19}, statuses
    song = get("/songs")["items"][0]["id"]

    statuses = race(100, f"/songs/{song}/plays", {"category": "power", "count": 1})
    assert statuses == {200: 100}, statuses
    statuses = race(20, f"/songs/{song}/moves", {"to": "current"})
    assert statuses == {201: 1, 409: 19}, statuses

    servers[0].kill()
    servers[0].wait()
    start(PORTS[0])
    moves = [(move["to_category"], move["plays"]) for move in get("/moves")["items"]]
    assert moves == [("power", 0), ("current", 100)], moves


def until_keys_have_lock(condition):
    """Returns SQL that waits for such a lock on the table of keys."""
    return f"""
        set statement_timeout = '30s';
        do $$ begin
          while not exists (select from pg_locks where relation = 'song_key_2'::regclass and {condition}) loop
            perform pg_sleep(0.01);
          end loop;
        end $$;
        """


def check_rename_by_hand_while_keying():
    """The song is renamed again after the server has read its name, and before that name's key is saved."""
    psql("update song set title = 'Hello'")
    with ThreadPoolExecutor(1) as pool:
        renaming = pool.submit(psql, f"""
            lock song_key_2 in exclusive mode;
            {until_keys_have_lock("not granted")}
            update song set title = 'Skyfall'
            """)
        psql(until_keys_have_lock("mode = 'ExclusiveLock'"))
        status, body = call("POST", "/songs", {"artist": "Ida", "title": "Skyfall"})
        renaming.result()
    assert status == 409 and body["code"] == "duplicate_song", body


def restart_both(settings_of):
    """Starts the two copies at the same time."""
    for server in servers:
        server.kill()
        server.wait()
    with ThreadPoolExecutor(2) as pool:
        list(pool.map(lambda port: start(port, **settings_of(port)), PORTS))


def check_admins_added_at_once():
    for turn in range(5):
        restart_both(lambda port: {"ADMIN_NAME": f"admin {turn} {port}"})
    roles = [member["role"] for member in get("/members")["items"]]
    assert len(set(roles)) == 11, roles


def check_large_ledger():
    """Every song that's added here is due. The last has gone in and out of power for 20 years."""
    psql(f"""
        insert into song (id, artist, title, name_key, category, since, plays, move_count)
        select 1000 + n, 'The Lanterns', 'Song number ' || n, n, 'power', '2020-01-06', 0,
          case when n = {MANY_SONGS} then 1001 else 1 end
        from generate_series(1, {MANY_SONGS}) n;
        insert into move (song_id, number, from_category, to_category, plays, week, moved_at, member_id)
        select id, n, case when n = 1 then null when n % 2 = 0 then 'power' else 'current' end,
          case when n % 2 = 0 then 'current' else 'power' end,
          0, since - 7 * (move_count - n)::int, since, (select id from st_member)
        from song, generate_series(1, move_count) n where id > 1000;
        analyze song, move
        """)
    assert len(get("/review")["due"]) == MANY_SONGS
    assert len(get("/songs?category=power")["items"]) == 200
    assert len(get("/moves?first_week=2020-01-13")["items"]) == 2
    assert call("POST", f"/songs/{1000 + MANY_SONGS}/moves", {"to": "current"})[0] == 201

    rows = list(csv.DictReader(io.StringIO(get("/moves.csv"), newline="")))
    assert len(rows) == MANY_SONGS + 1003, len(rows)
    assert (rows[-1]["title"], rows[-1]["to_category"]) == (f"Song number {MANY_SONGS}", "current")


def check_adding_to_large_ledger():
    """Its songs were loaded without keys, which both copies then filled in as they started."""
    began = time.monotonic()
    for number in range(1, MANY_SONGS, 2000):
        status, body = call("POST", "/songs", {"artist": "the lanterns", "title": f"SONG NUMBER {number}"})
        assert status == 409 and body["error"].endswith(f"song {1000 + number}."), body
        assert call("POST", "/songs", {"artist": "Ida", "title": f"Song number {number}"})[0] == 201
    print(f"POST /songs: 100 in {time.monotonic() - began:.2f} s")

    titles = [f"It{apostrophe}s Late{dash}ish" for apostrophe in "'‘’ʼ" for dash in "-‐–—−"]
    with ThreadPoolExecutor(20) as pool:
        statuses = Counter(pool.map(
            lambda i: call("POST", "/songs", {"artist": "Ida", "title": titles[i]}, copy=i)[0], range(20)))
    assert statuses == {201: 1, 409: 19}, statuses


def check_correcting_in_large_ledger():
    began = time.monotonic()
    for number in range(1, MANY_SONGS, 2000):
        path = f"/songs/{1000 + number}"
        status, body = call("PATCH", path, {"title": f"SONG NUMBER {number + 1}"})
        assert status == 409 and body["error"].endswith(f"song {1001 + number}."), body
        assert call("PATCH", path, {"title": f"Tune number {number}"}, copy=1)[0] == 200
    print(f"PATCH /songs/:id: 100 in {time.monotonic() - began:.2f} s")

    # The longest name goes to the song with the longest history.
    path, longest = f"/songs/{1000 + MANY_SONGS}", {"artist": "🎵" * 300, "title": "🎶" * 300}
    expected = {**get(path), **longest}
    assert call("PATCH", path, longest) == (200, expected)

    titles = [f"We{apostrophe}re Late{dash}ish" for apostrophe in "'‘’ʼ" for dash in "-‐–—−"]
    with ThreadPoolExecutor(20) as pool:
        statuses = Counter(pool.map(
            lambda i: call("PATCH", f"/songs/{1100 + i}", {"title": titles[i]}, copy=i)[0], range(20)))
    assert statuses == {200: 1, 409: 19}, statuses


def check_held_names_in_large_ledger():
    """A song that has had a great many names is renamed while it cools down, as others ask for its name."""
    song, path = 1000 + MANY_SONGS, f"/songs/{1000 + MANY_SONGS}"
    psql(f"""
        insert into correction (song_id, old_artist, old_title, artist, title, old_key, left_power, member_id, corrected_at)
        select id, artist, n, artist, title, n, left_power, (select min(id) from st_member), now()
        from song, generate_series(1, 20000) n where id = {song}
        """)
    assert len(get(f"{path}/corrections")["items"]) == 200

    began = time.monotonic()
    for turn in range(10):
        name = {"artist": "Ida", "title": f"Held {turn}"}
        assert call("PATCH", path, name)[0] == 200

        def send(i):
            if i == turn:
                return call("PATCH", path, {"title": "Late Bus"}, copy=i)
            return call("POST", "/songs", name, copy=i) if i % 4 < 2 else call("PATCH", f"/songs/{1200 + i}", name, copy=i)

        with ThreadPoolExecutor(20) as pool:
            replies = list(pool.map(send, range(20)))
        assert replies.pop(turn)[0] == 200
        assert all(status == 409 and body["error"].endswith(f"song {song}.") for status, body in replies), replies
        assert call("POST", "/songs", name)[1]["code"] == "cooling_down"
    print(f"10 races for a held name: {time.monotonic() - began:.2f} s")


try:
    for port in PORTS:
        start(port)
    token = call("POST", "/login", {"name": "admin", "password": "secret of admin"})[1]["token"]
    check_races()
    check_rename_by_hand_while_keying()
    check_large_ledger()
    check_admins_added_at_once()
    check_adding_to_large_ledger()
    check_correcting_in_large_ledger()
    check_held_names_in_large_ledger()
finally:
    for server in servers:
        server.kill()
        server.wait()
