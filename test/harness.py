"""What the scripts here share: starting the built server, signing in, calling it and filling its ledger.

A script is given the program's path in PROGRAM, a free port in PORT, and an empty database in DATABASE_URL.
"""
import http.client
import json
import os
import socket
import subprocess
import time
from concurrent.futures import ThreadPoolExecutor

PASSWORD = "an admin's secret"


def psql(statements):
    """Runs them in one transaction."""
    command = ["psql", "-q", "-1", "-v", "ON_ERROR_STOP=1", os.environ["DATABASE_URL"]]
    subprocess.run(command, check=True, encoding="utf-8", input=f"set client_encoding = 'UTF8'; {statements}")


# `Servers` drops every table, so refuse a database that had any before this script began.
psql("do $$ begin assert not exists (select from pg_tables where schemaname = 'public'), 'the database has to be empty'; end $$")


def at_once(count, send, workers=20):
    """Calls `send` with each number below `count`, from that many threads, and returns the results in order."""
    with ThreadPoolExecutor(workers) as pool:
        return list(pool.map(send, range(count)))


def port_of(copy):
    """There are up to two copies, so a race can use each request's number as its copy's."""
    return int(os.environ["PORT"]) + copy % 2


class Servers:
    """In a `with`, empties the database and runs copies of the server on it, with pat as their admin."""

    def __init__(self, copy_count=2, **settings):
        self.copy_count = copy_count
        self.settings = {"ADMIN_NAME": "pat", "ADMIN_PASSWORD": PASSWORD, **settings}
        self.processes = {}

    def __enter__(self):
        psql("set client_min_messages = warning; drop schema public cascade; create schema public")
        try:
            for copy in range(self.copy_count):
                self.restart(copy)
        except BaseException:
            self.stop_all()
            raise
        return self

    def __exit__(self, *_):
        self.stop_all()

    def stop(self, copy):
        if process := self.processes.pop(copy, None):
            process.kill()
            process.wait()

    def stop_all(self):
        for copy in range(self.copy_count):
            self.stop(copy)

    def restart(self, copy, **settings):
        """Kills the copy if it's running, starts it, and waits until it listens."""
        self.stop(copy)
        env = {**os.environ, **self.settings, **settings, "PORT": str(port_of(copy))}
        process = self.processes[copy] = subprocess.Popen([os.environ["PROGRAM"]], env=env)
        while process.poll() is None:
            try:
                socket.create_connection(("127.0.0.1", port_of(copy))).close()
                return
            except ConnectionRefusedError:
                time.sleep(0.05)
        raise AssertionError("the server didn't start")

    def restart_all(self, settings_of=lambda copy: {}):
        """Starts the copies at the same time."""
        self.stop_all()
        at_once(self.copy_count, lambda copy: self.restart(copy, **settings_of(copy)))


class Admin:
    """A client that's signed in. It sends a text as CSV, and any other body as JSON."""

    def __init__(self, name="pat"):
        self.headers = {}
        token = self.expect(200, "POST", "/login", {"name": name, "password": PASSWORD})["token"]
        self.headers = {"Authorization": f"Bearer {token}"}

    def open(self, method, path, body=None, copy=0):
        """Returns the response, with its body still unread."""
        is_csv = isinstance(body, str)
        headers = {**self.headers, "Content-Type": "text/csv" if is_csv else "application/json", "Connection": "close"}
        connection = http.client.HTTPConnection("127.0.0.1", port_of(copy), timeout=60)
        connection.request(method, path, None if body is None else (body if is_csv else json.dumps(body)).encode(), headers)
        return connection.getresponse()

    def call(self, method, path, body=None, copy=0):
        """Returns the response's status, and its JSON or its text."""
        with self.open(method, path, body, copy) as response:
            text = response.read().decode("utf-8-sig")
        return response.status, json.loads(text) if "json" in response.getheader("Content-Type", "") else text

    def expect(self, status, method, path, body=None, copy=0):
        """Returns the JSON or the text of a response that has to have this status."""
        found, reply = self.call(method, path, body, copy)
        assert found == status, (method, path, found, reply)
        return reply

    def get(self, path, copy=0):
        return self.expect(200, "GET", path, copy=copy)


class Timer:
    """In a `with`, prints how long its block took, and keeps that in `seconds`."""

    def __init__(self, what):
        self.what = what

    def __enter__(self):
        self.began = time.monotonic()
        return self

    def __exit__(self, *_):
        self.seconds = time.monotonic() - self.began
        print(f"{self.what}: {self.seconds:.2f} s")


def fill_ledger(count, artist="'The Lanterns'", title="'Song ' || n", since="date '2020-01-06'", plays=0,
                last_move_count=1, has_rules=False):
    """Loads songs in power into an empty ledger, with the ids 1 to `count`.

    `artist`, `title` and `since` are SQL, in which n is the song's id. The last song may have an odd number of
    moves, in and out of power a week apart. The rows are sound, so the database's rules may be left off to
    save time. But it's one of those that asks the server for the songs' keys.
    """
    def triggers(state):
        return "" if has_rules else f"alter table song {state} trigger user; alter table move {state} trigger user;"

    psql(f"""
        {triggers("disable")}
        insert into song (id, artist, title, name_key, category, since, plays, move_count)
        select n, {artist}, {title}, n, 'power', {since}, {plays}, case when n = {count} then {last_move_count} else 1 end
        from generate_series(1, {count}) n;
        insert into move (song_id, number, from_category, to_category, plays, week, moved_at, member_id)
        select id, n, case when n = 1 then null when n % 2 = 0 then 'power' else 'current' end,
          case when n % 2 = 0 then 'current' else 'power' end,
          0, since - 7 * (move_count - n)::int, since, (select min(id) from st_member)
        from song, generate_series(1, move_count) n order by id, n;
        {triggers("enable")}
        select setval('song_id_seq', max(id)) from song \\gset
        """)
