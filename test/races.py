#!/usr/bin/env python3
# Races two copies of the built server: for the same write, against a rename by hand, and as each adds an
# admin. Each check has an empty database of its own.
from collections import Counter
from concurrent.futures import ThreadPoolExecutor

from harness import Admin, Servers, at_once, psql


def check_same_write_at_once(servers):
    pat = Admin()

    def race(count, path, body):
        return Counter(at_once(count, lambda i: pat.call("POST", path, body, copy=i)[0]))

    statuses = race(20, "/songs", {"artist": "Ida", "title": "Night Bus"})
    assert statuses == {201: 1, 409: 19}, statuses
    song = pat.get("/songs")["items"][0]["id"]

    statuses = race(100, f"/songs/{song}/plays", {"category": "power", "count": 1})
    assert statuses == {200: 100}, statuses
    statuses = race(20, f"/songs/{song}/moves", {"to": "current"})
    assert statuses == {201: 1, 409: 19}, statuses

    servers.restart(0)
    moves = [(move["to_category"], move["plays"]) for move in pat.get("/moves")["items"]]
    assert moves == [("power", 0), ("current", 100)], moves


def until_keys_have_lock(condition):
    """Returns SQL that waits for such a lock on the table of keys."""
    return f"""
        set statement_timeout = '30s';
        do $$ begin
          while not exists (select from pg_locks where relation = 'song_key_2'::regclass and {condition}) loop
            perform pg_sleep(0.01);
          end loop;
        end $$;
        """


def check_rename_by_hand_while_keying(_):
    """The song is renamed again after the server has read its name, and before that name's key is saved."""
    pat = Admin()
    song = pat.expect(201, "POST", "/songs", {"artist": "Ida", "title": "Night Bus"})["id"]
    psql(f"update song set title = 'Hello' where id = {song}")
    with ThreadPoolExecutor(1) as pool:
        renaming = pool.submit(psql, f"""
            lock song_key_2 in exclusive mode;
            {until_keys_have_lock("not granted")}
            update song set title = 'Skyfall' where id = {song}
            """)
        psql(until_keys_have_lock("mode = 'ExclusiveLock'"))
        refusal = pat.expect(409, "POST", "/songs", {"artist": "Ida", "title": "Skyfall"})
        renaming.result()
    assert refusal["code"] == "duplicate_song", refusal


def check_admins_added_at_once(servers):
    for turn in range(5):
        servers.restart_all(lambda copy: {"ADMIN_NAME": f"admin {turn} {copy}"})
    roles = [member["role"] for member in Admin().get("/members")["items"]]
    assert len(set(roles)) == 11, roles


for check in [check_same_write_at_once, check_rename_by_hand_while_keying, check_admins_added_at_once]:
    with Servers(POWER_PLAYS="100") as running:
        check(running)
