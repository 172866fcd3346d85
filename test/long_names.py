#!/usr/bin/env python3
# Downloads a review and an export that are larger than one request's memory from the built server. The
# ledger's names are the longest that POST /songs takes, and all of its songs are due.
# The checks share the ledger, but only one of them changes a song, so they can run in any order.
import csv
import http.client
import io

from harness import Admin, Servers, fill_ledger, psql

SONG_COUNT = 120_000
ARTIST = "🎵" * 300


def start_download(admin, path):
    response = admin.open("GET", path)
    assert response.status == 200, (path, response.status)
    return response


def peak_megabytes(process):
    with open(f"/proc/{process.pid}/status") as status:
        return next(int(line.split()[1]) for line in status if line.startswith("VmHWM:")) // 1024


def check_reads(servers):
    pat = Admin()
    ids = range(1, SONG_COUNT + 1)

    # More clients stop reading than the server has connections to the database, and a move still goes
    # through. It isn't in an export that had already begun.
    stalled = [start_download(pat, path) for path in ["/moves.csv", "/review", "/moves.csv"]]
    pat.expect(201, "POST", "/songs/1/moves", {"to": "current"})

    rows = csv.DictReader(io.TextIOWrapper(stalled[0], "utf-8-sig", newline=""))
    assert [int(row["song_id"]) for row in rows if row["artist"] == ARTIST] == list(ids)
    assert [song["id"] for song in pat.get("/review")["due"]] == sorted(ids[1:], key=lambda n: -(n % 3))

    megabytes = peak_megabytes(servers.processes[0])
    assert megabytes < 100, megabytes  # Each reply has about 300.


def check_downloads_end_when_shut_out(servers):
    for name in ["kim", "sam"]:
        servers.restart(0, ADMIN_NAME=name)
    kim, sam = Admin("kim"), Admin("sam")
    downloads = {path: start_download(kim, path) for path in ["/moves.csv", "/review"]}
    kim_id = next(member["id"] for member in sam.get("/members")["items"] if member["name"] == "kim")
    sam.expect(204, "POST", f"/members/{kim_id}/disable")

    for path, download in downloads.items():
        try:
            download.read()
        except (http.client.IncompleteRead, ConnectionResetError):
            continue
        raise AssertionError(f"a disabled admin read all of {path}")


with Servers(copy_count=1, SQL_POOL="2") as running:
    fill_ledger(SONG_COUNT, f"'{ARTIST}'", "lpad(n::text, 300, '🎶')", since="date '2020-01-06' - n % 3 * 7")
    psql("analyze song, move")
    for check in [check_reads, check_downloads_end_when_shut_out]:
        check(running)
