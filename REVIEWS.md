# Reviews

## 2027-01-07, at 93f2202
Two bugs, both narrow. The first needs an edit by hand in the database, and the second a Turkish name.

### Bugs
Each was seen on the built server, with POWER_PLAYS=3 and songs that were added before the log's week.

**1. A song that was renamed by hand still takes the plays of its old name, and blocks that name.**
Add "Hello" by Adele (song 1). Run `update song set title = 'Skyfall' where id = 1`, which the database accepts, and which was the only way to mend a name before `PATCH`. Then send this to `PUT /airplay/2027-01-04`:

    played_at,artist,title
    2027-01-04 10:00:00,Adele,Hello
    2027-01-05 10:00:00,Adele,Hello
    2027-01-06 10:00:00,Adele,Hello

- Right: the three rows are unmatched, and "Hello" can be added. README.md says that a row belongs to the song whose name matches, that any other row is unmatched, and that a duplicate is one that matches a stored song. No stored song is called "Hello".
- Seen: 200, with "Skyfall" in `songs` with the count 3, and nothing unmatched. "Skyfall" has 3 plays that it never had. `POST /songs` for "Hello" by Adele, and correcting another song to that name, each get 409 `duplicate_song`, naming song 1.
- It stays so after a restart, and after `PATCH /songs/1` with `{"title":"SKYFALL"}`. Correcting the song to a different title and back frees the name.

**2. A name with the Turkish ı or İ doesn't match itself in capitals, so it gets around its cooldown.**
Add "Delikanlım" by Yıldız Tilbe, and move it to current. Then send `POST /songs` with `{"artist":"YILDIZ TİLBE","title":"DELİKANLIM"}`.

- Right: 409 `duplicate_song`. The names differ only in case, and README.md says that the comparison ignores case, with no exception.
- Seen: 201. The song is now in power, and also in current with six weeks of its cooldown left.
- A log's rows for it are unmatched too, whether they're spelled `YILDIZ TİLBE,DELİKANLIM` or, as most programs would capitalize it, `YILDIZ TILBE,DELIKANLIM`.

### For the owner to decide
README.md or NOTES.md names each of these gaps. Each was tried, and could hurt a user.

- **Any member can get around a cooldown, and the history won't show it.** Rename a song that's cooling down, and add its old name: it's in power at once. The export then shows the earlier moves under the new name, and nothing in the ledger says who renamed it, or what it was called. Should corrections be recorded, or the old name be held until the cooldown ends?
- **Sending an old log again after a correction takes plays away.** A song had 3 plays from a log that spelled it "Nigth Bus". After its correction, the same file got 200 and left it with 0. The reply only lists the rows as unmatched. Should it say which songs lost plays?
- **A song that was added beside its misspelling can't be merged with it.** The correction gets 409, so both stay for good, each with its own plays and cooldown.
- **An admin can act in a member's name.** An admin reset ann, used the code and added songs, and the export says that ann added them.
- **One song with a damaged history stops a whole week's log,** with 500, until someone repairs it in the database.

### What else was tried, and was right
- Logs: each kind of line ending, byte-order marks, other encodings, stray quotes, repeated rows, two files joined, an upload cut short, the export sent as a log, both changes of the clocks in Chicago, and the year 1. Logs of 10,000 rows and nearly 2 MB took under 1 s.
- Odd names, counts, query strings and JSON on the songs' routes, and titles such as "7/11", "4:44" and "007" in the export.
- Strangers, a disabled member's retry, one key used by two members, an earlier admin inviting or resetting a later one, and starting with a member's name as ADMIN_NAME.
- 2,500 logs, corrections, additions, reports and moves, 12 at a time through two copies, of which one was killed three times. Every song's plays agreed with its logs and reports, and no two songs had one name.
- With 100,000 songs, the review took 1 s, the export 2 s, and a log for 10,000 of them 8 s.

Retrying a log of nearly 2 MB under the same `Idempotency-Key` gets 409 `already_done`, and not the first reply. Nothing counts twice, but README.md doesn't list that code.

A return to power after a whole cooldown, and an upgrade from an earlier release, weren't tried.

### What's called proved
In a scratch copy, all 71 claims still held with three slips made together in src/ledger.stet: dropping the record of a report by hand, swapping a song's plays in the earlier log with those in the new one, and saving none of a log's plays. So the rules about plays and their records are proved of the function that works them out, but not of what it's given, nor of all that's saved. The program itself got these right.
