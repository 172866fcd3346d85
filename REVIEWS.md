# Reviews

## 2027-01-07, at 93f2202
Two bugs, both narrow. The first needs an edit by hand in the database, and the second a Turkish name.

### Bugs
Each was seen on the built server, with POWER_PLAYS=3 and songs that were added before the log's week.

**1. A song that was renamed by hand still takes the plays of its old name, and blocks that name.**
Add "Hello" by Adele (song 1). Run `update song set title = 'Skyfall' where id = 1`, which the database accepts, and which was the only way to mend a name before `PATCH`. Then send this to `PUT /airplay/2027-01-04`:

    played_at,artist,title
    2027-01-04 10:00:00,Adele,Hello
    2027-01-05 10:00:00,Adele,Hello
    2027-01-06 10:00:00,Adele,Hello

- Right: the three rows are unmatched, and "Hello" can be added. README.md says that a row belongs to the song whose name matches, that any other row is unmatched, and that a duplicate is one that matches a stored song. No stored song is called "Hello".
- Seen: 200, with "Skyfall" in `songs` with the count 3, and nothing unmatched. "Skyfall" has 3 plays that it never had. `POST /songs` for "Hello" by Adele, and correcting another song to that name, each get 409 `duplicate_song`, naming song 1.
- It stays so after a restart, and after `PATCH /songs/1` with `{"title":"SKYFALL"}`. Correcting the song to a different title and back frees the name.

**2. A name with the Turkish ı or İ doesn't match itself in capitals, so it gets around its cooldown.**
Add "Delikanlım" by Yıldız Tilbe, and move it to current. Then send `POST /songs` with `{"artist":"YILDIZ TİLBE","title":"DELİKANLIM"}`.

- Right: 409 `duplicate_song`. The names differ only in case, and README.md says that the comparison ignores case, with no exception.
- Seen: 201. The song is now in power, and also in current with six weeks of its cooldown left.
- A log's rows for it are unmatched too, whether they're spelled `YILDIZ TİLBE,DELİKANLIM` or, as most programs would capitalize it, `YILDIZ TILBE,DELIKANLIM`.

### For the owner to decide
README.md or NOTES.md names each of these gaps. Each was tried, and could hurt a user.

- **Any member can get around a cooldown, and the history won't show it.** Rename a song that's cooling down, and add its old name: it's in power at once. The export then shows the earlier moves under the new name, and nothing in the ledger says who renamed it, or what it was called. Should corrections be recorded, or the old name be held until the cooldown ends?
- **Sending an old log again after a correction takes plays away.** A song had 3 plays from a log that spelled it "Nigth Bus". After its correction, the same file got 200 and left it with 0. The reply only lists the rows as unmatched. Should it say which songs lost plays?
- **A song that was added beside its misspelling can't be merged with it.** The correction gets 409, so both stay for good, each with its own plays and cooldown.
- **An admin can act in a member's name.** An admin reset ann, used the code and added songs, and the export says that ann added them.
- **One song with a damaged history stops a whole week's log,** with 500, until someone repairs it in the database.

### What else was tried, and was right
- Logs: each kind of line ending, byte-order marks, other encodings, stray quotes, repeated rows, two files joined, an upload cut short, the export sent as a log, both changes of the clocks in Chicago, and the year 1. Logs of 10,000 rows and nearly 2 MB took under 1 s.
- Odd names, counts, query strings and JSON on the songs' routes, and titles such as "7/11", "4:44" and "007" in the export.
- Strangers, a disabled member's retry, one key used by two members, an earlier admin inviting or resetting a later one, and starting with a member's name as ADMIN_NAME.
- 2,500 logs, corrections, additions, reports and moves, 12 at a time through two copies, of which one was killed three times. Every song's plays agreed with its logs and reports, and no two songs had one name.
- With 100,000 songs, the review took 1 s, the export 2 s, and a log for 10,000 of them 8 s.

Retrying a log of nearly 2 MB under the same `Idempotency-Key` gets 409 `already_done`, and not the first reply. Nothing counts twice, but README.md doesn't list that code.

A return to power after a whole cooldown, and an upgrade from an earlier release, weren't tried.

### What's called proved
In a scratch copy, all 71 claims still held with three slips made together in src/ledger.stet: dropping the record of a report by hand, swapping a song's plays in the earlier log with those in the new one, and saving none of a log's plays. So the rules about plays and their records are proved of the function that works them out, but not of what it's given, nor of all that's saved. The program itself got these right.

## 2027-01-07, at 5ef63ab
A second review of the same code, which looked where the one above didn't. That one's bugs and gaps are still open. This found two more bugs, both narrow. The first needs an insert by hand in the database, and the second a rare character.

### Bugs
Each was seen on the built server, with POWER_PLAYS=3.

**1. The database takes a report with a date that the server can't read, and that song's list of plays then fails for good.**
Add "Night Bus" by The Lanterns (song 1), and report 3 plays. Then add a report's record by hand, with a slip in the year:

    insert into play_report (song_id, count, category, member_id, reported_at)
    select 1, 0, 'power', min(id), '20270-01-05' from st_member

- Right: the insert is refused. README.md says that the database refuses "a date or a count that the server couldn't read", even in a write that's made by hand.
- Seen: it's accepted, and `GET /songs/1/plays` gets 500, also after a restart. A later report gets 200, but the list still fails.
- The row can't be mended, since the database refuses to update or delete it.
- A `log_week` that isn't a Monday, such as '2026-12-29', does the same.

**2. The blank character U+2800 counts as visible, so it gets a song around its cooldown, and a name can be blank.**
U+2800 is the Braille pattern with no dots. It shows as empty space, and people paste it where a site refuses a blank. Add "Night Bus" by The Lanterns, report 3 plays, and move it to current. Then send `POST /songs` with `{"artist":"The Lanterns","title":"Night Bus\u2800"}`.

- Right: 409 `duplicate_song`, as with U+200B or U+3164 in its place. README.md says that the comparison ignores extra spaces and invisible characters.
- Seen: 201. What looks like one song is in power, and also in current with six weeks of its cooldown left. A log's row with that spelling, sent before the addition, was unmatched.
- `PATCH /songs/1` with `{"artist":"\u2800","title":"\u2800"}` should get 400, since NOTES.md says that one character has to be visible. It gets 200, and the song has no name that anyone can see. `POST /songs` takes that title too.

### For the owner to decide
README.md or NOTES.md names each of the first four. Each was tried, and could hurt a user.

- **A log that's read as a header alone empties its week, with 200.** That's easy to send by mistake. With a fourth column last, as in `played_at,artist,title,duration`, curl's `-d @week.csv` in place of `--data-binary` joins the file into one line. A song went from 3 plays to 0, and only the reply's empty lists hinted at it. Sending the file properly brings them back. Should emptying a week have to be asked for?
- **Nothing checks that copies have the same policy.** One with COOLDOWN_WEEKS=12 refused a return, with six weeks left. A second, started without that setting, accepted it, and the move can't be undone.
- **After songs are loaded by hand with their ids, adding a song fails once for each of them.** With 195 loaded, the next 195 `POST /songs` got 500, even after a restart. README.md names the failure, but not how to avoid it.
- **A missing accent or another mark gets a song around its cooldown by accident.** "Night Bús" went into power while "Night Bus" was cooling down, and "It´s" was added beside "It's". Neither copy can be removed.
- **A member's 21st sign-in ends one of their other sessions.** NOTES.md says only that a session lasts 30 days. A script that signs in on each run, as README.md's example does, could sign its member out elsewhere.

### What else was tried, and was right
- Returns to power from current and from recurrent, in the week that the cooldown ends and the week before, with a log replaced across the return. The earlier moves were backdated by hand.
- An upgrade from the first release (2ff27b4), with that one still serving. Its songs with matching or invisible names, its plays, admins, tokens, codes and retry keys all carried over. Three earlier releases still start on the upgraded database.
- A backup by `pg_dump`, restored into an empty database, and a database with another time zone and date style. `truncate` is refused for the moves and the reports.
- 380 reports and logs while the database's connection was cut 180 times, 68 of them just after a commit. The plays agreed with their records, and 150 reports that were retried under keys counted once each. A report with no key may have counted though it got 503.
- An export of 30,000 moves to a slow reader, over HTTP/1.0 and 1.1, while the database was cut off, the member signed out, or the server was stopped or killed. None that was cut short looked complete.
- A sign-in, a change of password and a join, each racing a reset and a disabling through two copies. No old token, and no password from before a reset, worked afterward. Inviting a name again ends its earlier code.
- Three years of logs, each of 3,000 rows for 600 songs, took under 1 s apiece. Another 32, sent eight at a time, all counted exactly. So did 600 moves and 600 additions, 16 at a time.
- Logs of 2 MB that are all blank lines, commas, accents or control characters, a chunked upload, and one key used for two weeks or two songs. That last gets 409 `key_reused`, which README.md doesn't list.
- "Straße" and "STRASSE", the Greek final sigma, and an accent typed as one character or two.

The server's clock wasn't moved, so a request at the turn of a week, and the expiry of a key, a code or a session, weren't tried. What README.md calls proved wasn't checked again.
