# Notes

## Rules that must always hold
1. A song is in exactly one category, which is where its last recorded move put it.
2. A song only moves from power to current, from current to recurrent, or back to power. It moves forward only when it has been in its category long enough, or has played enough there.
3. A song that left power in week w is never back in power before week w plus the cooldown, and may return from then on.
4. Every move, whatever a report or a log does to a song's plays, and every correction that changes a name is recorded with who made it and when. No such record is ever changed or lost.
5. A song's `plays` are always exactly those reported by hand since its last move, plus its plays since that move in each week's latest log, whatever is repeated, late or sent at once. A log's row only counts for a song whose name matches it when the log is sent.
6. A log never moves a song. A correction by itself changes only the song's name, so the song keeps its id, category, weeks and plays, and gains no move or report.
7. A log is taken whole or not at all, and a correction that's refused changes nothing.
8. No request, or race of requests, gives a song a name that another song has, whenever that one was stored, or that another holds while it's cooling down. A song whose name already matches may be given another spelling of it.
9. Only a signed-in member of staff can see or change the rotation. A disabled admin can see and change nothing, and an admin's old password and tokens never work after a reset.
10. No request, or race of requests, can shut out the newest admin.

## Other rules that a user would notice
- A broadcast week begins at midnight at the start of Monday, in the station's time zone.
- Weeks are counted by subtracting one week from another, so a song that enters a category on Sunday has one week there on Monday.
- There's no override for a song that isn't due.
- Every song starts in power, so a back catalog can't be loaded straight into current or recurrent. Adding a song is recorded as its first move, from no category.
- An artist or a title is 1 to 300 characters, of which one has to be visible and none may be a NUL, and extra spaces are dropped. One that's null gets 400, even in a correction.
- If several songs hold a name, the refusal names the lowest of their ids. A name that a song lost by a rename by hand isn't held, even if a correction had given it that name.
- A song can't be removed, nothing merges two songs, and a move can't be undone.
- A move is always dated now. It's refused if the server's clock shows a week before the song's last move. It fails with 500 if the server's clock is more than a day ahead of the database's, or in a week that's more than a day away by that.
- The cooldown runs from the move out of power. Moving on to recurrent doesn't start it again.
- A changed setting applies to every song at once, including one that's already cooling down, and to the names that it holds.
- A report by hand is refused once the song has left the category that it names, so report plays before moving a song.
- A week that's written as anything but a Monday's date, from the year 1 on, gets 400 when a log is sent and 404 when one is asked for.
- A log whose header is bad or missing gets that error, even if it has no rows, and whatever `allow_empty` says. Any value of that but `true` is ignored.
- A log that would give a song more than 2^56 plays gets 409 `plays_out_of_range`.
- If a song moves at the very moment of a play that's already logged, or by a clock that's behind that play, the play counts in its new category. The move still records the `plays` that the song had, and adds no item to its list of plays.
- In a log, the three column names have to be spelled exactly and come once each, a time has no spaces around it, and every row has as many cells as the header. Blank lines are skipped, and aren't rows.
- A log's error counts lines as an editor does, and names the one on which the bad row starts. A log with a bad line among its first 10,000 rows gets 400, even if it has too many rows.
- A song whose stored history breaks the rules is still shown, but every change to it fails with 500 until someone repairs it in the database. So does a log that has it, or replaces one that did. If its own row makes no sense, as in current with no week of leaving power, the lists that have it fail too. Only an earlier release's database took such a row.
- Ids go up, but may have gaps.
- An export has no move that's made after it begins, but a song that's corrected during a long one may be in it under both names. A review reads 1,000 songs at a time, so a song that changes during a longer one may be shown as it was, as it is, or both.
- If the database fails, the server stops or the member's session ends during a long export or review, the download breaks off with an error.
- In the export, a name that a spreadsheet would run as a formula, or change as a number, has a ' before it.
- Every member may move songs and read the whole history. Program directors have no rights of their own.
- An admin hands over an invitation's or a reset's code, so they could use it themselves and act in that member's name. The member would find that their code or password no longer works.
- A member is never removed or renamed, so their records keep their name.
- Admins whom an earlier release had stored by the time of the upgrade are ordered by what the server's clock showed when each was added. For later ones, the clock doesn't matter.
- An invitation's code works once, within a week. Disabling a member ends their code and their sessions for good.
