# Notes

## Open questions
The spec leaves these open. Each says what the service does until the owner decides.
- **May staff move a song forward before it's due?** No. It needs its category's weeks or its plays, and there's no override.
- **How many weeks and plays, and how long a cooldown?** They're settings, and the defaults in README.md are guesses.
- **When does a broadcast week begin?** At midnight at the start of Monday, in the station's time zone.
- **Does a part of a week count?** Weeks are counted as the spec counts the cooldown, by subtracting one week from another. So a song that enters a category on Sunday has one week there on Monday.
- **Is a "faded" song only one in recurrent?** No. A song may return to power from current too, once its cooldown is over.
- **Can a song start outside power?** No, so a station's back catalog can't be loaded straight into current or recurrent.
- **Do program directors have rights of their own?** No. Every member may move songs and read the whole history.

## Rules that must always hold
1. A song only moves from power to current, from current to recurrent, or back to power.
2. A song that left power in week w is never back in power before week w plus the cooldown.
3. A song moves forward only when it has been in its category long enough, or has played enough there.
4. Every move is recorded with who made it and when, and that record is never changed or lost.
5. A song is in exactly one category, which is where its last recorded move put it.
6. Only a signed-in member of staff can see or change the rotation.
