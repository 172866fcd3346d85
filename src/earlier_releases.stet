// What's still written only for earlier releases, which may be serving beside this one or be gone
// back to. Nothing here decides an answer: src/names.stet says when two songs are the same.
//
// The tables song_key and unkeyed_song are theirs too, and the database's triggers see to those.
import codec
import sha256
import ./names { Name }

// Returns the value for the column `song.name_key`, by which they look for a duplicate. Never
// search by it, as a rename by hand leaves it stale.
pub fn name_key(name: Name) -> Text { codec.hex(sha256.sha256(name.letters())) }
