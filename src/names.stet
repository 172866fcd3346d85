// A song's name: which are valid, and when two are the same.
import codec
import sha256
import sql { Row }
import unicode

pub data Name is Row { artist: Text, title: Text }

// ## Names that members type

// An artist or a title. The database would refuse a NUL too, but without naming the field.
pub type Words = Text
  where it.char_count() <= 300 and not unicode.trim(visible_part(it)).is_empty(),
    "has to be 1 to 300 characters, and not blank",
    not it.contains("\u{0}"), "can't have a NUL in it"

// The name keeps its invisible characters, since emoji and some scripts need their joiners.
pub fn new(artist: Str, title: Str) -> Name { Name { artist: tidy(artist), title: tidy(title) } }

// A part that's left out stays just as it's stored.
pub fn corrected(stored: Name, artist: Str?, title: Str?) -> Name {
  claim if artist is none { result.artist == stored.artist }
  claim if title is none { result.title == stored.title }

  var name = stored
  if artist is some(typed) { name.artist = tidy(typed) }
  if title is some(typed) { name.title = tidy(typed) }
  name
}

// ## When two names are the same

pub fn are_same(a: Name, b: Name) -> Bool { a.key() == b.key() }

// Two songs are the same if they have the same key. If that rule changes, add migrations like
// "create_song_key_2" and the one after it. Each correction has its old name's key too.
pub fn Name.key(self) -> Text {
  var plain = ""
  for char in with_plain_i(@letters()).chars {
    match char {
      '\u{2018}' | '\u{2019}' | '\u{2bc}' => plain.add("'")
      '\u{201c}' | '\u{201d}' => plain.add("\"")
      '\u{2010}'..='\u{2015}' | '\u{2212}' => plain.add("-")
      '\u{2026}' => plain.add("...")
      else => plain.push_char(char)
    }
  }

  hash(plain)
}

// Turkish pairs I with ı and İ with i, so all four are one letter. In small letters, an İ is an i
// with a dot above, which may come after another of its accents.
fn with_plain_i(small_letters: Str) -> Text {
  var plain = "", is_on_i = false
  for char in unicode.nfd(small_letters).chars {
    if unicode.category(char) != :nonspacing_mark { is_on_i = char is 'i' | 'ı' }
    match char {
      'ı' => plain.add("i")
      '\u{307}' if is_on_i => {}
      else => plain.push_char(char)
    }
  }

  plain
}

// Ignores case, extra spaces and invisible characters.
pub fn Name.letters(self) -> Text {
  "{unicode.name_key(tidy(visible_part(@artist)))}\n{unicode.name_key(tidy(visible_part(@title)))}"
}

// A long name may not fit in an index.
fn hash(text: Str) -> Text { codec.hex(sha256.sha256(text)) }

// The Braille cell with no dots is drawn as a space, though Unicode calls it a symbol.
fn visible_part(text: Str) -> Text {
  unicode.split_where(text, is_invisible).join("").replace("\u{2800}", " ")
}

fn is_invisible(char: Char) -> Bool {
  unicode.is_default_ignorable(char) or (unicode.category(char) == :control and not char.is_space())
}

fn tidy(text: Str) -> Text { unicode.words(text).join(" ") }
