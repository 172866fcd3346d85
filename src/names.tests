// Tries the rules for names on every character, since names are often pasted from other programs.
// scenes/names.tests tries them through the routes.

// Every character that Unicode says has no shape, apart from the spaces and line breaks.
fn invisible_chars() -> List<Char> {
  var chars = List<Char>()
  for code in 0..=0x10ffff {
    char = Char.of(u32(code)) else continue
    is_control = code < 0x20 or 0x7f <= code <= 0x9f
    if (is_control or unicode.is_default_ignorable(char)) and not char.is_space() {
      chars.push(char)
    }
  }

  chars
}

// Whether it's drawn as empty space. Unicode calls the Braille cell with no dots a symbol.
fn is_blank(char: Char) -> Bool { char.is_space() or char == '\u{2800}' }

fn by_ida(title: Str) -> Name { Name { artist: "Ida", title } }

test "no invisible character makes a name another song's, or keeps it from being blank" {
  plain = by_ida("Café Lights").key()
  for char in invisible_chars() {
    expect Name { artist: "{char}Ida{char}", title: "Café Lights" }.key() == plain
    expect by_ida("{char} Cafe{char}\u{301} {char} Lig{char}hts").key() == plain
    expect Words.of("{char} {char}") is none
  }
}

test "every blank character is a space, and doesn't keep a name from being blank" {
  plain = Name { artist: "Ida Mae", title: "Café Lights" }.key()
  for code in 0..=0x10ffff {
    char = Char.of(u32(code)) else continue
    if not is_blank(char) { continue }
    expect Name {
      artist: "{char}Ida{char}Mae{char}",
      title: "Café {char}\u{200b}{char}Lights",
    }.key() == plain

    expect Words.of("{char}") is none and Words.of("{char} \u{200b}{char}") is none
  }
}

test "any visible character makes a name another song's" {
  hidden = Set.of(invisible_chars())
  plain = by_ida("Hey").key()
  for code in 0..=0xffff {
    char = Char.of(u32(code)) else continue
    if not is_blank(char) and not hidden.has(char) { expect by_ida("Hey{char}").key() != plain }
  }
}

// The spellings in a row are the same mark.
const marks: List<List<Text>> = [
  ["'", "\u{2018}", "\u{2019}", "\u{2bc}"],
  ["\"", "\u{201c}", "\u{201d}"],
  ["-", "\u{2010}", "\u{2011}", "\u{2012}", "\u{2013}", "\u{2014}", "\u{2015}", "\u{2212}"],
  ["...", "\u{2026}"],
]

test "every spelling of a mark is the same, anywhere in an artist or a title" {
  for spellings in marks {
    keys = spellings.map(
      mark => Name { artist: "{mark}Ida {mark} Mae", title: "Hey{mark}{mark}You{mark}" }.key()
    )
    expect Set.of(keys).size == 1
  }

  expect by_ida("Wait….").key() == by_ida("Wait.…").key()
  expect by_ida("Wait…").key() != by_ida("Wait..").key()
  expect by_ida("Hey—You").key() != by_ida("Hey--You").key()

  // Ignoring case spells this letter with one of the apostrophes.
  expect by_ida("\u{149} Lied").key() == by_ida("\u{2bc}n Lied").key()
}

test "every character matches its capital and its small letter" {
  for code in 0..=0x1ffff {
    char = Char.of(u32(code)) else continue
    typed = "Hey{char}"
    for other in [unicode.upper(typed), unicode.lower(typed), unicode.nfd(typed)] {
      if other != typed { expect by_ida(other).key() == by_ida(typed).key() }
    }
  }
}

// Turkish pairs I with ı, and İ with i. Other languages give İ the last of these as its small
// letter.
const kinds_of_i: List<Text> = ["i", "I", "ı", "İ", "I\u{307}", "i\u{307}"]

test "every kind of i is one letter, which an accent still makes another" {
  accents = ["", "\u{301}", "\u{323}", "\u{328}\u{301}"]
  var all_keys = Set<Text>()
  for accent in accents {
    names_typed = kinds_of_i.flat_map(i => ["{i}{accent}", unicode.nfc("{i}{accent}")])
    keys = names_typed.map(
      letter => Name { artist: "{letter}da", title: "H{letter}{letter} {letter}" }.key()
    )
    expect Set.of(keys).size == 1
    all_keys.extend(keys)
  }

  expect all_keys.size == accents.size
  expect by_ida("Liżbona").key() != by_ida("Lizbona").key()
}

test "no two visible characters are the same, unless they're one letter or one mark" {
  hidden = Set.of(invisible_chars())
  var seen = Map<Text, Text>()
  alike = marks + [kinds_of_i]
  for spellings in alike { seen[by_ida("Hey{spellings[0]}").key()] = spellings[0] }

  for code in 0..=0xffff {
    char = Char.of(u32(code)) else continue
    if is_blank(char) or hidden.has(char) { continue }
    listed = alike.first_where(spellings => spellings.has("{char}"))
    meaning = if listed is some(spellings) { spellings[0] } else { unicode.name_key("{char}") }
    expect seen.get_or_insert(by_ida("Hey{char}").key(), meaning) == meaning
  }
}

test "a name keeps its joiners and its blank cells, which change how it's drawn" {
  title: Words = "👩\u{200d}🎤 می\u{200c}روم ⠁\u{2800}⠃"
  expect new("Ida", title).title == title
}
