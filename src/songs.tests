// Names are often pasted from other programs, along with characters that nobody can see.

// Every character that Unicode says has no shape, apart from the spaces and line breaks.
fn invisible_chars() -> List<Char> {
  var chars = List<Char>()
  for code in 0..=0x10ffff {
    char = Char.of(u32(code)) else continue
    is_control = code < 0x20 or 0x7f <= code <= 0x9f
    if (is_control or unicode.is_default_ignorable(char)) and not char.is_space() {
      chars.push(char)
    }
  }

  chars
}

fn key_of(artist: Words, title: Words) -> Text { name_of(NewSong { artist, title }).name_key }

test "no invisible character makes a name another song's, or keeps it from being blank" {
  plain = key_of("Ida", "Café Lights")
  for char in invisible_chars() {
    expect key_of("{char}Ida{char}", "Café Lights") == plain
    expect key_of("Ida", "{char} Cafe{char}\u{301} {char} Lig{char}hts") == plain
    expect Words.of("{char} {char}") is none
  }
}

test "any visible character makes a name another song's" {
  hidden = Set.of(invisible_chars())
  plain = key_of("Ida", "Hey")
  for code in 0..=0xffff {
    char = Char.of(u32(code)) else continue
    if not char.is_space() and not hidden.has(char) { expect key_of("Ida", "Hey{char}") != plain }
  }
}

test "a name keeps its joiners, which change how it's drawn" {
  title: Words = "👩\u{200d}🎤 می\u{200c}روم"
  expect name_of(NewSong { artist: "Ida", title }).title == title
}
