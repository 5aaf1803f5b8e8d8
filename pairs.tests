fn shown(symbol: Symbol) -> Char { Char.of(symbol) else '-' }

// Returns the two sides of the path, with a dash for nothing.
fn lined_up(stem: Str, form: Str, places: [u32]) -> Text {
  symbols = symbols_of(form)
  letters = List.filled_by(symbols.size, i => Letter { symbol: symbols[i], place: places[i] })
  var analysis = "", written = ""
  for pair in line_up(symbols_of(stem), letters) {
    analysis.push_char(shown(pair.analysis))
    written.push_char(shown(pair.written))
  }

  "{analysis} {written}"
}

test "a suffix and a prefix are paired with nothing" {
  expect lined_up("bil", "bisha", [1, 2, 3, 4, 4]) == "bil-- bisha"
  expect lined_up("imid", "yimid", [0, 1, 2, 3, 4]) == "-imid yimid"
}

test "a letter that the stem loses is paired with nothing, where it stood" {
  expect lined_up("gabadh", "gabdho", [1, 2, 3, 5, 6, 7]) == "gabadh- gab-dho"
  expect lined_up("aabbe", "aabbo", [1, 2, 3, 4, 6]) == "aabbe- aabb-o"
  expect lined_up("abc", "a", [1]) == "abc a--"
}

test "a letter is a character, however many bytes it has" {
  expect lined_up("𐒁é", "𐒁e𐒆", [1, 2, 3]) == "𐒁é- 𐒁e𐒆"
}

test "a path's letters are lined up in the same way again" (places: List<u8>) {
  stem = symbols_of("abcde")
  letters = places.map(place => Letter { symbol: 'A' + u32(place), place: u32(place % 7) })
  path = line_up(stem, letters)
  expect letters_on(path, stem.size).map(again => line_up(stem, again)) == path
}
