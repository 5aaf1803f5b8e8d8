// A slow, plain version of the package, which keeps a list of entries and no graph. It shares only
// its data types with the real one. Its words can't contain a plus, which it uses for a join.

import wordforms { Change, Ending, Group, Lexicon, Listed, Piece, Reading }

pub data Entry { word: Text, reading: Reading }

// Returns every word of the language with its reading, or none if the lexicon has to be refused.
pub fn entries_of(lexicon: Lexicon) -> List<Entry>? {
  var entries = table_entries(lexicon) + lexicon.extras.map(listed => entry_of(listed, false))
  for listed in lexicon.irregulars + lexicon.variants {
    if not entries.any(entry => is_about(entry, listed)) { return none }
  }

  entries.retain(entry => not lexicon.irregulars.any(listed => is_about(entry, listed)))
  entries.append(lexicon.irregulars.map(listed => entry_of(listed, false)))

  standard = entries.filter(entry => not entry.reading.is_variant)
  for entry in standard {
    if standard.any(other => other.reading == entry.reading and other != entry) { return none }
  }

  if lexicon.variants.any(listed => standard.has(entry_of(listed, false))) { return none }
  entries.append(lexicon.variants.map(listed => entry_of(listed, true)))
  entries.retain(entry => {
    as_standard = Entry { ..entry, reading: Reading { ..entry.reading, is_variant: false } }
    not (entry.reading.is_variant and standard.has(as_standard))
  })

  if entries.any(entry => entry.word == "") { return none }
  Set.of(entries).keys()
}

fn entry_of(listed: Listed, is_variant: Bool) -> Entry {
  Entry {
    word: listed.form,
    reading: Reading { stem: listed.stem, grammar: listed.grammar, is_variant },
  }
}

fn is_about(entry: Entry, listed: Listed) -> Bool {
  entry.reading.stem == listed.stem and entry.reading.grammar == listed.grammar
}

fn table_entries(lexicon: Lexicon) -> List<Entry> {
  var entries = List<Entry>()
  for stem in lexicon.stems {
    rows =
      lexicon.tables.filter(found => found.name == stem.table_name).flat_map(found => found.rows)
    for row in rows {
      for i, spelling in [stem.text] + stem.variants {
        for j, ending in [row.ending] + row.variants {
          reading = Reading { stem: stem.text, grammar: row.grammar, is_variant: i + j > 0 }
          entries.push(Entry { word: spelled(spelling, ending, lexicon), reading })
        }
      }
    }
  }

  entries
}

fn spelled(stem: Str, ending: Ending, lexicon: Lexicon) -> Text {
  var word: Text = stem
  if ending.prefix != "" { word = "{ending.prefix}+{word}" }
  if ending.suffix != "" { word = "{word}+{ending.suffix}" }
  for change in lexicon.changes { word = changed(word, change, lexicon.groups) }
  word.replace("+", "")
}

fn changed(word: Str, change: Change, groups: [Group]) -> Text {
  var output = "", at = 0
  loop {
    if replacement(word[..at], word[at..], change, groups) is some((size, letters)) {
      output.add(letters)
      at += size
      if size > 0 { continue }
    }

    letter = word[at..].char_list().first() else return output
    output.push_char(letter)
    at += letter.utf8_size()
  }
}

// If the change applies between these two texts, returns how many bytes it replaces, and with what.
fn replacement(before: Str, after: Str, change: Change, groups: [Group]) -> (Int, Text)? {
  var found = Map<Piece, Text>(), behind: Text = before, ahead: Text = after
  for piece in reverse change.left {
    if piece is :edge and behind != "" { return none }
    found[piece] =
      try spellings(piece, groups).filter(text => behind.ends_with(text)).max_by(text => text.size)
    behind = behind.trim_suffix(found.get(piece) else "")
  }

  var size = 0
  for at, piece in change.from + change.right {
    if piece is :edge and ahead != "" { return none }
    text = try spellings(piece, groups)
      .filter(each_text => ahead.starts_with(each_text))
      .max_by(each_text => each_text.size)
    found[piece] = text
    ahead = ahead.trim_prefix(text)
    if at < change.from.size { size += text.size }
  }

  (size, change.to.map(piece => found.get(piece) else spellings(piece, groups)[0]).join(""))
}

fn spellings(piece: Piece, groups: [Group]) -> List<Text> {
  match piece {
    :letters(text) => [text]
    :group(name) => groups.filter(group => group.name == name).flat_map(group => group.members)
    :join => ["+"]
    :edge => [""]
  }
}
