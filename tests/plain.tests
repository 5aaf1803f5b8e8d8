// A slow, plain version of the package, which keeps a list of entries and no graph. It shares only
// its data types with the real one. Its words can't contain a plus, which it uses for a join.

import wordforms { Change, Ending, Group, Lexicon, Listed, Missing, Piece, Reading, Row }

pub data Entry { word: Text, reading: Reading }

// For each character, `places` has the position in the stem of the one that it stands for. That's
// -1 for one that was added, and the stem's length for one in a suffix.
data Spelled { text: Text, places: List<Int> }

// Returns an entry's stem and word, lined up. Where a word is reached in two ways, the first
// counts. It doesn't know about stacked forms.
pub fn lined_up(lexicon: Lexicon, entry: Entry) -> List<(Char?, Char?)> {
  is_listed = lexicon.irregulars.any(listed => is_about(entry, listed))
  regular = table_entries(lexicon).first_where(found => found.0 == entry and not is_listed)
  places = regular?.1 else positions(entry.word)
  stem = entry.reading.stem.char_list()

  var pairs = List<(Char?, Char?)>(), next = 0
  for at, letter in entry.word.char_list() {
    for lost in next..min(places[at], stem.size) { pairs.push((stem[lost], none)) }
    next = max(next, places[at])
    pairs.push((if next == places[at] { stem.get(next) } else { none }, letter))
    next = max(next, places[at] + 1)
  }

  for lost in next..stem.size { pairs.push((stem[lost], none)) }
  pairs
}

fn positions(text: Str) -> List<Int> { List.filled_by(text.char_count(), at => at) }

// Returns every word of the language with its reading, or none if the lexicon has to be refused.
pub fn entries_of(lexicon: Lexicon) -> List<Entry>? {
  for found in lexicon.tables.filter(found => found.rows.is_empty()) {
    if lexicon.stems.any(stem => stem.table_name == found.name) { return none }
  }

  if has_bad_line(lexicon) { return none }
  var (entries, given) = regular_entries(lexicon)
  if lexicon.missing.any(line => not given.has(line) or is_named_elsewhere(line, lexicon)) {
    return none
  }

  entries.retain(entry => not is_missing(entry, lexicon))
  if lexicon.stems.any(stem => not entries.any(entry => entry.reading.stem == stem.text)) {
    return none
  }

  for line in lexicon.after_forms {
    if not entries.any(it => it.reading.stem == line.stem and it.reading.grammar == line.grammar) {
      return none
    }
  }

  for listed in lexicon.irregulars + lexicon.variants {
    if not entries.any(entry => is_about(entry, listed)) { return none }
  }

  entries = accepted(entries, lexicon)
  standard = entries.filter(entry => not entry.reading.is_variant)
  for entry in standard {
    if standard.any(other => other.reading == entry.reading and other != entry) { return none }
  }

  if lexicon.variants.any(listed => standard.has(entry_of(listed, false))) { return none }
  if entries.any(entry => entry.word == "") { return none }
  entries
}

fn is_missing(entry: Entry, lexicon: Lexicon) -> Bool {
  lexicon.missing.has(Missing { stem: entry.reading.stem, grammar: entry.reading.grammar })
}

fn is_named_elsewhere(line: Missing, lexicon: Lexicon) -> Bool {
  listed = lexicon.irregulars + lexicon.extras + lexicon.variants
  listed.any(it => it.stem == line.stem and it.grammar == line.grammar)
    or lexicon.after_forms.any(it => it.stem == line.stem and it.grammar == line.grammar)
}

// Returns what's left of the regular entries, and the listed ones, each once.
fn accepted(regular: [Entry], lexicon: Lexicon) -> List<Entry> {
  var entries =
    regular.filter(entry => not lexicon.irregulars.any(listed => is_about(entry, listed)))
  entries.append(lexicon.irregulars.map(listed => entry_of(listed, false)))
  standard = entries.filter(entry => not entry.reading.is_variant)
  entries.append(lexicon.variants.map(listed => entry_of(listed, true)))
  entries.retain(entry => {
    as_standard = Entry { ..entry, reading: Reading { ..entry.reading, is_variant: false } }
    not (entry.reading.is_variant and standard.has(as_standard))
  })

  Set.of(entries).keys()
}

fn rows_of(lexicon: Lexicon, name: Str) -> List<Row> {
  lexicon.tables.filter(found => found.name == name).flat_map(found => found.rows)
}

fn has_bad_line(lexicon: Lexicon) -> Bool {
  names = lexicon.after_rows.map(line => line.next_table)
    + lexicon.after_forms.map(line => line.next_table)
  if names.any(name => rows_of(lexicon, name).is_empty()) { return true }
  for line in lexicon.after_rows {
    if not rows_of(lexicon, line.table_name).any(row => row.grammar == line.grammar) { return true }
  }

  // Only a loop is left once the lines that lead to no other are dropped, over and over.
  var lines = copy lexicon.after_rows
  for _ in lexicon.after_rows {
    lines = lines.filter(line => lines.any(other => other.table_name == line.next_table))
  }

  not lines.is_empty()
}

// A row of a table that gives a stem a form.
data Giver { stem: Text, grammar: Text, table_name: Text, row_grammar: Text }

// Stacks endings on all of the last pass's words, and starts again until that changes nothing.
// Missing words are among the entries, but take no endings. It also returns each form that a row
// gives.
fn regular_entries(lexicon: Lexicon) -> (List<Entry>, List<Missing>) {
  first_entries = table_entries(lexicon).map(found => found.0)
    + lexicon.extras.map(listed => entry_of(listed, false))
  first_givers = lexicon.stems.flat_map(stem => rows_of(lexicon, stem.table_name).map(row => Giver {
    stem: stem.text,
    grammar: row.grammar,
    table_name: stem.table_name,
    row_grammar: row.grammar,
  }))

  var entries = Set.of(first_entries), givers = Set.of(first_givers)
  loop {
    var next_entries = Set.of(first_entries), next_givers = Set.of(first_givers)
    for earlier in accepted(entries.keys(), lexicon) {
      if is_missing(earlier, lexicon) { continue }
      stem = earlier.reading.stem
      for table_name in tables_after(earlier.reading, givers, lexicon) {
        for row in rows_of(lexicon, table_name) {
          grammar = "{earlier.reading.grammar} {row.grammar}"
          next_givers.add(Giver { stem, grammar, table_name, row_grammar: row.grammar })
          for j, ending in [row.ending] + row.variants {
            next_entries.add(Entry {
              word: spelled(earlier.word, ending, 0, lexicon).text,
              reading: Reading { stem, grammar, is_variant: earlier.reading.is_variant or j > 0 },
            })
          }
        }
      }
    }

    if next_entries == entries and next_givers == givers {
      return (
        entries.keys(),
        givers.map(giver => Missing { stem: giver.stem, grammar: giver.grammar }),
      )
    }

    (entries, givers) = (next_entries, next_givers)
  }
}

fn tables_after(reading: Reading, givers: Set<Giver>, lexicon: Lexicon) -> List<Text> {
  (stem, grammar) = (reading.stem, reading.grammar)
  own = lexicon.after_forms.filter(line => line.stem == stem and line.grammar == grammar)
  if not own.is_empty() { return own.map(line => line.next_table) }
  lexicon.after_rows
    .filter(line => givers.has(Giver {
      stem,
      grammar,
      table_name: line.table_name,
      row_grammar: line.grammar,
    }))
    .map(line => line.next_table)
}

fn entry_of(listed: Listed, is_variant: Bool) -> Entry {
  Entry {
    word: listed.form,
    reading: Reading { stem: listed.stem, grammar: listed.grammar, is_variant },
  }
}

fn is_about(entry: Entry, listed: Listed) -> Bool {
  entry.reading.stem == listed.stem and entry.reading.grammar == listed.grammar
}

// Each entry comes with its places.
fn table_entries(lexicon: Lexicon) -> List<(Entry, List<Int>)> {
  var entries = List<(Entry, List<Int>)>()
  for stem in lexicon.stems {
    rows = rows_of(lexicon, stem.table_name)
    for i, spelling in [stem.text] + stem.variants {
      for row in rows {
        for j, ending in [row.ending] + row.variants {
          reading = Reading { stem: stem.text, grammar: row.grammar, is_variant: i + j > 0 }
          word = spelled(spelling, ending, stem.text.char_count(), lexicon)
          entries.push((Entry { word: word.text, reading }, word.places))
        }
      }
    }
  }

  entries
}

fn spelled(stem: Str, ending: Ending, suffix_place: Int, lexicon: Lexicon) -> Spelled {
  prefix = if ending.prefix == "" { "" } else { "{ending.prefix}+" }
  suffix = if ending.suffix == "" { "" } else { "+{ending.suffix}" }
  var word = Spelled {
    text: "{prefix}{stem}{suffix}",
    places: List.filled(prefix.char_count(), -1)
      + positions(stem)
      + List.filled(suffix.char_count(), suffix_place),
  }

  for change in lexicon.changes { word = changed(word, change, lexicon.groups) }
  letters = word.text.char_list()
  kept = positions(word.text).filter(at => letters[at] != '+')
  Spelled { text: word.text.replace("+", ""), places: kept.map(at => word.places[at]) }
}

fn changed(word: Spelled, change: Change, groups: [Group]) -> Spelled {
  var output = Spelled { text: "", places: [] }, at = 0, letters_done = 0
  loop {
    (before, after) = (word.text[..at], word.text[at..])
    places = word.places[letters_done..]
    if replacement(before, after, change, groups) is some((size, letters)) {
      replaced = places[..after[..size].char_count()]
      output.text.add(letters)
      output.places.append(positions(letters).map(i => replaced.get(i) else -1))
      at += size
      letters_done += replaced.size
      if size > 0 { continue }
    }

    letter = after.first_bytes(4).char_list().first() else return output
    output.text.push_char(letter)
    output.places.push(places[0])
    at += letter.utf8_size()
    letters_done += 1
  }
}

// If the change applies between these two texts, returns how many bytes it replaces, and with what.
fn replacement(before: Str, after: Str, change: Change, groups: [Group]) -> (Int, Text)? {
  var found = Map<Piece, Text>(), behind = before, ahead = after
  for piece in reverse change.left {
    if piece is :edge and behind != "" { return none }
    found[piece] =
      try spellings(piece, groups).filter(text => behind.ends_with(text)).max_by(text => text.size)
    behind = behind.trim_suffix(found.get(piece) else "")
  }

  var size = 0
  for at, piece in change.from + change.right {
    if piece is :edge and ahead != "" { return none }
    text = try spellings(piece, groups)
      .filter(each_text => ahead.starts_with(each_text))
      .max_by(each_text => each_text.size)
    found[piece] = text
    ahead = ahead.trim_prefix(text)
    if at < change.from.size { size += text.size }
  }

  (size, change.to.map(piece => found.get(piece) else spellings(piece, groups)[0]).join(""))
}

fn spellings(piece: Piece, groups: [Group]) -> List<Text> {
  match piece {
    :letters(text) => [text]
    :group(name) => groups.filter(group => group.name == name).flat_map(group => group.members)
    :join => ["+"]
    :edge => [""]
  }
}
