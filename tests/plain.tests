// A slow, plain version of the package, which keeps a list of entries and no graph. It shares only
// its data types with the real one. Its words can't contain a plus, which it uses for a join.

import wordforms { Change, Ending, Group, Lexicon, Listed, Piece, Reading }

pub data Entry { word: Text, reading: Reading }

// For each character, `places` has the position in the stem of the one that it stands for. That's
// -1 for one that was added, and the stem's length for one in a suffix.
data Spelled { text: Text, places: List<Int> }

// Returns an entry's stem and word, lined up. Where a word is reached in two ways, the first
// counts.
pub fn lined_up(lexicon: Lexicon, entry: Entry) -> List<(Char?, Char?)> {
  is_listed = lexicon.irregulars.any(listed => is_about(entry, listed))
  regular = table_entries(lexicon).first_where(found => found.0 == entry and not is_listed)
  places = regular?.1 else positions(entry.word)
  stem = entry.reading.stem.char_list()

  var pairs = List<(Char?, Char?)>(), next = 0
  for at, letter in entry.word.char_list() {
    for lost in next..min(places[at], stem.size) { pairs.push((stem[lost], none)) }
    next = max(next, places[at])
    pairs.push((if next == places[at] { stem.get(next) } else { none }, letter))
    next = max(next, places[at] + 1)
  }

  for lost in next..stem.size { pairs.push((stem[lost], none)) }
  pairs
}

fn positions(text: Str) -> List<Int> { List.filled_by(text.char_count(), at => at) }

// Returns every word of the language with its reading, or none if the lexicon has to be refused.
pub fn entries_of(lexicon: Lexicon) -> List<Entry>? {
  for found in lexicon.tables.filter(found => found.rows.is_empty()) {
    if lexicon.stems.any(stem => stem.table_name == found.name) { return none }
  }

  var entries = table_entries(lexicon).map(found => found.0)
    + lexicon.extras.map(listed => entry_of(listed, false))
  for listed in lexicon.irregulars + lexicon.variants {
    if not entries.any(entry => is_about(entry, listed)) { return none }
  }

  entries.retain(entry => not lexicon.irregulars.any(listed => is_about(entry, listed)))
  entries.append(lexicon.irregulars.map(listed => entry_of(listed, false)))

  standard = entries.filter(entry => not entry.reading.is_variant)
  for entry in standard {
    if standard.any(other => other.reading == entry.reading and other != entry) { return none }
  }

  if lexicon.variants.any(listed => standard.has(entry_of(listed, false))) { return none }
  entries.append(lexicon.variants.map(listed => entry_of(listed, true)))
  entries.retain(entry => {
    as_standard = Entry { ..entry, reading: Reading { ..entry.reading, is_variant: false } }
    not (entry.reading.is_variant and standard.has(as_standard))
  })

  if entries.any(entry => entry.word == "") { return none }
  Set.of(entries).keys()
}

fn entry_of(listed: Listed, is_variant: Bool) -> Entry {
  Entry {
    word: listed.form,
    reading: Reading { stem: listed.stem, grammar: listed.grammar, is_variant },
  }
}

fn is_about(entry: Entry, listed: Listed) -> Bool {
  entry.reading.stem == listed.stem and entry.reading.grammar == listed.grammar
}

// Each entry comes with its places.
fn table_entries(lexicon: Lexicon) -> List<(Entry, List<Int>)> {
  var entries = List<(Entry, List<Int>)>()
  for stem in lexicon.stems {
    rows =
      lexicon.tables.filter(found => found.name == stem.table_name).flat_map(found => found.rows)
    for i, spelling in [stem.text] + stem.variants {
      for row in rows {
        for j, ending in [row.ending] + row.variants {
          reading = Reading { stem: stem.text, grammar: row.grammar, is_variant: i + j > 0 }
          word = spelled(spelling, ending, stem.text.char_count(), lexicon)
          entries.push((Entry { word: word.text, reading }, word.places))
        }
      }
    }
  }

  entries
}

fn spelled(stem: Str, ending: Ending, suffix_place: Int, lexicon: Lexicon) -> Spelled {
  prefix = if ending.prefix == "" { "" } else { "{ending.prefix}+" }
  suffix = if ending.suffix == "" { "" } else { "+{ending.suffix}" }
  var word = Spelled {
    text: "{prefix}{stem}{suffix}",
    places: List.filled(prefix.char_count(), -1)
      + positions(stem)
      + List.filled(suffix.char_count(), suffix_place),
  }

  for change in lexicon.changes { word = changed(word, change, lexicon.groups) }
  letters = word.text.char_list()
  kept = positions(word.text).filter(at => letters[at] != '+')
  Spelled { text: word.text.replace("+", ""), places: kept.map(at => word.places[at]) }
}

fn changed(word: Spelled, change: Change, groups: [Group]) -> Spelled {
  var output = Spelled { text: "", places: [] }, at = 0
  loop {
    (before, after) = (word.text[..at], word.text[at..])
    places = word.places[before.char_count()..]
    if replacement(before, after, change, groups) is some((size, letters)) {
      replaced = places[..after[..size].char_count()]
      output.text.add(letters)
      output.places.append(positions(letters).map(i => replaced.get(i) else -1))
      at += size
      if size > 0 { continue }
    }

    letter = after.char_list().first() else return output
    output.text.push_char(letter)
    output.places.push(places[0])
    at += letter.utf8_size()
  }
}

// If the change applies between these two texts, returns how many bytes it replaces, and with what.
fn replacement(before: Str, after: Str, change: Change, groups: [Group]) -> (Int, Text)? {
  var found = Map<Piece, Text>(), behind: Text = before, ahead: Text = after
  for piece in reverse change.left {
    if piece is :edge and behind != "" { return none }
    found[piece] =
      try spellings(piece, groups).filter(text => behind.ends_with(text)).max_by(text => text.size)
    behind = behind.trim_suffix(found.get(piece) else "")
  }

  var size = 0
  for at, piece in change.from + change.right {
    if piece is :edge and ahead != "" { return none }
    text = try spellings(piece, groups)
      .filter(each_text => ahead.starts_with(each_text))
      .max_by(each_text => each_text.size)
    found[piece] = text
    ahead = ahead.trim_prefix(text)
    if at < change.from.size { size += text.size }
  }

  (size, change.to.map(piece => found.get(piece) else spellings(piece, groups)[0]).join(""))
}

fn spellings(piece: Piece, groups: [Group]) -> List<Text> {
  match piece {
    :letters(text) => [text]
    :group(name) => groups.filter(group => group.name == name).flat_map(group => group.members)
    :join => ["+"]
    :edge => [""]
  }
}
