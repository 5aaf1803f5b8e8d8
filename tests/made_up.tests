// Makes up languages.

import random { Rng }
import wordforms {
  AfterForm, AfterRow, Change, Ending, Group, Lexicon, Listed, Missing, Piece, Row, Stem, Table,
}

// What a language is made from. It needs at least three letters.
pub data Scale { alphabet: List<Text>, grammars: List<Text>, most_stems: Int, most_changes: Int }

// With only three letters, words often overlap and have several readings.
pub const small = Scale {
  alphabet: ["a", "á", "𐒁"],
  grammars: ["one", "two", "three", "four"],
  most_stems: 6,
  most_changes: 4,
}

// These have every size in UTF-8, the ends of those sizes, and several that share a bit in a
// walker.
const letters =
  "abdhlstxyAB'’-áÁ\u{301}ʿ\u{7f}\u{7ff}\u{800}\u{d7ff}\u{e000}\u{ffff}\u{10000}𐒁𐒆\u{10ffff}"

// This usually has more grammars than a walker has bits for.
pub fn wide(edit rng: Rng) -> Scale {
  Scale {
    alphabet: rng.sample(letters.char_list(), rng.between(4, 24)).map(letter => "{letter}"),
    grammars: List.filled_by(rng.between(10, 80), number => "form {number}"),
    most_stems: 6,
    most_changes: 12,
  }
}

fn pick<T: Copy>(edit rng: Rng, items: [T]) -> T { items[rng.below(items.size)] }

pub fn Scale.word(self, edit rng: Rng, shortest: Int, longest: Int) -> Text {
  List
    .filled_by(shortest + rng.below(longest - shortest + 1), _ => pick(edit rng, @alphabet))
    .join("")
}

fn Scale.ending(self, edit rng: Rng) -> Ending {
  Ending {
    prefix: if rng.chance(0.3) { @word(edit rng, 1, 2) } else { "" },
    suffix: @word(edit rng, 0, 2),
  }
}

fn Scale.pieces(self, edit rng: Rng, most: Int) -> List<Piece> {
  List.filled_by(rng.below(most + 1), _ => match rng.below(4) {
    0 => Piece.join
    1 => Piece.group(if rng.chance(0.5) { "short" } else { "long" })
    else => Piece.letters(@word(edit rng, 1, 2))
  })
}

fn Scale.change(self, edit rng: Rng) -> Change {
  var left = @pieces(edit rng, 2), right = @pieces(edit rng, 1), to = @pieces(edit rng, 2)
  from = @pieces(edit rng, 2)
  if rng.chance(0.15) { left.insert(0, :edge) }
  if rng.chance(0.15) { right.push(:edge) }
  to.retain(
    piece => piece is not :group(_) or (left + from + right).count(other => other == piece) == 1
  )
  Change { from, to, left, right }
}

// The two tables share a grammar, so some of these languages contradict themselves.
pub fn Scale.language(self, edit rng: Rng) -> Lexicon {
  middle = @grammars.size / 2
  tables = List.filled_by(2, number => Table {
    name: "{number}",
    rows: (if number == 0 { @grammars[..=middle] } else { @grammars[middle..] }).map(
      grammar => Row {
        grammar,
        ending: @ending(edit rng),
        variants: List.filled_by(rng.below(2), _ => @ending(edit rng)),
      }
    ),
  })

  stems = List.filled_by(1 + rng.below(@most_stems), _ => Stem {
    text: @word(edit rng, 1, 3),
    table_name: "{rng.below(2)}",
    variants: List.filled_by(rng.below(2), _ => @word(edit rng, 1, 3)),
  })

  (a, b, c) = (@alphabet[0], @alphabet[1], @alphabet[2])
  Lexicon {
    tables,
    groups: [
      Group { name: "short", members: copy @alphabet[..=@alphabet.size / 2] },
      Group { name: "long", members: [a, a + c, c, c + b + a] },
    ],
    changes: List.filled_by(rng.below(@most_changes + 1), _ => @change(edit rng)),
    extras: List.filled_by(rng.below(2), _ => Listed {
      stem: @word(edit rng, 1, 3),
      grammar: pick(edit rng, @grammars),
      form: @word(edit rng, 1, 4),
    }),
    irregulars: List.filled_by(rng.below(3), _ => @listed(edit rng, stems, tables)),
    variants: List.filled_by(rng.below(3), _ => @listed(edit rng, stems, tables)),
    stems,
  }
}

// This is usually about a form that the stem has.
fn Scale.listed(self, edit rng: Rng, stems: [Stem], tables: [Table]) -> Listed {
  stem = pick(edit rng, stems)
  rows = tables[Int(stem.table_name == "1")].rows
  grammar = if rng.chance(0.9) { pick(edit rng, rows).grammar } else { pick(edit rng, @grammars) }
  Listed { stem: stem.text, grammar, form: @word(edit rng, 1, 3) }
}

// These can be put together in several ways, so that forms of different depths are rivals.
const overlapping_grammars: List<Text> = ["one", "two", "one two", "two one", "one two one", "five"]

// Adds three short tables, and lines that stack them. Now and then a line has a mistake.
pub fn Scale.stacked_language(self, edit rng: Rng) -> Lexicon {
  var lexicon = @language(edit rng)
  lexicon.stems.truncate(3)
  for number in 2..5 {
    rows = rng.sample(overlapping_grammars, rng.between(1, 2)).map(grammar => Row {
      grammar,
      ending: if rng.chance(0.4) { Ending {} } else { @ending(edit rng) },
      variants: List.filled_by(Int(rng.chance(0.3)), _ => @ending(edit rng)),
    })

    lexicon.tables.push(Table { name: "{number}", rows })
  }

  for _ in 0..rng.between(1, 6) {
    from = rng.below(4)
    first_next = max(from + 1, 2)
    lexicon.after_rows.push(AfterRow {
      table_name: "{if rng.chance(0.01) { 5 } else { from }}",
      grammar: if rng.chance(0.02) {
        "five"
      } else {
        pick(edit rng, lexicon.tables[from].rows).grammar
      },
      next_table: "{if rng.chance(0.03) { rng.below(6) } else { rng.between(first_next, 4) }}",
    })
  }

  for _ in 0..rng.below(3) {
    form = @stacked_listed(edit rng, lexicon)
    next_table = "{if rng.chance(0.1) { rng.below(6) } else { rng.between(2, 4) }}"
    lexicon.after_forms.push(AfterForm { stem: form.stem, grammar: form.grammar, next_table })
  }

  lexicon.irregulars = List.filled_by(rng.below(3), _ => @stacked_listed(edit rng, lexicon))
  lexicon.variants = List.filled_by(rng.below(3), _ => @stacked_listed(edit rng, lexicon))
  lexicon
}

// Marks some of a stacked language's forms as missing. Now and then that's all of one stem's rows.
pub fn Scale.language_with_missing_forms(self, edit rng: Rng) -> Lexicon {
  var lexicon = @stacked_language(edit rng)
  listed = lexicon.extras + lexicon.irregulars + lexicon.variants
  named = listed.map(it => Missing { stem: it.stem, grammar: it.grammar })
    + lexicon.after_forms.map(it => Missing { stem: it.stem, grammar: it.grammar })
  for _ in 0..rng.between(2, 4) {
    form = @stacked_listed(edit rng, lexicon)
    grammar = if rng.chance(0.04) { pick(edit rng, overlapping_grammars) } else { form.grammar }
    line = Missing { stem: form.stem, grammar }

    // Otherwise most of these languages would be refused for listing a missing form.
    if not named.has(line) or rng.chance(0.05) { lexicon.missing.push(line) }
  }

  if rng.chance(0.05) {
    stem = pick(edit rng, lexicon.stems)
    rows = lexicon.tables[Int(stem.table_name == "1")].rows
    lexicon.missing = rows.map(row => Missing { stem: stem.text, grammar: row.grammar })
  }

  lexicon
}

// This is usually about a form that the stem has, which may be a stacked or an extra one.
fn Scale.stacked_listed(self, edit rng: Rng, lexicon: Lexicon) -> Listed {
  form = @word(edit rng, 1, 3)
  if lexicon.extras.first() is some(extra) and rng.chance(0.2) { return Listed { ..extra, form } }

  stem = pick(edit rng, lexicon.stems)
  var name = copy stem.table_name, parts = List<Text>()
  while lexicon.tables.first_where(it => it.name == name) is some(found) {
    grammar = pick(edit rng, found.rows).grammar
    parts.push(grammar)
    lines = lexicon.after_rows.filter(line => line.table_name == name and line.grammar == grammar)
    if lines.is_empty() or rng.chance(0.2) { break }
    name = pick(edit rng, lines).next_table
  }

  Listed { stem: stem.text, grammar: parts.join(" "), form }
}
