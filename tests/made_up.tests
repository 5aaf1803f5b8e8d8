// Makes up languages. They have only three letters, so their words often overlap and have several
// readings.

import random { Rng }
import wordforms { Change, Ending, Group, Lexicon, Listed, Piece, Row, Stem, Table }

pub const alphabet: List<Text> = ["a", "á", "𐒁"]
pub const grammars: List<Text> = ["one", "two", "three", "four"]

fn pick<T: Copy>(edit rng: Rng, items: [T]) -> T { items[rng.below(items.size)] }

fn word(edit rng: Rng, shortest: Int, longest: Int) -> Text {
  List
    .filled_by(shortest + rng.below(longest - shortest + 1), _ => pick(edit rng, alphabet))
    .join("")
}

fn ending(edit rng: Rng) -> Ending {
  Ending {
    prefix: if rng.chance(0.3) { word(edit rng, 1, 2) } else { "" },
    suffix: word(edit rng, 0, 2),
  }
}

fn pieces(edit rng: Rng, most: Int) -> List<Piece> {
  List.filled_by(rng.below(most + 1), _ => match rng.below(4) {
    0 => Piece.join
    1 => Piece.group(if rng.chance(0.5) { "short" } else { "long" })
    else => Piece.letters(word(edit rng, 1, 2))
  })
}

fn change(edit rng: Rng) -> Change {
  var left = pieces(edit rng, 2), right = pieces(edit rng, 1), to = pieces(edit rng, 2)
  from = pieces(edit rng, 2)
  if rng.chance(0.15) { left.insert(0, :edge) }
  if rng.chance(0.15) { right.push(:edge) }
  to.retain(
    piece => piece is not :group(_) or (left + from + right).count(other => other == piece) == 1
  )
  Change { from, to, left, right }
}

// The two tables share a grammar, so some of these languages contradict themselves.
pub fn language(edit rng: Rng) -> Lexicon {
  tables = List.filled_by(2, number => Table {
    name: "{number}",
    rows: grammars[number * 2..3 + number].map(grammar => Row {
      grammar,
      ending: ending(edit rng),
      variants: List.filled_by(rng.below(2), _ => ending(edit rng)),
    }),
  })

  stems = List.filled_by(1 + rng.below(6), _ => Stem {
    text: word(edit rng, 1, 3),
    table_name: "{rng.below(2)}",
    variants: List.filled_by(rng.below(2), _ => word(edit rng, 1, 3)),
  })

  Lexicon {
    tables,
    groups: [
      Group { name: "short", members: ["a", "á"] },
      Group { name: "long", members: ["a", "a𐒁", "𐒁", "𐒁áa"] },
    ],
    changes: List.filled_by(rng.below(5), _ => change(edit rng)),
    extras: List.filled_by(rng.below(2), _ => Listed {
      stem: word(edit rng, 1, 3),
      grammar: pick(edit rng, grammars),
      form: word(edit rng, 1, 4),
    }),
    irregulars: List.filled_by(rng.below(3), _ => listed(edit rng, stems, tables)),
    variants: List.filled_by(rng.below(3), _ => listed(edit rng, stems, tables)),
    stems,
  }
}

// This is usually about a form that the stem has.
fn listed(edit rng: Rng, stems: [Stem], tables: [Table]) -> Listed {
  stem = pick(edit rng, stems)
  rows = tables[Int(stem.table_name == "1")].rows
  grammar = if rng.chance(0.9) { pick(edit rng, rows).grammar } else { pick(edit rng, grammars) }
  Listed { stem: stem.text, grammar, form: word(edit rng, 1, 3) }
}
