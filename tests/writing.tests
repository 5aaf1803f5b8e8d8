// Writes a lexicon out as a speaker might, in the notation that README.md describes.

import random { Rng }
import wordforms { Change, Ending, Lexicon, Listed, Piece }

data Line { heading: Text, cells: List<Text> }

// The kinds of line are mixed at random, but those of each kind stay in order.
pub fn text_of(lexicon: Lexicon, edit rng: Rng) -> Text {
  var variants = copy lexicon.variants
  tag = name_tag(edit rng)
  var kinds: List<List<List<Line>>> = [
    lexicon.tables.map(each_table => each_table.rows.map(row => Line {
      heading: "table {each_table.name}",
      cells: [row.grammar] + ([row.ending] + row.variants).map(ending_text),
    })),
    lexicon.stems.map(stem => [
      Line { heading: "stems {stem.table_name}", cells: [stem.text] + stem.variants },
    ]),
    lexicon.groups.map(group => [
      Line { heading: "groups", cells: [group.name + tag, group.members.join(" ")] },
    ]),
    lexicon.changes.map(change => [change_line(change, tag, edit rng)]),
    lexicon.extras.map(listed => [listed_line("extras", listed, edit variants, edit rng)]),
    lexicon.irregulars.map(listed => [listed_line("irregulars", listed, edit variants, edit rng)]),
    lexicon.after_rows.map(line => [
      Line { heading: "after-rows {line.next_table}", cells: [line.table_name, line.grammar] },
    ]),
    lexicon.after_forms.map(line => [
      Line { heading: "after-forms {line.next_table}", cells: [line.stem, line.grammar] },
    ]),
    lexicon.missing.map(line => [Line { heading: "missing", cells: [line.stem, line.grammar] }]),
  ]

  var variant_lines = List<List<Line>>()
  while variants.pop() is some(listed) {
    variant_lines.push([listed_line("variants", listed, edit variants, edit rng)])
  }

  kinds.push(variant_lines)
  var lines = List<Line>()
  loop {
    kinds.retain(kind => not kind.is_empty())
    if kinds.is_empty() { return laid_out(lines, edit rng) }
    at = rng.below(kinds.size)
    lines.append(kinds[at].remove(0))
  }
}

// This is added to each group's name, where none of the notation's other signs means anything.
fn name_tag(edit rng: Rng) -> Text {
  signs = "_+#~@[/- é".char_list()
  List.filled_by(rng.below(4), _ => "{signs[rng.below(signs.size)]}x").join("")
}

fn ending_text(ending: Ending) -> Text { "{ending.prefix}~{ending.suffix}" }

// This may move the form's variants onto its line.
fn listed_line(heading: Str, listed: Listed, edit variants: List<Listed>, edit rng: Rng) -> Line {
  var cells: List<Text> = [listed.stem, listed.grammar, listed.form]
  while variants.find_where(it => it.stem == listed.stem and it.grammar == listed.grammar)
        is some(at)
      and rng.chance(0.7) {
    cells.push(variants.remove(at).form)
  }

  Line { heading, cells }
}

fn change_line(change: Change, tag: Str, edit rng: Rng) -> Line {
  gap = if rng.chance(0.5) { "" } else { " " }
  var cells: List<Text> = [pattern(change.from, tag, gap), pattern(change.to, tag, gap)]
  if change.left.size + change.right.size > 0 or rng.chance(0.3) {
    cells.push("{pattern(change.left, tag, gap)}_{pattern(change.right, tag, gap)}")
  }

  Line { heading: "changes", cells }
}

fn pattern(pieces: [Piece], tag: Str, gap: Str) -> Text {
  pieces
    .map(piece => match piece {
      :letters(text) => copy text
      :group(name) => "[{name}{tag}]"
      :join => "+"
      :edge => "#"
    })
    .join(gap)
}

// These are all of Unicode's mandatory line breaks.
pub const line_ends: List<Text> = [
  "\n",
  "\r\n",
  "\r",
  "\u{b}",
  "\u{c}",
  "\u{85}",
  "\u{2028}",
  "\u{2029}",
]

// This may have a comment before it, or a blank line after it.
fn end_of_line(edit rng: Rng) -> Text {
  end = line_ends[rng.below(line_ends.size)]
  match rng.below(4) {
    0 => " {end}{end}  "
    1 => " // @stems a | b{end}"
    else => end
  }
}

fn laid_out(lines: [Line], edit rng: Rng) -> Text {
  bars: List<Text> = ["|", " | ", "\t|\u{a0}"]
  var text = ""
  for at, line in lines {
    // Repeating a table's heading would start another table.
    is_repeated = not line.heading.starts_with("table") and rng.chance(0.2)
    if at == 0 or line.heading != lines[at - 1].heading or is_repeated {
      text.add("@{line.heading}{end_of_line(edit rng)}")
    }

    text.add(line.cells.join(bars[rng.below(bars.size)]) + end_of_line(edit rng))
  }

  text
}
