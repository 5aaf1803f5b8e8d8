import random
import ./builder { Builder }
import ./pairs { symbols_of }

// The symbol of a path's last pair, for a number that stands for its grammar.
fn ending(number: Int) -> Symbol { word_end + u32(number) }

// The two sides are the same length, with a dash for nothing.
data Path { analysis: Text, written: Text, grammar: Int }

fn walker_of(paths: [Path], direction: Direction) -> Walker {
  var builder = Builder.new()
  builder.add(paths.map(path => {
    analysis = symbols_of(path.analysis).map(symbol => if symbol == '-' { nothing } else { symbol })
    written = symbols_of(path.written).map(symbol => if symbol == '-' { nothing } else { symbol })
    List.filled_by(analysis.size, i => Pair { analysis: analysis[i], written: written[i] })
      + [Pair { analysis: ending(path.grammar), written: word_end }]
  }))

  Walker.new(builder.finish(), direction)
}

fn Walker.found(self, text: Str, last: Symbol) -> List<(Text, Symbol)> {
  var all = List<(Text, Symbol)>()
  var walk = @walk(text, last)
  while walk.next() is some(symbol) { all.push((walk.written, symbol)) }
  all.sorted()
}

const months: List<Path> = [
  Path { analysis: "bil", written: "bil", grammar: 1 },
  Path { analysis: "bil--", written: "bisha", grammar: 2 },
  Path { analysis: "bisha", written: "bisha", grammar: 1 },
]

test "one graph is walked both ways" {
  analyzer = walker_of(months, :analyzing)
  expect analyzer.found("bisha", word_end) == [("bil", ending(2)), ("bisha", ending(1))]
  expect analyzer.found(each("", "bish", "bishaa"), word_end).is_empty()

  generator = walker_of(months, :generating)
  expect generator.found("bil", ending(2)) == [("bisha", word_end)]
  expect generator.found("bisha", ending(2)).is_empty()
}

test "a walk finds one path at a time, and then stays at its end" {
  analyzer = walker_of(months, :analyzing)
  var walk = analyzer.walk("bisha", word_end)
  expect List.filled_by(4, _ => walk.next() is not none) == [true, true, false, false]
}

// "a", "A" and "á" share a bit of `can_read`, and so do the grammars 1 and 33.
fn random_path(edit rng: random.Rng) -> Path {
  letters = "aAá𐒁--".char_list()
  var path = Path { analysis: "", written: "", grammar: [1, 2, 33][rng.below(3)] }
  for _ in 0..rng.below(5) {
    path.analysis.push_char(letters[rng.below(6)])
    path.written.push_char(letters[rng.below(6)])
  }

  path
}

fn letters_of(side: Str) -> Text { side.replace("-", "") }

test "a walk finds just the paths that read its text" (seed: u64) {
  var rng = random.new(seed)
  paths = Set.of(List.filled_by(40, _ => random_path(edit rng))).keys()
  analyzer = walker_of(paths, :analyzing)
  generator = walker_of(paths, :generating)
  for asked in paths + List.filled_by(10, _ => random_path(edit rng)) {
    word = letters_of(asked.written)
    expect analyzer.found(word, word_end)
      == paths
        .filter(path => letters_of(path.written) == word)
        .map(path => (letters_of(path.analysis), ending(path.grammar)))
        .sorted()

    stem = letters_of(asked.analysis)
    expect generator.found(stem, ending(asked.grammar))
      == paths
        .filter(path => letters_of(path.analysis) == stem and path.grammar == asked.grammar)
        .map(path => (letters_of(path.written), word_end))
        .sorted()
  }
}
