part of wordforms

// The readings so far, and the paths that the walk has still to find, are all of the word's.
spec fn is_analyzing(dictionary: Dictionary, word: Str, walk: Walk, readings: [Reading]) -> Bool {
  (every output: Output {
    walk.count_left(output) <= dictionary.analyzer.count(word, word_end, output)
  })
    and every reading: Reading {
      readings.count_of(reading)
          + (if output_of(dictionary, reading) is some(output) {
            walk.count_left(output)
          } else {
            0
          })
        == dictionary.path_count(word, reading)
    }
}

spec fn output_of(dictionary: Dictionary, reading: Reading) -> Output? {
  end = try dictionary.grammar_symbols.end_of(reading)
  Output { text: reading.stem, end }
}

proof fn path_is_known(dictionary: Dictionary, word: Str, output: Output) {
  require dictionary.analyzer.count(word, word_end, output) > 0
  claim dictionary.grammar_symbols.has(output.end & ~variant_bit)

  states = dictionary.analyzer.states
  counted_path(states, output.symbols(), utf8_chars(word) + [word_end])
}

proof fn form_ends_word(dictionary: Dictionary, stem: Str, grammar: Symbol, output: Output) {
  require dictionary.generator.count(stem, grammar, output) > 0
  claim output.end == word_end

  states = dictionary.generator.states
  counted_path(states, utf8_chars(stem) + [grammar], output.symbols())
}
