// The labels of the graph, and how a form is lined up with its stem to make a path of them.
//
// "bil", with the definite form "bisha", becomes this path, where a dash stands for nothing:
//
//   analysis   b i l - - definite
//   written    b i s h a end

// A letter is its Unicode code point. The other symbols are numbered above all the letters.
pub type Symbol = u32

// Follows the last letter of a written form.
pub const word_end: Symbol = 0x11_0000

// The symbol of the first grammar. A path's last pair is its grammar and `word_end`.
pub const first_grammar: Symbol = 0x20_0000

// This bit is set in the grammar of a variant's path. Generating never asks for a symbol that has
// it, and so never reaches the end of such a path.
pub const variant_bit: Symbol = 0x8000_0000

// Fills the side of a pair that has no letter. It sorts after every other symbol.
pub const nothing: Symbol = 0xffff_ffff

pub data Pair { analysis: Symbol, written: Symbol }

pub Pair is Ordered

// A path has pairs of letters, and then one last pair.
pub spec fn is_whole(path: [Pair]) -> Bool {
  path.size > 0
    and is_last(path[path.size - 1])
    and every i in 0..path.size - 1 { is_inner(path[i]) }
}

pub spec fn is_inner(pair: Pair) -> Bool {
  (is_letter(pair.analysis) or pair.analysis == nothing)
    and (is_letter(pair.written) or pair.written == nothing)
}

pub spec fn is_last(pair: Pair) -> Bool {
  pair.written == word_end and word_end <= pair.analysis < nothing
}

// A letter of a written form. Its place is the number of the stem's letter that it stands for,
// counting from 1. That's 0 for one that was added, and past the stem's last letter in a suffix.
// Places only decide how much of the graph words can share, and never what a path spells.
pub data Letter { symbol: Symbol, place: u32 }

// Whether a Text can hold this symbol.
pub spec fn is_letter(symbol: Int) -> Bool { 0 <= symbol < 0xd800 or 0xe000 <= symbol < word_end }

pub fn symbols_of(text: Str) -> List<Symbol> {
  claim result == utf8_chars(text)
  claim every symbol in result { is_letter(symbol) }

  var symbols = List<Symbol>()
  for letter in text.chars { symbols.push(u32(Int(letter))) }
  symbols
}

// Pairs each written letter with the stem's letter at its place, or else with nothing.
pub fn line_up(stem: [Symbol], letters: [Letter]) -> List<Pair> {
  // Whatever the places are, one side spells the stem and the other spells the form.
  claim if not stem.has(nothing) { analysis_side(result) == stem }
  claim written_side(result) == spelled(letters)
  claim if (every symbol in stem { is_letter(symbol) })
      and every letter in letters { is_letter(letter.symbol) } {
    every pair in result { is_inner(pair) }
  }

  var path = List<Pair>(), done: Size = 0
  path.reserve(stem.size + letters.size + 1)
  for at, letter in letters {
    invariant done <= stem.size
    invariant if not stem.has(nothing) { analysis_side(path) == stem[..done] }
    invariant written_side(path) == spelled(letters[..at])

    while done < stem.size and done + 1 < letter.place {
      invariant done <= stem.size
      invariant if not stem.has(nothing) { analysis_side(path) == stem[..done] }
      invariant written_side(path) == spelled(letters[..at])

      path.push(Pair { analysis: stem[done], written: nothing })
      done += 1
    }

    if done < stem.size and done < letter.place {
      path.push(Pair { analysis: stem[done], written: letter.symbol })
      done += 1
    } else if letter.symbol != nothing {
      path.push(Pair { analysis: nothing, written: letter.symbol })
    }
  }

  while done < stem.size {
    invariant done <= stem.size
    invariant if not stem.has(nothing) { analysis_side(path) == stem[..done] }
    invariant written_side(path) == spelled(letters)

    path.push(Pair { analysis: stem[done], written: nothing })
    done += 1
  }

  path
}

// Returns the written letters of a path, with places that line them up in the same way again. It
// returns none if those don't fit in 32 bits.
pub fn letters_on(path: [Pair], stem_size: Size) -> List<Letter>? {
  proved require every pair in path { is_inner(pair) }
  claim if result is some(letters) {
    symbols_in(letters) == written_side(path)
      and every letter in letters { is_letter(letter.symbol) }
  }

  var letters = List<Letter>(), done = 0
  for pair in path {
    var place = if done == stem_size { done + 1 } else { 0 }
    if pair.analysis != nothing {
      done += 1
      place = done
    }

    if pair.written != nothing {
      letters.push(Letter { symbol: pair.written, place: try u32.of(place) })
    }
  }

  letters
}

pub spec fn analysis_side(path: [Pair]) -> [Symbol] {
  path.map(pair => pair.analysis).filter(symbol => symbol != nothing)
}

pub spec fn written_side(path: [Pair]) -> [Symbol] {
  path.map(pair => pair.written).filter(symbol => symbol != nothing)
}

pub spec fn symbols_in(letters: [Letter]) -> [Int] { letters.map(letter => Int(letter.symbol)) }

pub spec fn spelled(letters: [Letter]) -> [Symbol] {
  letters.map(letter => letter.symbol).filter(symbol => symbol != nothing)
}
