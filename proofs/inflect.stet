part of inflect

// What a table's endings were made from.
pub spec data Source { lexicon: Lexicon, cells: List<Cell>, grammars: Grammars }

pub spec fn have_letters(bases: [Base]) -> Bool {
  every base in bases {
    every letter in base.letters { is_letter(letter.symbol) }
  }
}

pub spec fn spellings_on(lexicon: Lexicon, cells: [Cell], bases: [Base]) -> [Spelling] {
  bases.flat_map(base => table_spellings(lexicon, cells, symbols_in(base.letters), base.is_variant))
}

spec fn are_bases_of(bases: [Base], stem_line: Stem) -> Bool {
  bases.size == stem_line.variants.size + 1 and every at, base in bases {
    base.is_variant == (at > 0)
      and symbols_in(base.letters)
        == utf8_chars(if at == 0 { stem_line.text } else { stem_line.variants[at - 1] })
  }
}

proof fn bases_are_stems(lexicon: Lexicon, stem_line: Stem, bases: [Base]) {
  cells = cells_of(rows_named(lexicon.tables, stem_line.table_name))

  require are_bases_of(bases, stem_line)
  decreases bases.size

  claim spellings_on(lexicon, cells, bases) == stem_spellings(lexicon, stem_line)

  if bases.size > 1 {
    fewer = Stem { ..stem_line, variants: stem_line.variants[..stem_line.variants.size - 1] }
    bases_are_stems(lexicon, fewer, bases[..bases.size - 1])
  }
}
