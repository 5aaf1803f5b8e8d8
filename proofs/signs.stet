part of signs

// If a lexicon has no sign among its letters, none of its words has one.
pub proof fn pairing_is_clean(lexicon: Lexicon, pairing: Pairing) {
  require is_clean_lexicon(lexicon)
  claim if has_pairing(lexicon, pairing) {
    is_clean(pairing.word) and is_clean(pairing.reading.stem)
  }

  spellings_are_clean(lexicon, pairing.reading.stem, pairing.reading.grammar)
}

proof fn spellings_are_clean(lexicon: Lexicon, stem: Text, grammar: Text) {
  require grammar.size <= Size.max_items()
  require is_clean_lexicon(lexicon)
  decreases grammar.size
  claim every spelling in spellings_of(lexicon, stem, grammar) {
    is_clean(stem) and lack_signs(spelling.letters)
  } by {
    spelling_is_found(lexicon, stem, grammar, spelling)
    unstacked_are_clean(lexicon, stem)
    prove every earlier: Text {
      if is_built_on(lexicon, stem, earlier, spelling) {
        is_clean(stem) and lack_signs(spelling.letters)
      }
    } by {
      spellings_are_clean(lexicon, stem, earlier)
      built_is_clean(lexicon, stem, earlier, spelling)
    }
  }
}

proof fn built_is_clean(lexicon: Lexicon, stem: Text, earlier: Text, spelling: Spelling) {
  rivals = spellings_of(lexicon, stem, earlier)

  require is_clean_lexicon(lexicon), is_built_on(lexicon, stem, earlier, spelling)
  require every base in rivals { lack_signs(base.letters) }

  claim lack_signs(spelling.letters) and not rivals.is_empty()

  prove every base in rivals {
    every name: Text {
      every cell in cells_of(rows_named(lexicon.tables, name)) {
        lack_signs(regular_letters(lexicon, base.letters, cell.ending))
      }
    }
  } by {
    table_is_clean(lexicon, [cell], base.letters, false)
    prove table_spellings(lexicon, [cell], base.letters, false)[0].letters
      == regular_letters(lexicon, base.letters, cell.ending)
  }
}

proof fn unstacked_are_clean(lexicon: Lexicon, stem: Text) {
  require is_clean_lexicon(lexicon)
  claim every spelling in unstacked(lexicon, stem) {
    is_clean(stem) and lack_signs(spelling.letters)
  }

  stems_are_clean(lexicon, stems_of(lexicon, stem))
  prove every listed in listed_of(lexicon, stem) {
    is_clean(stem) and lack_signs(utf8_chars(listed.1.form))
  } by {
    signs_are_letters(listed.1.form)
  }
}

spec fn is_sign(letter: Int) -> Bool {
  letter == ',' or letter == '~' or letter == '+' or letter == '#'
}

spec fn lack_signs(letters: [Int]) -> Bool {
  every letter in letters { not is_sign(letter) }
}

// A text has one of those bytes just if it has that character.
proof fn signs_are_letters(bytes: [u8]) {
  require is_utf8(bytes)
  decreases bytes.size
  claim lack_signs(utf8_chars(bytes))
    == (not bytes.has(',') and not bytes.has('~') and not bytes.has('+') and not bytes.has('#'))

  if bytes.size > 0 { signs_are_letters(bytes[utf8_width(bytes[0])..]) }
}

// ---- The forms that come from tables

proof fn stems_are_clean(lexicon: Lexicon, stems: [Stem]) {
  require is_clean_lexicon(lexicon), every stem in stems { is_clean_stem(stem) }
  claim every spelling in stems.flat_map(stem => stem_spellings(lexicon, stem)) {
    lack_signs(spelling.letters)
  }

  if stems.last() is some(last) {
    cells = cells_of(rows_named(lexicon.tables, last.table_name))
    stems_are_clean(lexicon, stems[..stems.size - 1])
    prove every cell in cells { is_clean_ending(cell.ending) }
    signs_are_letters(last.text)
    table_is_clean(lexicon, cells, utf8_chars(last.text), false)
    prove every base in last.variants {
      every spelling in table_spellings(lexicon, cells, utf8_chars(base), true) {
        lack_signs(spelling.letters)
      }
    } by {
      signs_are_letters(base)
      table_is_clean(lexicon, cells, utf8_chars(base), true)
    }
  }
}

proof fn table_is_clean(lexicon: Lexicon, cells: [Cell], base: [Int], is_variant: Bool) {
  require is_clean_lexicon(lexicon),
    lack_signs(base),
    every cell in cells { is_clean_ending(cell.ending) }
  claim every spelling in table_spellings(lexicon, cells, base, is_variant) {
    lack_signs(spelling.letters)
  }

  prove every cell in cells { lack_signs(regular_letters(lexicon, base, cell.ending)) } by {
    // The word has no sign to begin with, and no change adds one.
    signs_are_letters(cell.ending.prefix)
    signs_are_letters(cell.ending.suffix)
    word = prefix_of(cell.ending) + base + suffix_of(cell.ending)
    changes_add_no_sign(lexicon.changes, lexicon.groups, word)
  }
}

// ---- Spelling changes

spec fn are_clean_steps(steps: [Step]) -> Bool {
  every step in steps {
    if step is :symbol(symbol) { not is_sign(symbol) }
  }
}

spec fn is_clean_match(found: Match?) -> Bool {
  if found is some(it) {
    every member in it.members { lack_signs(member) }
  }
}

proof fn changes_add_no_sign(changes: [Change], groups: [Group], word: [Int]) {
  require lack_signs(word), every change in changes { is_clean_change(change) }
  claim lack_signs(all_changed(changes, groups, word))

  if changes.last() is some(last) {
    earlier = changes[..changes.size - 1]
    changes_add_no_sign(earlier, groups, word)
    steps_are_clean(last.to, groups)
    change_adds_no_sign(pattern_for(last, groups), groups, all_changed(earlier, groups, word), 0)
  }
}

proof fn steps_are_clean(pieces: [Piece], groups: [Group]) {
  require are_clean(pieces)
  claim are_clean_steps(steps_for(pieces, groups))

  if pieces.last() is some(last) {
    steps_are_clean(pieces[..pieces.size - 1], groups)
    if last is :letters(text) { signs_are_letters(text) }
  }
}

proof fn change_adds_no_sign(pattern: Pattern, groups: [Group], word: [Int], at: Int) {
  require lack_signs(word), are_clean_steps(pattern.to)
  decreases max(word.size + 1 - at, 0)
  claim lack_signs(changed(pattern, groups, word, at))

  if 0 <= at <= word.size {
    change_adds_no_sign(pattern, groups, word, at + 1)
    if match_at(pattern, groups, word, at) is some(found) {
      match_is_clean(pattern, groups, word, at)
      if found.at > at { change_adds_no_sign(pattern, groups, word, found.at) }
    }
  }
}

// What a change copies from a group was already in the word.
proof fn match_is_clean(pattern: Pattern, groups: [Group], word: [Int], at: Int) {
  require lack_signs(word)
  claim is_clean_match(match_at(pattern, groups, word, at))

  ahead_is_clean(pattern.from, groups, word, unmatched(groups, at))
  if ahead(pattern.from, groups, word, unmatched(groups, at)) is some(replaced) {
    // The right neighbor is matched next, and the left one last.
    ahead_is_clean(pattern.right, groups, word, replaced)
    if ahead(pattern.right, groups, word, replaced) is some(right) {
      behind_is_clean(pattern.left, groups, word, Match { at, members: right.members })
    }
  }
}

proof fn ahead_is_clean(steps: [Step], groups: [Group], word: [Int], start: Match) {
  require lack_signs(word), is_clean_match(start)
  claim is_clean_match(ahead(steps, groups, word, start))

  if steps.size > 0 { ahead_is_clean(steps[..steps.size - 1], groups, word, start) }
}

proof fn behind_is_clean(steps: [Step], groups: [Group], word: [Int], end: Match) {
  require lack_signs(word), is_clean_match(end)
  claim is_clean_match(behind(steps, groups, word, end))

  if steps.size > 0 { behind_is_clean(steps[1..], groups, word, end) }
}
