// The rules in NOTES.md, as laws about the calls that a program makes. `has_pairing`, in
// meaning.stet, says which words a lexicon has.

import ./lexicon { Lexicon, Listed, Missing, Problem, Reading, Row, Stem }
import ./meaning {
  Pairing, Spelling, has_pairing, is_joined, is_from_row, is_kept, is_missing, is_on_form,
  regular_letters, regular_form_has_a_source, stacked_row_is_given, takes, is_settled,
  listed_forms_are_given, row_is_given, row_is_unstacked, rows_named, spellings_of, unstacked,
  unstacked_is_found,
}
import ./problems { has_missing_problem, has_problem, has_stem_problem }
import ./signs { is_clean, pairing_is_clean }
import ./wordforms { Dictionary, compile, parse }

// Rule 1: every form that's produced is analyzed back to the stem and grammar that produced it.
pub proof fn forms_are_analyzed_back(dictionary: Dictionary, stem: Text, grammar: Text) {
  claim if dictionary.generate(stem, grammar) returns some(form)
      and dictionary.analyze(form) returns readings {
    readings.has(Reading { stem, grammar })
  }
}

// Rules 2 and 5: a word gets each reading that the lexicon gives it, once, and no other.
pub proof fn readings_are_the_lexicons(lexicon: Lexicon, word: Text, reading: Reading) {
  claim if compile(lexicon) returns dictionary and dictionary.analyze(word) returns readings {
    readings.count_of(reading) == Int(has_pairing(lexicon, Pairing { word, reading }))
  }
}

// Rule 5: a form is produced exactly if it's the lexicon's standard one.
pub proof fn forms_are_the_lexicons(lexicon: Lexicon, stem: Text, grammar: Text, form: Text) {
  claim if compile(lexicon) returns dictionary
      and dictionary.generate(stem, grammar) returns produced {
    (produced == form)
      == has_pairing(lexicon, Pairing { word: form, reading: Reading { stem, grammar } })
  }

  if compile(lexicon) returns dictionary
      and dictionary.generate(stem, grammar) returns some(other) {
    prove is_settled(spellings_of(lexicon, stem, grammar))
    prove has_pairing(lexicon, Pairing { word: other, reading: Reading { stem, grammar } })
    utf8_back(form, other)
  }
}

// Rule 7: a lexicon that has a mistake is refused. A refusal names a mistake that it has, unless
// it's `too_large`.
pub proof fn just_mistakes_are_refused(lexicon: Lexicon, problem: Problem) {
  claim if compile(lexicon) fails named { named == :too_large or has_problem(lexicon, named) }
  claim if compile(lexicon) returns _ { not has_problem(lexicon, problem) }
}

// The laws below don't mention `has_pairing`, and so also check that definition.

// Rule 3: a listed irregular form is the one that's produced.
pub proof fn irregular_is_produced(lexicon: Lexicon, irregular: Listed) {
  require lexicon.irregulars.has(irregular)
  claim if compile(lexicon) returns dictionary
      and dictionary.generate(irregular.stem, irregular.grammar) returns produced {
    produced == irregular.form
  }

  listed_form_is_not_missing(lexicon, irregular)
  listed_forms_are_given(lexicon, irregular)
  forms_are_the_lexicons(lexicon, irregular.stem, irregular.grammar, irregular.form)
}

// Rule 3: no other word is then read that way, unless it's listed as a variant.
pub proof fn regular_is_replaced(
  lexicon: Lexicon,
  irregular: Listed,
  word: Text,
  is_variant: Bool,
) {
  require lexicon.irregulars.has(irregular), word != irregular.form
  require not lexicon.variants.has(Listed { ..irregular, form: word })
  claim if compile(lexicon) returns dictionary and dictionary.analyze(word) returns readings {
    not readings.has(Reading { stem: irregular.stem, grammar: irregular.grammar, is_variant })
  }

  listed_forms_are_given(lexicon, irregular)
  listed_forms_are_given(lexicon, Listed { ..irregular, form: word })

  utf8_back(word, irregular.form)
  if compile(lexicon) returns _ {
    prove is_settled(spellings_of(lexicon, irregular.stem, irregular.grammar))
  }
}

// Rule 4: a listed variant is understood.
pub proof fn variant_is_accepted(lexicon: Lexicon, variant: Listed) {
  require lexicon.variants.has(variant)
  claim if compile(lexicon) returns dictionary
      and dictionary.analyze(variant.form) returns readings {
    readings.has(Reading { stem: variant.stem, grammar: variant.grammar, is_variant: true })
  }

  listed_form_is_not_missing(lexicon, variant)
  listed_forms_are_given(lexicon, variant)

  if compile(lexicon) returns _ {
    prove is_settled(spellings_of(lexicon, variant.stem, variant.grammar))
  }
}

// Rule 4: wherever a word is read as a variant, there's a form to produce, and it isn't that word.
pub proof fn variant_is_never_produced(lexicon: Lexicon, word: Text, stem: Text, grammar: Text) {
  claim if compile(lexicon) returns dictionary
      and dictionary.analyze(word) returns readings
      and dictionary.generate(stem, grammar) returns produced {
    if readings.has(Reading { stem, grammar, is_variant: true }) {
      produced is some(form) and form != word
    }
  }

  readings_are_the_lexicons(lexicon, word, Reading { stem, grammar, is_variant: true })
  forms_are_the_lexicons(lexicon, stem, grammar, word)
  mentioned_form_is_produced(lexicon, stem, grammar)
}

// Rule 5: every stem has a form for each row of its table, unless a line says that it's missing.
pub proof fn no_row_is_lost(lexicon: Lexicon, stem: Stem, row: Row) {
  require lexicon.stems.has(stem), rows_named(lexicon.tables, stem.table_name).has(row)
  claim if compile(lexicon) returns dictionary
      and dictionary.generate(stem.text, row.grammar) returns produced {
    (produced is none) == lexicon.missing.has(Missing { stem: stem.text, grammar: row.grammar })
  }

  row_is_given(lexicon, stem, row)
  mentioned_form_is_produced(lexicon, stem.text, row.grammar)
}

// Rule 8: a stem that's listed under a table has at least one form, or the lexicon is refused.
pub proof fn no_stem_is_lost(lexicon: Lexicon, stem: Stem) {
  require lexicon.stems.has(stem)
  claim if compile(lexicon) returns dictionary {
    any grammar: Text {
      if dictionary.generate(stem.text, grammar) returns produced { produced is not none }
    }
  }

  if rows_named(lexicon.tables, stem.table_name).first() is some(row) {
    // Some form isn't missing, or else that's refused.
    row_is_unstacked(lexicon, stem, row)
    if unstacked(lexicon, stem.text)
          .first_where(it => not is_missing(lexicon, stem.text, it.grammar))
        is some(left) {
      unstacked_is_found(lexicon, stem.text, left)
      mentioned_form_is_produced(lexicon, stem.text, left.grammar)
    } else {
      prove has_missing_problem(lexicon, stem.text, :all_forms_missing(stem.text))
    }
  } else {
    // The table is unknown or has no rows, and either is refused.
    prove has_stem_problem(lexicon, stem.text, :unknown_table(stem.text, stem.table_name))
      or has_stem_problem(lexicon, stem.text, :empty_table(stem.text, stem.table_name))
  }
}

// Rule 9: a written lexicon has no word or stem with a comma, a `~`, a `+` or a `#` in it.
pub proof fn no_sign_is_understood(text: Text, word: Text, reading: Reading) {
  claim if parse(text) returns lexicon
      and compile(lexicon) returns dictionary
      and dictionary.analyze(word) returns readings {
    if readings.has(reading) { is_clean(word) and is_clean(reading.stem) }
  }

  if parse(text) returns lexicon { pairing_is_clean(lexicon, Pairing { word, reading }) }
}

// Rule 9: nor does it produce one.
pub proof fn no_sign_is_produced(text: Text, stem: Text, grammar: Text) {
  claim if parse(text) returns lexicon
      and compile(lexicon) returns dictionary
      and dictionary.generate(stem, grammar) returns some(form) {
    is_clean(form)
  }

  if parse(text) returns lexicon
      and compile(lexicon) returns dictionary
      and dictionary.generate(stem, grammar) returns some(form) {
    pairing_is_clean(lexicon, Pairing { word: form, reading: Reading { stem, grammar } })
  }
}

// Rule 10: a form that takes a table has a stacked form for each row, unless a line says that it's
// missing. That's listed as irregular, or else it's the row's ending on the very form that's
// produced for the earlier grammar.
pub proof fn stacked_form_is_built_on_the_given_one(
  lexicon: Lexicon,
  stem: Text,
  earlier: Text,
  name: Text,
  row: Row,
  grammar: Text,
) {
  require takes(lexicon, stem, earlier, name), rows_named(lexicon.tables, name).has(row)
  require is_joined(earlier, row.grammar, grammar),
    not lexicon.missing.has(Missing { stem, grammar })
  claim if compile(lexicon) returns dictionary
      and dictionary.generate(stem, earlier) returns some(base)
      and dictionary.generate(stem, grammar) returns produced {
    produced is some(form)
      and (lexicon.irregulars.has(Listed { stem, grammar, form })
        or utf8_chars(form) == regular_letters(lexicon, utf8_chars(base), row.ending))
  }

  mentioned_form_is_produced(lexicon, stem, grammar)
  if compile(lexicon) returns dictionary and dictionary.generate(stem, earlier) returns some(base) {
    spelling = Spelling { grammar: earlier, origin: :regular, letters: utf8_chars(base) }
    stacked_row_is_given(lexicon, stem, earlier, spelling, name, row, grammar)
    if dictionary.generate(stem, grammar) returns some(form) {
      forms_are_the_lexicons(lexicon, stem, grammar, form)
      listed_forms_are_given(lexicon, Listed { stem, grammar, form })
      prove is_settled(spellings_of(lexicon, stem, grammar))
    }
  }
}

// Rule 10, whichever tables a form takes: nothing that's produced rests on a variant or a replaced
// form. It's listed, or it's a row's ending on the stem or on another form that's produced.
pub proof fn given_form_rests_on_a_given_one(lexicon: Lexicon, stem: Text, grammar: Text) {
  claim if compile(lexicon) returns dictionary
      and dictionary.generate(stem, grammar) returns some(form) {
    lexicon.irregulars.has(Listed { stem, grammar, form })
      or lexicon.extras.has(Listed { stem, grammar, form })
      or is_from_row(lexicon, stem, grammar, utf8_chars(form))
      or any earlier: Text {
        if dictionary.generate(stem, earlier) returns produced {
          produced is some(base)
            and is_on_form(lexicon, earlier, utf8_chars(base), grammar, utf8_chars(form))
        }
      }
  }

  if compile(lexicon) returns dictionary and dictionary.generate(stem, grammar) returns some(form) {
    forms_are_the_lexicons(lexicon, stem, grammar, form)
    listed_forms_are_given(lexicon, Listed { stem, grammar, form })
    regular_form_has_a_source(lexicon, Listed { stem, grammar, form })
    prove every earlier: Text {
      if dictionary.generate(stem, earlier) returns produced {
        every spelling in spellings_of(lexicon, stem, earlier) {
          if is_kept(spellings_of(lexicon, stem, earlier), earlier, spelling.letters, false) {
            produced is some(base) and utf8_chars(base) == spelling.letters
          }
        }
      }
    } by {
      mentioned_form_is_produced(lexicon, stem, earlier)
    }
  }
}

// Rule 11: a form that's marked as missing is never produced, and no word is explained as it.
pub proof fn missing_form_is_gone(lexicon: Lexicon, line: Missing, word: Text, is_variant: Bool) {
  require lexicon.missing.has(line)
  claim if compile(lexicon) returns dictionary
      and dictionary.generate(line.stem, line.grammar) returns produced {
    produced is none
  }

  claim if compile(lexicon) returns dictionary and dictionary.analyze(word) returns readings {
    not readings.has(Reading { stem: line.stem, grammar: line.grammar, is_variant })
  }
}

proof fn listed_form_is_not_missing(lexicon: Lexicon, listed: Listed) {
  require lexicon.irregulars.has(listed) or lexicon.variants.has(listed)
  claim if compile(lexicon) returns _ { not is_missing(lexicon, listed.stem, listed.grammar) }

  prove if is_missing(lexicon, listed.stem, listed.grammar) {
    has_missing_problem(lexicon, listed.stem, :listed_missing_form(listed.stem, listed.grammar))
  }
}

proof fn mentioned_form_is_produced(lexicon: Lexicon, stem: Text, grammar: Text) {
  spellings = spellings_of(lexicon, stem, grammar)
  claim if compile(lexicon) returns dictionary
      and dictionary.generate(stem, grammar) returns produced {
    produced is not none or every spelling in spellings { spelling.grammar != grammar }
  }

  if compile(lexicon) returns dictionary and dictionary.generate(stem, grammar) returns none {
    prove is_settled(spellings)
  }
}
