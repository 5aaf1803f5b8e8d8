// Groups a lexicon's lines by the stem that they're about, and checks each stem.

import ./choice { Origin }
import ./endings { Endings, are_endings_of }
import ./grammars { Grammars }
import ./lexicon { AfterForm, Lexicon, Listed, Problem, Stem }
import ./meaning { after_forms_of, is_missing, listed_of, marked, stems_of }
import ./problems { has_stem_line_problem, has_stem_problem }

must not panic

// All that a lexicon says about one stem.
pub data Entry {
  stems: List<Stem> = [],
  listed: List<(Origin, Listed)> = [],
  after_forms: List<AfterForm> = [],

  // The grammars that it has no form for.
  missing: Set<Text> = Set(),
}

pub spec fn is_entry_of(entry: Entry, lexicon: Lexicon, stem: Str) -> Bool {
  entry.stems == stems_of(lexicon, stem)
    and entry.listed == listed_of(lexicon, stem)
    and entry.after_forms == after_forms_of(lexicon, stem)
    and are_missing_of(entry.missing, lexicon, stem)
}

pub spec fn are_missing_of(missing: Set<Text>, lexicon: Lexicon, stem: Str) -> Bool {
  every grammar: Text { missing.has(grammar) == is_missing(lexicon, stem, grammar) }
}

pub spec fn knows_entry(grammars: Grammars, entry: Entry) -> Bool {
  every listed in entry.listed { grammars.names.has(listed.1.grammar) }
}

pub spec fn entry_in(entries: Map<Text, Entry>, stem: Str) -> Entry {
  entries.get(stem) else Entry {}
}

pub fn entries_of(lexicon: Lexicon) -> Map<Text, Entry> {
  claim every stem: Text { is_entry_of(entry_in(result, stem), lexicon, stem) }

  var entries = Map<Text, Entry>()
  for at, stem in lexicon.stems {
    invariant every text: Text {
      entry_in(entries, text).stems == lexicon.stems[..at].filter(done => done.text == text)
        and entry_in(entries, text).listed.is_empty()
        and entry_in(entries, text).after_forms.is_empty()
        and entry_in(entries, text).missing.is_empty()
    }

    entries.get_or_insert(stem.text, Entry {}).stems.push(stem)
  }

  add_listed(edit entries, :regular, lexicon.extras)
  add_listed(edit entries, :irregular, lexicon.irregulars)
  add_listed(edit entries, :listed_variant, lexicon.variants)
  for at, line in lexicon.after_forms {
    invariant every text: Text {
      is_entry_of(
        entry_in(entries, text),
        Lexicon { ..lexicon, after_forms: lexicon.after_forms[..at], missing: [] },
        text,
      )
    }

    entries.get_or_insert(line.stem, Entry {}).after_forms.push(line)
  }

  for at, line in lexicon.missing {
    invariant every text: Text {
      is_entry_of(
        entry_in(entries, text),
        Lexicon { ..lexicon, missing: lexicon.missing[..at] },
        text,
      )
    }

    entries.get_or_insert(line.stem, Entry {}).missing.add(line.grammar)
  }

  entries
}

fn add_listed(edit entries: Map<Text, Entry>, origin: Origin, list: [Listed]) {
  claim every stem: Text {
    has_gained(entry_in(old entries, stem), entry_in(entries, stem), marked(list, stem, origin))
  }

  for at, listed in list {
    invariant every stem: Text {
      has_gained(
        entry_in(old entries, stem),
        entry_in(entries, stem),
        marked(list[..at], stem, origin),
      )
    }

    entries.get_or_insert(listed.stem, Entry {}).listed.push((origin, listed))
  }
}

spec fn has_gained(before: Entry, entry: Entry, listed: [(Origin, Listed)]) -> Bool {
  entry.stems == before.stems
    and entry.listed == before.listed + listed
    and entry.after_forms == before.after_forms
    and entry.missing.is_empty() == before.missing.is_empty()
}

// Fails if the stem or a variant of it is empty, or if one of its tables is unknown or has no rows.
pub fn check_stem(
  stem: Str,
  entry: Entry,
  endings: Endings,
  _grammars: ProofOnly<Grammars>,
  _lexicon: ProofOnly<Lexicon>,
) fails Problem {
  proved require is_entry_of(entry, _lexicon, stem)
    and are_endings_of(endings, _lexicon.tables, _grammars)
  claim if fails problem { has_stem_problem(_lexicon, stem, problem) }
  claim if succeeds {
    every problem: Problem { not has_stem_problem(_lexicon, stem, problem) }
  }

  claim if succeeds {
    every stem_line in entry.stems { endings.has(stem_line.table_name) }
  }

  for stem_line in entry.stems {
    all = endings.get(stem_line.table_name) else fail :unknown_table(stem, stem_line.table_name)
    if stem.is_empty() or stem_line.variants.any(variant => variant.is_empty()) {
      fail :empty_stem(stem_line.table_name)
    }

    if all.is_empty() { fail :empty_table(stem, stem_line.table_name) }
  }

  if stem.is_empty() and entry.listed.first() is some((_, listed)) { fail :empty_stem(listed.form) }
}
