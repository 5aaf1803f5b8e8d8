# Notes

## Open questions
None.

## Rules that must always hold
1. Every form that the dictionary gives me is explained as the stem and grammar that I asked for.
2. If a word can be read in several ways, I get every reading, each of them once.
3. Where we listed an irregular form, that's the one that I'm given, and the regular one is no longer accepted.
4. A variant spelling is understood, but it's never what I'm given.
5. The dictionary has just the words that our stems, endings, spelling changes and lists make. It invents none and loses none.
6. The graph is the smallest that has those pairs of letters.
7. If our lexicon has a mistake, it's refused. If it's refused, we're told of a mistake that it really has, or that it's too large.
8. A stem that we list under a table always has at least one form, or the lexicon is refused.
9. No word from a written lexicon has a comma, a `~`, a `+` or a `#` in it.
10. A stacked form that I'm given is either listed as irregular, or built on the very form that I'm given for the earlier grammar, and never on a variant or a replaced form.
11. A form that we mark as missing is never given to me, and no word is explained as it.
12. Adding a line under `@irregulars` or `@variants` never changes the order of the grammars.

## Other rules
### Forms
- A grammar is one label, however it was put together. So "noun plural" and "plural noun" are different, and a row's "plural my" is the same as a stacked one.
- A variant that happens to spell its own standard form is one reading, and isn't a variant. One word's variant may be another word's standard form, and is produced for that other word.
- An irregular form also replaces what the stem's and the ending's variants would have made.
- An extra form takes no endings, unless an `@after-forms` line names it or a row gives the same form. An `@extras` line on a stem's variant makes that a stem of its own.
- An `@after-forms` line only sets the tables of that one form. What's stacked on it follows `@after-rows` again. So such a line may name a table that the form has already been through, and is never a loop.
- A missing form is never judged, so it may be one that two tables spell differently, or that a change empties.
- If a grammar is gone with an earlier, missing form, but still comes from elsewhere, that form takes no tables from the rows that no longer give it.
- A change's matches don't overlap, and its neighbors are judged as they were before that change.

### The order of the grammars
- The extra forms' grammars and the stacked ones each come a stem at a time. A grammar keeps the first place that it gets, so a stacked one that's also a row's or an extra form's has that earlier place.
- A stacked grammar is only listed if some stem has a form for it. A row's own grammar is listed even if it's missing for every stem.

### The graph
- A letter that a change writes is lined up with the same letter of the stem as the one that it replaces, counting from the left. A stacked form keeps the lining up of the form that it's built on. These only show in the graph's size.
- A lexicon is too large if it has about 4 billion letters in one stem or listed form, 4 billion arcs while its graph is built, or 2 billion grammars. Most machines run out of memory first. We set no smaller limit, since we only compile our own lexicons.

### The text of a lexicon
- A line with no effect is accepted, unless README.md says that it's refused, since a lexicon may be half written. So is a table that has no rows yet.
- A line with several slips gets one piece of advice. Within a word, that goes by the order `~`, a tab, a comma, `+` or `#`, and then dashes. Mixed apostrophes come after any other slip on the line.
- In a table, a dash in place of a variant gets the advice on dashes, before any slip in that row's endings. One in place of the ending is refused for having no `~`. Dashes with spaces between them, such as `- -`, are accepted as a word.
- A line ends at any of Unicode's line breaks, such as a lone carriage return or a page break. CR LF counts as one.
- `parse` drops byte order marks, direction marks, soft hyphens, zero-width spaces and word joiners, wherever they are. Other marks that can't be seen are letters, such as the zero-width joiner and non-joiner and variation selectors, which some languages spell with. `analyze` and `generate` drop nothing.
- The text has no escapes. A language has to fill in a `Lexicon` from code if it needs a letter that `parse` refuses, or `|`, `//` or a leading `@` in a word, or a space or one of `+#_[]` as a letter in a change, or `]` in a group's name.
