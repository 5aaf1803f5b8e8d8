# Notes

## Open questions
None.

## Rules that must always hold
1. Every form that the dictionary gives me is explained as the stem and grammar that I asked for.
2. If a word can be read in several ways, I get every reading, each of them once.
3. Where we listed an irregular form, that's the one that I'm given, and the regular one is no longer accepted.
4. A variant spelling is understood, but it's never what I'm given.
5. The dictionary has just the words that our stems, endings, spelling changes and lists make. It invents none and loses none.
6. The graph is the smallest that has those pairs of letters.
7. If our lexicon has a mistake, it's refused. If it's refused, we're told of a mistake that it really has, or that it's too large.
8. A stem that we list under a table always has at least one form, or the lexicon is refused.
9. No word from a written lexicon has a comma, a `~`, a `+` or a `#` in it.
10. A stacked form that I'm given is either listed as irregular, or built on the very form that I'm given for the earlier grammar, and never on a variant or a replaced form.
11. A form that we mark as missing is never given to me, and no word is explained as it.
12. Adding a line under `@irregulars` or `@variants` never changes the order of the grammars.

Rules 1 to 9 and 11 hold for stacked forms too.

## Other rules
- Two standard forms for one stem and grammar are refused. Speakers make one a variant, or give the two meanings different grammar.
- Two regular forms that clash are accepted if an irregular form replaces both, whether they come from tables, from `@extras` or from stacking.
- `@missing` lines may not take away all of a stem's forms. Such a lexicon is refused, naming the stem. One form is enough, from any table or from `@extras`.
- An irregular form with no regular one to replace is refused, since that's usually a typing slip. A form that no table gives is listed as an extra form.
- `analyze` and `generate` compare text exactly, with its capitals, accents and curly apostrophes. An app folds what a child types before it asks.
- A line with no effect is accepted, since a lexicon may be half written. The exceptions are a comma or a `~` that would be a letter, the slips that README.md says would become words, a stem under a table with no rows, an `@after-rows` or `@after-forms` line that names something that isn't there or makes a loop, and a `@missing` line for a form that no table would give.
- There's no limit on a word's length, or on how many forms stacking makes, since we only compile our own lexicons.
- The graph is laid out for suffixes, since our lexicons have few prefixes.
- A grammar is one label, compared exactly, so "noun plural" and "plural noun" are different.
- A word's readings as a standard form come before its readings as a variant. After that they're sorted by stem, and then by grammar.
- If a variant stem or ending happens to spell the standard form, that's one reading, and it isn't a variant.
- One word's variant may be another word's standard form, and is produced for that other word.
- An irregular form also replaces what the stem's and the ending's variants would have made. A replaced form is accepted again if it's listed as a variant of that one form.
- Only a stem's standard spelling can be given to `generate`, and it's the one that `analyze` returns.
- An extra form counts as regular: an irregular one replaces it, and a table that gives a different form clashes with it.
- A stacked form counts as regular too. It clashes with any other regular form of its stem and grammar that differs, however that grammar's label was put together.
- An extra form takes no endings, unless an `@after-forms` line names it or a row gives the same form.
- An `@after-rows` line names a row by its own grammar, such as "my", and an `@after-forms` line names a form by its whole grammar, such as "plural my".
- An `@after-forms` line only sets the tables of that one form. What's stacked on it follows `@after-rows` again. So such a line may name a table that the form has already been through, and is never a loop.
- A stacked grammar is only in `grammars` if some stem has a form for it. Those come after all the others, which are the tables' and then the extra forms'. One that's also a row's or an extra form's grammar keeps that earlier place. A row's own grammar is there even if it's missing for every stem.
- A missing form is never judged, so it may be one that two tables spell differently, or that a change empties.
- A grammar that's gone with an earlier, missing form may still come from another row, or be an extra form. That form stays, and takes no tables from the rows that no longer give it. Without such a form, an `@irregulars`, `@variants` or `@after-forms` line for that grammar is refused.
- An empty stem or form is refused, even if it was a spelling change that emptied it. So are two tables or two groups with one name.
- A lexicon is refused as too large if it has about 4 billion letters in one stem or listed form, 4 billion arcs while its graph is built, or 2 billion grammars. Most machines run out of memory first.
- A letter that a change writes is lined up with the same letter of the stem as the one that it replaces, counting from the left. A stacked form keeps the lining up of the form that it's built on. These only show in the graph's size.
- A change's matches don't overlap, and its neighbors are judged as they were before that change.
- A line of a lexicon ends at any of Unicode's line breaks, such as a lone carriage return or a page break. CR LF counts as one.
- `parse` drops byte order marks, direction marks, soft hyphens, zero-width spaces and word joiners, wherever they are. It keeps the zero-width joiner and non-joiner, and variation selectors, since some languages spell with those. `analyze` and `generate` drop nothing.
- `parse` refuses a tab inside a stem, an ending or a form. Beside a `|`, it's just a space.
- In a table, a dash in place of a variant gets the advice on dashes. One in place of the ending is refused for having no `~`.
- Dashes with spaces between them, such as `- -`, are accepted as a word.
- The text of a lexicon has no escapes. A language that needs `|`, `~`, `,`, `+`, `#`, `//` or a leading `@` in a word, or a space or one of `+#_[]` as a letter in a change, or one of `+#[]` in a group's member, or `]` in a group's name, or both straight and curly apostrophes, or a word that's only dashes, has to fill in a `Lexicon` from code.
