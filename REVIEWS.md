# Reviews

## 2027-01-07, at 62deadd
**No bug found.**

### What I tried
All of it went through callers that aren't committed.
- The ticket's 8 cases, the demo, and README.md's example in a new program that adds the package.
- 30,000 made-up lexicons, written as text, against a new model in Python. They mix changes, prefixes, variants, stacking, labels that collide and missing forms, in letters of 1 to 4 bytes. 14,377 were sound, and about 5,000 of those had missing forms. Their readings and the order of those, forms, counts and grammars all agreed, and both refused the rest.
- Odd text: an empty lexicon, one that's cut short or pasted twice, unseen marks, NUL, accents in two encodings, and ordinary slips. From code, empty names and grammars, and the notation's signs as letters.
- Size: 200,000 stems with missing or irregular plurals, 200,000 readings of one word, 20,000 different letters, stacked prefixes, a chain of 4,000 tables, and a missing form that cuts off a trillion stacked ones. Each compiled in under 3 s.
- `stet release` and slow/added.sh pass, so the proofs that nothing panics or runs forever do hold.

### For the owner to decide
Each of these follows README.md or NOTES.md, or could fairly be wanted. The first five can teach a child a wrong word, with no warning.
1. **A heading that loses its `@`, or is commented out, puts its lines under the heading above.** In the ticket's lexicon, write line 20 as `missing`. It compiles, *sonkoro* is produced again, and *pluralta* is explained as a variant of *sonkor*, since `sonkor | plural` is now a stem and its variant. Likewise `stems masculine` gives the stems below it the previous table. Should a stem that looks like a heading be refused, or a variant that's one of the grammars?
2. **Signs other than `,` and `~` become letters.** The row `definite | ~+ta` gives *bil+ta*, and `l+t | sh` doesn't match it, though `+` means the join in a change. `~ ta` gives *bil ta*. The stem `bil # month` gives *bil # monthta*, and `naag; il` is one stem, as are two with `，` or `،` between them. Should a `+` or a `#` in a word be refused?
3. **A change that never matches is accepted.** `lt | sh`, for `l+t | sh`, leaves *bilta*. A `#` or a `[vowel]` among a group's members is taken for letters, so it doesn't match the word's end or a vowel. Should speakers be able to ask which changes were never used?
4. **A curly apostrophe in the lexicon isn't the straight one.** Among the demo's feminine stems, `lo'` gives *lo'da*, but `lo’`, which phones and word processors type, gives *lo’ta*. An app that folds what a child types can't mend that. Should a lexicon with both kinds be refused?
5. **A change with no `+` is made again at each stacking.** With `b | bb`, *dab* has the plural *dabbo*, and an article on that gives *dabbbboka*.
6. **An irregular form hides a clash.** If a table gives *nino* and `@extras` gives another plural, that's refused. Add the irregular *niman*, and it's accepted, with both replaced. The same goes for a stacked form. The answers are right, but NOTES.md says that these clash, with no exception.
7. **Showing all of a stem's forms takes time with the square of their number.** Calling `generate` for each of `grammars`, as README.md suggests, takes 1 ms for 1,110 forms, 1 s for 28,000 and 16 s for 99,000. The demo's stems have 9 at most.

## 2027-01-07, at bca22d0
**One small bug, in the order of `grammars`.** I found no wrong form or reading.

### The bug
**Listing one stacked form moves its grammar ahead of others in `grammars`.**

```
@table noun
plural | ~o
@table the
definite | ~ka
@after-rows the
noun | plural
@stems noun
naag
@extras
dheh | past | yidhi
@variants
naag | plural definite | naagaha
```

- **Right answer:** "plural", "definite", "past", "plural definite". NOTES.md says that stacked grammars "come after all the others", and that's the order without the last line.
- **What it did:** "plural", "definite", "plural definite", "past".

A line under `@irregulars` does the same, and it changes how other stems are shown. Add `naag | feminine noun plural my definite | naagtayga` to the demo's irregulars, and *bil*'s forms go *bilo*, *bilahayga*, *bilaha*, *bilahay*, where *bilahayga* had come after those. The comment on `Dictionary.grammars` could be read as allowing this order, but NOTES.md can't.

### What I tried
I looked where the last review didn't, through callers that aren't committed.
- The ticket's second rule, against the code before it (1c53a70). 10,000 damaged copies of the demo with no `@missing` got the same answers or the same refusal, and test/large.stet's times differ only by noise.
- 40,000 made-up lexicons of spelling changes, against a new model in Python. They have overlapping members, copied groups, edges, added and removed letters, changes that write a `+`, signs in groups' names, and Unicode's spaces. All agreed.
- The demo with its sections in 500 orders, which gave the same forms and counts.
- 3,000 of those made-up lexicons, built for JavaScript and for WebAssembly, which agreed with the native build. A dictionary also works as a `const`, and when 5,000 tasks share it.
- Size: 100,000 stems on the demo's tables, 100,000 tables, three stacked tables of prefixes on 1,000 stems, 800,000 variants on one stem, and 135,000 forms that look nothing like their stems. Each compiled in under 3 s. Changes were slower (gap 8).

### For the owner to decide
These go on from the last review's seven. Each follows README.md or NOTES.md, or could fairly be wanted.

8. **Changes that are made of groups compile far more slowly than README.md's table suggests.** 50,000 stems with 100 endings take 1.6 s with no changes, and 33 s with twenty like `[v] | | [c]_[c]+[v]`, on Somali's vowels and consonants. The table has 2.0 s for 20 changes. A large group costs more: one change that starts with a group of 5,000 stems takes 830,000 forms from 0.3 s to 48 s. A program pays this each time it starts.
9. **A missing plural leaves a "plural definite" that isn't stacked.** If a table has its own row `plural definite | ~aha`, then `sonkor | plural` under `@missing` leaves *sonkoraha*, with no warning. So does an `@extras` line for that stacked grammar. Should a form whose grammar starts with a missing one be pointed out?
10. **A dash for "no such form" is a word.** In place of the demo's `@missing` line, `sonkor | feminine noun plural | -` under `@irregulars` gives *-*, *-ka*, *-kay* and *-kayga*. Likewise `t | 0 | dh+_`, a linguist's way to remove a letter, gives *gabadh0a*.
11. **A stem's variant only takes the table that it's written under.** With `gabadh | gabar` under one table and plain `gabadh` under a second, *gabar* with the second's endings isn't found.
12. **An `@extras` line on a variant makes it a stem.** In the demo, `gabar | feminine noun plural | gabro` is accepted, and *gabro* is produced for *gabar* and isn't linked to *gabadh*. `@missing` refuses that slip.
13. **A few more marks that can't be seen are letters.** A stem that ends with U+001A, U+2063 or U+FFFC, which is left by pasting a picture, compiles. Then none of its forms is found as a child would type it.
