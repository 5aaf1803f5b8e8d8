# Reviews

## 2027-01-07, at 62deadd
**No bug found.**

### What I tried
All of it went through callers that aren't committed.
- The ticket's 8 cases, the demo, and README.md's example in a new program that adds the package.
- 30,000 made-up lexicons, written as text, against a new model in Python. They mix changes, prefixes, variants, stacking, labels that collide and missing forms, in letters of 1 to 4 bytes. 14,377 were sound, and about 5,000 of those had missing forms. Their readings and the order of those, forms, counts and grammars all agreed, and both refused the rest.
- Odd text: an empty lexicon, one that's cut short or pasted twice, unseen marks, NUL, accents in two encodings, and ordinary slips. From code, empty names and grammars, and the notation's signs as letters.
- Size: 200,000 stems with missing or irregular plurals, 200,000 readings of one word, 20,000 different letters, stacked prefixes, a chain of 4,000 tables, and a missing form that cuts off a trillion stacked ones. Each compiled in under 3 s.
- `stet release` and slow/added.sh pass, so the proofs that nothing panics or runs forever do hold.

### For the owner to decide
Each of these follows README.md or NOTES.md, or could fairly be wanted. The first five can teach a child a wrong word, with no warning.
1. **A heading that loses its `@`, or is commented out, puts its lines under the heading above.** In the ticket's lexicon, write line 20 as `missing`. It compiles, *sonkoro* is produced again, and *pluralta* is explained as a variant of *sonkor*, since `sonkor | plural` is now a stem and its variant. Likewise `stems masculine` gives the stems below it the previous table. Should a stem that looks like a heading be refused, or a variant that's one of the grammars?
2. **Signs other than `,` and `~` become letters.** The row `definite | ~+ta` gives *bil+ta*, and `l+t | sh` doesn't match it, though `+` means the join in a change. `~ ta` gives *bil ta*. The stem `bil # month` gives *bil # monthta*, and `naag; il` is one stem, as are two with `，` or `،` between them. Should a `+` or a `#` in a word be refused?
3. **A change that never matches is accepted.** `lt | sh`, for `l+t | sh`, leaves *bilta*. A `#` or a `[vowel]` among a group's members is taken for letters, so it doesn't match the word's end or a vowel. Should speakers be able to ask which changes were never used?
4. **A curly apostrophe in the lexicon isn't the straight one.** Among the demo's feminine stems, `lo'` gives *lo'da*, but `lo’`, which phones and word processors type, gives *lo’ta*. An app that folds what a child types can't mend that. Should a lexicon with both kinds be refused?
5. **A change with no `+` is made again at each stacking.** With `b | bb`, *dab* has the plural *dabbo*, and an article on that gives *dabbbboka*.
6. **An irregular form hides a clash.** If a table gives *nino* and `@extras` gives another plural, that's refused. Add the irregular *niman*, and it's accepted, with both replaced. The same goes for a stacked form. The answers are right, but NOTES.md says that these clash, with no exception.
7. **Showing all of a stem's forms takes time with the square of their number.** Calling `generate` for each of `grammars`, as README.md suggests, takes 1 ms for 1,110 forms, 1 s for 28,000 and 16 s for 99,000. The demo's stems have 9 at most.
