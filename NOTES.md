# Notes

## Open questions
- **Can one stem and grammar have two standard forms?** The spec speaks of "a requested form", so a lexicon that gives two is refused. Speakers make one a variant, or give the two meanings different grammar.
- **What if an irregular form has no regular one to replace?** That's usually a typing slip, which would leave the wrong regular form in the dictionary, so it's refused. A form that no table gives is listed as an extra form.
- **Should capitals, accents and curly apostrophes be ignored?** That depends on the language, so text is compared exactly. An app folds what a child types before it asks.

## Rules that must always hold
1. Every form that the dictionary gives me is explained as the stem and grammar that I asked for.
2. If a word can be read in several ways, I get every reading, each of them once.
3. Where we listed an irregular form, that's the one that I'm given, and the regular one is no longer accepted.
4. A variant spelling is understood, but it's never what I'm given.
5. The dictionary has just the words that our stems, endings, spelling changes and lists make. It invents none and loses none.
6. The graph is the smallest that has those pairs of letters.
