# wordforms
Pairs written word forms with their stems and grammar, for a dictionary whose readers hear a word but can't guess its listed form. Speakers supply stems, tables of endings, spelling changes, irregular forms and variants, and say which forms don't exist. The package knows no grammar of its own. It lines up each form with its stem, letter by letter, and minimizes the pairs into one small graph. Walking that one way explains a word, and walking it the other way produces a form.

Add it to your project with `stet add DIR family/wordforms`, where DIR is this folder.

```stet
import family/wordforms

const somali = """
  @table feminine
  singular | ~
  definite | ~ta
  plural   | ~o

  @changes
  l+t | sh
  +t  |    | dh_

  @stems feminine
  bil
  gabadh | gabar

  @irregulars
  gabadh | plural | gabdho
  """

fn main() {
  dictionary = wordforms.compile(wordforms.parse(somali))

  // Prints "bil, definite" and then "gabadh, definite".
  for word in ["bisha", "gabarta"] {
    for reading in dictionary.analyze(word) { Console.print("{reading.stem}, {reading.grammar}") }
  }

  // Prints "gabdho".
  Console.print(dictionary.generate("gabadh", "plural") else "there's no such form")
}
```

| Call | What it does |
|-|-|
| `parse(text)` | Reads a `Lexicon`, or fails with a `BadLine` that has the line's number and what to write. A program can also fill in a `Lexicon` itself (lexicon.stet). |
| `compile(lexicon)` | Makes a `Dictionary`, or fails with a `Problem` that names one of its mistakes. |
| `dictionary.analyze(word)` | Returns every `Reading`, each with a `stem`, a `grammar` and `is_variant`. An unknown word has none. |
| `dictionary.generate(stem, grammar)` | Returns the standard form, or none. |
| `dictionary.grammars` | Lists the grammars of the tables, then of the extra forms and then of the stacked ones, so that you can show all of a stem's forms. No line under `@irregulars` or `@variants` changes their order. |

Text is compared exactly, so deal with capitals, accents and curly apostrophes before you ask. A dictionary isn't saved, and is compiled when your program starts.

demo/ has a larger Somali lexicon, and a program that explains words with it:

    stet run demo/main.stet -- heshay gabarta gabdhahayga

## Writing a lexicon
A line that starts with `@` is a heading. The lines below it have cells, with `|` between them. `//` starts a comment. Headings may come in any order, and more than once, but all of a table's rows go under one heading. A table may have no rows until a stem follows it, and then `compile` refuses the lexicon, even if that stem has forms from elsewhere.

| Heading | Each line | Example |
|-|-|-|
| `@table NAME` | A grammar, its ending and any variant endings. `~` is the stem, and may have letters on either side. | `past \| ~ay \| ~ey` |
| `@stems NAME` | A stem that follows that table, and any variants of it. A stem may be under several tables. | `gabadh \| gabar` |
| `@irregulars` | A stem, a grammar, the form that replaces the regular one, and any variants. | `nin \| plural \| niman` |
| `@extras` | The same, for a form that no table gives. | `dheh \| past \| yidhi \| yiri` |
| `@variants` | A stem, a grammar, and other spellings of that one form. | `buug \| plural \| buugaag` |
| `@missing` | A stem and a grammar that it has no form for. | `sonkor \| plural` |
| `@groups` | A name for some letters, and those letters. | `vowel \| a e i o u` |
| `@changes` | What changes, what it becomes, and optionally its neighbors on each side of a `_`. | `t \| d \| [vowel]+_` |
| `@after-rows NAME` | A table and the grammar of one of its rows. Every form that this row gives also takes the endings of the table NAME. | `feminine \| plural` |
| `@after-forms NAME` | A stem and a grammar. That one form takes NAME's endings, and none from `@after-rows`. | `guri \| plural` |

A grammar is any label that you like. Variants are accepted but never produced.

Lists have no commas: put spaces between a group's members, `|` between a word's variants, and each stem on its own line. `parse` refuses a `,` in a stem, an ending, a form, a variant, a group's members or a change. A grammar, a comment and the name of a table or a group may have one. Other kinds of comma, such as the full-width `，`, are letters.

Changes are made in order, on each form that comes from a table, and everywhere in it that they fit. In a change:
- `+` is where the stem meets its ending. So `lt` doesn't match across it, and `l+t` only matches there. `~` only stands for the stem in a table, so `parse` refuses one in a change or among a group's members. A group's name may have one.
- `#` is the start or the end of the word, as in `m | n | _#`. If an earlier change removed all of an ending but left its `+`, that takes `_+#`.
- `[vowel]` is the longest member of that group that stands there, even if only a shorter one would let the rest of the change match. In the second cell it copies that member, which is how the demo makes *miisas* from *miis*.
- An empty first cell adds letters, and an empty second cell removes them. Spaces are ignored.

Only `parse` looks for commas and `~`, so a `Lexicon` that's filled in from code may use both as letters. Any other change that never matches is still accepted.

### Slips that would become words
`parse` refuses these too, with the line's number and what to write. A `Lexicon` that's filled in from code isn't checked for them.

- **A heading that has lost its `@`.** Under `@stems`, a line is refused if it has no `|` and would be a valid heading with an `@` in front, such as `missing` or `stems verb`. Write a real stem that's spelled that way with a bar after it, as in `missing |`. A heading that's commented out, or also misspelled, isn't caught, and its lines count as part of the heading above.
- **Straight and curly apostrophes together.** Phones type `’`, which a group that has `'` doesn't match. A lexicon is refused if it has both `'` and a curly `’` or `‘` in its stems, endings, forms, variants, groups' members or changes, at the first line by which both have appeared. Either kind alone is kept as it's written. Grammars, comments and the names of tables and groups don't count. `’` and `‘` may be used together, and are two different letters. So are look-alikes such as `ʼ`, which aren't caught.
- **The signs of a change, outside one.** A `+` or a `#` is refused in a stem, an ending, a form or a variant, under any heading, as in `~+ta` or `bil # month`. Among a group's members, `[` and `]` are refused too. Grammars, comments and names may have a `+` or a `#`. Other signs are still letters, such as `_`, `;` or a bracket in a word.
- **A dash for "no such form".** A stem, a form or a variant is refused if it's nothing but `-`, `–` or `—`, under any heading. List a form that doesn't exist under `@missing`, and leave out a variant if there's none. A dash within a word, an ending, a group or a change is a letter. So are other marks for "none", such as `0`.

## Endings that follow other endings
*Gabdhahayga*, "my girls", is the irregular plural *gabdho*, then "my", then the article. Such a word is a stacked form.

```
@changes
o+k | ah
k   | g  | y+_

@table feminine
plural | ~o
@table my-k
my | ~kay | ~key
@table the-k
definite | ~ka

@after-rows my-k
feminine | plural
@after-rows the-k
feminine | plural
my-k     | my

@stems feminine
gabadh
@irregulars
gabadh | plural | gabdho

@extras
nin | plural | niman
@after-forms the-k
nin | plural
```

| Stem | Grammar | Form | Variant |
|-|-|-|-|
| gabadh | plural | gabdho | |
| gabadh | plural definite | gabdhaha | |
| gabadh | plural my | gabdhahay | gabdhahey |
| gabadh | plural my definite | gabdhahayga | gabdhaheyga |
| nin | plural | niman | |
| nin | plural definite | nimanka | |

- The earlier form stays a word. Each of NAME's rows gives the stem a new form, whose grammar is the earlier grammar, a space and the row's grammar.
- NAME is an ordinary table, and its rows may be followed in turn, to any depth. A form may take several tables. If several rows give a stem the same grammar, that form takes the tables of them all. A repeated line counts once.
- A form that has `@after-forms` lines takes only the tables that they name. It may be an extra form, or a stacked one.
- Each step is spelled by itself, with the finished earlier form as the `~`. So `+` marks only the newest ending, and every change is made again on the whole word. A change that has no `+`, such as `b | bb`, is made once more at each step, even in an irregular form's letters.
- An irregular form keeps its row's tables. Nothing is built on the form that it replaced.
- Every accepted variant takes the endings too. A stacked form is a variant if any step was, unless it spells the standard form.
- Otherwise a stacked form is a regular one. It may be replaced by an irregular form or have listed variants, and later endings build on those. It's refused if it differs from another regular form of its stem and grammar, unless an irregular form replaces both.

`parse` refuses a line under either heading unless it has exactly two cells, and neither is empty. `compile` refuses a line whose NAME is unknown or has no rows, and one that names a table, a row or a form that isn't there. It also refuses `@after-rows` lines that lead from a table back to itself, even if no stem reaches them. A heading with no lines is accepted. From code, fill in a `Lexicon`'s `after_rows` and `after_forms`.

## Forms that don't exist
*Sonkor*, "sugar", is a feminine noun with no plural. In the demo, its table would make up *sonkoro*, and stack *sonkoraha*, *sonkorahay* and *sonkorahayga* on that. One line takes away all four, and leaves *sonkor*, *sonkorta*, *sonkortay* and *sonkortayda*.

```
@stems feminine
sonkor

@missing
sonkor | feminine noun plural
```

- The stem has no form for that grammar, whichever tables would have given one. Nothing is produced for it, and no spelling, standard or variant, is explained as it or counted.
- Nothing is stacked on a missing form. A line may also name a stacked form by its whole grammar. So `sonkor | feminine noun plural my` in place of that line would leave *sonkoro* and *sonkoraha* too.
- The stem's other forms stay, and so does any other reading of the same word. A repeated line counts once.

`parse` refuses a line unless it has exactly two cells, and neither is empty. Its stem is checked like any other, and has to be the standard spelling. `compile` refuses:
- a line for a form that no table would give, since that's usually a typing slip. That includes a stacked form that's already gone with an earlier one.
- a line for a form that's also under `@irregulars`, `@extras`, `@variants` or `@after-forms`.
- a stem whose forms are all missing.

A heading with no lines is accepted. From code, fill in a `Lexicon`'s `missing`.

## What's proved and what's tested
These are proved for every `Lexicon` that `compile` accepts and every word that you ask about, including stacked forms. proved.stet states them.
- Every form that's produced is analyzed back to the stem and grammar that produced it.
- A word gets each reading that the lexicon gives it, once, and no other.
- Every standard form that the lexicon gives is produced, and nothing else is.
- A stem has a form for each row of its table, except those that are marked as missing. It always has at least one form.
- If a stem's grammar is marked as missing, nothing is produced for it, and no word is explained as it.
- A listed irregular form is the one that's produced. No other word is then read as that stem and grammar, unless it's listed as a variant of that one form.
- A variant that's listed for one form is understood. Wherever a word is read as a variant, a different form is produced for that stem and grammar.
- When a form takes a further table, each row gives a stacked form, except those that are marked as missing. Unless it's listed as irregular, that's the row's ending on the earlier standard form, with the spelling changes made.
- Nothing that's produced is built on a variant, a replaced form or a missing one.

So are these:
- `compile` refuses a lexicon that has any of the mistakes that a `Problem` can name, such as an unknown table or two standard forms. It names one that the lexicon really has, unless it says `too_large`.
- If a lexicon came from `parse`, no word that's understood or produced has a `,`, a `~`, a `+` or a `#` in it, and nor has its stem. Nor has any group's member, or any letter of a change. No group's member has a `[` or a `]`.
- Readings come in order: standard forms first, and then by stem and by grammar.
- No deterministic graph with the same paths of letter pairs has fewer states than `state_count`.
- `parse`, `compile`, `analyze` and `generate` never panic and always end, whatever they're given, unless memory runs out. How long they take is only tested.

**A lexicon that compiles can still teach wrong words.** A slip that's valid notation is accepted, such as a misspelled stem, a change that never matches or a space in an ending. So is a heading that's commented out: its lines go under the heading above. Have a speaker read the forms that come out.

The proofs rest on three definitions: meaning.stet says which words a lexicon gives and which tables a form takes, spelling.stet what a change does, and problems.stet what's a mistake. An error in one of those would be in the dictionary too. But these rules hold whatever the three say: a form is analyzed back, a stem has at least one form, and the three rules on missing forms, irregular forms and variants.

These are only tested:
- **That `parse` reads what the speakers wrote.** Apart from the rule on signs, the proofs start from the `Lexicon` that it returns. Hundreds of made-up languages are written as text, in varied layouts, with every kind of line end and with marks that can't be seen, and read back.
- **That `parse` accepts a `,`, `~`, `+`, `#`, `[` or `]` where it's allowed, and otherwise names the right line.** Each is put at thousands of places in made-up lexicons. The advice that it gives is tested on examples.
- **That `parse` refuses a heading without its `@`, mixed apostrophes and a word of dashes, at the right line, and accepts what only looks like them.** Those slips are made at thousands of places in made-up lexicons too.
- **That a lexicon of ordinary size is never called `too_large`.** The refusal of one that really is isn't even tested, since it takes billions of letters.
- **That meaning.stet, spelling.stet and problems.stet say what this page does.** On over a thousand made-up languages, both directions give the same answers as a plain list of entries that shares no code with them (tests/). Most have three letters, so that their words overlap, and a hundred have up to 24 letters and 80 grammars. A thousand more have stacked endings, or mistakes in those lines, and another thousand have missing forms too.
- **Which letter is lined up with which.** That decides how small the graph can be, and never what a word means. The compiled graph's paths and size are compared with the plain version's, for lexicons with no stacked forms. That a stacked form keeps the earlier form's lining up is tested on its own.
- That reading and compiling don't slow down with the square of a lexicon's stems, rows, variants or the other parts that tests/growth.tests lists.
- `form_count`, `arc_count`, the order of `grammars`, and that it has no grammar that it shouldn't.

test/large.stet also produces and analyzes every standard form of the lexicons below, and words of a million letters. The last two lexicons are left to slow/extremes.sh, which tries 200 forms of the stem that has a million. The two scripts also mark three forms of each stem as missing, for 500 and for 10,000 stems, and check which are left.

`stet add` proves again that the package never panics, which takes about half a minute. It still reports 3 loops that may not terminate, since it doesn't count the claims that rule that out. To rely on either fact, put `claim never panics` or `claim terminates` on your own function that calls the package, as slow/added.sh does. A `must not panic` or `must terminate` line in your program doesn't use those claims, and so is refused.

## Speed
These are from test/large.stet, on one core, with made-up words and 20 spelling changes.

| Stems | Endings for each | Forms | States | Arcs | Compiling | Analyzing | Generating |
|-:|-:|-:|-:|-:|-:|-:|-:|
| 2,000 | 30 | 65,538 | 6,905 | 13,063 | 0.03 s | 0.2 µs | 0.2 µs |
| 50,000 | 100 | 4,958,030 | 58,584 | 192,635 | 2.0 s | 0.5 µs | 0.8 µs |
| 500 | 2,000 | 1,097,800 | 28,474 | 57,130 | 0.5 s | 0.8 µs | 2.2 µs |

These have three tables, and every row of one is followed by the next. They were timed on a slower machine, which takes 3.3 s for the 50,000 stems above.

| Stems | Rows in each table | Forms | States | Arcs | Compiling |
|-:|-:|-:|-:|-:|-:|
| 2,000 | 10, 10 and 5 | 1,220,000 | 8,218 | 10,840 | 1.3 s |
| 500,000 | 1, 1 and 1 | 1,499,820 | 200,291 | 695,433 | 3.2 s |
| 1 | 100, 100 and 100 | 1,010,100 | 871,257 | 1,881,355 | 1.9 s |

`generate` searches a stem's endings, so it slows down as one stem gets more forms, whether or not they're stacked. With a million, it takes about 7 ms.

A dictionary takes 48 bytes for each arc, since it keeps them sorted for both directions.

Prefixes cost far more than suffixes. A path has its grammar at its end, so each prefix needs its own copy of the stems. 2,000 stems take about 2,700 states with 100 suffixes, and 250,000 with 100 prefixes. `generate` also tries each prefix in turn.

Nothing limits how far changes can lengthen a word. 24 changes that each double it take 1.5 GB. Nor does anything limit stacking, where each further table multiplies the forms by its rows. So don't compile a stranger's lexicon without a limit on memory.
