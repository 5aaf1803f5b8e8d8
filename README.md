# wordforms
This package is for a dictionary whose readers hear a word but can't guess its listed form. A child who hears the Somali *bisha* has to look under *bil*. Speakers write down their stems, endings, spelling changes and exceptions, in a text that we call a lexicon. The package compiles that into one small graph, which can explain a word and produce a form. It knows no grammar of its own.

## Explaining a word and producing a form
Add the package to your project with `stet add DIR family/wordforms`, where DIR is this folder. Then this program runs as it stands.

```stet
import family/wordforms

const somali = """
  @table feminine
  singular | ~
  definite | ~ta
  plural   | ~o

  @changes
  l+t | sh
  +t  |    | dh_

  @stems feminine
  bil
  gabadh | gabar

  @irregulars
  gabadh | plural | gabdho
  """

fn main() {
  dictionary = wordforms.compile(wordforms.parse(somali))

  // Explain two words.
  for word in ["bisha", "gabarta"] {
    for reading in dictionary.analyze(word) {
      Console.print("{word} is {reading.stem}, {reading.grammar}")
    }
  }

  // Produce a form.
  Console.print(dictionary.generate("gabadh", "plural") else "there's no such form")
}
```
```text
bisha is bil, definite
gabarta is gabadh, definite
gabdho
```

A *grammar* is any label that the speakers choose, such as "plural". A *variant*, such as *gabar*, is a spelling that's understood but never produced.

| Call | What it does |
|-|-|
| `parse(text)` | It reads a `Lexicon`. A program can also fill one in itself, as lexicon.stet describes. |
| `compile(lexicon)` | It makes a `Dictionary`. That isn't saved, so compile it when your program starts. |
| `dictionary.analyze(word)` | It returns every `Reading`, each with a `stem`, a `grammar` and `is_variant`. An unknown word has none. |
| `dictionary.generate(stem, grammar)` | It returns the standard form, or none. Give it the stem's standard spelling, which is the one that `analyze` returns. |
| `dictionary.grammars` | It lists the grammars of the tables, then of the extra forms and then of the stacked ones, so that you can show all of a stem's forms. |

Words and grammars are compared exactly, so deal with capitals, accents and curly apostrophes before you ask.

The folder demo/ has a larger Somali lexicon, and a program that explains words with it.

```text
$ stet run demo/main.stet -- heshay gabarta
heshay is hel (verb past she)
heshay is hel (verb past you)
  hel has the forms hel, helaa, heshaa, helay, heshay
gabarta is gabadh (feminine noun definite), usually written gabadha
  gabadh has the forms gabadh, gabadha, gabdho, gabdhaha, gabdhahay, gabadhay, gabdhahayga, gabadhayda
```

## Writing a lexicon
A line that starts with `@` is a heading. The lines below it have cells, with `|` between them, and `//` starts a comment. Headings may come in any order, more than once or with no lines, but all of a table's rows go under one heading. A repeated line under `@after-rows`, `@after-forms` or `@missing` counts once.

| Heading | What each line has | Example |
|-|-|-|
| `@table NAME` | A grammar, its ending and any variant endings. `~` is the stem, and may have letters on either side. | `past \| ~ay \| ~ey` |
| `@stems NAME` | A stem that follows that table, and any variants of it. | `gabadh \| gabar` |
| `@irregulars` | A stem, a grammar, the form that replaces the regular one, and any variants. | `nin \| plural \| niman` |
| `@extras` | The same, for a form that no table gives. | `dheh \| past \| yidhi \| yiri` |
| `@variants` | A stem, a grammar, and other spellings of that one form. | `buug \| plural \| buugaag` |
| `@groups` | A name for some letters, and those letters with spaces between them. | `vowel \| a e i o u` |
| `@changes` | What changes, what it becomes, and optionally its neighbors on each side of a `_`. | `t \| d \| [vowel]+_` |
| `@after-rows NAME` | A table and one of its rows. Every form from that row also takes the endings of the table NAME. | `feminine \| plural` |
| `@after-forms NAME` | A stem and a grammar. That one form takes NAME's endings, and none from `@after-rows`. | `guri \| plural` |
| `@missing` | A stem and a grammar that it has no form for. | `sonkor \| plural` |

A stem may be under several tables. Its variant only takes the table that it's written under, so repeat the variant under each.

### Spelling changes
Changes are made in order, on each form that comes from a table, and everywhere in it that they fit.
- `+` is where the stem meets its ending. So `lt` doesn't match across it, and `l+t` only matches there.
- `#` is the start or the end of the word, as in `m | n | _#`. If an earlier change removed all of an ending but left its `+`, write `_+#`.
- `[vowel]` is the longest member of that group that stands there, even if only a shorter one would let the rest match. In the second cell it copies that member, which is how the demo makes *miisas* from *miis*.
- An empty first cell adds letters, and an empty second cell removes them. Spaces are ignored.

### Stacked forms
*Gabdhahayga*, "my girls", is the irregular plural *gabdho*, then "my", then the article. We call such a word a stacked form.

```text
@changes
o+k | ah
k   | g  | y+_

@table feminine
plural | ~o
@table my-k
my | ~kay | ~key
@table the-k
definite | ~ka

@after-rows my-k
feminine | plural
@after-rows the-k
feminine | plural
my-k     | my

@stems feminine
gabadh
@irregulars
gabadh | plural | gabdho
```

| Grammar | Form | Variant |
|-|-|-|
| plural | gabdho | |
| plural definite | gabdhaha | |
| plural my | gabdhahay | gabdhahey |
| plural my definite | gabdhahayga | gabdhaheyga |

- The earlier form stays a word. Each row of the next table gives a new form, whose grammar is the earlier grammar, a space and the row's grammar.
- `@after-rows` names a row by its own grammar, such as "my", and goes on to any depth. A form takes the tables of every row that gives it.
- `@after-forms` names a form by its whole grammar, such as "plural my". It may be an extra form or a stacked one.
- Each step is spelled by itself, with the finished earlier form as the `~`. So `+` marks only the newest ending, and a change with no `+`, such as `b | bb`, is made again at each step, even in an irregular form's letters.
- An irregular form keeps its row's tables, and nothing is built on the form that it replaced.
- Variants take the endings too. A stacked form is a variant if any step was, unless it spells the standard form.
- A stacked form may itself be replaced by an irregular form or have listed variants, and later endings build on those.

### Missing forms
*Sonkor*, "sugar", has no plural, so the demo has `sonkor | feminine noun plural` under `@missing`. That takes away *sonkoro* in every spelling, whichever tables would give it, and all that's stacked on it, such as *sonkoraha*. A line may also name a stacked form by its whole grammar.

The stem's other forms stay, and so does any other reading of the same word. So a missing "plural" leaves a "plural definite" that's a row of its own or an extra form.

## What's refused
`parse` fails with a `BadLine`, which has the line's number and says what to write. Here, a word is a stem, a form or a variant that's written out in full. Names, grammars and comments aren't checked for these signs, and nor is a `Lexicon` that's filled in from code.

| `parse` refuses | Details |
|-|-|
| A line that doesn't fit the notation | It comes before any heading, is an unknown heading, lacks a cell or has one too many. An ending needs exactly one `~`, and a change's brackets have to pair up. |
| A `,` in a word, an ending, a group's members or a change | Other kinds of comma, such as `，`, are letters. |
| A `~` in a word, a group's members or a change | It only stands for the stem in a table. |
| A `+` or a `#` in a word, an ending or a group's members | Only a change has those. |
| A `[` or a `]` in a group's members | In a word, those are letters, as are `_` and `;`. |
| A tab in a word or an ending | Beside a `\|`, it's just a space. |
| A word or a variant ending that's nothing but `-`, `–` or `—` | Use `@missing`, or leave the variant out. Any other dash is a letter, and so is a mark such as `0`. |
| Both `'` and a curly `’` or `‘` as letters | It names the first line by which both have appeared. `’` and `‘` may be used together, and are different letters. Look-alikes such as `ʼ` aren't caught. |
| A line under `@stems` that would be a heading with an `@` | Write a real stem of that kind with a bar after it, as in `missing \|`. |

`compile` fails with a `Problem`, which names one of these mistakes:
- Two tables or two groups have one name.
- A stem, a group's member or a form is empty, even if it was a change that emptied the form.
- A line is under `@stems NAME`, `@after-rows NAME` or `@after-forms NAME`, and that table is unknown or has no rows.
- A change uses an unknown group, copies a group that it doesn't match exactly once, or has a `#` anywhere but at the far end of a neighbor.
- A stem has two different standard forms for one grammar. Forms from tables, from `@extras` and from stacking all count as regular, and one irregular form settles a clash by replacing them all.
- An irregular form or a listed variant has no regular form, or a listed variant is the standard form.
- An `@after-rows` or `@after-forms` line is about a table, a row or a form that isn't there.
- `@after-rows` lines lead from a table back to itself, even if no stem reaches them.
- A `@missing` line is about a form that no table would give, such as one on a stem's variant or one that's already gone with an earlier form.
- A missing form is also under `@irregulars`, `@extras`, `@variants` or `@after-forms`.
- All of a stem's forms are missing. One other is enough, from any table or from `@extras`.
- The lexicon is `too_large`, which takes billions of letters, grammars or arcs.

**A lexicon that compiles can still teach wrong words.** A slip that's valid notation is accepted, such as a misspelled stem, a change that never matches or a space in an ending. If a heading is commented out, or is misspelled and has lost its `@`, its lines go under the heading above. So have a speaker read the forms that come out.

## What's proved
These hold for every lexicon that `compile` accepts and every word that you ask about. proved.stet states them.
- Every form that's produced is analyzed back to the stem and grammar that produced it.
- A word gets each reading that the lexicon gives it, once, and no other. Every standard form that the lexicon gives is produced, and nothing else is.
- A stem has a form for each row of its table that isn't marked as missing, and always has at least one.
- A missing form is never produced, and no word is explained as it.
- A listed irregular form is the one that's produced. No other word is then read as that stem and grammar, unless it's listed as a variant of that form.
- A variant that's listed for one form is understood. Wherever a word is read as a variant, a different form is produced for that stem and grammar.
- When a form takes a further table, each row gives a stacked form that's produced, unless it's marked as missing. That's either listed as irregular, or is the row's ending on the earlier standard form, with the changes made. Nothing that's produced is built on a variant, a replaced form or a missing one.
- If the lexicon came from `parse`, no word that's understood or produced has a `,`, a `~`, a `+` or a `#`, and nor has its stem.

These are proved too:
- `compile` refuses a lexicon that has any of the mistakes above. It names one that the lexicon really has, unless it says `too_large`.
- `parse` lets none of those four signs be a letter of a change or of a group's member, and no member has a bracket.
- Readings come in order, with standard forms before variants, and then by stem and by grammar.
- No deterministic graph with the same paths of letter pairs has fewer states than `state_count`.
- `parse`, `compile`, `analyze` and `generate` never panic and always end, unless memory runs out.

The proofs rest on three definitions: meaning.stet says which words a lexicon gives, spelling.stet what a change does, and problems.stet what's a mistake. An error in one of those would be in the dictionary too. But whatever the three say, a form is analyzed back, a stem has at least one form, and the rules on missing forms, irregular forms and variants hold.

`stet add` proves again that the package never panics, which takes about half a minute. It still reports 3 loops that may not terminate, since it doesn't count the claims that rule that out. To rely on either fact, put `claim never panics` or `claim terminates` on your own function, as slow/added.sh does. A `must not panic` or `must terminate` line doesn't use those claims, and so is refused.

## What's only tested
- **The three definitions say what this page does.** Thousands of made-up languages, with stacked forms, missing forms and mistakes, get the same answers from a plain version that shares no code with them (tests/plain.tests).
- **`parse` reads what the speakers wrote.** Made-up languages are written out in varied layouts, and read back.
- **`parse` refuses just what it should, at the right line.** Signs, dashes, apostrophes and lost headings are tried at thousands of places in made-up lexicons. Its other refusals and its advice are tested on examples.
- **Each letter of a form is lined up with the right one of its stem.** That decides how small the graph can be, and never what a word means. It's compared with the plain version, except in stacked forms, which have a test of their own.
- **`grammars` has the right grammars in the right order,** and `form_count` and `arc_count` are right. Which of several mistakes is named is tested on a few examples.
- **Large lexicons work.** tests/growth.tests checks that the time doesn't grow with the square of any one part. test/large.stet and slow/extremes.sh compile the lexicons in the tables below, and ones with missing forms or words of a million letters, and look their forms up. None is called `too_large`, and that refusal itself isn't tested.

## Speed
These times are from one core, with made-up words and 20 mostly plain changes.

| Stems | Endings for each | Forms | States | Arcs | Compiling | Analyzing | Generating |
|-:|-:|-:|-:|-:|-:|-:|-:|
| 2,000 | 30 | 65,538 | 6,905 | 13,063 | 0.03 s | 0.2 µs | 0.2 µs |
| 50,000 | 100 | 4,958,030 | 58,584 | 192,635 | 2.0 s | 0.5 µs | 0.8 µs |
| 500 | 2,000 | 1,097,800 | 28,474 | 57,130 | 0.5 s | 0.8 µs | 2.2 µs |

The next lexicons stack three tables. They were timed on a slower machine, which takes 3.3 s for the 50,000 stems above.

| Stems | Rows in each table | Forms | States | Arcs | Compiling |
|-:|-:|-:|-:|-:|-:|
| 2,000 | 10, 10 and 5 | 1,220,000 | 8,218 | 10,840 | 1.3 s |
| 500,000 | 1, 1 and 1 | 1,499,820 | 200,291 | 695,433 | 3.2 s |
| 1 | 100, 100 and 100 | 1,010,100 | 871,257 | 1,881,355 | 1.9 s |

- **Changes that are made of groups compile far more slowly than these tables suggest.** Five million forms took 1.5 s with twenty plain changes, and 17 s with twenty like `[v] | | [c]_[c]+[v]`. A change that starts with a group of 5,000 members took 830,000 forms from 0.2 s to 35 s.
- **Prefixes cost far more than suffixes,** since each needs its own copy of the stems. 2,000 stems take about 2,700 states with 100 suffixes, and 250,000 with 100 prefixes. `generate` also tries each prefix in turn.
- **`generate` slows down as one stem gets more forms.** With a million, each call takes about 7 ms.
- **Nothing limits memory.** A dictionary takes 48 bytes for each arc. 24 changes that each double a word take 1.5 GB, and each stacked table multiplies the forms by its rows. So don't compile a stranger's lexicon without a limit of your own.
