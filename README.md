# wordforms
Pairs written word forms with their stems and grammar, for a dictionary whose readers hear a word but can't guess its listed form. Speakers supply stems, tables of endings, spelling changes, irregular forms and variants. The package knows no grammar of its own. It lines up each form with its stem, letter by letter, and minimizes the pairs into one small graph. Walking that one way explains a word, and walking it the other way produces a form.

Add it to your project with `stet add DIR family/wordforms`, where DIR is this folder.

```stet
import family/wordforms

const somali = """
  @table feminine
  singular | ~
  definite | ~ta
  plural   | ~o

  @changes
  l+t | sh
  +t  |    | dh_

  @stems feminine
  bil
  gabadh | gabar

  @irregulars
  gabadh | plural | gabdho
  """

fn main() {
  dictionary = wordforms.compile(wordforms.parse(somali))

  // Prints "bil, definite" and then "gabadh, definite".
  for word in ["bisha", "gabarta"] {
    for reading in dictionary.analyze(word) { Console.print("{reading.stem}, {reading.grammar}") }
  }

  // Prints "gabdho".
  Console.print(dictionary.generate("gabadh", "plural") else "there's no such form")
}
```

| Call | What it does |
|-|-|
| `parse(text)` | Reads a `Lexicon`, or fails with a `BadLine` that has the line's number and what to write. A program can also fill in a `Lexicon` itself (lexicon.stet). |
| `compile(lexicon)` | Makes a `Dictionary`, or fails with a `Problem` that names the first mistake. |
| `dictionary.analyze(word)` | Returns every `Reading`, each with a `stem`, a `grammar` and `is_variant`. An unknown word has none. |
| `dictionary.generate(stem, grammar)` | Returns the standard form, or none. |
| `dictionary.grammars` | Lists the grammars, so that you can show all of a stem's forms. |

Text is compared exactly, so deal with capitals, accents and curly apostrophes before you ask. A dictionary isn't saved, and is compiled when your program starts.

demo/ has a larger Somali lexicon, and a program that explains words with it:

    stet run demo/main.stet -- heshay gabarta

## Writing a lexicon
A line that starts with `@` is a heading. The lines below it have cells, with `|` between them. `//` starts a comment. Headings may come in any order, and more than once.

| Heading | Each line | Example |
|-|-|-|
| `@table NAME` | A grammar, its ending and any variant endings. `~` is the stem, and may have letters on either side. | `past \| ~ay \| ~ey` |
| `@stems NAME` | A stem that follows that table, and any variants of it. A stem may be under several tables. | `gabadh \| gabar` |
| `@irregulars` | A stem, a grammar, the form that replaces the regular one, and any variants. | `nin \| plural \| niman` |
| `@extras` | The same, for a form that no table gives. | `dheh \| past \| yidhi \| yiri` |
| `@variants` | A stem, a grammar, and other spellings of that one form. | `buug \| plural \| buugaag` |
| `@groups` | A name for some letters, and those letters. | `vowel \| a e i o u` |
| `@changes` | What changes, what it becomes, and optionally its neighbors on each side of a `_`. | `t \| d \| [vowel]+_` |

A grammar is any label that you like. Variants are accepted but never produced.

Changes are made in order, on each form that comes from a table, and everywhere in it that they fit. In a change:
- `+` is where the stem meets its ending. So `lt` doesn't match across it, and `l+t` only matches there.
- `#` is the start or the end of the word, as in `m | n | _#`.
- `[vowel]` is the longest member of that group that fits. In the second cell it copies that member, which is how the demo makes *miisas* from *miis*.
- An empty first cell adds letters, and an empty second cell removes them. Spaces are ignored.

## What's proved and what's tested
These are proved, for every input:
- Lining up a form with its stem loses, adds and reorders no letter of either.
- Of the spellings that were gathered for one stem and grammar, the one that's chosen to be produced is the irregular one if there is one, and otherwise the regular one. It's never a spelling that's listed as a variant of that form. A replaced form and its variants are dropped, and each other variant's spelling is kept once. The choice is refused exactly when there's no regular form, there are two different standard forms, or a listed variant is the standard form.
- No text makes `parse` panic.

Gathering those spellings, making the spelling changes, and building and walking the graph are only tested. So the round trip as a whole is tested, and not proved:
- On over a thousand made-up languages, both directions give the same answers as a plain list of entries (tests/).
- On random sets of paths, the graph has just those paths, and the fewest states that a deterministic graph of them can have.
- Every standard form of the lexicons below is produced and analyzed back, and so are words of a million letters (test/large.stet).

## Speed
These are from test/large.stet, on one core, with made-up words and 20 spelling changes.

| Stems | Endings for each | Forms | States | Arcs | Compiling | Analyzing | Generating |
|-:|-:|-:|-:|-:|-:|-:|-:|
| 2,000 | 30 | 65,538 | 6,905 | 13,063 | 0.06 s | 0.3 µs | 0.4 µs |
| 50,000 | 100 | 4,958,030 | 58,584 | 192,635 | 3.2 s | 0.7 µs | 1.1 µs |
| 500 | 2,000 | 1,097,800 | 28,474 | 57,130 | 0.7 s | 1.1 µs | 3.5 µs |

A dictionary takes 48 bytes for each arc, since it keeps them sorted for both directions.
