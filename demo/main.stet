// Explains each Somali word that it's given, and shows all the forms of its stem.

import wordforms { Dictionary }

const somali: Str = embed "somali.txt"

fn explain(dictionary: Dictionary, word: Str) {
  readings = dictionary.analyze(word)
  if readings.is_empty() { Console.print("{word} isn't in the dictionary") }

  for reading in readings {
    var line = "{word} is {reading.stem} ({reading.grammar})"
    if reading.is_variant and dictionary.generate(reading.stem, reading.grammar) is some(usual) {
      line.add(", usually written {usual}")
    }

    Console.print(line)
  }

  for stem in Set.of(readings.map(reading => reading.stem)) {
    forms = dictionary.grammars.filter_map(grammar => dictionary.generate(stem, grammar))
    Console.print("  {stem} has the forms {Set.of(forms).keys().join(", ")}")
  }
}

fn main() {
  dictionary = wordforms.compile(wordforms.parse(somali))

  var words = Env.args().map(word => word.utf8_lossy())
  if words.is_empty() { words = ["bisha", "heshay", "indho", "gabarta", "ilo"] }
  for word in words { explain(dictionary, word) }
}
