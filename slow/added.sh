#!/bin/sh
# Adds the package to a new program, as README.md says to. That proves its guards again, without
# proofs/found/, so a proof that only just passes here can fail there. Run it from the project's top.
set -eu

package=$PWD
folder=$(mktemp -d)
trap 'rm -rf "$folder"' EXIT
cd "$folder"
stet new . tool empty > /dev/null
rm -f src/*.tests

stet add "$package" family/wordforms > added.txt 2>&1 || { cat added.txt; exit 1; }
if grep -i 'panic\|unproved\|not proved' added.txt; then exit 1; fi

cat > src/main.stet <<'END'
import family/wordforms

fn standard_form(lexicon: Str, word: Str) -> Text? {
  claim never panics
  claim terminates

  dictionary = wordforms.compile(wordforms.parse(lexicon))
  reading = try dictionary.analyze(word).first()
  dictionary.generate(reading.stem, reading.grammar)
}

fn main() {
  lexicon = "@table t\ndefinite | ~ta\n@changes\n+t | | dh_\n@stems t\ngabadh | gabar"
  Console.print(standard_form(lexicon, "gabarta") else "none")
}
END

stet check --fix
stet prove --thorough
test "$(stet run src/main.stet)" = gabadha
