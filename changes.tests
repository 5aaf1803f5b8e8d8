const groups: List<Group> = [
  Group { name: "vowel", members: ["a", "e", "i", "o", "u"] },
  Group { name: "consonant", members: ["b", "d", "h", "dh"] },
]

// A plus in the word is a join.
fn respelled(word: Str, changes: [Change]) -> Text {
  var letters = symbols_of(word).map(symbol => {
    Letter { symbol: if symbol == '+' { join } else { symbol }, place: 0 }
  })

  var speller = Speller.new(groups, changes)
  speller.respell(edit letters)
  var text = ""
  for letter in letters {
    text.push_char(Char.of(letter.symbol) else panic("a join was left"))
  }

  text
}

fn swapping(from: Str, to: Str) -> Change { Change { from: [:letters(from)], to: [:letters(to)] } }

test "a change can span a join, and only sees one that it names" {
  fuse = Change { from: [:letters("l"), :join, :letters("t")], to: [:letters("sh")] }
  expect respelled("bil+ta", [fuse]) == "bisha"
  expect respelled("bilt+a", [fuse]) == "bilta"
  expect respelled("bil+ta", [swapping("lt", "sh")]) == "bilta"
}

test "changes are made in order, and each is made once" {
  expect respelled("ab", [swapping("a", "b"), swapping("b", "c")]) == "cc"
  expect respelled("ab", [swapping("b", "c"), swapping("a", "b")]) == "bc"
  expect respelled("aaa", [swapping("aa", "aaa")]) == "aaaa"
}

test "neighbors may be shared, and are judged as they were before the change" {
  soften = Change { ..swapping("t", "d"), left: [:group("vowel")], right: [:group("vowel")] }
  expect respelled("tatatat", [soften]) == "tadadat"
  expect respelled("baa", [Change { ..swapping("a", "b"), left: [:letters("b")] }]) == "bba"
}

test "an edge is the start of the word on the left, and its end on the right" {
  expect respelled("mam+am", [Change { ..swapping("m", "n"), right: [:edge] }]) == "maman"
  expect respelled("mam+am", [Change { ..swapping("m", "n"), left: [:edge] }]) == "namam"
  expect respelled("ab", [Change { ..swapping("", "x"), left: [:edge] }]) == "xab"
  expect respelled("ab", [Change { ..swapping("", "x"), right: [:edge] }]) == "abx"
}

test "a join that's left at the end of a word comes before its edge" {
  expect respelled("nim+", [Change { ..swapping("m", "n"), right: [:edge] }]) == "nim"
  expect respelled("nim+", [Change { ..swapping("m", "n"), right: [:join, :edge] }]) == "nin"
}

test "a group never falls back to a shorter member" {
  before_h = Change { ..swapping("a", "e"), right: [:group("consonant"), :letters("h")] }
  expect respelled("abh", [before_h]) == "ebh"
  expect respelled("adh", [before_h]) == "adh"
}

test "a change can copy the longest member of a group" {
  echo = Change {
    from: [:letters("C")],
    to: [:group("consonant")],
    left: [:group("consonant"), :join, :letters("a")],
  }

  expect respelled("dab+aC", [echo]) == "dabab"
  expect respelled("jidh+aC", [echo]) == "jidhadh"
  expect respelled("dha", [Change { from: [:group("consonant")], to: [:letters("x")] }]) == "xa"
}

// Returns where each letter of the changed word was in the original, or 0 if it was added.
fn places_after(word: Str, change: Change) -> List<u32> {
  symbols = symbols_of(word).map(symbol => if symbol == '+' { join } else { symbol })
  var letters =
    List.filled_by(symbols.size, at => Letter { symbol: symbols[at], place: u32(at + 1) })
  var speller = Speller.new(groups, [change])
  speller.respell(edit letters)
  letters.map(letter => letter.place)
}

test "new letters take the places of those that they replace, from the left" {
  expect places_after("dam", swapping("m", "n")) == [1, 2, 3]
  expect places_after("bila", swapping("l", "sh")) == [1, 2, 3, 0, 4]
  expect places_after("baab", swapping("aa", "e")) == [1, 2, 4]
  expect places_after("abab", swapping("ab", "xy")) == [1, 2, 3, 4]
  expect places_after("ab", Change { ..swapping("", "y"), left: [:letters("a")] }) == [1, 0, 2]
  expect places_after("bil+ta", Change {
    from: [:letters("l"), :join, :letters("t")],
    to: [:letters("sh")],
  }) == [1, 2, 3, 4, 6]

  expect places_after("bdh", Change {
    from: [:letters("b"), :group("consonant")],
    to: [:group("consonant")],
  }) == [1, 2]
}

test "mistakes in groups and changes are refused" {
  expect Speller.new(groups + groups, []) fails :repeated_group("vowel")
  expect Speller.new([Group { name: "v", members: [""] }], []) fails :empty_member("v")

  plain = swapping("a", "b")
  copying = Change { ..plain, to: [:group("vowel")] }
  expect Speller.new([], [plain, copying]) fails :unknown_group(2, "vowel")
  expect Speller.new(groups, [copying]) fails :unclear_copy(1, "vowel")
  expect Speller.new(groups, [
    Change { ..copying, left: [:group("vowel"), :group("vowel")] },
  ]) fails :unclear_copy(1, "vowel")

  misplaced = each(
    Change { ..plain, from: [:edge] },
    Change { ..plain, to: [:edge] },
    Change { ..plain, left: [:join, :edge] },
    Change { ..plain, right: [:edge, :join] },
  )

  expect Speller.new([], [misplaced]) fails :misplaced_edge(1)
}
