// Says what a lexicon's spelling changes do to a word, for the claims in changes.stet. None of
// these functions is compiled.

import ./lexicon { Change, Group, Piece }
import ./pairs { Symbol }

// Marks where an ending meets its stem, until all the changes have been made.
pub const join: Symbol = 0x11_0001

// A piece of a change, a letter at a time. A group is known by its position.
pub type Step = symbol(Symbol) | group(Size) | edge

pub spec fn steps_for(pieces: [Piece], groups: [Group]) -> [Step] {
  pieces.flat_map(piece => steps_for_piece(piece, groups))
}

pub spec fn steps_for_piece(piece: Piece, groups: [Group]) -> [Step] {
  match piece {
    :letters(text) => utf8_chars(text).map(letter => Step.symbol(u32.of(letter) else 0))
    :group(name) => [
      Step.group(Size.of(groups.find_where(group => group.name == name) else 0) else 0),
    ]
    :join => [Step.symbol(join)]
    :edge => [Step.edge]
  }
}

pub spec data Pattern { from: List<Step>, to: List<Step>, left: List<Step>, right: List<Step> }

pub spec fn pattern_for(change: Change, groups: [Group]) -> Pattern {
  Pattern {
    from: steps_for(change.from, groups),
    to: steps_for(change.to, groups),
    left: steps_for(change.left, groups),
    right: steps_for(change.right, groups),
  }
}

// Whether these letters come just after this position in the word, or else just before it.
pub spec fn stand_at(letters: [Int], word: [Int], at: Int, is_ahead: Bool) -> Bool {
  start = if is_ahead { at } else { at - letters.size }
  0 <= start <= word.size - letters.size and word[start..start + letters.size] == letters
}

// The longest of these members that stands there, or no letters if none does.
pub spec fn longest(members: [Text], word: [Int], at: Int, is_ahead: Bool) -> [Int] {
  claim result.is_empty()
    or (stand_at(result, word, at, is_ahead)
      and any member in members { utf8_chars(member) == result })
  claim every member in members {
    if stand_at(utf8_chars(member), word, at, is_ahead) { utf8_chars(member).size <= result.size }
  }

  last = members.last() else return []
  letters = utf8_chars(last)
  other = longest(members[..members.size - 1], word, at, is_ahead)
  if stand_at(letters, word, at, is_ahead) and letters.size > other.size { letters } else { other }
}

// How far some steps have got, and the member that each group has matched, if any.
pub spec data Match { at: Int, members: List<List<Int>> }

pub spec fn unmatched(groups: [Group], at: Int) -> Match {
  Match { at, members: groups.map(_ => []) }
}

pub spec fn after_step(
  step: Step,
  groups: [Group],
  word: [Int],
  so_far: Match,
  is_ahead: Bool,
) -> Match? {
  sign = if is_ahead { 1 } else { -1 }
  match step {
    :edge => if so_far.at == (if is_ahead { word.size } else { 0 }) { so_far } else { none }
    :symbol(symbol) => {
      if word.get(if is_ahead { so_far.at } else { so_far.at - 1 }) != Int(symbol) { return none }
      Match { at: so_far.at + sign, members: so_far.members }
    }
    :group(group) => {
      member = longest((try groups.get(group)).members, word, so_far.at, is_ahead)
      if member.is_empty() or group >= so_far.members.size { return none }
      Match {
        at: so_far.at + sign * member.size,
        members: so_far.members.with_item_at(group, member),
      }
    }
  }
}

// Matches the steps from left to right.
pub spec fn ahead(steps: [Step], groups: [Group], word: [Int], start: Match) -> Match? {
  last = steps.last() else return start
  after_step(last, groups, word, try ahead(steps[..steps.size - 1], groups, word, start), true)
}

// Matches them from right to left.
pub spec fn behind(steps: [Step], groups: [Group], word: [Int], end: Match) -> Match? {
  first = steps.first() else return end
  after_step(first, groups, word, try behind(steps[1..], groups, word, end), false)
}

// If the change applies at this position, this has the end of the letters that it replaces.
pub spec fn match_at(pattern: Pattern, groups: [Group], word: [Int], at: Int) -> Match? {
  replaced = try ahead(pattern.from, groups, word, unmatched(groups, at))
  right = try ahead(pattern.right, groups, word, replaced)
  left = try behind(pattern.left, groups, word, Match { at, members: right.members })
  Match { at: replaced.at, members: left.members }
}

pub spec fn replacement(steps: [Step], members: [List<Int>]) -> [Int] {
  steps.flat_map(step => replacement_for(step, members))
}

pub spec fn replacement_for(step: Step, members: [List<Int>]) -> [Int] {
  match step {
    :symbol(symbol) => [Int(symbol)]
    :group(group) => members.get(group) else []
    :edge => []
  }
}

// What one change makes of the word, from this position on.
pub spec fn changed(pattern: Pattern, groups: [Group], word: [Int], at: Int) -> [Int] {
  decreases max(word.size + 1 - at, 0)

  if not (0 <= at <= word.size) { return [] }
  passed = word[at..min(at + 1, word.size)] + changed(pattern, groups, word, at + 1)
  found = match_at(pattern, groups, word, at) else return passed
  replacement(pattern.to, found.members)
    + if found.at > at { changed(pattern, groups, word, found.at) } else { passed }
}

// What the changes make of the word, one after another.
pub spec fn all_changed(changes: [Change], groups: [Group], word: [Int]) -> [Int] {
  last = changes.last() else return word
  changed(
    pattern_for(last, groups),
    groups,
    all_changed(changes[..changes.size - 1], groups, word),
    0,
  )
}

pub spec fn final_spelling(changes: [Change], groups: [Group], word: [Int]) -> [Int] {
  opaque

  all_changed(changes, groups, word).filter(symbol => symbol != join)
}
