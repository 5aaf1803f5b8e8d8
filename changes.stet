// Applies a lexicon's spelling changes to a stem that has been joined to its ending.

import ./lexicon { Change, Group, Piece, Problem }
import ./pairs { Letter, Symbol, is_letter, symbols_of, word_end }

must not panic

// Marks where an ending meets its stem, until all the changes have been made.
pub const join: Symbol = 0x11_0001

// A group is known by its position.
type Step = symbol(Symbol) | group(Size) | edge

data Rule { from: List<Step>, to: List<Step>, left: List<Step>, right: List<Step>, needs: Sketch }

// Whether a word can have this symbol while it's being changed.
pub spec fn is_letter_or_join(symbol: Int) -> Bool { is_letter(symbol) or symbol == join }

spec fn are_known(steps: [Step], group_count: Int) -> Bool {
  every step in steps {
    match step {
      :symbol(symbol) => is_letter_or_join(symbol)
      :group(group) => group < group_count
      :edge => true
    }
  }
}

// A rule never writes an edge, and only copies from a group that it has matched.
spec fn is_usable(rule: Rule, group_count: Int) -> Bool {
  are_known(rule.from, group_count)
    and are_known(rule.to, group_count)
    and are_known(rule.left, group_count)
    and are_known(rule.right, group_count)
    and every step in rule.to {
      step is :symbol(_)
        or (step is :group(_)
          and (rule.left.has(step) or rule.from.has(step) or rule.right.has(step)))
    }
}

spec fn have_only_letters(groups: [List<List<Symbol>>]) -> Bool {
  every members in groups {
    every member in members {
      every symbol in member { is_letter(symbol) }
    }
  }
}

// A hashed set of some symbols, and one of the pairs of them that stand side by side. Most changes
// don't apply to most words, and comparing sketches rules them out without a search.
data Sketch { symbols: u64 = 0, neighbors: u64 = 0 }

fn Sketch.add(edit self, previous: Symbol?, symbol: Symbol) {
  @symbols |= hashed_bit(u64(symbol))
  if previous is some(before) { @neighbors |= hashed_bit((u64(before) << 21) | u64(symbol)) }
}

fn Sketch.has_all(self, other: Sketch) -> Bool {
  (other.symbols & ~@symbols) | (other.neighbors & ~@neighbors) == 0
}

fn hashed_bit(key: u64) -> u64 { u64(1) << Int((key *% 0x9e37_79b9_7f4a_7c15) >> 58) }

// In a sketch, `word_end` stands for either edge.
fn sketch_of_word(word: [Letter]) -> Sketch {
  var sketch = Sketch {}, previous = word_end
  for letter in word {
    sketch.add(previous, letter.symbol)
    previous = letter.symbol
  }

  sketch.add(previous, word_end)
  sketch
}

// Returns what any word that has these steps has too.
fn sketch_of_steps(steps: [Step]) -> Sketch {
  var sketch = Sketch {}, previous: Symbol? = none
  for step in steps {
    current: Symbol? = match step {
      :symbol(symbol) => symbol
      :edge => word_end
      :group(_) => none
    }

    if current is some(symbol) { sketch.add(previous, symbol) }
    previous = current
  }

  sketch
}

pub type Speller {
  // Each group's members, longest first.
  groups: List<List<List<Symbol>>>,
  rules: List<Rule>,

  // These two are scratch space. The first has the member that each group matched last.
  matched: List<Size>,
  output: List<Letter> = [],
}
  claim @matched.size == @groups.size and have_only_letters(@groups)
  claim every rule in @rules { is_usable(rule, @groups.size) }

pub fn Speller.new(groups: [Group], changes: [Change]) -> Speller fails Problem {
  var positions = Map<Text, Size>()
  for at, group in groups {
    invariant positions.size == at and every _, position in positions { position < at }

    if positions.has(group.name) { fail :repeated_group(group.name) }
    if group.members.any(member => member.is_empty()) { fail :empty_member(group.name) }
    positions[group.name] = at
  }

  var rules = List<Rule>()
  for at, change in changes {
    invariant every rule in rules { is_usable(rule, groups.size) }

    rules.push(rule_of(change, at + 1, positions))
  }

  Speller { groups: groups.map(longest_first), rules, matched: List.filled(groups.size, 0) }
}

fn longest_first(group: Group) -> List<List<Symbol>> {
  claim every member in result {
    every symbol in member { is_letter(symbol) }
  }

  group.members.map(symbols_of).sorted_by(member => -member.size)
}

fn rule_of(change: Change, number: Int, groups: Map<Text, Size>) -> Rule fails Problem {
  proved require every _, position in groups { position < groups.size }
  claim if succeeds { is_usable(result, groups.size) }

  searched = change.left + change.from + change.right
  rule = Rule {
    from: steps_of(change.from, number, groups),
    to: steps_of(change.to, number, groups),
    left: steps_of(change.left, number, groups),
    right: steps_of(change.right, number, groups),
    needs: sketch_of_steps(steps_of(searched, number, groups)),
  }

  // An edge anywhere else couldn't be matched or written, and the change would silently do nothing.
  edges = (searched + change.to).count(piece => piece is :edge)
  if edges > Int(change.left.first() is some(:edge)) + Int(change.right.last() is some(:edge)) {
    fail :misplaced_edge(number)
  }

  for piece in change.to {
    if piece is :group(name) and searched.count(other => other == piece) != 1 {
      fail :unclear_copy(number, name)
    }
  }

  rule
}

fn steps_of(pieces: [Piece], number: Int, groups: Map<Text, Size>) -> List<Step> fails Problem {
  proved require every _, position in groups { position < groups.size }
  claim if succeeds { are_known(result, groups.size) }
  claim if succeeds {
    every piece in pieces {
      if piece is :group(name) {
        groups.get(name) is some(group) and result.has(:group(group))
      }
    }
  }

  claim if succeeds {
    every step in result {
      step is :symbol(_) or any piece in pieces { is_step_of(step, piece, groups) }
    }
  }

  var steps = List<Step>()
  for piece in pieces {
    match piece {
      :letters(text) => for symbol in symbols_of(text) { steps.push(:symbol(symbol)) }
      :group(name) => steps.push(:group(groups.get(name) else fail :unknown_group(number, name)))
      :join => steps.push(:symbol(join))
      :edge => steps.push(:edge)
    }
  }

  steps
}

spec fn is_step_of(step: Step, piece: Piece, groups: Map<Text, Size>) -> Bool {
  (step is :edge and piece is :edge)
    or (step is :group(group) and piece is :group(name) and groups.get(name) == group)
}

// Makes each change in turn, and then takes out the joins.
pub fn Speller.respell(edit self, edit letters: List<Letter>) {
  proved require every letter in letters { is_letter_or_join(letter.symbol) }
  claim every letter in letters { is_letter(letter.symbol) }

  var sketch = sketch_of_word(letters)
  for rule in @rules {
    invariant every letter in letters { is_letter_or_join(letter.symbol) }

    if not sketch.has_all(rule.needs) { continue }
    if rewrite(rule, @groups, letters, edit @matched, edit @output) {
      swap(edit letters, edit @output)
      sketch = sketch_of_word(letters)
    }
  }

  letters.retain(letter => letter.symbol != join)
}

// Writes the changed word to `output`, or returns false if the rule matches nowhere.
fn rewrite(
  rule: Rule,
  groups: [List<List<Symbol>>],
  word: [Letter],
  edit matched: [Size],
  edit output: List<Letter>,
) -> Bool {
  proved require matched.size == groups.size
    and have_only_letters(groups)
    and is_usable(rule, groups.size)
  proved require every letter in word { is_letter_or_join(letter.symbol) }
  claim every letter in output { is_letter_or_join(letter.symbol) }

  output.clear()
  var has_matched = false, copied: Size = 0
  for at in 0..=word.size {
    invariant copied <= word.size
    invariant every letter in output { is_letter_or_join(letter.symbol) }

    if at < copied { continue }
    end = match_ahead(rule.from, groups, word, at, edit matched) else continue
    if match_ahead(rule.right, groups, word, end, edit matched) is none { continue }
    if not matches_behind(rule.left, groups, word, at, edit matched) { continue }

    output.extend(word[copied..at])
    start = output.size
    write_steps(rule.to, groups, matched, edit output)

    // The new letters stand for the same letters of the stem as those that they replace.
    for i in 0..min(end - at, output.size - start) { output[start + i].place = word[at + i].place }
    has_matched = true
    copied = end
  }

  if has_matched { output.extend(word[copied..]) }
  has_matched
}

fn write_steps(
  steps: [Step],
  groups: [List<List<Symbol>>],
  matched: [Size],
  edit output: List<Letter>,
) {
  proved require matched.size == groups.size
    and have_only_letters(groups)
    and are_known(steps, groups.size)
  proved require every step in steps {
    step is :symbol(_) or (step is :group(group) and matched[group] < groups[group].size)
  }

  proved require every letter in output { is_letter_or_join(letter.symbol) }
  claim output.size >= old output.size
    and every letter in output { is_letter_or_join(letter.symbol) }

  for step in steps {
    match step {
      :symbol(symbol) => output.push(Letter { symbol, place: 0 })
      :group(group) => for symbol in groups[group][matched[group]] {
        output.push(Letter { symbol, place: 0 })
      }
      :edge => never
    }
  }
}

// Returns where the steps end, if they match from this position on.
fn match_ahead(
  steps: [Step],
  groups: [List<List<Symbol>>],
  word: [Letter],
  start: Size,
  edit matched: [Size],
) -> Size? {
  proved require matched.size == groups.size
    and are_known(steps, groups.size)
    and start <= word.size
  claim if result is some(end) {
    start <= end <= word.size and has_members(steps, groups, old matched, matched)
  }

  var at = start
  for done, step in steps {
    invariant start <= at <= word.size and has_members(steps[..done], groups, old matched, matched)

    match step {
      :symbol(symbol) => {
        if at == word.size or word[at].symbol != symbol { return none }
        at += 1
      }
      :group(group) => {
        matched[group] = try groups[group].find_where(member => is_at(member, word, at))
        at += groups[group][matched[group]].size
      }
      :edge => if at < word.size { return none }
    }
  }

  at
}

// Whether the steps match just before this position. They're matched from right to left.
fn matches_behind(
  steps: [Step],
  groups: [List<List<Symbol>>],
  word: [Letter],
  end: Size,
  edit matched: [Size],
) -> Bool {
  proved require matched.size == groups.size and are_known(steps, groups.size) and end <= word.size
  claim if result { has_members(steps, groups, old matched, matched) }

  var at = end
  for left, step in reverse steps {
    invariant at <= word.size and has_members(steps[left..], groups, old matched, matched)

    match step {
      :symbol(symbol) => {
        if at == 0 or word[at - 1].symbol != symbol { return false }
        at -= 1
      }
      :group(group) => {
        members = groups[group]
        found =
          members.find_where(member => is_at(member, word, at - member.size)) else return false
        matched[group] = found
        at -= members[found].size
      }
      :edge => if at > 0 { return false }
    }
  }

  true
}

// Each group in these steps now has a member in `matched`, and so does each that had one before.
spec fn has_members(
  steps: [Step],
  groups: [List<List<Symbol>>],
  before: [Size],
  matched: [Size],
) -> Bool {
  before.size == groups.size
    and matched.size == groups.size
    and (every step in steps {
      if step is :group(group) { group < groups.size and matched[group] < groups[group].size }
    })
    and every group, members in groups {
      if before[group] < members.size { matched[group] < members.size }
    }
}

fn is_at(member: [Symbol], word: [Letter], at: Int) -> Bool {
  claim if result { 0 <= at <= word.size - member.size }

  if at < 0 or at > word.size - member.size { return false }
  letters = word[at..at + member.size]
  for i, symbol in member {
    if letters[i].symbol != symbol { return false }
  }

  true
}
