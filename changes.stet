// Applies a lexicon's spelling changes to a stem that has been joined to its ending.

import ./lexicon { Change, Group, Piece, Problem }
import ./pairs { Letter, Symbol, is_letter, symbols_in, symbols_of, word_end }
import ./problems { has_change_problem, has_misplaced_edge, has_spelling_problem, is_unknown }
import ./spelling {
  Match, Pattern, Step, ahead, all_changed, behind, changed, final_spelling, join, longest,
  match_at, pattern_for, replacement, stand_at, steps_for, steps_for_piece, unmatched,
}

must not panic

part proofs/changes

data Rule { from: List<Step>, to: List<Step>, left: List<Step>, right: List<Step>, needs: Sketch }

// Whether a word can have this symbol while it's being changed.
pub spec fn is_letter_or_join(symbol: Int) -> Bool { is_letter(symbol) or symbol == join }

// A hashed set of some symbols, and one of the pairs of them that stand side by side. Most changes
// don't apply to most words, and comparing sketches rules them out without a search.
data Sketch { symbols: u64 = 0, neighbors: u64 = 0 }

fn Sketch.add(edit self, previous: Symbol?, symbol: Symbol) {
  claim has_pair(self, previous, symbol)
  claim every earlier: Symbol? {
    every other: Symbol {
      if has_pair(old self, earlier, other) { has_pair(self, earlier, other) }
    }
  }

  claim every other: Sketch {
    if other.has_all(old self) and has_pair(other, previous, symbol) { other.has_all(self) }
  }

  proof adding_bits(@symbols, hashed_bit(u64(symbol)))
  proof if previous is some(before) { adding_bits(@neighbors, neighbor_bit(before, symbol)) }
  @symbols |= hashed_bit(u64(symbol))
  if previous is some(before) { @neighbors |= neighbor_bit(before, symbol) }
}

fn Sketch.has_all(self, other: Sketch) -> Bool {
  claim result == (is_within(other.symbols, @symbols) and is_within(other.neighbors, @neighbors))

  (other.symbols & ~@symbols) | (other.neighbors & ~@neighbors) == 0
}

fn neighbor_bit(before: Symbol, symbol: Symbol) -> u64 {
  hashed_bit((u64(before) << 21) | u64(symbol))
}

fn hashed_bit(key: u64) -> u64 { u64(1) << Int((key *% 0x9e37_79b9_7f4a_7c15) >> 58) }

// In a sketch, `word_end` stands for either edge.
fn sketch_of_word(word: [Letter]) -> Sketch {
  claim has_word(result, symbols_in(word))

  var sketch = Sketch {}, previous = word_end
  for at, letter in word {
    invariant previous == symbol_in(symbols_in(word), at - 1)
    invariant every done in 0..at { has_place(sketch, symbols_in(word), done) }

    sketch.add(previous, letter.symbol)
    previous = letter.symbol
  }

  sketch.add(previous, word_end)
  sketch
}

// Returns what any word that has these steps has too.
fn sketch_of_steps(steps: [Step]) -> Sketch {
  claim every other: Sketch {
    if has_steps(other, steps) { other.has_all(result) }
  }

  var sketch = Sketch {}, previous: Symbol? = none
  for at, step in steps {
    invariant previous == if at == 0 { none } else { sketched(steps[at - 1]) }

    current = sketched(step)
    if current is some(symbol) { sketch.add(previous, symbol) }
    previous = current
  }

  sketch
}

fn sketched(step: Step) -> Symbol? {
  match step {
    :symbol(symbol) => symbol
    :edge => word_end
    :group(_) => none
  }
}

pub type Speller {
  // Each group's members, longest first.
  groups: List<List<List<Symbol>>>,
  rules: List<Rule>,

  // These two are scratch space. The first has the member that each group matched last.
  matched: List<Size>,
  output: List<Letter> = [],

  // What it was made from.
  pub readonly source_groups: ProofOnly<List<Group>>,
  pub readonly source_changes: ProofOnly<List<Change>>,
}
  claim are_groups_for(@groups, @source_groups) and @rules.size == @source_changes.size
  claim every at, rule in @rules {
    pattern_of(rule) == pattern_for(@source_changes[at], @source_groups)
  }
  claim @matched.size == @groups.size and have_only_letters(@groups)
  claim every rule in @rules { is_usable(rule, @groups.size) }

pub fn Speller.new(groups: [Group], changes: [Change]) -> Speller fails Problem {
  claim if succeeds {
    result.source_groups == groups and result.source_changes == changes
  }

  claim if fails problem { has_spelling_problem(groups, changes, problem) }
  claim if succeeds {
    every problem: Problem { not has_spelling_problem(groups, changes, problem) }
  }

  var positions = Map<Text, Size>()
  for at, group in groups {
    invariant every done in groups[..at] {
      every member in done.members { member.size > 0 }
    }

    if positions.has(group.name) { fail :repeated_group(group.name) }
    if group.members.any(member => member.is_empty()) { fail :empty_member(group.name) }
    positions[group.name] = at
  }

  var rules = List<Rule>()
  for at, change in changes {
    invariant rules.size == at and every rule in rules { is_usable(rule, groups.size) }

    rules.push(rule_of(change, at + 1, positions, proof_only(groups)))
  }

  Speller {
    groups: groups.map(longest_first),
    rules,
    matched: List.filled(groups.size, 0),
    source_groups: proof_only(groups),
    source_changes: proof_only(changes),
  }
}

fn longest_first(group: Group) -> List<List<Symbol>> {
  claim every member in result {
    every symbol in member { is_letter(symbol) }
  }

  claim if every member in group.members { member.size > 0 } {
    are_members_for(result, group.members)
  }

  proof if every member in group.members { member.size > 0 } {
    prove every member in group.members { utf8_chars(member).size > 0 }
  }

  group.members.map(symbols_of).sorted_by(member => -member.size)
}

fn rule_of(
  change: Change,
  number: Int,
  groups: Map<Text, Size>,
  _source: ProofOnly<List<Group>>,
) -> Rule fails Problem {
  proved require are_positions_for(groups, _source)
  claim if succeeds {
    is_usable(result, _source.size) and pattern_of(result) == pattern_for(change, _source)
  }

  claim if fails problem { has_change_problem(_source, change, number, problem) }
  claim if succeeds {
    every problem: Problem { not has_change_problem(_source, change, number, problem) }
  }

  from = steps_of(change.from, number, groups, proof_only(_source))
  to = steps_of(change.to, number, groups, proof_only(_source))
  left = steps_of(change.left, number, groups, proof_only(_source))
  right = steps_of(change.right, number, groups, proof_only(_source))
  searched = change.left + change.from + change.right

  // An edge anywhere else couldn't be matched or written, and the change would silently do nothing.
  edges = (searched + change.to).count(piece => piece is :edge)
  proof edges_are_counted(change)
  if edges > Int(change.left.first() is some(:edge)) + Int(change.right.last() is some(:edge)) {
    fail :misplaced_edge(number)
  }

  for piece in change.to {
    if piece is :group(name) and searched.count(other => other == piece) != 1 {
      fail :unclear_copy(number, name)
    }
  }

  prove every name: Text { not is_unknown(_source, searched + change.to, name) }
  prove every name: Text {
    if change.to.has(:group(name)) { searched.count(piece => piece == :group(name)) == 1 }
  }

  proof edges_are_at_far_ends(change, _source)
  prove every step in to {
    step is :symbol(_) or left.has(step) or from.has(step) or right.has(step)
  } by {
    if step is :group(_) { group_is_searched(change, _source, step) }
  }

  Rule { needs: sketch_of_steps(left + from + right), from, to, left, right }
}

fn steps_of(
  pieces: [Piece],
  number: Int,
  groups: Map<Text, Size>,
  _source: ProofOnly<List<Group>>,
) -> List<Step> fails Problem {
  proved require are_positions_for(groups, _source)
  claim if succeeds {
    are_known(result, _source.size) and result == steps_for(pieces, _source)
  }

  claim if fails problem {
    problem is :unknown_group(at, name) and at == number and is_unknown(_source, pieces, name)
  }

  claim if succeeds {
    every name: Text { not is_unknown(_source, pieces, name) }
  }

  var steps = List<Step>()
  for piece in pieces {
    spec before = steps
    match piece {
      :letters(text) => steps.append(symbols_of(text).map(symbol => Step.symbol(symbol)))
      :group(name) => steps.push(:group(groups.get(name) else fail :unknown_group(number, name)))
      :join => steps.push(:symbol(join))
      :edge => steps.push(:edge)
    }

    prove steps == before + steps_for_piece(piece, _source)
  }

  steps
}

// Makes each change in turn, and then takes out the joins.
pub fn Speller.respell(edit self, edit letters: List<Letter>) {
  proved require every letter in letters { is_letter_or_join(letter.symbol) }
  claim every letter in letters { is_letter(letter.symbol) }
  claim symbols_in(letters)
    == final_spelling(@source_changes, @source_groups, symbols_in(old letters))

  var sketch = sketch_of_word(letters)
  for at, rule in @rules {
    invariant symbols_in(letters)
      == all_changed(@source_changes[..at], @source_groups, symbols_in(old letters))

    if not sketch.has_all(rule.needs) {
      proof skipped_rule_is_idle(rule, @source_groups, symbols_in(letters), sketch, 0)
      continue
    }

    if rewrite(rule, @groups, letters, edit @matched, edit @output, proof_only(@source_groups)) {
      swap(edit letters, edit @output)
      sketch = sketch_of_word(letters)
    }
  }

  prove @source_changes[..@rules.size] == @source_changes
  letters.retain(letter => letter.symbol != join)
}

// Writes the changed word to `output`, or returns false if the rule matches nowhere.
fn rewrite(
  rule: Rule,
  groups: [List<List<Symbol>>],
  word: [Letter],
  edit matched: [Size],
  edit output: List<Letter>,
  _source: ProofOnly<List<Group>>,
) -> Bool {
  spec symbols = symbols_in(word)
  spec whole = changed(pattern_of(rule), _source, symbols, 0)

  proved require matched.size == groups.size
    and have_only_letters(groups)
    and are_groups_for(groups, _source)
    and is_usable(rule, groups.size)
  proved require every letter in word { is_letter_or_join(letter.symbol) }
  claim every letter in output { is_letter_or_join(letter.symbol) }
  claim whole == if result { symbols_in(output) } else { symbols }

  output.clear()
  var has_matched = false, copied: Size = 0
  for at in 0..word.size + 1 {
    invariant copied <= word.size and (has_matched or (copied == 0 and output.is_empty()))
    invariant every letter in output { is_letter_or_join(letter.symbol) }
    invariant whole
      == symbols_in(output)
        + symbols[copied..min(max(at, copied), word.size)]
        + changed(pattern_of(rule), _source, symbols, max(at, copied))

    if at < copied { continue }
    end = match_rule(rule, groups, word, at, edit matched, proof_only(_source)) else continue
    spec found = match_at(pattern_of(rule), _source, symbols, at) else never
    output.extend(word[copied..at])
    write_steps(rule.to, groups, matched, word[at..end], edit output, proof_only(found))
    has_matched = true
    copied = end
  }

  if has_matched { output.extend(word[copied..]) }
  has_matched
}

// If the rule applies at this position, returns the end of the letters that it replaces.
inline fn match_rule(
  rule: Rule,
  groups: [List<List<Symbol>>],
  word: [Letter],
  at: Size,
  edit matched: [Size],
  _source: ProofOnly<List<Group>>,
) -> Size? {
  spec found = match_at(pattern_of(rule), _source, symbols_in(word), at)

  proved require matched.size == groups.size
    and are_groups_for(groups, _source)
    and is_usable(rule, groups.size)
    and at <= word.size
  claim (result is none) == (found is none)
  claim if result is some(end) and found is some(it) {
    at <= end <= word.size
      and end == it.at
      and agrees(it.members, groups, matched)
      and have_members(rule.to, it.members)
  }

  spec start = unmatched(_source, at)
  end = try match_ahead(
    rule.from,
    groups,
    word,
    at,
    edit matched,
    proof_only(_source),
    proof_only(start),
  )
  spec replaced = ahead(rule.from, _source, symbols_in(word), start) else never
  _ = try match_ahead(
    rule.right,
    groups,
    word,
    end,
    edit matched,
    proof_only(_source),
    proof_only(replaced),
  )
  spec right = ahead(rule.right, _source, symbols_in(word), replaced) else never
  if not matches_behind(
    rule.left,
    groups,
    word,
    at,
    edit matched,
    proof_only(_source),
    proof_only(Match { at, members: right.members }),
  ) {
    return none
  }

  end
}

// Writes what takes the place of some letters.
fn write_steps(
  steps: [Step],
  groups: [List<List<Symbol>>],
  matched: [Size],
  replaced: [Letter],
  edit output: List<Letter>,
  _match: ProofOnly<Match>,
) {
  proved require have_only_letters(groups)
    and are_known(steps, groups.size)
    and not steps.has(:edge)
  proved require agrees(_match.members, groups, matched) and have_members(steps, _match.members)
  proved require every letter in output { is_letter_or_join(letter.symbol) }
  claim every letter in output { is_letter_or_join(letter.symbol) }
  claim symbols_in(output) == symbols_in(old output) + replacement(steps, _match.members)

  start = output.size
  for step in steps {
    match step {
      :symbol(symbol) => output.push(Letter { symbol, place: 0 })
      :group(group) => for symbol in groups[group][matched[group]] {
        output.push(Letter { symbol, place: 0 })
      }
      :edge => never
    }
  }

  // The new letters stand for the same letters of the stem as those that they replace.
  for i in 0..min(replaced.size, output.size - start) {
    output[start + i].place = replaced[i].place
  }
}

// Returns where the steps end, if they match from this position on.
fn match_ahead(
  steps: [Step],
  groups: [List<List<Symbol>>],
  word: [Letter],
  start: Size,
  edit matched: [Size],
  _source: ProofOnly<List<Group>>,
  _match: ProofOnly<Match>,
) -> Size? {
  spec found = ahead(steps, _source, symbols_in(word), _match)

  proved require are_groups_for(groups, _source)
    and are_known(steps, groups.size)
    and start <= word.size
    and start == _match.at
    and agrees(_match.members, groups, matched)
  claim (result is none) == (found is none)
  claim if result is some(end) and found is some(it) {
    start <= end <= word.size
      and end == it.at
      and has_recorded(steps, _match.members, it.members, groups, matched)
  }

  var at = start
  for done, step in steps {
    invariant ahead(steps[..done], _source, symbols_in(word), _match) is some(so_far)
      and start <= at <= word.size
      and at == so_far.at
      and has_recorded(steps[..done], _match.members, so_far.members, groups, matched)

    match step {
      :symbol(symbol) => {
        if at == word.size or word[at].symbol != symbol { return none }
        at += 1
      }
      :group(group) => {
        matched[group] =
          try find_member(groups[group], word, at, true, proof_only(_source[group].members))
        at += groups[group][matched[group]].size
      }
      :edge => if at < word.size { return none }
    }
  }

  at
}

// Whether the steps match just before this position. They're matched from right to left.
fn matches_behind(
  steps: [Step],
  groups: [List<List<Symbol>>],
  word: [Letter],
  end: Size,
  edit matched: [Size],
  _source: ProofOnly<List<Group>>,
  _match: ProofOnly<Match>,
) -> Bool {
  spec found = behind(steps, _source, symbols_in(word), _match)

  proved require are_groups_for(groups, _source)
    and are_known(steps, groups.size)
    and end <= word.size
    and end == _match.at
    and agrees(_match.members, groups, matched)
  claim result == (found is not none)
  claim if found is some(it) {
    has_recorded(steps, _match.members, it.members, groups, matched)
  }

  var at = end
  for left, step in reverse steps {
    invariant behind(steps[left..], _source, symbols_in(word), _match) is some(so_far)
      and at <= word.size
      and at == so_far.at
      and has_recorded(steps[left..], _match.members, so_far.members, groups, matched)

    match step {
      :symbol(symbol) => {
        if at == 0 or word[at - 1].symbol != symbol { return false }
        at -= 1
      }
      :group(group) => {
        matched[group] = find_member(
          groups[group],
          word,
          at,
          false,
          proof_only(_source[group].members),
        ) else return false
        at -= groups[group][matched[group]].size
      }
      :edge => if at > 0 { return false }
    }
  }

  true
}

// Finds the longest member that comes just after this position, or else just before it.
inline fn find_member(
  members: [List<Symbol>],
  word: [Letter],
  at: Size,
  is_ahead: Bool,
  _texts: ProofOnly<List<Text>>,
) -> Size? {
  spec best = longest(_texts, symbols_in(word), at, is_ahead)

  proved require are_members_for(members, _texts)
  claim if result is some(found) {
    found < members.size and members[found] == best and best.size > 0
  } else {
    best.is_empty()
  }

  for found, member in members {
    if is_at(member, word, if is_ahead { at } else { at - member.size }) { return found }
  }

  none
}

fn is_at(member: [Symbol], word: [Letter], at: Int) -> Bool {
  claim result == stand_at(member, symbols_in(word), at, true)

  if at < 0 or at > word.size - member.size { return false }
  letters = word[at..at + member.size]
  for i, symbol in member {
    if letters[i].symbol != symbol { return false }
  }

  true
}
