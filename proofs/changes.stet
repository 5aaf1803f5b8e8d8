part of changes

// ---- How a speller stands for its groups and changes

spec fn are_known(steps: [Step], group_count: Int) -> Bool {
  every step in steps {
    match step {
      :symbol(symbol) => is_letter_or_join(symbol)
      :group(group) => group < group_count
      :edge => true
    }
  }
}

// A rule only has an edge at a neighbor's far end, and only copies from a group that it has
// matched.
spec fn is_usable(rule: Rule, group_count: Int) -> Bool {
  are_known(rule.from, group_count)
    and are_known(rule.to, group_count)
    and are_known(rule.left, group_count)
    and are_known(rule.right, group_count)
    and not rule.from.has(:edge)
    and not rule.to.has(:edge)
    and (every at in 1..rule.left.size { rule.left[at] != :edge })
    and (every at in 0..rule.right.size - 1 { rule.right[at] != :edge })
    and (every step in rule.to {
      step is :symbol(_) or rule.left.has(step) or rule.from.has(step) or rule.right.has(step)
    })
    and every sketch: Sketch {
      if has_steps(sketch, rule.left + rule.from + rule.right) { sketch.has_all(rule.needs) }
    }
}

spec fn have_only_letters(groups: [List<List<Symbol>>]) -> Bool {
  every members in groups {
    every member in members {
      every symbol in member { is_letter(symbol) }
    }
  }
}

spec fn pattern_of(rule: Rule) -> Pattern {
  Pattern { from: rule.from, to: rule.to, left: rule.left, right: rule.right }
}

spec fn are_members_for(members: [List<Symbol>], texts: [Text]) -> Bool {
  (every member in members {
    member.size > 0 and any text in texts { member == utf8_chars(text) }
  })
    and (every text in texts {
      any member in members { member == utf8_chars(text) }
    })
    and every j in 0..members.size {
      every i in 0..j { members[i].size >= members[j].size }
    }
}

spec fn are_groups_for(groups: [List<List<Symbol>>], source: [Group]) -> Bool {
  groups.size == source.size
    and every at, members in groups { are_members_for(members, source[at].members) }
}

spec fn are_positions_for(positions: Map<Text, Size>, groups: [Group]) -> Bool {
  (every name, at in positions { at < groups.size and groups[at].name == name })
    and every at, group in groups { positions.get(group.name) == at }
}

proof fn edges_are_kept(pieces: [Piece], groups: [Group]) {
  steps = steps_for(pieces, groups)
  claim steps.count(step => step is :edge) == pieces.count(piece => piece is :edge)
  claim if pieces.first() is some(:edge) { steps.first() is some(:edge) }
  claim if pieces.last() is some(:edge) { steps.last() is some(:edge) }

  if pieces.last() is some(last) { edges_are_kept(pieces[..pieces.size - 1], groups) }
}

proof fn edges_are_counted(change: Change) {
  (left, right) = (change.left, change.right)
  claim has_misplaced_edge(change)
    == ((left + change.from + right + change.to).count(piece => piece is :edge)
      > Int(left.first() is some(:edge)) + Int(right.last() is some(:edge)))

  if left.size > 0 {
    prove left.count(piece => piece is :edge)
      == Int(left[0] is :edge) + left[1..].count(piece => piece is :edge)
  }

  if right.size > 0 {
    rest = right[..right.size - 1]
    prove right.count(piece => piece is :edge)
      == Int(right[right.size - 1] is :edge) + rest.count(piece => piece is :edge)
  }
}

proof fn edges_are_at_far_ends(change: Change, groups: [Group]) {
  pattern = pattern_for(change, groups)
  (left, right) = (pattern.left, pattern.right)

  require (change.left + change.from + change.right + change.to).count(piece => piece is :edge)
    <= Int(change.left.first() is some(:edge)) + Int(change.right.last() is some(:edge))

  claim not pattern.from.has(:edge) and not pattern.to.has(:edge)
  claim (every at in 1..left.size { left[at] != :edge })
    and every at in 0..right.size - 1 { right[at] != :edge }

  prove change.from.count(piece => piece is :edge) == 0
    and change.to.count(piece => piece is :edge) == 0
  prove change.left.count(piece => piece is :edge) == Int(change.left.first() is some(:edge))
  edges_are_kept(change.left, groups)
  edges_are_kept(change.right, groups)
  if left.size > 0 { prove left[1..].count(step => step is :edge) == 0 }
  if right.size > 0 {
    prove right[..right.size - 1].count(step => step is :edge) == 0
  }
}

proof fn group_is_searched(change: Change, groups: [Group], step: Step) {
  pattern = pattern_for(change, groups)

  require step is :group(_), pattern.to.has(step)
  require every piece in change.to {
    if piece is :group(_) { (change.left + change.from + change.right).has(piece) }
  }

  claim pattern.left.has(step) or pattern.from.has(step) or pattern.right.has(step)
}

// ---- Matching

// Each member that a match has is the one that `matched` points to.
spec fn agrees(members: [List<Int>], groups: [List<List<Symbol>>], matched: [Size]) -> Bool {
  members.size == groups.size and matched.size == groups.size and every group, member in members {
    member.is_empty()
      or (matched[group] < groups[group].size and groups[group][matched[group]] == member)
  }
}

spec fn have_members(steps: [Step], members: [List<Int>]) -> Bool {
  every step in steps {
    if step is :group(group) { group < members.size and members[group].size > 0 }
  }
}

// Each group in these steps now has a member, and so does each that had one before.
spec fn has_recorded(
  steps: [Step],
  before: [List<Int>],
  members: [List<Int>],
  groups: [List<List<Symbol>>],
  matched: [Size],
) -> Bool {
  agrees(members, groups, matched)
    and have_members(steps, members)
    and before.size == members.size
    and every group, member in before { member.is_empty() or members[group].size > 0 }
}

// ---- Why a sketch never rules out a change that applies

spec fn is_within(part: u64, whole: u64) -> Bool {
  opaque

  part & ~whole == 0
}

proof fn adding_bits(set: u64, bits: u64) {
  claim is_within(bits, set | bits)
  claim every part: u64 {
    if is_within(part, set) { is_within(part, set | bits) }
  }

  claim every whole: u64 {
    if is_within(set, whole) and is_within(bits, whole) { is_within(set | bits, whole) }
  }
}

spec fn has_pair(sketch: Sketch, previous: Symbol?, symbol: Symbol) -> Bool {
  is_within(hashed_bit(u64(symbol)), sketch.symbols)
    and if previous is some(before) { is_within(neighbor_bit(before, symbol), sketch.neighbors) }
}

spec fn symbol_in(word: [Int], at: Int) -> Symbol {
  u32.of(word.get(at) else word_end) else word_end
}

spec fn has_place(sketch: Sketch, word: [Int], at: Int) -> Bool {
  has_pair(sketch, symbol_in(word, at - 1), symbol_in(word, at))
}

spec fn has_word(sketch: Sketch, word: [Int]) -> Bool {
  every at in 0..word.size + 1 { has_place(sketch, word, at) }
}

spec fn has_steps(sketch: Sketch, steps: [Step]) -> Bool {
  every at, step in steps {
    if sketched(step) is some(symbol) {
      has_pair(sketch, if at == 0 { none } else { sketched(steps[at - 1]) }, symbol)
    }
  }
}

// If there's such a step, and it's sketched, it's what the word has there.
spec fn is_seen(step: Step?, word: [Int], at: Int) -> Bool {
  if step is some(it) and sketched(it) is some(symbol) { symbol_in(word, at) == symbol }
}

proof fn steps_joined(sketch: Sketch, word: [Int], at: Int, before: [Step], after: [Step]) {
  require has_word(sketch, word),
    has_steps(sketch, before),
    has_steps(sketch, after),
    0 <= at <= word.size
  require is_seen(before.last(), word, at - 1), is_seen(after.first(), word, at)
  claim has_steps(sketch, before + after)
}

proof fn ahead_is_sketched(
  steps: [Step],
  groups: [Group],
  word: [Int],
  start: Match,
  end: Match,
  sketch: Sketch,
) {
  require has_word(sketch, word),
    0 <= start.at <= word.size,
    ahead(steps, groups, word, start) == end
  require every at in 0..steps.size - 1 { steps[at] != :edge }
  decreases steps.size
  claim has_steps(sketch, steps)
    and start.at <= end.at <= word.size
    and is_seen(steps.first(), word, start.at)
  claim steps.last() == :edge or is_seen(steps.last(), word, end.at - 1)

  if steps.last() is some(last)
      and ahead(steps[..steps.size - 1], groups, word, start) is some(so_far) {
    ahead_is_sketched(steps[..steps.size - 1], groups, word, start, so_far, sketch)
    prove is_seen(last, word, so_far.at) and has_place(sketch, word, so_far.at)
  }
}

proof fn behind_is_sketched(
  steps: [Step],
  groups: [Group],
  word: [Int],
  end: Match,
  start: Match,
  sketch: Sketch,
) {
  require has_word(sketch, word),
    0 <= end.at <= word.size,
    behind(steps, groups, word, end) == start
  require every at in 1..steps.size { steps[at] != :edge }
  decreases steps.size
  claim has_steps(sketch, steps)
    and 0 <= start.at <= end.at
    and is_seen(steps.last(), word, end.at - 1)
  claim steps.first() == :edge or is_seen(steps.first(), word, start.at)

  if steps.first() is some(first) and behind(steps[1..], groups, word, end) is some(so_far) {
    behind_is_sketched(steps[1..], groups, word, end, so_far, sketch)
    prove is_seen(first, word, so_far.at - 1)
      and has_place(sketch, word, if so_far.at == 0 { word.size } else { so_far.at - 1 })
  }
}

proof fn match_is_sketched(rule: Rule, groups: [Group], word: [Int], sketch: Sketch, at: Int) {
  require is_usable(rule, groups.size), has_word(sketch, word), 0 <= at <= word.size
  claim match_at(pattern_of(rule), groups, word, at) is none or sketch.has_all(rule.needs)

  start = unmatched(groups, at)
  if ahead(rule.from, groups, word, start) is some(replaced)
      and ahead(rule.right, groups, word, replaced) is some(right)
      and behind(rule.left, groups, word, Match { at, members: right.members }) is some(left) {
    ahead_is_sketched(rule.from, groups, word, start, replaced, sketch)
    ahead_is_sketched(rule.right, groups, word, replaced, right, sketch)
    behind_is_sketched(rule.left, groups, word, Match { at, members: right.members }, left, sketch)
    steps_joined(sketch, word, replaced.at, rule.from, rule.right)
    steps_joined(sketch, word, at, rule.left, rule.from + rule.right)
  }
}

proof fn skipped_rule_is_idle(rule: Rule, groups: [Group], word: [Int], sketch: Sketch, at: Int) {
  require is_usable(rule, groups.size),
    has_word(sketch, word),
    0 <= at <= word.size,
    not sketch.has_all(rule.needs)
  decreases word.size - at
  claim changed(pattern_of(rule), groups, word, at) == word[at..]

  match_is_sketched(rule, groups, word, sketch, at)
  if at < word.size { skipped_rule_is_idle(rule, groups, word, sketch, at + 1) }
}
