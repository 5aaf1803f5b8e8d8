// Applies a lexicon's spelling changes to a stem that has been joined to its ending.

import ./lexicon { Change, Group, Piece, Problem }
import ./pairs { Letter, Symbol, symbols_of, word_end }

// Marks where an ending meets its stem, until all the changes have been made.
pub const join: Symbol = 0x11_0001

// A group is known by its position.
type Step = symbol(Symbol) | group(Size) | edge

data Rule { from: List<Step>, to: List<Step>, left: List<Step>, right: List<Step>, needs: Sketch }

// A hashed set of some symbols, and one of the pairs of them that stand side by side. Most changes
// don't apply to most words, and comparing sketches rules them out without a search.
data Sketch { symbols: u64 = 0, neighbors: u64 = 0 }

fn Sketch.add(edit self, previous: Symbol?, symbol: Symbol) {
  @symbols |= hashed_bit(u64(symbol))
  if previous is some(before) { @neighbors |= hashed_bit((u64(before) << 21) | u64(symbol)) }
}

fn Sketch.has_all(self, other: Sketch) -> Bool {
  (other.symbols & ~@symbols) | (other.neighbors & ~@neighbors) == 0
}

fn hashed_bit(key: u64) -> u64 { u64(1) << Int((key *% 0x9e37_79b9_7f4a_7c15) >> 58) }

// In a sketch, `word_end` stands for either edge.
fn sketch_of_word(word: [Letter]) -> Sketch {
  var sketch = Sketch {}, previous = word_end
  for letter in word {
    sketch.add(previous, letter.symbol)
    previous = letter.symbol
  }

  sketch.add(previous, word_end)
  sketch
}

// Returns what any word that has these steps has too.
fn sketch_of_steps(steps: [Step]) -> Sketch {
  var sketch = Sketch {}, previous: Symbol? = none
  for step in steps {
    current: Symbol? = match step {
      :symbol(symbol) => symbol
      :edge => word_end
      :group(_) => none
    }

    if current is some(symbol) { sketch.add(previous, symbol) }
    previous = current
  }

  sketch
}

pub type Speller {
  // Each group's members, longest first.
  groups: List<List<List<Symbol>>>,
  rules: List<Rule>,

  // These two are scratch space. The first has the member that each group matched last.
  matched: List<Size>,
  output: List<Letter> = [],
}

pub fn Speller.new(groups: [Group], changes: [Change]) -> Speller fails Problem {
  var positions = Map<Text, Size>()
  for at, group in groups {
    if positions.has(group.name) { fail :repeated_group(group.name) }
    if group.members.any(member => member.is_empty()) { fail :empty_member(group.name) }
    positions[group.name] = at
  }

  Speller {
    groups: groups.map(group => group.members.map(symbols_of).sorted_by(member => -member.size)),
    rules: List.filled_by(changes.size, at => rule_of(changes[at], at + 1, positions)),
    matched: List.filled(groups.size, 0),
  }
}

fn rule_of(change: Change, number: Int, groups: Map<Text, Size>) -> Rule fails Problem {
  searched = change.left + change.from + change.right
  rule = Rule {
    from: steps_of(change.from, number, groups),
    to: steps_of(change.to, number, groups),
    left: steps_of(change.left, number, groups),
    right: steps_of(change.right, number, groups),
    needs: sketch_of_steps(steps_of(searched, number, groups)),
  }

  // An edge anywhere else couldn't be matched or written, and the change would silently do nothing.
  edges = (searched + change.to).count(piece => piece is :edge)
  if edges > Int(change.left.first() is some(:edge)) + Int(change.right.last() is some(:edge)) {
    fail :misplaced_edge(number)
  }

  for piece in change.to {
    if piece is :group(name) and searched.count(other => other == piece) != 1 {
      fail :unclear_copy(number, name)
    }
  }

  rule
}

fn steps_of(pieces: [Piece], number: Int, groups: Map<Text, Size>) -> List<Step> fails Problem {
  var steps = List<Step>()
  for piece in pieces {
    match piece {
      :letters(text) => for symbol in symbols_of(text) { steps.push(:symbol(symbol)) }
      :group(name) => steps.push(:group(groups.get(name) else fail :unknown_group(number, name)))
      :join => steps.push(:symbol(join))
      :edge => steps.push(:edge)
    }
  }

  steps
}

// Makes each change in turn, and then takes out the joins.
pub fn Speller.respell(edit self, edit letters: List<Letter>) {
  var sketch = sketch_of_word(letters)
  for rule in @rules {
    if not sketch.has_all(rule.needs) { continue }
    if rewrite(rule, @groups, letters, edit @matched, edit @output) {
      swap(edit letters, edit @output)
      sketch = sketch_of_word(letters)
    }
  }

  letters.retain(letter => letter.symbol != join)
}

// Writes the changed word to `output`, or returns false if the rule matches nowhere.
fn rewrite(
  rule: Rule,
  groups: [List<List<Symbol>>],
  word: [Letter],
  edit matched: [Size],
  edit output: List<Letter>,
) -> Bool {
  output.clear()
  var has_matched = false, copied: Size = 0
  for at in 0..=word.size {
    if at < copied { continue }
    end = match_ahead(rule.from, groups, word, at, edit matched) else continue
    if match_ahead(rule.right, groups, word, end, edit matched) is none { continue }
    if not matches_behind(rule.left, groups, word, at, edit matched) { continue }

    output.extend(word[copied..at])
    start = output.size
    write_steps(rule.to, groups, matched, edit output)

    // The new letters stand for the same letters of the stem as those that they replace.
    for i in 0..min(end - at, output.size - start) { output[start + i].place = word[at + i].place }
    has_matched = true
    copied = end
  }

  if has_matched { output.extend(word[copied..]) }
  has_matched
}

fn write_steps(
  steps: [Step],
  groups: [List<List<Symbol>>],
  matched: [Size],
  edit output: List<Letter>,
) {
  for step in steps {
    match step {
      :symbol(symbol) => output.push(Letter { symbol, place: 0 })
      :group(group) => for symbol in groups[group][matched[group]] {
        output.push(Letter { symbol, place: 0 })
      }
      :edge => panic("a change that writes an edge is refused")
    }
  }
}

// Returns where the steps end, if they match from this position on.
fn match_ahead(
  steps: [Step],
  groups: [List<List<Symbol>>],
  word: [Letter],
  start: Size,
  edit matched: [Size],
) -> Size? {
  var at = start
  for step in steps {
    match step {
      :symbol(symbol) => {
        if at == word.size or word[at].symbol != symbol { return none }
        at += 1
      }
      :group(group) => {
        matched[group] = try groups[group].find_where(member => is_at(member, word, at))
        at += groups[group][matched[group]].size
      }
      :edge => if at < word.size { return none }
    }
  }

  at
}

// Whether the steps match just before this position. They're matched from right to left.
fn matches_behind(
  steps: [Step],
  groups: [List<List<Symbol>>],
  word: [Letter],
  end: Size,
  edit matched: [Size],
) -> Bool {
  var at = end
  for step in reverse steps {
    match step {
      :symbol(symbol) => {
        if at == 0 or word[at - 1].symbol != symbol { return false }
        at -= 1
      }
      :group(group) => {
        members = groups[group]
        found =
          members.find_where(member => is_at(member, word, at - member.size)) else return false
        matched[group] = found
        at -= members[found].size
      }
      :edge => if at > 0 { return false }
    }
  }

  true
}

fn is_at(member: [Symbol], word: [Letter], at: Int) -> Bool {
  letters = word.slice(at, at + member.size) else return false
  for i, symbol in member {
    if letters[i].symbol != symbol { return false }
  }

  true
}
