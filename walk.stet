// Walks a graph in one direction, reading one side of its pairs and writing the other.

import ./graph {
  Arc, Graph, State, States, final_state, is_graph, weight, weight_of, weight_of_arcs,
}
import ./pairs { Pair, Symbol, is_letter, nothing, word_end }
import ./ways { after, can_take, path_count, ways, ways_at_end, ways_by, ways_of_arcs }

must not panic

part proofs/walk

pub type Direction = analyzing | generating

// An arc, as it's seen in one direction. It says where its target's moves are and what they can
// read, so that a walk never has to load a state just to find that it's a dead end.
data Move { reads: Symbol, writes: Symbol, target: Span }

// A state's moves, and a `bit_of` for each symbol that a walk from there could read next.
data Span { first: u32, end: u32, can_read: u64 }

// The final state has every bit, so that it's never taken for a dead end.
const final_span = Span { first: 0, end: 0, can_read: u64.max_value() }

// Each state's moves are sorted by what they read, so those that read nothing come last.
pub type Walker {
  moves: List<Move>,
  root: Span,
  spans: ProofOnly<List<Span>>,
  pub readonly states: ProofOnly<States>,
  pub readonly direction: ProofOnly<Direction>,
}
  claim is_graph(@states) and @spans.size == @states.size and @root == @spans[@spans.size - 1]
  claim is_laid_out(@states, @direction, @spans, @moves)

pub fn Walker.new(graph: Graph, direction: Direction) -> Walker {
  claim result.states == graph.states and result.direction == direction

  var moves = List<Move>(), spans: List<Span> = [final_span]
  moves.reserve_exact(graph.arc_count())
  for state in 1..graph.state_count() {
    invariant spans.size == state and is_laid_out(graph.states, direction, spans, moves)
    invariant moves.size == graph.states[..state].sum(arcs => arcs.size)

    spec (earlier, earlier_moves) = (spans, moves)
    arcs = graph.arcs_of(State(state))
    first = moves.size
    can_read = add_moves(arcs, direction, spans, edit moves)
    prove moves.size == graph.states[..state + 1].sum(each => each.size)
      and moves.size <= graph.arc_count()
    span = Span { first: u32(first), end: u32(moves.size), can_read }
    spans.push(span)
    proof state_laid_out(graph.states, direction, earlier, earlier_moves, span, moves)
  }

  Walker {
    moves,
    root: spans[graph.root()],
    spans: proof_only(spans),
    states: proof_only(graph.states),
    direction: proof_only(direction),
  }
}

// Adds the moves of one state, and returns what it can read.
fn add_moves(arcs: [Arc], direction: Direction, spans: [Span], edit moves: List<Move>) -> u64 {
  proved require every arc in arcs { arc.target < spans.size }
  claim (old moves).is_prefix_of(moves) and moves.size == old moves.size + arcs.size
  claim are_moves_of(moves[old moves.size..], result, arcs, direction, spans)

  first = moves.size
  var can_read = u64(0)
  for at, arc in arcs {
    invariant moves == old moves + arcs[..at].map(done => move_of(done, direction, spans))
    invariant every done in moves[first..] { can_read & first_bits(done) == first_bits(done) }

    (reads, writes) = sides(arc.pair, direction)
    move = Move { reads, writes, target: spans[arc.target] }
    can_read |= first_bits(move)
    moves.push(move)
  }

  moves[first..].sort_by(move => move.reads)
  can_read
}

// Returns what a walk that makes this move could read first.
fn first_bits(move: Move) -> u64 {
  if move.reads == nothing { move.target.can_read } else { bit_of(move.reads) }
}

fn sides(pair: Pair, direction: Direction) -> (Symbol, Symbol) {
  match direction {
    :analyzing => (pair.written, pair.analysis)
    :generating => (pair.analysis, pair.written)
  }
}

// Letters share the low 32 bits, and other symbols share the high ones. So a walk that has a letter
// to read never searches a table of endings, which can only be followed by a grammar.
fn bit_of(symbol: Symbol) -> u64 {
  u64(1) << (Int(symbol % 32) + if symbol < word_end { 0 } else { 32 })
}

// A move that's still to be tried, with the number of bytes that are read once it's made, and the
// number that were written before it. The last symbol counts as one byte.
data Branch { move: u32, read_size: Size, written_size: Size }

// A search for the paths that read `text` and then `last`.
pub type Walk {
  pub readonly walker: read Walker,
  pub readonly text: Str,
  pub readonly last: Symbol,
  branches: List<Branch>,

  // The letters that the latest path wrote.
  pub readonly written: Text,
}
  claim word_end <= @last < nothing and can_resume(@walker, @text, @branches, @written)

// What a path writes: some letters, and then its last symbol.
pub data Output { text: Text, end: Symbol }

pub spec fn Output.symbols(self) -> [Int] { utf8_chars(@text) + [@end] }

// How many paths read this text and then `last`, and write this output.
pub spec fn Walker.count(self, text: Str, last: Int, output: Output) -> Int {
  claim result >= 0

  input = utf8_chars(text) + [last]
  match @direction {
    :analyzing => path_count(@states, output.symbols(), input)
    :generating => path_count(@states, input, output.symbols())
  }
}

// How many of those the walk has still to find.
pub spec fn Walk.count_left(self, output: Output) -> Int {
  claim result >= 0

  branch_ways(@walker, @text, @last, @branches, @written, output.symbols())
}

pub spec fn Walk.work_left(self) -> Int {
  claim result >= 0

  branch_weight(@walker, @branches)
}

// `last` isn't a letter.
pub fn Walker.walk(self, text: Str, last: Symbol) -> Walk {
  proved require word_end <= last < nothing
  claim every output: Output { result.count_left(output) == @count(text, last, output) }

  var branches = List<Branch>()
  @branch_out(@root, text, last, 0, "", edit branches)
  prove every output: Output {
    branch_ways(self, text, last, branches, "", output.symbols()) == @count(text, last, output)
  } by {
    root_ways(self, text, last, output)
  }

  Walk { walker: self, text, last, branches, written: "" }
}

// Finds one more path, and returns the last symbol that it writes. Its letters are in `written`.
pub fn Walk.next(edit self) -> Symbol? {
  claim every output: Output {
    (old self).count_left(output)
      == @count_left(output) + Int(result == output.end and @written == output.text)
  }

  claim if result is none {
    every output: Output { @count_left(output) == 0 }
  }

  claim if result is not none { @work_left() < (old self).work_left() }
  claim terminates

  while not @branches.is_empty() {
    invariant can_resume(@walker, @text, @branches, @written)
    invariant branch_weight(@walker, @branches) <= (old self).work_left()
    invariant every output: Output {
      (old self).count_left(output)
        == branch_ways(@walker, @text, @last, @branches, @written, output.symbols())
    }

    decreases branch_weight(@walker, @branches)

    if @walker.take_branch(@text, @last, edit @branches, edit @written) is some(end) { return end }
  }

  none
}

pub fn Walk.into_written(take self) -> Text { @written }

// Makes the latest branch's move. If that ends a path, it returns the symbol that it writes.
inline fn Walker.take_branch(
  self,
  text: Str,
  last: Symbol,
  edit branches: List<Branch>,
  edit written: Text,
) -> Symbol? {
  proved require word_end <= last < nothing
    and branches.size > 0
    and can_resume(self, text, branches, written)
  claim can_resume(self, text, branches, written)
    and branch_weight(self, branches) < branch_weight(self, old branches)
  claim every output: Output {
    branch_ways(self, text, last, old branches, old written, output.symbols())
      == branch_ways(self, text, last, branches, written, output.symbols())
        + Int(result == output.end and written == output.text)
  }

  branch = branches.pop() else never
  taken = @moves[branch.move]
  written.truncate(branch.written_size)
  spec (rest, before) = (branches, written)
  prove old branches == rest + [branch] and before == (old written).bytes[..branch.written_size]
  if branch.read_size > text.size {
    prove every output: Output {
      branch_ways(self, text, last, old branches, old written, output.symbols())
        == branch_ways(self, text, last, rest, written, output.symbols())
          + Int(taken.writes == output.end and written == output.text)
    } by {
      branch_popped(self, text, last, rest, branch, old written, written, output.symbols())
      path_ended(self, written, taken.writes, output)
    }

    return taken.writes
  }

  if taken.writes != nothing { written.push_char(Char(taken.writes)) }
  prove utf8_chars(written) == utf8_chars(before) + listed(taken.writes)
    and before.is_prefix_of(written)
  prove can_resume(self, text, rest, written)
  @branch_out(taken.target, text, last, branch.read_size, written, edit branches)
  prove every output: Output {
    branch_ways(self, text, last, old branches, old written, output.symbols())
      == branch_ways(self, text, last, branches, written, output.symbols())
  } by {
    branch_popped(self, text, last, rest, branch, old written, written, output.symbols())
  }

  none
}

// Adds a branch for each of a state's moves that could go on from here.
inline fn Walker.branch_out(
  self,
  state: Span,
  text: Str,
  last: Symbol,
  read_size: Size,
  written: Str,
  edit branches: List<Branch>,
) {
  proved require word_end <= last < nothing and @spans.has(state) and text.is_boundary(read_size)
  proved require can_resume(self, text, branches, written)
  claim can_resume(self, text, branches, written)
  claim branch_weight(self, branches)
    <= branch_weight(self, old branches) + weight_of(@states, state_of(@spans, state))
  claim every output: Output {
    branch_ways(self, text, last, branches, written, output.symbols())
      == branch_ways(self, text, last, old branches, written, output.symbols()) + ways_from(
        self,
        state,
        unread(text, last, read_size),
        utf8_chars(written),
        output.symbols(),
      )
  }

  proof span_is_sound(self, state)
  (symbol, size) = symbol_at(text, read_size, last)
  moves = @moves[state.first..state.end]
  from = moves.partition_point(move => move.reads < symbol)
  var to = from, skipping = moves.size
  while to < moves.size and moves[to].reads == symbol {
    invariant from <= to <= moves.size and every move in moves[from..to] { move.reads == symbol }
    decreases moves.size - to

    to += 1
  }

  while skipping > to and moves[skipping - 1].reads == nothing {
    invariant to <= skipping <= moves.size
      and every move in moves[skipping..] { move.reads == nothing }
    decreases skipping

    skipping -= 1
  }

  next = symbol_at(text, read_size + size, last).0
  (first, after_letter) = (Int(state.first), read_size + size)
  prove @moves[first + skipping..state.end] == moves[skipping..]
    and @moves[first + from..first + to] == moves[from..to]
  @push_live(
    first + skipping,
    Int(state.end),
    symbol,
    text,
    last,
    read_size,
    written,
    edit branches,
  )
  @push_live(first + from, first + to, next, text, last, after_letter, written, edit branches)

  proof runs_weigh_less(self, state, from, to, skipping)
  prove every output: Output {
    ways_from(self, state, unread(text, last, read_size), utf8_chars(written), output.symbols())
      == ways_after(
        self,
        moves[skipping..],
        unread(text, last, read_size),
        utf8_chars(written),
        output.symbols(),
      )
        + ways_after(
          self,
          moves[from..to],
          unread(text, last, after_letter),
          utf8_chars(written),
          output.symbols(),
        )
  } by {
    only_runs_count(
      self,
      state,
      from,
      to,
      skipping,
      symbol,
      unread(text, last, after_letter),
      utf8_chars(written),
      output.symbols(),
    )
  }
}

// Adds a branch for each of these moves, unless it can't be followed by `next`.
inline fn Walker.push_live(
  self,
  from: Size,
  to: Size,
  next: Symbol,
  text: Str,
  last: Symbol,
  read_size: Size,
  written: Str,
  edit branches: List<Branch>,
) {
  proved require from <= to <= @moves.size
    and to <= u32.max_value()
    and can_resume(self, text, branches, written)
  proved require every move in @moves[from..to] { can_branch(self, text, move, read_size) }
  proved require read_size > text.size or unread(text, last, read_size).first() == next
  claim can_resume(self, text, branches, written)
  claim branch_weight(self, branches)
    <= branch_weight(self, old branches) + move_weight(self, @moves[from..to])
  claim every output: Output {
    branch_ways(self, text, last, branches, written, output.symbols())
      == branch_ways(self, text, last, old branches, written, output.symbols()) + ways_after(
        self,
        @moves[from..to],
        unread(text, last, read_size),
        utf8_chars(written),
        output.symbols(),
      )
  }

  for at in from..to {
    invariant can_resume(self, text, branches, written)
    invariant branch_weight(self, branches)
      <= branch_weight(self, old branches) + move_weight(self, @moves[from..at])
    invariant every output: Output {
      branch_ways(self, text, last, branches, written, output.symbols())
        == branch_ways(self, text, last, old branches, written, output.symbols()) + ways_after(
          self,
          @moves[from..at],
          unread(text, last, read_size),
          utf8_chars(written),
          output.symbols(),
        )
    }

    move = @moves[at]
    prove @moves[from..at + 1] == @moves[from..at] + [move]
      and can_branch(self, text, move, read_size)
    prove written.bytes[..written.size] == written
    if move.target.can_read & bit_of(next) != 0 {
      branches.push(Branch { move: u32(at), read_size, written_size: written.size })
    } else {
      prove every output: Output {
        ways_from(
          self,
          move.target,
          unread(text, last, read_size),
          utf8_chars(written) + listed(move.writes),
          output.symbols(),
        ) == 0
      } by {
        dead_end(
          self,
          move.target,
          next,
          unread(text, last, read_size),
          utf8_chars(written) + listed(move.writes),
          output.symbols(),
        )
      }
    }
  }
}

// Returns the symbol that starts at this byte, and its size.
fn symbol_at(text: Str, at: Size, last: Symbol) -> (Symbol, Size) {
  claim if text.is_boundary(at) {
    unread(text, last, at) == [Int(result.0)] + unread(text, last, at + result.1)
      and if at == text.size {
        result == (last, 1)
      } else {
        is_letter(result.0) and text.is_boundary(at + result.1)
      }
  }

  proof if text.is_boundary(at) and at < text.size {
    utf8_chars_cut(text, at)
    utf8_rest(text.bytes[at..])
  }

  (letter, size) = text.bytes.decode_char(at) else return (last, 1)
  prove if text.is_boundary(at) {
    Int(letter) == utf8_point(text.bytes[at..], 0)
      and text.bytes[at..][size..] == text.bytes[at + size..]
  }

  (u32(Int(letter)), size)
}
