// Walks a graph in one direction, reading one side of its pairs and writing the other.

import ./graph {
  Arc, Graph, State, States, final_state, is_graph, weight, weight_of, weight_of_arcs,
}
import ./pairs { Pair, Symbol, is_letter, nothing, word_end }
import ./ways { after, can_take, path_count, ways, ways_by, ways_of_arcs }

must not panic

part proofs/walk

pub type Direction = analyzing | generating

// An arc, as it's seen in one direction. It says where its target's moves are and what they can
// read, so that a walk never has to load a state just to find that it's a dead end.
data Move { reads: Symbol, writes: Symbol, target: Span }

// A state's moves, and a `bit_of` for each symbol that a walk from there could read next.
data Span { first: u32, end: u32, can_read: u64 }

// The final state has every bit, so that it's never taken for a dead end.
const final_span = Span { first: 0, end: 0, can_read: u64.max_value() }

// Each state's moves are sorted by what they read, so those that read nothing come last.
pub type Walker {
  moves: List<Move>,
  root: Span,
  spans: ProofOnly<List<Span>>,
  pub readonly states: ProofOnly<States>,
  pub readonly direction: ProofOnly<Direction>,
}
  claim is_graph(@states) and @spans.size == @states.size and @root == @spans[@spans.size - 1]
  claim is_laid_out(@states, @direction, @spans, @moves)

pub fn Walker.new(graph: Graph, direction: Direction) -> Walker {
  claim result.states == graph.states and result.direction == direction

  var moves = List<Move>(), spans: List<Span> = [final_span]
  moves.reserve_exact(graph.arc_count())
  for state in 1..graph.state_count() {
    invariant spans.size == state and is_laid_out(graph.states, direction, spans, moves)

    // There's a move for each arc, so their positions fit in 32 bits too.
    invariant moves.size == graph.states[..state].sum(arcs => arcs.size)

    spec (earlier, earlier_moves) = (spans, moves)
    arcs = graph.arcs_of(State(state))
    first = moves.size
    can_read = add_moves(arcs, direction, spans, edit moves)

    // A program that adds the package needs this step to prove the conversions below.
    prove moves.size == graph.states[..state + 1].sum(each => each.size)
      and moves.size <= graph.arc_count()
    span = Span { first: u32(first), end: u32(moves.size), can_read }
    spans.push(span)
    proof state_laid_out(graph.states, direction, earlier, earlier_moves, span, moves)
  }

  Walker {
    moves,
    root: spans[graph.root()],
    spans: proof_only(spans),
    states: proof_only(graph.states),
    direction: proof_only(direction),
  }
}

// Adds the moves of one state, and returns what it can read.
fn add_moves(arcs: [Arc], direction: Direction, spans: [Span], edit moves: List<Move>) -> u64 {
  proved require every arc in arcs { arc.target < spans.size }
  claim (old moves).is_prefix_of(moves) and moves.size == old moves.size + arcs.size
  claim are_moves_of(moves[old moves.size..], result, arcs, direction, spans)

  first = moves.size
  var can_read = u64(0)
  for at, arc in arcs {
    invariant moves == old moves + arcs[..at].map(done => move_of(done, direction, spans))
    invariant every done in moves[first..] { can_read & first_bits(done) == first_bits(done) }

    (reads, writes) = sides(arc.pair, direction)
    move = Move { reads, writes, target: spans[arc.target] }
    can_read |= first_bits(move)
    moves.push(move)
  }

  moves[first..].sort_by(move => move.reads)
  can_read
}

// Returns what a walk that makes this move could read first.
fn first_bits(move: Move) -> u64 {
  if move.reads == nothing { move.target.can_read } else { bit_of(move.reads) }
}

fn sides(pair: Pair, direction: Direction) -> (Symbol, Symbol) {
  match direction {
    :analyzing => (pair.written, pair.analysis)
    :generating => (pair.analysis, pair.written)
  }
}

// Letters share the low 32 bits, and other symbols share the high ones. So a walk that has a letter
// to read never searches a table of endings, which can only be followed by a grammar.
fn bit_of(symbol: Symbol) -> u64 {
  u64(1) << (Int(symbol % 32) + if symbol < word_end { 0 } else { 32 })
}

// A move that's still to be tried, with the number of bytes that are read once it's made, and the
// number that were written before it. The last symbol counts as one byte.
data Branch { move: u32, read_size: Size, written_size: Size }

// What a walk looks for: the paths that read `text` and then `last`.
data Query { walker: read Walker, text: Str, last: Symbol }

pub type Walk {
  query: Query,
  branches: List<Branch>,

  // The letters that the latest path wrote.
  pub readonly written: Text,
}
  claim @query.can_resume(@branches, @written)

// What a path writes: some letters, and then its last symbol.
pub data Output { text: Text, end: Symbol }

pub spec fn Output.symbols(self) -> [Int] { utf8_chars(@text) + [@end] }

// How many paths read this text and then `last`, and write this output.
pub spec fn Walker.count(self, text: Str, last: Int, output: Output) -> Int {
  claim result >= 0

  input = utf8_chars(text) + [last]
  match @direction {
    :analyzing => path_count(@states, output.symbols(), input)
    :generating => path_count(@states, input, output.symbols())
  }
}

// How many of those the walk has still to find.
pub spec fn Walk.count_left(self, output: Output) -> Int {
  claim result >= 0

  @query.left(@branches, @written, output)
}

pub spec fn Walk.work_left(self) -> Int {
  claim result >= 0

  @query.work(@branches)
}

// Starts a search for the paths that read the text and then `last`, which isn't a letter.
pub inline fn Walker.walk(self, text: Str, last: Symbol) -> Walk {
  proved require word_end <= last < nothing
  claim every output: Output { result.count_left(output) == @count(text, last, output) }

  query = Query { walker: self, text, last }
  var branches = List<Branch>()
  query.branch_out(@root, 0, "", edit branches)
  prove every output: Output {
    query.left(branches, "", output) == @count(text, last, output)
  } by {
    root_ways(self, text, last, output)
  }

  Walk { query, branches, written: "" }
}

// Finds one more path, and returns the last symbol that it writes. Its letters are in `written`.
pub inline fn Walk.next(edit self) -> Symbol? {
  claim every output: Output {
    (old self).count_left(output) == @count_left(output) + Int(is_found(output, @written, result))
  }

  claim if result is none {
    every output: Output { @count_left(output) == 0 }
  }

  claim if result is not none { @work_left() < (old self).work_left() }

  while not @branches.is_empty() {
    invariant @query.work(@branches) <= (old self).work_left()
    invariant every output: Output {
      (old self).count_left(output) == @query.left(@branches, @written, output)
    }

    decreases @query.work(@branches)

    if @query.take_branch(edit @branches, edit @written) is some(end) { return end }
  }

  none
}

pub spec fn is_found(output: Output, written: Str, end: Symbol?) -> Bool {
  end == output.end and written == output.text
}

pub fn Walk.into_written(take self) -> Text { @written }

// Makes the latest branch's move. If that ends a path, it returns the symbol that it writes.
inline fn Query.take_branch(self, edit branches: List<Branch>, edit written: Text) -> Symbol? {
  proved require branches.size > 0 and @can_resume(branches, written)
  claim @can_resume(branches, written) and @work(branches) < @work(old branches)
  claim every output: Output {
    @left(old branches, old written, output)
      == @left(branches, written, output) + Int(is_found(output, written, result))
  }

  branch = branches.pop() else never
  taken = @walker.moves[branch.move]
  written.truncate(branch.written_size)
  spec (rest, before) = (branches, written)
  prove old branches == rest + [branch] and before == (old written).bytes[..branch.written_size]
  if branch.read_size > @text.size {
    proof path_is_found(self, rest, branch, old written, written)
    return taken.writes
  }

  if taken.writes != nothing { written.push_char(Char(taken.writes)) }
  prove utf8_chars(written) == utf8_chars(before) + listed(taken.writes)
    and before.is_prefix_of(written)
  proof move_is_made(self, rest, branch, old written, written)
  @branch_out(taken.target, branch.read_size, written, edit branches)
  none
}

// Adds a branch for each of a state's moves that could go on from here.
inline fn Query.branch_out(
  self,
  state: Span,
  read_size: Size,
  written: Str,
  edit branches: List<Branch>,
) {
  proved require @walker.spans.has(state)
    and @text.is_boundary(read_size)
    and @can_resume(branches, written)
  claim @can_resume(branches, written)
  claim @work(branches)
    <= @work(old branches) + weight_of(@walker.states, state_of(@walker.spans, state))
  claim every output: Output {
    @left(branches, written, output)
      == @left(old branches, written, output) + @ahead(state, read_size, written, output)
  }

  proof span_is_sound(@walker, state)
  (symbol, size) = symbol_at(@text, read_size, @last)
  moves = @walker.moves[state.first..state.end]
  var skipping = moves.size
  while skipping > 0 and moves[skipping - 1].reads == nothing {
    invariant 0 <= skipping <= moves.size
      and every move in moves[skipping..] { move.reads == nothing }
    invariant @has_added(old branches, branches, written, moves[skipping..], read_size)
    decreases skipping

    skipping -= 1
    @add_branch(
      moves[skipping],
      Int(state.first) + skipping,
      read_size,
      symbol,
      written,
      edit branches,
    )
    prove moves[skipping..] == [moves[skipping]] + moves[skipping + 1..]
  }

  spec skipped = branches
  from = moves[..skipping].partition_point(move => move.reads < symbol)
  var to = from
  while to < skipping and moves[to].reads == symbol {
    invariant from <= to <= skipping and every move in moves[from..to] { move.reads == symbol }
    invariant @has_added(skipped, branches, written, moves[from..to], read_size + size)
    decreases skipping - to

    next = symbol_at(@text, read_size + size, @last).0
    @add_branch(moves[to], Int(state.first) + to, read_size + size, next, written, edit branches)
    prove moves[from..to + 1] == moves[from..to] + [moves[to]]
    to += 1
  }

  proof runs_weigh_less(@walker, state, from, to, skipping)
  proof runs_are_all(self, state, from, to, skipping, symbol, read_size, read_size + size, written)
}

// Adds a branch for the walker's move at this position, unless `next` can't follow it.
inline fn Query.add_branch(
  self,
  move: Move,
  at: Int,
  read_size: Int,
  next: Symbol,
  written: Str,
  edit branches: List<Branch>,
) {
  spec input = unread(@text, @last, read_size)

  proved require 0 <= at <= u32.max_value()
    and @walker.moves.get(at) == move
    and 0 <= read_size <= @text.size + 1
  proved require @can_resume(branches, written) and can_branch(@walker, @text, move, read_size)
  proved require read_size > @text.size or input.first() == next
  claim @has_added(old branches, branches, written, [move], read_size)

  if move.target.can_read & bit_of(next) != 0 {
    branches.push(Branch { move: u32(at), read_size, written_size: written.size })
  } else {
    prove every output: Output { @ahead_of([move], read_size, written, output) == 0 } by {
      dead_end(
        @walker,
        move.target,
        next,
        input,
        utf8_chars(written) + listed(move.writes),
        output.symbols(),
      )
    }
  }
}

// Returns the symbol that starts at this byte, and its size.
fn symbol_at(text: Str, at: Size, last: Symbol) -> (Symbol, Size) {
  claim if text.is_boundary(at) {
    unread(text, last, at) == [Int(result.0)] + unread(text, last, at + result.1)
      and if at == text.size {
        result == (last, 1)
      } else {
        is_letter(result.0) and text.is_boundary(at + result.1)
      }
  }

  proof if text.is_boundary(at) and at < text.size { utf8_chars_cut(text, at) }

  (letter, size) = text.bytes.decode_char(at) else return (last, 1)
  prove if text.is_boundary(at) {
    Int(letter) == utf8_point(text.bytes[at..], 0)
      and text.bytes[at..][size..] == text.bytes[at + size..]
  }

  (u32(Int(letter)), size)
}
