// Walks a graph in one direction, reading one side of its pairs and writing the other.

import ./graph { Graph, State }
import ./pairs { Pair, Symbol, nothing, word_end }

pub type Direction = analyzing | generating

// An arc, as it's seen in one direction. It says where its target's moves are and what they can
// read, so that a walk never has to load a state just to find that it's a dead end.
data Move { reads: Symbol, writes: Symbol, target: Span }

// A state's moves, and a `bit_of` for each symbol that a walk from there could read next.
data Span { first: u32, end: u32, can_read: u64 }

// Each state's moves are sorted by what they read, so those that read nothing come last.
pub type Walker { moves: List<Move>, root: Span }

pub fn Walker.new(graph: Graph, direction: Direction) -> Walker {
  var moves = List<Move>(), spans = List<Span>()
  moves.reserve_exact(graph.arc_count())
  for state in 0..graph.state_count() {
    first = moves.size
    var can_read = u64(0)
    for arc in graph.arcs_of(State(state)) {
      (reads, writes) = sides(arc.pair, direction)
      target = spans[arc.target]
      can_read |= if reads == nothing { target.can_read } else { bit_of(reads) }
      moves.push(Move { reads, writes, target })
    }

    moves[first..].sort_by(move => move.reads)
    spans.push(Span { first: u32(first), end: u32(moves.size), can_read })
  }

  Walker { moves, root: spans[graph.root()] }
}

fn sides(pair: Pair, direction: Direction) -> (Symbol, Symbol) {
  match direction {
    :analyzing => (pair.written, pair.analysis)
    :generating => (pair.analysis, pair.written)
  }
}

// Letters share the low 32 bits, and other symbols share the high ones. So a walk that has a letter
// to read never searches a table of endings, which can only be followed by a grammar.
fn bit_of(symbol: Symbol) -> u64 {
  u64(1) << (Int(symbol % 32) + if symbol < word_end { 0 } else { 32 })
}

// A move that's still to be tried, with the number of bytes that are read once it's made, and the
// number that were written before it.
data Branch { move: u32, read_size: Size, written_size: Size }

// Follows each path that reads the text and then `last`, which isn't a letter. It gives `visit` the
// letters that the path writes, and then its last symbol, and stops if that returns false.
pub inline fn Walker.walk(self, text: Str, last: Symbol, visit: fn(Str, Symbol) -> Bool) {
  var branches = List<Branch>(), written = ""
  var state = @root, read_size: Size = 0
  loop {
    (symbol, size) = symbol_at(text, read_size, last)
    moves = @moves[state.first..state.end]

    for at in reverse 0..moves.size {
      if moves[at].reads != nothing { break }
      if moves[at].target.can_read & bit_of(symbol) != 0 {
        branches.push(Branch { move: state.first + u32(at), read_size, written_size: written.size })
      }
    }

    next_bit = bit_of(symbol_at(text, read_size + size, last).0)
    for at in moves.partition_point(move => move.reads < symbol)..moves.size {
      if moves[at].reads != symbol { break }
      if size == 0 {
        if not visit(written, moves[at].writes) { return }
      } else if moves[at].target.can_read & next_bit != 0 {
        move = state.first + u32(at)
        branches.push(Branch { move, read_size: read_size + size, written_size: written.size })
      }
    }

    branch = branches.pop() else return
    taken = @moves[branch.move]
    written.truncate(branch.written_size)
    if taken.writes != nothing {
      written.push_char(Char.of(taken.writes) else panic("only a path's last pair has no letters"))
    }

    state = taken.target
    read_size = branch.read_size
  }
}

// Returns the letter that starts at this byte and its size, or `last` and 0 at the end.
fn symbol_at(text: Str, at: Size, last: Symbol) -> (Symbol, Size) {
  (letter, size) = text.bytes.decode_char(at) else return (last, 0)
  (u32(Int(letter)), size)
}
