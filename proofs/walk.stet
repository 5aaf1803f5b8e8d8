part of walk

// ---- How a walker's moves stand for its graph's arcs

spec fn move_of(arc: Arc, direction: Direction, spans: [Span]) -> Move {
  (reads, writes) = sides(arc.pair, direction)
  Move { reads, writes, target: spans.get(arc.target) else final_span }
}

spec fn are_moves_of(
  moves: [Move],
  can_read: u64,
  arcs: [Arc],
  direction: Direction,
  spans: [Span],
) -> Bool {
  is_permutation(moves, arcs.map(arc => move_of(arc, direction, spans)))
    and (every j in 0..moves.size {
      every i in 0..j { moves[i].reads <= moves[j].reads }
    })
    and every move in moves { can_read & first_bits(move) == first_bits(move) }
}

// Each state so far has a span of its own, which holds its moves.
spec fn is_laid_out(
  states: [List<Arc>],
  direction: Direction,
  spans: [Span],
  moves: [Move],
) -> Bool {
  0 < spans.size <= states.size
    and spans[0] == final_span
    and (every j in 0..spans.size {
      every i in 0..j { spans[i].end < spans[j].end }
    })
    and every state, span in spans {
      span.first <= span.end <= moves.size
        and are_moves_of(
          moves[span.first..span.end],
          span.can_read,
          states[state],
          direction,
          spans,
        )
    }
}

proof fn state_laid_out(
  states: [List<Arc>],
  direction: Direction,
  spans: [Span],
  moves: [Move],
  span: Span,
  later: [Move],
) {
  require is_graph(states), spans.size < states.size, is_laid_out(states, direction, spans, moves)
  require moves.is_prefix_of(later),
    span.first == moves.size,
    span.end == later.size,
    moves.size < later.size
  require are_moves_of(later[moves.size..], span.can_read, states[spans.size], direction, spans)
  claim is_laid_out(states, direction, spans + [span], later)

  prove every state in 0..spans.size + 1 {
    states[state].map(arc => move_of(arc, direction, spans + [span]))
      == states[state].map(arc => move_of(arc, direction, spans))
  }

  prove every earlier in spans {
    later[earlier.first..earlier.end] == moves[earlier.first..earlier.end]
  }
}

spec fn state_of(spans: [Span], span: Span) -> State {
  u32.of(spans.find_where(other => other == span) else 0) else final_state
}

spec fn moves_in(walker: Walker, span: Span) -> [Move] {
  if span.first <= span.end <= walker.moves.size { walker.moves[span.first..span.end] } else { [] }
}

// Only a move to the final state reads or writes anything but a letter, and it does both.
spec fn is_sound(walker: Walker, move: Move) -> Bool {
  walker.spans.has(move.target)
    and if move.target == final_span {
      word_end <= move.reads < nothing and word_end <= move.writes < nothing
    } else {
      (is_letter(move.reads) or move.reads == nothing)
        and (is_letter(move.writes) or move.writes == nothing)
    }
}

proof fn state_of_span(walker: Walker, state: State) {
  require state < walker.spans.size
  claim state_of(walker.spans, walker.spans[state]) == state
}

proof fn span_is_sound(walker: Walker, span: Span) {
  state = state_of(walker.spans, span)
  moves = moves_in(walker, span)

  require walker.spans.has(span)

  claim state < walker.spans.size
    and walker.spans[state] == span
    and (state == final_state) == (span == final_span)
  claim span.first <= span.end <= walker.moves.size
  claim are_moves_of(moves, span.can_read, walker.states[state], walker.direction, walker.spans)
  claim every move in moves {
    is_sound(walker, move) and state_of(walker.spans, move.target) < state
  }
}

// ---- Counting the paths ahead

spec fn directed(
  states: [List<Arc>],
  direction: Direction,
  state: State,
  input: [Int],
  output: [Int],
) -> Int {
  claim result >= 0

  match direction {
    :analyzing => ways(states, state, output, input)
    :generating => ways(states, state, input, output)
  }
}

spec fn listed(symbol: Int) -> [Int] {
  if symbol == nothing { [] } else { [symbol] }
}

// How many paths from this state read `input`, and add the rest of `output` to what's `done`.
spec fn ways_from(walker: Walker, span: Span, input: [Int], done: [Int], output: [Int]) -> Int {
  opaque

  claim result >= 0

  if not done.is_prefix_of(output) { return 0 }
  directed(
    walker.states,
    walker.direction,
    state_of(walker.spans, span),
    input,
    output[done.size..],
  )
}

// How many of them start with this move.
spec fn ways_with(walker: Walker, move: Move, input: [Int], done: [Int], output: [Int]) -> Int {
  claim result >= 0

  if not can_take(move.reads, input) { return 0 }
  ways_from(walker, move.target, after(move.reads, input), done + listed(move.writes), output)
}

// The same, for moves that have already done their reading.
spec fn ways_after(walker: Walker, moves: [Move], input: [Int], done: [Int], output: [Int]) -> Int {
  moves.sum(move => ways_from(walker, move.target, input, done + listed(move.writes), output))
}

proof fn ways_of_moves(walker: Walker, span: Span, input: [Int], done: [Int], output: [Int]) {
  require walker.spans.has(span), span != final_span or input.size > 0
  claim ways_from(walker, span, input, done, output)
    == moves_in(walker, span).sum(move => ways_with(walker, move, input, done, output))

  span_is_sound(walker, span)
  state = state_of(walker.spans, span)
  arcs = walker.states[state]
  ways_of_some_moves(walker, arcs, input, done, output)
  if done.is_prefix_of(output) {
    if state != final_state {
      ways_of_arcs(walker.states, state, output[done.size..], input)
    }
  }
}

proof fn ways_of_some_moves(walker: Walker, arcs: [Arc], input: [Int], done: [Int], output: [Int]) {
  require every arc in arcs { arc.target < walker.spans.size }
  claim arcs
      .map(arc => move_of(arc, walker.direction, walker.spans))
      .sum(move => ways_with(walker, move, input, done, output))
    == if not done.is_prefix_of(output) {
      0
    } else {
      match walker.direction {
        :analyzing => arcs.sum(arc => ways_by(walker.states, arc, output[done.size..], input))
        :generating => arcs.sum(arc => ways_by(walker.states, arc, input, output[done.size..]))
      }
    }

  if arcs.last() is some(last) {
    ways_of_some_moves(walker, arcs[..arcs.size - 1], input, done, output)
  }
}

// A state whose bits rule out the next symbol has no way to go on.
proof fn dead_end(
  walker: Walker,
  span: Span,
  next: Symbol,
  input: [Int],
  done: [Int],
  output: [Int],
) {
  require walker.spans.has(span), input.first() == next, span.can_read & bit_of(next) == 0
  decreases state_of(walker.spans, span)
  claim ways_from(walker, span, input, done, output) == 0

  span_is_sound(walker, span)
  ways_of_moves(walker, span, input, done, output)
  prove every move in moves_in(walker, span) {
    ways_with(walker, move, input, done, output) == 0
  } by {
    if move.reads == nothing {
      dead_end(walker, move.target, next, input, done + listed(move.writes), output)
    }
  }
}

// The moves in `from..to` are those that read this symbol, and those from `skipping` on read
// nothing.
spec fn are_runs(moves: [Move], from: Size, to: Size, skipping: Size, symbol: Symbol) -> Bool {
  from <= to <= skipping <= moves.size and symbol != nothing and every at, move in moves {
    (move.reads == symbol) == (from <= at < to) and (move.reads == nothing) == (at >= skipping)
  }
}

// Only the moves that read this symbol or nothing can start a path.
proof fn only_runs_count(
  walker: Walker,
  span: Span,
  from: Size,
  to: Size,
  skipping: Size,
  symbol: Symbol,
  rest: [Int],
  done: [Int],
  output: [Int],
) {
  moves = moves_in(walker, span)
  input = [Int(symbol)] + rest

  require walker.spans.has(span), are_runs(moves, from, to, skipping, symbol)

  claim ways_from(walker, span, input, done, output)
    == ways_after(walker, moves[skipping..], input, done, output)
      + ways_after(walker, moves[from..to], rest, done, output)

  ways_of_moves(walker, span, input, done, output)
  prove input[1..] == rest
  prove moves[..from].sum(move => ways_with(walker, move, input, done, output)) == 0
  prove moves[from..to].sum(move => ways_with(walker, move, input, done, output))
    == ways_after(walker, moves[from..to], rest, done, output)
  prove moves[to..skipping].sum(move => ways_with(walker, move, input, done, output)) == 0
  prove moves[skipping..].sum(move => ways_with(walker, move, input, done, output))
    == ways_after(walker, moves[skipping..], input, done, output)
}

proof fn root_ways(walker: Walker, text: Str, last: Symbol, output: Output) {
  claim ways_from(walker, walker.root, unread(text, last, 0), [], output.symbols())
    == walker.count(text, last, output)
}

proof fn path_ended(walker: Walker, written: Str, writes: Symbol, output: Output) {
  (done, all) = (utf8_chars(written) + [writes], output.symbols())
  claim ways_from(walker, final_span, [], done, all)
    == Int(writes == output.end and written == output.text)

  utf8_back(written, output.text)
}

// ---- A walk's branches

// The symbols that are left, once this many bytes have been read.
spec fn unread(text: Str, last: Int, read_size: Int) -> [Int] {
  if 0 <= read_size <= text.size { utf8_chars(text.bytes[read_size..]) + [last] } else { [] }
}

// A path ends exactly when it has read the last symbol.
spec fn can_branch(walker: Walker, text: Str, move: Move, read_size: Size) -> Bool {
  is_sound(walker, move)
    and if move.target == final_span { read_size > text.size } else { text.is_boundary(read_size) }
}

// What had been written when each branch was added is still there.
spec fn Query.can_resume(self, branches: [Branch], written: Str) -> Bool {
  word_end <= @last < nothing
    and (every branch in branches {
      branch.move < @walker.moves.size
        and can_branch(@walker, @text, @walker.moves[branch.move], branch.read_size)
        and written.is_boundary(branch.written_size)
    })
    and every j in 0..branches.size {
      every i in 0..j { branches[i].written_size <= branches[j].written_size }
    }
}

// How many paths from this state finish the walk with this output.
spec fn Query.ahead(self, span: Span, read_size: Int, written: Str, output: Output) -> Int {
  ways_from(@walker, span, unread(@text, @last, read_size), utf8_chars(written), output.symbols())
}

// The same, for the paths that start with these moves, once those have done their reading.
spec fn Query.ahead_of(self, moves: [Move], read_size: Int, written: Str, output: Output) -> Int {
  ways_after(@walker, moves, unread(@text, @last, read_size), utf8_chars(written), output.symbols())
}

spec fn Query.ways_of(self, branch: Branch, written: Str, output: Output) -> Int {
  claim result >= 0

  if branch.move >= @walker.moves.size or branch.written_size > written.size { return 0 }
  move = @walker.moves[branch.move]
  done = utf8_chars(written.bytes[..branch.written_size]) + listed(move.writes)
  ways_from(@walker, move.target, unread(@text, @last, branch.read_size), done, output.symbols())
}

spec fn Query.left(self, branches: [Branch], written: Str, output: Output) -> Int {
  claim result >= 0

  branches.sum(branch => @ways_of(branch, written, output))
}

// The branches have gained just the paths that start with these moves.
spec fn Query.has_added(
  self,
  before: [Branch],
  branches: [Branch],
  written: Str,
  moves: [Move],
  read_size: Int,
) -> Bool {
  @can_resume(branches, written)
    and @work(branches) <= @work(before) + move_weight(@walker, moves)
    and every output: Output {
      @left(branches, written, output)
        == @left(before, written, output) + @ahead_of(moves, read_size, written, output)
    }
}

proof fn runs_are_all(
  query: Query,
  span: Span,
  from: Size,
  to: Size,
  skipping: Size,
  symbol: Symbol,
  read_size: Size,
  next_size: Int,
  written: Str,
) {
  moves = moves_in(query.walker, span)
  rest = unread(query.text, query.last, next_size)

  require query.walker.spans.has(span), are_runs(moves, from, to, skipping, symbol)
  require unread(query.text, query.last, read_size) == [Int(symbol)] + rest

  claim every output: Output {
    query.ahead(span, read_size, written, output)
      == query.ahead_of(moves[skipping..], read_size, written, output)
        + query.ahead_of(moves[from..to], next_size, written, output)
  } by {
    only_runs_count(
      query.walker,
      span,
      from,
      to,
      skipping,
      symbol,
      rest,
      utf8_chars(written),
      output.symbols(),
    )
  }
}

// Writing over the latest branch's letters leaves the other branches as they were.
proof fn branch_popped(
  query: Query,
  rest: [Branch],
  branch: Branch,
  written: Str,
  later: Str,
  output: Output,
) {
  require query.can_resume(rest + [branch], written)
  require branch.written_size <= written.size,
    written.bytes[..branch.written_size].is_prefix_of(later)
  claim query.left(rest + [branch], written, output)
    == query.left(rest, later, output) + query.ways_of(branch, written, output)

  prove every at in 0..rest.size {
    (rest + [branch])[at].written_size <= (rest + [branch])[rest.size].written_size
  }
}

proof fn path_is_found(query: Query, rest: [Branch], branch: Branch, written: Str, later: Str) {
  require query.can_resume(rest + [branch], written),
    branch.move < query.walker.moves.size,
    branch.read_size > query.text.size
  require branch.written_size <= written.size, later == written.bytes[..branch.written_size]

  writes = query.walker.moves[branch.move].writes
  claim every output: Output {
    query.left(rest + [branch], written, output)
      == query.left(rest, later, output) + Int(is_found(output, later, writes))
  } by {
    branch_popped(query, rest, branch, written, later, output)
    path_ended(query.walker, later, writes, output)
  }
}

proof fn move_is_made(query: Query, rest: [Branch], branch: Branch, written: Str, later: Str) {
  require query.can_resume(rest + [branch], written),
    branch.move < query.walker.moves.size,
    branch.written_size <= written.size

  (move, before) = (query.walker.moves[branch.move], written.bytes[..branch.written_size])

  require before.is_prefix_of(later), utf8_chars(later) == utf8_chars(before) + listed(move.writes)

  claim every output: Output {
    query.left(rest + [branch], written, output)
      == query.left(rest, later, output) + query.ahead(move.target, branch.read_size, later, output)
  } by {
    branch_popped(query, rest, branch, written, later, output)
  }
}

// ---- Why a walk ends

spec fn weight_of_move(walker: Walker, move: Move) -> Int {
  claim result > 0

  1 + weight_of(walker.states, state_of(walker.spans, move.target))
}

spec fn move_weight(walker: Walker, moves: [Move]) -> Int {
  moves.sum(move => weight_of_move(walker, move))
}

spec fn Query.work(self, branches: [Branch]) -> Int {
  claim result >= 0

  branches.sum(branch => if branch.move < @walker.moves.size {
    weight_of_move(@walker, @walker.moves[branch.move])
  } else {
    0
  })
}

proof fn runs_weigh_less(walker: Walker, span: Span, from: Size, to: Size, skipping: Size) {
  moves = moves_in(walker, span)

  require walker.spans.has(span), from <= to <= skipping <= moves.size

  claim move_weight(walker, moves[from..to]) + move_weight(walker, moves[skipping..])
    <= weight_of(walker.states, state_of(walker.spans, span))

  span_is_sound(walker, span)
  state = state_of(walker.spans, span)
  arcs = walker.states[state]
  weight_of_arcs(walker.states, state)
  prove every arc in arcs {
    weight_of_move(walker, move_of(arc, walker.direction, walker.spans))
      == 1 + weight_of(walker.states, arc.target)
  } by {
    state_of_span(walker, arc.target)
  }

  prove move_weight(walker, moves) == weight(walker.states, arcs)
  prove move_weight(walker, moves[..from]) >= 0 and move_weight(walker, moves[to..skipping]) >= 0
}
