// Looks for @after-rows lines that lead from a table back to itself.

import ./lexicon { AfterRow, Problem }
import ./problems { is_loop, leads_to }

must not panic

part proofs/loops

// No chain of lines from this table is longer than `count`.
pub spec fn ends_within(lines: [AfterRow], name: Str, count: Int) -> Bool {
  decreases max(count, 0)

  every line in lines {
    if line.table_name == name { count > 0 and ends_within(lines, line.next_table, count - 1) }
  }
}

// A table that's being searched, and those that follow it and aren't yet known to be free of loops.
data Visit { name: Text, rest: List<Text> }

pub fn refuse_loops(lines: [AfterRow]) fails Problem {
  claim if fails problem { problem is :table_loop(names) and is_loop(lines, names) }
  claim if succeeds {
    every names: List<Text> { not is_loop(lines, names) }
  }

  claim if succeeds {
    every name: Text { ends_within(lines, name, lines.size) }
  }

  var unseen = next_tables(lines)
  for at, line in lines {
    invariant is_searched(lines, unseen, [])
    invariant every name: Text {
      if unseen.has(name) {
        any other in lines[at..] { other.table_name == name }
      }
    }

    if unseen.swap_remove(line.table_name) is some(rest) {
      search_from(Visit { name: line.table_name, rest }, edit unseen, proof_only(lines))
    }
  }

  prove if unseen.size > 0 { unseen.has(unseen.key_at(0)) }
  prove unseen.size == 0
  prove every name: Text { ends_within(lines, name, lines.size) }
  prove every names: List<Text> { not is_loop(lines, names) } by {
    if is_loop(lines, names) { loop_never_ends(lines, names, 0, lines.size) }
  }
}

// Returns the tables that follow each table.
fn next_tables(lines: [AfterRow]) -> Map<Text, List<Text>> {
  claim result.size <= lines.size
  claim every name, next in result { are_next(lines, name, next) }
  claim every name: Text {
    result.has(name) == any line in lines { line.table_name == name }
  }

  var next = Map<Text, List<Text>>()
  for at, line in lines {
    invariant next.size <= at
    invariant every name: Text {
      next.has(name) == any done in lines[..at] { done.table_name == name }
    }

    invariant every name, tables in next { are_next(lines[..at], name, tables) }

    next.get_or_insert(line.table_name, []).push(line.next_table)
  }

  next
}

// Searches depth first, and removes each table that it reaches from `unseen`.
fn search_from(
  take start: Visit,
  edit unseen: Map<Text, List<Text>>,
  _lines: ProofOnly<List<AfterRow>>,
) fails Problem {
  proved require is_searched(_lines, unseen, [start]) and are_next(_lines, start.name, start.rest)
  proved require not unseen.has(start.name)
  claim if fails problem { problem is :table_loop(names) and is_loop(_lines, names) }
  claim if succeeds { is_searched(_lines, unseen, []) }
  claim every name: Text {
    if unseen.has(name) { (old unseen).has(name) }
  }

  var open = Set<Text>()
  open.add(start.name)
  var path: List<Visit> = [start]
  while not path.is_empty() {
    invariant is_searched(_lines, unseen, path)
    invariant every visit in path {
      is_under_way(_lines, visit, _lines.size - unseen.size - path.size)
    }

    invariant every at in 1..path.size { leads_to(_lines, path[at - 1].name, path[at].name) }
    invariant every name: Text {
      open.has(name) == any visit in path { visit.name == name }
    }

    invariant every at, visit in path {
      not unseen.has(visit.name) and every before in 0..at { path[before].name != visit.name }
    }

    invariant every name: Text {
      if unseen.has(name) { (old unseen).has(name) }
    }

    decreases (unseen.size, path.size, path.last()?.rest.size else 0)

    top = path.size - 1
    next = path[top].rest.last() else {
      spec count = _lines.size - unseen.size - path.size
      prove ends_within(_lines, path[top].name, count + 1)
      proof all_end_within_more(_lines, count)
      open.swap_remove(path[top].name)
      path.truncate(top)
      continue
    }

    if open.has(next) {
      first = path.find_where(visit => visit.name == next) else never
      fail :table_loop(path[first..].map(visit => visit.name))
    }

    if unseen.swap_remove(next) is some(rest) {
      open.add(next)
      path.push(Visit { name: next, rest })
    } else {
      _ = path[top].rest.pop()
    }
  }
}
