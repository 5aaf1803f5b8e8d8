// Looks for @after-rows lines that lead from a table back to itself.

import ./lexicon { AfterRow, Problem }

must not panic

// A table that's being searched, and those that follow it and aren't yet known to be free of loops.
data Visit { name: Text, rest: List<Text> }

pub fn refuse_loops(lines: [AfterRow]) fails Problem {
  var unseen = next_tables(lines)
  for line in lines {
    if unseen.swap_remove(line.table_name) is some(rest) {
      search_from(Visit { name: line.table_name, rest }, edit unseen)
    }
  }
}

// Returns the tables that follow each table.
fn next_tables(lines: [AfterRow]) -> Map<Text, List<Text>> {
  var next = Map<Text, List<Text>>()
  for line in lines {
    next.get_or_insert(line.table_name, []).push(line.next_table)
  }

  next
}

// Searches depth first, and removes each table that it reaches from `unseen`.
fn search_from(take start: Visit, edit unseen: Map<Text, List<Text>>) fails Problem {
  var open = Set<Text>()
  open.add(start.name)
  var path: List<Visit> = [start]
  while not path.is_empty() {
    decreases (unseen.size, path.size, path.last()?.rest.size else 0)

    top = path.size - 1
    next = path[top].rest.last() else {
      open.swap_remove(path[top].name)
      path.truncate(top)
      continue
    }

    if open.has(next) {
      first = path.find_where(visit => visit.name == next) else never
      fail :table_loop(path[first..].map(visit => visit.name))
    }

    if unseen.swap_remove(next) is some(rest) {
      open.add(next)
      path.push(Visit { name: next, rest })
    } else {
      _ = path[top].rest.pop()
    }
  }
}
