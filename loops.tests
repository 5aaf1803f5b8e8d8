type Name = a | b | c | d | e

// Returns every table that one or more lines lead to.
fn reached_from(start: Str, lines: [AfterRow]) -> List<Text> {
  var reached = List<Text>()
  for _ in lines {
    for line in lines {
      if line.table_name == start or reached.has(line.table_name) {
        reached.push_unique(line.next_table)
      }
    }
  }

  reached
}

test "lines are refused just if they have a loop, and it's named" (links: [(Name, Name); 6]) {
  lines = links[..each(0..=6)].map(((from, to)) => AfterRow {
    table_name: from.name,
    grammar: "g",
    next_table: to.name,
  })

  refuse_loops(lines) catch problem {
    :table_loop(names) = problem else panic("that's the only problem")
    expect not names.is_empty() and Set.of(names).size == names.size
    for at, table_name in names {
      next_table = names[(at + 1) % names.size]
      expect lines.has(AfterRow { table_name, grammar: "g", next_table })
    }

    return
  }

  expect Name.all.all(start => not reached_from(start.name, lines).has(start.name))
}
