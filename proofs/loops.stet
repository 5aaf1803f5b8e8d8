part of loops

// The list has just the tables that follow this one.
spec fn are_next(lines: [AfterRow], name: Str, next: [Text]) -> Bool {
  every other: Text { next.has(other) == leads_to(lines, name, other) }
}

// Each table that's neither unseen nor open has been searched to its end.
spec fn is_searched(lines: [AfterRow], unseen: Map<Text, List<Text>>, open: [Visit]) -> Bool {
  count = lines.size - unseen.size - open.size
  count >= 0 and (every name, next in unseen { are_next(lines, name, next) }) and every name: Text {
    unseen.has(name)
      or (any visit in open { visit.name == name })
      or ends_within(lines, name, count)
  }
}

// Each table that follows this one is still to be searched, or has been searched to its end.
spec fn is_under_way(lines: [AfterRow], visit: Visit, count: Int) -> Bool {
  (every next in visit.rest { leads_to(lines, visit.name, next) }) and every line in lines {
    if line.table_name == visit.name {
      visit.rest.has(line.next_table) or ends_within(lines, line.next_table, count)
    }
  }
}

proof fn ends_within_more(lines: [AfterRow], name: Text, count: Int) {
  require ends_within(lines, name, count)
  decreases max(count, 0)
  claim ends_within(lines, name, count + 1)

  prove every line in lines {
    if line.table_name == name { count > 0 and ends_within(lines, line.next_table, count) }
  } by {
    if count > 0 { ends_within_more(lines, line.next_table, count - 1) }
  }
}

proof fn all_end_within_more(lines: [AfterRow], count: Int) {
  claim every name: Text {
    if ends_within(lines, name, count) { ends_within(lines, name, count + 1) }
  } by {
    ends_within_more(lines, name, count)
  }
}

proof fn loop_never_ends(lines: [AfterRow], names: [Text], at: Int, count: Int) {
  require is_loop(lines, names), 0 <= at < names.size
  decreases max(count, 0)
  claim not ends_within(lines, names[at], count)

  next = if at + 1 < names.size { at + 1 } else { 0 }
  if count > 0 { loop_never_ends(lines, names, next, count - 1) }
}
