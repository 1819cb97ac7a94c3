fn sheet(name: Name, column: i32, row: i32) -> Sheet { Sheet { name, column, row } }

fn plan_of(sheets: List<Sheet>, exports: List<Group> = []) -> Plan {
  Plan(Job { region: "vale", sheets, exports })
}

test "mistakes in a job are refused" {
  a = sheet("a", 0, 0)
  expect plan_of([a, sheet("A", 1, 0)]) fails Mistake.repeated_sheet("A")
  expect plan_of([a, sheet("b", 0, 0)]) fails Mistake.same_place("a", "b")

  group = Group { name: "x", sheets: ["a"] }
  expect plan_of([a], [group, group]) fails Mistake.repeated_export("x")
  expect plan_of([a], [Group { name: "x", sheets: [] }]) fails Mistake.empty_export("x")
  expect plan_of([a], [Group { name: "x", sheets: ["b"] }]) fails Mistake.unknown_sheet("x", "b")
}

test "a name can't be a path, or hold an edge's plus" {
  expect not is_name(each("", "..", "a/b", "a+b", "a b", "é"))
  expect is_name("a".repeat(100)) and not is_name("a".repeat(101))
}

test "the grid doesn't wrap around" {
  far_apart = [sheet("a", i32.max_value(), 0), sheet("b", i32.min_value(), 0)]
  expect plan_of(far_apart).edges.is_empty()
}

type Near = i32 where -1 <= it <= 1

test "edges match a comparison of every pair of sheets" (places: List<(Near, Near, Bool)>) {
  var sheets = [sheet("center", 0, 0)] + List<Sheet>(), chosen: List<Name> = ["center"]
  for (column, row, is_chosen) in places {
    if sheets.any(other => other.column == column and other.row == row) { continue }
    name = Name("s{sheets.size}")
    sheets.push(sheet(name, column, row))
    if is_chosen { chosen.push(name) }
  }

  var expected = List<Text>(), expected_inner = List<Text>()
  for a in sheets {
    for b in sheets {
      if (b.column - a.column, b.row - a.row) is not (1, 0) | (0, 1) { continue }
      expected.push("{a.name}+{b.name}")
      if chosen.has(a.name) and chosen.has(b.name) { expected_inner.push("{a.name}+{b.name}") }
    }
  }

  // Naming a sheet twice in an export changes nothing.
  plan = plan_of(sheets, [Group { name: "x", sheets: chosen + chosen }])
  expect List.filled_by(plan.edges.size, edge => plan.edge_name(edge)).sorted() == expected.sorted()
  expect plan.exports[0].edges.map(edge => plan.edge_name(edge)).sorted() == expected_inner.sorted()
  for edge in plan.edges {
    expect (edge.direction is :east) == (sheets[edge.first].row == sheets[edge.second].row)
  }
}
