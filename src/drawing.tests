fn drawing_of(lines: List<Line>) -> Drawing { Drawing { sheet: "a", lines } }

// A line from the middle of the sheet to this point.
fn line_to(kind: Kind, id: Str, point: Point) -> Line {
  Line { kind, id, points: [(500, 500), point] }
}

test "ends are joined up to ten units apart, and meet halfway" {
  var west = drawing_of([line_to(:road, "M4", (1000, 300)), line_to(:road, "M5", (1000, 700))])
  var east = drawing_of([line_to(:road, "M5", (0, 711)), line_to(:road, "M4", (0, 310))])
  seam = stitch(west, east, :east)
  expect seam.loose_ends.map(end => end.offset) == [700, 711]

  (west_moves, east_moves) = seam.moves(:east)
  west.move_ends(west_moves)
  east.move_ends(east_moves)
  expect west.lines == [line_to(:road, "M4", (1000, 305)), line_to(:road, "M5", (1000, 700))]
  expect east.lines == [line_to(:road, "M5", (0, 711)), line_to(:road, "M4", (0, 305))]
}

test "a road is never joined to a river, or to another road" {
  north = drawing_of([line_to(:road, "Avon", (400, 1000))])
  south = drawing_of([line_to(:river, "Avon", (400, 0)), line_to(:road, "M4", (400, 0))])
  seam = stitch(north, south, :south)
  expect seam.joins.is_empty() and seam.loose_ends.size == 3
}

test "an end in a corner is left alone" {
  west = drawing_of([line_to(:road, "M4", (1000, 1000))])
  east = drawing_of([line_to(:road, "M4", (0, 1000))])
  expect stitch(west, east, :east) == Seam { joins: [], loose_ends: [] }
}

test "a river that winds across an edge is joined at each crossing" {
  west =
    drawing_of([Line { kind: :river, id: "Avon", points: [(1000, 108), (900, 104), (1000, 100)] }])
  east = drawing_of([line_to(:river, "Avon", (0, 115)), line_to(:river, "Avon", (0, 107))])
  joins = stitch(west, east, :east).joins
  expect joins.map(join => (join.first.offset, join.second.offset)) == [(100, 107), (108, 115)]
}

test "a road that already meets its other half isn't pulled away to a spare end" {
  west = drawing_of([line_to(:road, "M4", (1000, 100)), line_to(:road, "M4", (1000, 108))])
  east = drawing_of([line_to(:road, "M4", (0, 108))])
  seam = stitch(west, east, :east)
  expect seam.joins.map(join => (join.first.offset, join.second.offset)) == [(108, 108)]
  expect seam.loose_ends.map(end => end.offset) == [100]
}

// Ends are generated close together and with few ids, so that many could be joined.
type NearCorner = Int where 0 <= it <= 40
data Stub { kind: Kind, is_main: Bool, offset: NearCorner }

fn stubs_on(side: Side, stubs: [Stub]) -> Drawing {
  drawing_of(
    stubs.map(stub => line_to(stub.kind, "{stub.is_main}", point_along(side, stub.offset)))
  )
}

test "stitching joins what it can, and only moves the ends that it joins" (
  firsts: List<Stub>,
  seconds: List<Stub>,
  direction: Direction,
) {
  (first_side, second_side) = touching_sides(direction)
  before = stubs_on(first_side, firsts)
  var first = copy before, second = stubs_on(second_side, seconds)
  seam = stitch(first, second, direction)

  // No two ends that were left could have been joined.
  for a in first.crossings(first_side) {
    for b in second.crossings(second_side) {
      if seam.joins.any(join => join.first == a or join.second == b) { continue }
      expect a.kind != b.kind or a.id != b.id or (a.offset - b.offset).abs() > 10
      expect seam.loose_ends.has(a) and seam.loose_ends.has(b)
    }
  }

  (first_moves, second_moves) = seam.moves(direction)
  first.move_ends(first_moves)
  second.move_ends(second_moves)
  for join in seam.joins {
    meeting = Crossing { ..join.first, offset: join.meeting_offset() }
    expect first.crossings(first_side).has(meeting) and second.crossings(second_side).has(meeting)
  }

  expect first.lines.size == before.lines.size
  for index, line in first.lines {
    was = before.lines[index]
    expect line.kind == was.kind and line.id == was.id and line.points[0] == was.points[0]
    is_joined = seam.joins.any(join => was.crossing_at(1, first_side) == join.first)
    if not is_joined { expect line == was }
  }
}

// Tries every way to join two lists of ends. Returns the most joins that there can be, and the
// least that their gaps then add up to.
fn best_possible(firsts: [Crossing], seconds: [Crossing]) -> (Int, Int) {
  first = firsts.first() else return (0, 0)
  var best = best_possible(firsts[1..], seconds)
  for index, second in seconds {
    gap = (first.offset - second.offset).abs()
    if first.kind != second.kind or first.id != second.id or gap > 10 { continue }
    (joins, gaps) = best_possible(firsts[1..], seconds[..index] + seconds[index + 1..])
    if (joins + 1, -gaps - gap) > (best.0, -best.1) { best = (joins + 1, gaps + gap) }
  }

  best
}

type FewOffsets = List<NearCorner> where it.size <= 6

fn ends_of_one_road(offsets: [NearCorner]) -> List<Stub> {
  offsets.map(offset => Stub { kind: :road, is_main: true, offset })
}

test "stitching makes as many joins as it could, and moves the ends as little as it could" (
  firsts: FewOffsets,
  seconds: FewOffsets,
  others: (Stub, Stub),
) {
  west = stubs_on(:east, ends_of_one_road(firsts) + [others.0])
  east = stubs_on(:west, ends_of_one_road(seconds) + [others.1])
  joins = stitch(west, east, :east).joins
  expect (joins.size, joins.sum(join => (join.first.offset - join.second.offset).abs()))
    == best_possible(west.crossings(:east), east.crossings(:west))
}

test "a line that ends at every place along an edge is joined without moving" {
  missing = each(1, 500, 999)
  offsets = List.filled_by(999, index => index + 1)
  west = drawing_of(offsets.map(y => line_to(:river, "Avon", (1000, y))))
  east = drawing_of(offsets.filter(y => y != missing).map(y => line_to(:river, "Avon", (0, y))))
  seam = stitch(west, east, :east)
  expect seam.joins.size == 998 and seam.joins.all(join => join.first == join.second)
  expect seam.loose_ends.map(end => end.offset) == [missing]
}
