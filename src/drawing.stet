// What's drawn on a sheet, and how the edge between two sheets is stitched.
part pairing

import json { Json }
import ./plan { Direction }

// A sheet is a square of this many units. x runs east and y runs south.
pub const sheet_size = 1000

// Sheets are drawn separately, so the two halves of a line may miss each other by this much.
const tolerance = 10

pub type Offset = Int where 0 <= it <= sheet_size
pub type Point = (Offset, Offset)
pub type Points = List<Point> where it.size >= 2
pub type Kind = river | road

// A road or a river has the same id on every sheet. It's cut wherever it leaves the sheet.
pub data Line is Json { kind: Kind, id: Text, points: Points }
pub data Drawing is Json { sheet: Text, lines: List<Line> }

pub type Side = north | east | south | west

// The sides that touch, of an edge's first sheet and its second.
pub table touching_sides(direction: Direction) -> (Side, Side) {
  :east  => (:east, :west)
  :south => (:south, :north)
}

// A place along one side where a road or a river ends.
pub data Crossing is Json { kind: Kind, id: Text, offset: Offset }
pub data Join is Json { first: Crossing, second: Crossing }

// The result of stitching an edge. It's kept apart from the drawings, which never change, so the
// edges of a sheet can be stitched in any order.
pub data Seam is Json { joins: List<Join>, loose_ends: List<Crossing> }

pub fn Join.meeting_offset(self) -> Offset { (@first.offset + @second.offset) / 2 }

// A corner is on no side. Otherwise two edges could pull one end in different directions.
fn offset_along(side: Side, point: Point) -> Offset? {
  (x, y) = point
  (is_on_side, offset) = match side {
    :north => (y == 0, x)
    :east => (x == sheet_size, y)
    :south => (y == sheet_size, x)
    :west => (x == 0, y)
  }

  if is_on_side and 0 < offset < sheet_size { offset } else { none }
}

fn point_along(side: Side, offset: Offset) -> Point {
  match side {
    :north => (offset, 0)
    :east => (sheet_size, offset)
    :south => (offset, sheet_size)
    :west => (0, offset)
  }
}

fn Line.crossing_at(self, index: Int, side: Side) -> Crossing? {
  Crossing { kind: @kind, id: @id, offset: try offset_along(side, @points[index]) }
}

fn Crossing.rank(self) -> (Int, Str, Int) { (Int(@kind), @id, @offset) }

// Branches of one line that end at the same point make one crossing.
fn Drawing.crossings(self, side: Side) -> List<Crossing> {
  claim every end in result { ends_at(@lines, side, end) }
  claim every end: Crossing {
    if ends_at(@lines, side, end) { result.has(end) }
  }

  claim is_in_order(result)

  var found = List<Crossing>()
  for at, line in @lines {
    invariant every end in found { ends_at(@lines, side, end) }
    invariant every end: Crossing {
      if ends_at(@lines[..at], side, end) { found.has(end) }
    }

    for index in [0, line.points.size - 1] {
      if line.crossing_at(index, side) is some(crossing) { found.push(crossing) }
    }
  }

  found.sort_by(crossing => crossing.rank())
  found.dedup()
  found
}

// Whether one of these lines starts or ends at this place on this side, away from the corners.
spec fn ends_at(lines: [Line], side: Side, end: Crossing) -> Bool {
  any line in lines {
    line.kind == end.kind
      and line.id == end.id
      and (lies_at(line.points[0], side, end.offset)
        or lies_at(line.points[line.points.size - 1], side, end.offset))
  }
}

spec fn lies_at(point: Point, side: Side, offset: Int) -> Bool {
  (x, y) = point
  0 < offset < 1000 and match side {
    :north => y == 0 and x == offset
    :east => x == 1000 and y == offset
    :south => y == 1000 and x == offset
    :west => x == 0 and y == offset
  }
}

spec fn is_in_order(ends: [Crossing]) -> Bool {
  every later in 0..ends.size {
    every earlier in 0..later { ends[earlier].rank() < ends[later].rank() }
  }
}

spec fn could_join(one: Crossing, other: Crossing) -> Bool {
  one.kind == other.kind and one.id == other.id and -10 <= one.offset - other.offset <= 10
}

spec fn is_either_joined(joins: [Join], one: Crossing, other: Crossing) -> Bool {
  any join in joins { join.first == one or join.second == other }
}

// No end is joined twice, and no two joins of one line cross each other.
spec fn are_untangled(joins: [Join]) -> Bool {
  every later in 0..joins.size {
    every earlier in 0..later {
      joins[earlier].first.rank() < joins[later].first.rank()
        and joins[earlier].second.rank() < joins[later].second.rank()
    }
  }
}

pub fn stitch(first: Drawing, second: Drawing, direction: Direction) -> Seam {
  spec side = if direction is :east { Side.east } else { Side.south }
  spec facing = if direction is :east { Side.west } else { Side.north }

  // **No wrong join.** A join has an end from each sheet, close together, of one road or river.
  claim every join in result.joins {
    ends_at(first.lines, side, join.first)
      and ends_at(second.lines, facing, join.second)
      and could_join(join.first, join.second)
  }

  // **No missed join.** Two ends that could be joined are never both left loose.
  claim every one: Crossing {
    every other: Crossing {
      if ends_at(first.lines, side, one)
          and ends_at(second.lines, facing, other)
          and could_join(one, other) {
        is_either_joined(result.joins, one, other)
      }
    }
  }

  // **No lost end.** Every end along the edge is joined, or else reported as loose.
  claim every end: Crossing {
    if ends_at(first.lines, side, end) {
      result.loose_ends.has(end) or any join in result.joins { join.first == end }
    }
  }

  claim every end: Crossing {
    if ends_at(second.lines, facing, end) {
      result.loose_ends.has(end) or any join in result.joins { join.second == end }
    }
  }

  claim are_untangled(result.joins)

  (first_side, second_side) = touching_sides(direction)
  pair_up(first.crossings(first_side), second.crossings(second_side))
}

// Where one sheet's ends have to move, to meet its neighbors'.
pub type Moves = Map<(Side, Crossing), Offset>

// Returns the moves of the edge's first sheet and its second.
pub fn Seam.moves(self, direction: Direction) -> (Moves, Moves) {
  spec side = if direction is :east { Side.east } else { Side.south }
  spec facing = if direction is :east { Side.west } else { Side.north }

  // **The ends meet.** Both ends of a join move to their midpoint, and nothing else moves.
  claim if are_untangled(@joins) {
    every join in @joins {
      midpoint = (join.first.offset + join.second.offset) / 2
      result.0.get((side, join.first)) == midpoint
        and result.1.get((facing, join.second)) == midpoint
    }
  }

  claim every key, _ in result.0 {
    any join in @joins { key == (side, join.first) }
  }

  claim every key, _ in result.1 {
    any join in @joins { key == (facing, join.second) }
  }

  (first_side, second_side) = touching_sides(direction)
  (
    Map.of(@joins, join => ((first_side, join.first), join.meeting_offset())),
    Map.of(@joins, join => ((second_side, join.second), join.meeting_offset())),
  )
}

pub fn Drawing.move_ends(edit self, moves: Moves) {
  // **No lost line.** Every line is kept, and only its ends move, to where `moves` says.
  claim @lines.size == old @lines.size
  claim every index, was in old @lines { is_moved(was, @lines[index], moves) }

  for edit line in @lines {
    for index in [0, line.points.size - 1] { line.move_end(index, moves) }
  }
}

fn Line.move_end(edit self, index: Size, moves: Moves) {
  require index < @points.size
  claim @kind == old @kind and @id == old @id
  claim @points == (old @points).with_item_at(index, @points[index])
  claim is_end_moved(old self, index, @points[index], moves)

  for side in Side.all {
    crossing = @crossing_at(index, side) else continue
    offset = moves.get((side, crossing)) else continue
    @points[index] = point_along(side, offset)
    return
  }
}

spec fn is_moved(was: Line, now: Line, moves: Moves) -> Bool {
  now.kind == was.kind
    and now.id == was.id
    and now.points.size == was.points.size
    and every index, point in now.points {
      if index == 0 or index == now.points.size - 1 {
        is_end_moved(was, index, point, moves)
      } else {
        point == was.points[index]
      }
    }
}

spec fn is_end_moved(was: Line, index: Int, now: Point, moves: Moves) -> Bool {
  point = was.points.get(index) else return false
  (x, y) = point
  if lies_at(point, :north, x) { return now == (moved_offset(was, :north, x, moves), y) }
  if lies_at(point, :south, x) { return now == (moved_offset(was, :south, x, moves), y) }
  if lies_at(point, :east, y) { return now == (x, moved_offset(was, :east, y, moves)) }
  if lies_at(point, :west, y) { return now == (x, moved_offset(was, :west, y, moves)) }
  now == point
}

spec fn moved_offset(line: Line, side: Side, offset: Offset, moves: Moves) -> Offset {
  moves.get((side, Crossing { kind: line.kind, id: line.id, offset })) else offset
}
