// What's drawn on a sheet, and how the edge between two sheets is stitched.
import json { Json }
import ./plan { Direction }

// A sheet is a square of this many units. x runs east and y runs south.
pub const sheet_size = 1000

// Sheets are drawn separately, so the two halves of a line may miss each other by this much.
const tolerance = 10

pub type Offset = Int where 0 <= it <= sheet_size
pub type Point = (Offset, Offset)
pub type Points = List<Point> where it.size >= 2
pub type Kind = river | road

// A road or a river has the same id on every sheet. It's cut wherever it leaves the sheet.
pub data Line is Json { kind: Kind, id: Text, points: Points }
pub data Drawing is Json { sheet: Text, lines: List<Line> }

pub type Side = north | east | south | west

// The sides that touch, of an edge's first sheet and its second.
pub table touching_sides(direction: Direction) -> (Side, Side) {
  :east  => (:east, :west)
  :south => (:south, :north)
}

// A place along one side where a road or a river ends.
pub data Crossing is Json { kind: Kind, id: Text, offset: Offset }
pub data Join is Json { first: Crossing, second: Crossing }

// The result of stitching an edge. It's kept apart from the drawings, which never change, so the
// edges of a sheet can be stitched in any order.
pub data Seam is Json { joins: List<Join>, loose_ends: List<Crossing> }

pub fn Join.meeting_offset(self) -> Offset { (@first.offset + @second.offset) / 2 }

// A corner is on no side. Otherwise two edges could pull one end in different directions.
fn offset_along(side: Side, point: Point) -> Offset? {
  (x, y) = point
  (is_on_side, offset) = match side {
    :north => (y == 0, x)
    :east => (x == sheet_size, y)
    :south => (y == sheet_size, x)
    :west => (x == 0, y)
  }

  if is_on_side and 0 < offset < sheet_size { offset } else { none }
}

fn point_along(side: Side, offset: Offset) -> Point {
  match side {
    :north => (offset, 0)
    :east => (sheet_size, offset)
    :south => (offset, sheet_size)
    :west => (0, offset)
  }
}

fn Line.crossing_at(self, index: Int, side: Side) -> Crossing? {
  Crossing { kind: @kind, id: @id, offset: try offset_along(side, @points[index]) }
}

fn Crossing.rank(self) -> (Int, Str, Int) { (Int(@kind), @id, @offset) }

// Branches of one line that end at the same point make one crossing.
fn Drawing.crossings(self, side: Side) -> List<Crossing> {
  var found = List<Crossing>()
  for line in @lines {
    for index in [0, line.points.size - 1] {
      if line.crossing_at(index, side) is some(crossing) { found.push(crossing) }
    }
  }

  found.sort_by(crossing => crossing.rank())
  found.dedup()
  found
}

pub fn stitch(first: Drawing, second: Drawing, direction: Direction) -> Seam {
  (first_side, second_side) = touching_sides(direction)
  pair_up(first.crossings(first_side), second.crossings(second_side))
}

// Pairs two sorted lists in order, so a river that crosses several times isn't tangled.
fn pair_up(firsts: [Crossing], seconds: [Crossing]) -> Seam {
  // **No wrong join.** A join has an end from each sheet, close together, of one road or river.
  claim every join in result.joins {
    firsts.has(join.first)
      and seconds.has(join.second)
      and join.first.kind == join.second.kind
      and join.first.id == join.second.id
      and -10 <= join.first.offset - join.second.offset <= 10
  }

  // There are as many ends after stitching as before it.
  claim 2 * result.joins.size + result.loose_ends.size == firsts.size + seconds.size

  var joins = List<Join>(), loose_ends = List<Crossing>(), i = 0, j = 0
  while i < firsts.size and j < seconds.size {
    first = firsts[i]
    second = seconds[j]
    is_close = (first.offset - second.offset).abs() <= tolerance
    if first.kind == second.kind and first.id == second.id and is_close {
      joins.push(Join { first, second })
      i += 1
      j += 1
    } else if first.rank() < second.rank() {
      loose_ends.push(first)
      i += 1
    } else {
      loose_ends.push(second)
      j += 1
    }
  }

  loose_ends.extend(firsts[i..])
  loose_ends.extend(seconds[j..])
  Seam { joins, loose_ends }
}

// Where one sheet's ends have to move, to meet its neighbors'.
pub type Moves = Map<(Side, Crossing), Offset>

// Returns the moves of the edge's first sheet and its second.
pub fn Seam.moves(self, direction: Direction) -> (Moves, Moves) {
  (first_side, second_side) = touching_sides(direction)
  (
    Map.of(@joins, join => ((first_side, join.first), join.meeting_offset())),
    Map.of(@joins, join => ((second_side, join.second), join.meeting_offset())),
  )
}

pub fn Drawing.move_ends(edit self, moves: Moves) {
  for edit line in @lines {
    for index in [0, line.points.size - 1] {
      for side in Side.all {
        crossing = line.crossing_at(index, side) else continue
        offset = moves.get((side, crossing)) else continue
        line.points[index] = point_along(side, offset)
      }
    }
  }
}
