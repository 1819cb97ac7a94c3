import ./plan { Group, Job, Sheet }

// Three sheets in a row. Edge 0 is a+b, and edge 1 is b+c.
fn board_with(workers: Limit, now: MonotonicTime) -> Board {
  sheets: List<Sheet> = [
    Sheet { name: "a", column: 0, row: 0 },
    Sheet { name: "b", column: 1, row: 0 },
    Sheet { name: "c", column: 2, row: 0 },
  ]
  exports: List<Group> = [
    Group { name: "west", sheets: ["a", "b"] },
    Group { name: "ends", sheets: ["a", "c"] },
  ]
  Board(Plan(Job { region: "vale", sheets, exports }), workers, now)
}

fn start(sheet: Size, attempt: Size) -> Order { :start(Render { sheet, attempt }) }

test "sheets start in the job's order, up to the limit" {
  now = Clock.monotonic()
  var board = board_with(2, now)
  expect board.next_render(now) == start(0, 1)
  expect board.next_render(now) == start(1, 1)
  expect board.next_render(now) == :stop

  board.end_render(1, :finished)
  expect board.next_render(now) == start(2, 1)
}

test "a retry goes behind untried sheets, and waits until it's due" {
  now = Clock.monotonic()
  var board = board_with(1, now)
  expect board.next_render(now) == start(0, 1)
  board.end_render(0, :retry_at(now))
  expect board.next_render(now) == start(1, 1)
  board.end_render(1, :retry_at(now + 5s))
  expect board.next_render(now) == start(2, 1)
  board.end_render(2, :failed)
  expect board.next_render(now) == start(0, 2)
  board.end_render(0, :retry_at(now + 3s))

  expect board.next_render(now) == :wait_until(now + 3s)
  expect board.next_render(now + 5s) == start(1, 2)
  board.end_render(1, :finished)
  expect board.next_render(now + 5s) == start(0, 3)
  board.end_render(0, :finished)
  expect board.next_render(now + 5s) == :stop
}

test "a short pause doesn't cut a longer one short" {
  now = Clock.monotonic()
  var board = board_with(1, now)
  board.pause_until(now + 9s)
  board.pause_until(now + 2s)
  expect board.next_render(now + 3s) == :wait_until(now + 9s)
  expect board.next_render(now + 9s) == start(0, 1)
}

test "an export waits for its own edges, and for no others" {
  now = Clock.monotonic()
  var board = board_with(3, now)
  for sheet in 0..3 { expect board.next_render(now) == start(sheet, 1) }

  board.end_render(0, :finished)
  expect board.next_step() is none
  board.end_render(1, :finished)
  expect board.next_step() == :stitch(0)
  expect board.next_step() is none

  board.finish_step(:stitch(0))
  board.end_render(2, :finished)
  expect board.next_step() == :write(0)
  expect board.next_step() == :write(1)
  expect board.next_step() == :stitch(1)
  expect board.next_step() is none
}

test "a failed sheet blocks its edges, but not an export of its neighbors" {
  now = Clock.monotonic()
  var board = board_with(3, now)
  for sheet in 0..3 {
    expect board.next_render(now) == start(sheet, 1)
    board.end_render(sheet, if sheet == 1 { :failed } else { :finished })
  }

  expect board.next_step() == :write(1)
  expect not board.is_at_rest()
  board.finish_step(:write(1))
  expect board.next_step() is none and board.is_at_rest()
}
