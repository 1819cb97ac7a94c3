// Works out where a run begins, from the files that earlier runs saved.
import io
import ./board { Board, Limit }
import ./folder { Folder, Lease }
import ./plan { Plan }
import ./renderer

// Edges and exports that were made from files that someone has since removed. They might not fit a
// sheet that's drawn again.
pub data Orphans { files: List<Text> }

// This has a line for each file. It isn't a LogLine, since one of those cuts a long text short.
pub fn Orphans.listing(self) -> Text {
  "these were made from files that are gone, so remove them too:\n{@files.join("\n")}"
}

pub fn saved_board(plan: Plan, folder: Folder, workers: Limit) -> Board {
  claim if succeeds { identical(result.plan, plan) and result.workers == workers }

  // Work begins as done if its file was found, so it isn't done again, and otherwise as waiting.
  claim if succeeds { has_saved_sheets(result, folder, plan.sheets.size) }
  claim if succeeds { has_saved_edges(result, folder, plan.edges.size) }
  claim if succeeds { has_saved_exports(result, folder, plan.exports.size) }

  var board = Board(plan, workers, Clock.monotonic()), orphans = List<Text>()
  for index, sheet in plan.sheets {
    invariant has_saved_sheets(board, folder, index)

    if io.exists(folder.sheet_file(sheet.name)) { board.restore_sheet(index) }
  }

  for index in 0..plan.edges.size {
    invariant has_saved_sheets(board, folder, plan.sheets.size)
    invariant if orphans.is_empty() { has_saved_edges(board, folder, index) }
    invariant has_saved_exports(board, folder, 0)

    file = folder.edge_file(plan.edge_name(index))
    if io.exists(file) and not board.restore_step(:stitch(index)) { orphans.push("{file}") }
  }

  for index, export in plan.exports {
    invariant if orphans.is_empty() { has_saved_edges(board, folder, plan.edges.size) }
    invariant if orphans.is_empty() { has_saved_exports(board, folder, index) }

    file = folder.export_file(export.name)
    if io.exists(file) and not board.restore_step(:write(index)) { orphans.push("{file}") }
  }

  if not orphans.is_empty() { fail Orphans { files: orphans } }
  board
}

// In each of these, the first `count` have been looked for, and the rest are still waiting.
spec fn has_saved_sheets(board: Board, folder: Folder, count: Int) -> Bool {
  every index, state in board.sheets {
    file = folder.sheet_file(board.plan.sheets[index].name)
    (state is :finished and io.exists(file) returned true)
      or (state is :waiting and (index >= count or io.exists(file) returned false))
  }
}

spec fn has_saved_edges(board: Board, folder: Folder, count: Int) -> Bool {
  every index, state in board.edges {
    file = folder.edge_file(board.plan.edge_name(index))
    (state is :done and io.exists(file) returned true)
      or (state is :waiting and (index >= count or io.exists(file) returned false))
  }
}

spec fn has_saved_exports(board: Board, folder: Folder, count: Int) -> Bool {
  every index, state in board.exports {
    file = folder.export_file(board.plan.exports[index].name)
    (state is :done and io.exists(file) returned true)
      or (state is :waiting and (index >= count or io.exists(file) returned false))
  }
}

// Returns how long the service may go on drawing what earlier runs asked for.
pub fn time_until_quiet(plan: Plan, folder: Folder) -> Duration {
  claim if succeeds {
    every sheet in plan.sheets { Folder.load_lease(_, sheet.name) called }
  }

  claim if succeeds {
    any Clock.now returned now {
      every Folder.load_lease(_, _) returned saved {
        if saved is some(lease) { result >= lease.deadline - max(now, lease.start) + 2s }
      }
    }
  }

  now = Clock.now()
  var longest = 0s
  for sheet in plan.sheets {
    lease = folder.load_lease(sheet.name) else continue
    longest = max(longest, time_left(lease, now))
  }

  longest
}

// If the clock has been set back, the wait is still no longer than the whole lease.
fn time_left(lease: Lease, now: Moment) -> Duration {
  lease.deadline - max(now, lease.start) + renderer.clock_margin
}
