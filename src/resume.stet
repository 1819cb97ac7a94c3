// Works out where a run begins, from the files that earlier runs saved.
import io
import ./board { Board, Limit }
import ./folder { Folder, Lease }
import ./plan { Plan }
import ./renderer

// Edges and exports that were made from files that someone has since removed. They might not fit a
// sheet that's drawn again.
pub data Orphans { files: List<Text> }

pub Orphans is Shown {
  fn text(self) -> LogLine {
    "these were made from files that are gone, so remove them too: {@files.join(", ")}"
  }
}

pub fn saved_board(plan: Plan, folder: Folder, workers: Limit) -> Board {
  var board = Board(plan, workers, Clock.monotonic()), orphans = List<Text>()
  for index, sheet in plan.sheets {
    if io.exists(folder.sheet_file(sheet.name)) { board.restore_sheet(index) }
  }

  for index in 0..plan.edges.size {
    file = folder.edge_file(plan.edge_name(index))
    if io.exists(file) and not board.restore_step(:stitch(index)) { orphans.push("{file}") }
  }

  for index, export in plan.exports {
    file = folder.export_file(export.name)
    if io.exists(file) and not board.restore_step(:write(index)) { orphans.push("{file}") }
  }

  if not orphans.is_empty() { fail Orphans { files: orphans } }
  board
}

// Returns how long the service may go on drawing what earlier runs asked for.
pub fn time_until_quiet(plan: Plan, folder: Folder) -> Duration {
  claim if succeeds {
    every sheet in plan.sheets { Folder.load_lease(_, sheet.name) called }
  }

  claim if succeeds {
    any Clock.now returned now {
      every Folder.load_lease(_, _) returned saved {
        if saved is some(lease) { result >= lease.deadline - max(now, lease.start) + 2s }
      }
    }
  }

  now = Clock.now()
  var longest = 0s
  for sheet in plan.sheets {
    lease = folder.load_lease(sheet.name) else continue
    longest = max(longest, time_left(lease, now))
  }

  longest
}

// If the clock has been set back, the wait is still no longer than the whole lease.
fn time_left(lease: Lease, now: Moment) -> Duration {
  lease.deadline - max(now, lease.start) + renderer.clock_margin
}
