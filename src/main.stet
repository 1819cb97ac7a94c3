// sheets JOB FOLDER [--workers N] [--attempts N] [--timeout TIME]
//
// Renders a job's map sheets with the service at RENDER_URL, stitches their edges, and writes its
// exports to FOLDER. Running it again resumes the job.
import cli
import client
import io
import json
import settings
import sockets
import ./assembly
import ./board { Board, Limit }
import ./folder { Folder }
import ./plan { Job, Plan }
import ./renderer { Renderer }
import ./resume
import ./runner { Policy, Run }

// Each call below is only made from the one function whose claims say when it may be.
claim never uses network except [Renderer.draw]
claim never uses Renderer.draw except [Run.draw_and_save]
claim never uses Run.draw_and_save except [Run.attempt]
claim never uses runner.Progress.end_render except [Run.attempt]
claim never uses Run.attempt except [Run.work]
claim never uses Folder.save_sheet except [Run.draw_and_save]
claim never uses Folder.remove_lease except [Run.attempt]
claim never uses Folder.save_edge except [assembly.stitch_edge]
claim never uses Folder.save_export except [assembly.write_export]
claim never uses assembly.stitch_edge except [Run.perform]
claim never uses assembly.write_export except [Run.perform]
claim never uses Run.perform except [Run.take_next_step]
claim never uses runner.Progress.finish_step except [Run.take_next_step]
claim never uses Board.restore_sheet except [resume.saved_board]
claim never uses Board.restore_step except [resume.saved_board]

// Files are only written whole, and only leases are ever removed.
claim never uses files except [
  files.read,
  io.make_folders,
  io.lock,
  io.sync_all,
  io.save,
  io.save_with,
  Folder.remove_lease,
]

// Nothing else writes a file.
claim never uses files except [
  files.read,
  folder.open,
  Folder.save_sheet,
  Folder.save_edge,
  Folder.save_export,
  Folder.save_lease,
  Folder.remove_lease,
]

// After a signal, the run gets this long beyond the timeout of its last render.
const time_to_save: Duration = 1m

type Timeout = Duration where 0s < it <= 24h, "must be more than 0s, and at most 24h"

// Renders a job's map sheets with the service at RENDER_URL, stitches them and writes its exports.
data Options {
  job: cli.File,           // a JSON file that names the sheets and the exports
  folder: cli.File,        // where the exports and the progress are kept
  workers: Limit = 4,      // the most sheets to draw at once
  attempts: Limit = 4,     // how many times to try each sheet
  timeout: Timeout = 60s,  // how long each attempt may take
}

Options is cli.Cli { job as "JOB", folder as "FOLDER" }

table Exit      | code: u8 {
  complete      | 0
  sheets_failed | 1
  cannot_start  | 2
  cannot_go_on  | 3
}

fn complain(exit: Exit, message: LogLine) -> u8 { io.report(exit.code, "sheets: {message}") }

fn run_job(options: Options) -> u8 {
  // The run has the operator's limits, and begins from what's saved in the folder.
  claim before Run.carry_out(run, start) {
    start.workers == options.workers
      and run.policy == Policy { attempts: options.attempts, timeout: options.timeout }
      and identical(start.plan, run.plan)
      and any resume.saved_board(_, _, _) returned saved { identical(saved, start) }
  }

  url = (settings.url("RENDER_URL") catch e { return complain(:cannot_start, "{e}") })
    else return complain(:cannot_start, "RENDER_URL isn't set")
  service = renderer.at(url) catch e { return complain(:cannot_start, "{e}") }

  job = json.decode_strict<Job>(io.read(options.job.path())) catch e {
    return complain(:cannot_start, "can't read the job: {e}")
  }

  plan = Plan(job) catch e { return complain(:cannot_start, "the job has a mistake: {e}") }
  out = folder.open(options.folder.path(), job) catch e { return complain(:cannot_start, "{e}") }
  start = resume.saved_board(plan, out, options.workers) catch e {
    match e {
      io.Error(reason) => return complain(:cannot_start, "{reason}")
      resume.Orphans(orphans) => {
        io.print_error("sheets: {orphans.listing()}")
        return Exit.cannot_start.code
      }
    }
  }

  policy = Policy { attempts: options.attempts, timeout: options.timeout }
  run_until_signal(Run { plan, folder: out, service, policy }, start)
}

fn run_until_signal(run: Run, start: Board) -> u8 {
  grace = run.policy.timeout + time_to_save
  (board, received) = sockets.until_signal(
    [:int, :term, :hup],
    grace,
    () => run.carry_out(start),
  ) catch e {
    return complain(:cannot_go_on, "{e}")
  }

  io.write_stdout("{board.report()}\n") catch e { return complain(:cannot_go_on, "{e}") }
  if received is some(signal) {
    io.print_error("sheets: interrupted. Run the same command again to resume.")
    Signals.exit_with_signal(signal)
  }

  if board.sheets.has(:failed) { Exit.sheets_failed.code } else { Exit.complete.code }
}

fn main() -> u8 {
  options = cli.read<Options>("sheets") catch e { return cli.report(e) }

  // The runner reports each failed render itself.
  with Http = client.new_pool(quiet: true) { run_job(options) }
}
