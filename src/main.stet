// sheets JOB
import cli
import io
import json
import ./plan { Job, Plan }

// Checks a job.
data Options { job: cli.File }

Options is cli.Cli { job as "JOB" }

fn main() -> u8 {
  options = cli.read<Options>("sheets") catch e { return cli.report(e) }
  plan = Plan(json.decode_strict<Job>(io.read(options.job.path()))) catch e {
    return io.report(2, "sheets: can't use the job: {e}")
  }

  Console.print("{plan.sheets.size} sheets, {plan.edges.size} edges, {plan.exports.size} exports")
  0
}
