// Carries out a plan. Workers render the sheets, while one more task stitches edges and writes
// exports. They share a Board, which decides what each does next.
import backoff
import io
import printf
import tasks
import ./assembly
import ./board { Board, Ending, Limit, Render, Step }
import ./folder { Folder, Lease }
import ./plan { Plan }
import ./renderer { Failure, Renderer }
import ./resume

const first_retry_delay: Duration = 1s
const longest_retry_delay: Duration = 30s

pub data Policy { attempts: Limit, timeout: Duration }
pub data Run { plan: read Plan, folder: read Folder, service: read Renderer, policy: Policy }

shared port Progress = Board {
  next_render,
  end_render,
  pause_until,
  next_step,
  finish_step,
  is_at_rest,
  snapshot,
}

const render_ended = tasks.Notify.new()

// Returns the board as the run left it.
pub fn Run.carry_out(self, take start: Board) -> Board {
  workers = min(start.workers, start.sheets.size)
  with Progress = take start {
    @wait_out_earlier_runs()
    _ = tasks.all(() => @assemble(), () => tasks.each_index(workers, _ => @work()))
    Progress.snapshot()
  }
}

// Prints a line of progress, which may quote the service.
fn say(line: Str) { io.write_stdout("{printf.replace_control_chars(line)}\n") }

// ## Rendering

// Only renders wait. Edges and exports that are ready go ahead.
fn Run.wait_out_earlier_runs(self) {
  pause = resume.time_until_quiet(@plan, @folder)
  if pause <= 0s { return }
  Progress.pause_until(Clock.monotonic() + pause)
  say("waiting {pause.ms().ceil_div(1000)}s, since an earlier run's renders may not have ended")
}

fn Run.work(self) {
  while not tasks.is_canceled() {
    now = Clock.monotonic()
    match Progress.next_render(now) {
      :start(render) => @attempt(render)
      :wait_until(time) => _ = tasks.sleep(time - now)
      :stop => return
    }
  }
}

fn Run.attempt(self, render: Render) {
  // No render is asked for until a later run could find out about it.
  claim before Renderer.draw(_, _, asked, deadline, _) {
    any Folder.save_lease(_, leased, lease) returned _ {
      leased == asked.name and lease.deadline == deadline
    }
  }

  sheet = @plan.sheets[render.sheet]
  start = Clock.now()
  lease = Lease { start, deadline: start + @policy.timeout }
  surely_over = Clock.monotonic() + @policy.timeout + renderer.clock_margin
  @folder.save_lease(sheet.name, lease)

  drawn = @service.draw(@plan.region, sheet, lease.deadline, @policy.timeout) catch failure {
    ending = @handle_failure(render, failure)

    // The service may still be drawing this sheet, so it goes on counting toward the limit.
    if failure.trouble is :in_doubt and tasks.sleep(surely_over - Clock.monotonic()) is not :woke {
      return
    }

    @folder.remove_lease(sheet.name)
    return end_render(render, ending)
  }

  @folder.remove_lease(sheet.name)
  @folder.save_sheet(sheet.name, drawn)
  say("rendered {sheet.name}")
  end_render(render, :finished)
}

fn end_render(render: Render, ending: Ending) {
  Progress.end_render(render.sheet, ending)
  render_ended.wake_all()
}

fn Run.handle_failure(self, render: Render, failure: Failure) -> Ending {
  if failure.trouble is :busy(pause) { Progress.pause_until(Clock.monotonic() + pause) }

  summary = "{@plan.sheets[render.sheet].name} (attempt {render.attempt} of {@policy.attempts})"
  if failure.trouble is :refused or render.attempt >= @policy.attempts {
    say("gave up on {summary}: {failure.reason}")
    return :failed
  }

  say("will retry {summary}: {failure.reason}")
  delay = backoff.delay_after(render.attempt, first_retry_delay, longest_retry_delay)
  :retry_at(Clock.monotonic() + backoff.with_jitter(delay, Random.below(1_000_000)))
}

// ## Stitching and exporting

fn Run.assemble(self) {
  while not tasks.is_canceled() {
    var next: Step? = none
    _ = render_ended.wait_until(() => {
      next = Progress.next_step()
      next is not none or Progress.is_at_rest()
    })

    step = next else return
    @perform(step)
    Progress.finish_step(step)
  }
}

fn Run.perform(self, step: Step) {
  match step {
    :stitch(edge) => {
      seam = assembly.stitch_edge(@plan, @folder, edge)
      var line = "stitched {@plan.edge_name(edge)}: {seam.joins.size} joined"
      for end in seam.loose_ends {
        line += ", {end.kind.name} {end.id} is loose at {end.offset}"
      }

      say(line)
    }
    :write(export) => {
      assembly.write_export(@plan, @folder, export)
      say("exported {@plan.exports[export].name}")
    }
  }
}
