// Carries out a plan. Workers render the sheets, while one more task stitches edges and writes
// exports. They share a Board, which decides what each does next.
import backoff
import io
import printf
import tasks
import ./assembly
import ./board { Board, Ending, Limit, Render, Step }
import ./folder { Folder, Lease }
import ./plan { Plan }
import ./renderer { Failure, Renderer }
import ./resume

const first_retry_delay: Duration = 1s
const longest_retry_delay: Duration = 30s

pub data Policy { attempts: Limit, timeout: Duration }
pub data Run { plan: read Plan, folder: read Folder, service: read Renderer, policy: Policy }

shared port Progress = Board {
  next_render,
  end_render,
  pause_until,
  next_step,
  finish_step,
  is_at_rest,
  snapshot,
}

const render_ended = tasks.Notify.new()

// Returns the board as the run left it. After a cancel or a failure, work that has begun is
// finished and saved, and nothing new begins.
pub fn Run.carry_out(self, take start: Board) -> Board {
  // No render starts until the pause for earlier runs is on the board.
  claim before Run.work(_) { Run.wait_out_earlier_runs returned _ }

  workers = min(start.workers, start.sheets.size)
  with Progress = take start {
    @wait_out_earlier_runs()
    _ = tasks.all(() => @assemble(), () => tasks.each_index(workers, _ => @work()))
    Progress.snapshot()
  }
}

// Prints a line of progress, which may quote the service.
fn say(line: Str) { io.write_stdout("{printf.replace_control_chars(line)}\n") }

// ## Rendering

// Only renders wait. Edges and exports that are ready go ahead.
fn Run.wait_out_earlier_runs(self) {
  claim if succeeds {
    any resume.time_until_quiet(_, _) returned pause {
      pause <= 0s
        or (last Clock.monotonic returned now and Progress.pause_until(now + pause) called)
    }
  }

  pause = resume.time_until_quiet(@plan, @folder)
  if pause <= 0s { return }
  Progress.pause_until(Clock.monotonic() + pause)
  say("waiting {pause.ms().ceil_div(1000)}s, since an earlier run's renders may not have ended")
}

fn Run.work(self) {
  // A worker only attempts the render that it was just handed.
  claim before Run.attempt(_, render) { last Progress.next_render returned :start(render) }

  while not tasks.is_canceled() {
    now = Clock.monotonic()
    match Progress.next_render(now) {
      :start(render) => @attempt(render)
      :wait_until(time) => _ = tasks.sleep(time - now)
      :stop => return
    }
  }
}

fn Run.attempt(self, render: Render) {
  // It asks for one render, and the board is only told how that one went.
  claim Renderer.draw.calls.size <= 1 and Progress.end_render.calls.size <= 1
  claim before Progress.end_render(sheet, ending) {
    sheet == render.sheet
      and last Run.draw_and_save(_, render) returned outcome
      and outcome.ending == ending
  }

  // Unless the run is stopping, the worker is always freed.
  claim if succeeds { Progress.end_render called or sleep_until returned false }

  // A render that's in doubt keeps its worker and its lease until it's surely over.
  claim before Progress.end_render(_, _) { has_waited_out_doubt() }
  claim before Folder.remove_lease(_, removed) {
    (is_known_to_be_over() or has_waited_out_doubt()) and removed == @plan.sheets[render.sheet].name
  }

  // A render that's known to be over isn't left to hold up the next run, whatever fails after it.
  claim not is_known_to_be_over() or Folder.remove_lease called
  claim before Progress.end_render(_, _) { Folder.remove_lease returned _ }

  // A render can't be called off, so a run that's stopping may as well wait for it and keep it.
  outcome = tasks.uncanceled(forever, () => @draw_and_save(render))

  // While the service may still be drawing the sheet, it goes on counting toward the limit. If the
  // run stops meanwhile, the lease is left for the next one.
  if outcome.in_doubt_until is some(time) {
    if not sleep_until(time) { return }
    tasks.uncanceled(forever, () => @folder.remove_lease(@plan.sheets[render.sheet].name))
  }

  Progress.end_render(render.sheet, outcome.ending)
  render_ended.wake_all()
}

spec fn is_known_to_be_over() -> Bool {
  Renderer.draw returned _ or any Renderer.draw failed failure { failure.trouble is not :in_doubt }
}

spec fn has_waited_out_doubt() -> Bool {
  any Run.draw_and_save(_, _) returned outcome {
    if outcome.in_doubt_until is some(time) { sleep_until(time) returned true }
  }
}

// Returns false if the run is stopped first.
fn sleep_until(time: MonotonicTime) -> Bool { tasks.sleep(time - Clock.monotonic()) is :woke }

data Outcome { ending: Ending, in_doubt_until: MonotonicTime? = none }

fn Run.draw_and_save(self, render: Render) -> Outcome {
  // No render is asked for until a later run could find out about it.
  claim before Renderer.draw(_, _, asked, deadline, _) {
    any Folder.save_lease(_, leased, lease) returned _ {
      leased == asked.name and lease.deadline == deadline
    }
  }

  // A render that ends in doubt is reported as that, with the time that goes with its deadline.
  claim before Renderer.draw(_, _, _, deadline, _) {
    last new_lease(@policy.timeout) returned (lease, _)
      and lease.deadline == deadline
      and Folder.save_lease(_, _, lease) returned _
  }

  claim if succeeds and result.in_doubt_until is some(time) {
    last new_lease returned (_, surely_over) and time == surely_over
  }

  claim if succeeds and result.in_doubt_until is none {
    every Renderer.draw failed failure { failure.trouble is not :in_doubt }
  }

  // **Its own renders.** A sheet only fails for good if this render of it failed, and was refused
  // or was its last attempt.
  claim before Renderer.draw(_, region, asked, _, timeout) {
    region == @plan.region and asked == @plan.sheets[render.sheet] and timeout == @policy.timeout
  }

  claim if succeeds and result.ending is :failed {
    any Renderer.draw(_, _, _, _, _) failed failure {
      failure.trouble is :refused or render.attempt >= @policy.attempts
    }
  }

  // A sheet only counts as finished once the service's drawing of it is saved, under its own name.
  claim if succeeds and result.ending is :finished { Folder.save_sheet returned _ }
  claim before Folder.save_sheet(_, name, saved) {
    name == @plan.sheets[render.sheet].name and Renderer.draw returned saved
  }

  // A render that succeeded is never thrown away, and one that failed ends as the policy says.
  claim if succeeds and result.ending is not :finished { Run.handle_failure returned result.ending }
  claim before Run.handle_failure(_, handled, failure) {
    handled == render and Renderer.draw failed failure
  }

  sheet = @plan.sheets[render.sheet]
  (lease, surely_over) = new_lease(@policy.timeout)
  @folder.save_lease(sheet.name, lease)

  drawn = @service.draw(@plan.region, sheet, lease.deadline, @policy.timeout) catch failure {
    in_doubt_until = if failure.trouble is :in_doubt { surely_over } else { none }
    if in_doubt_until is none { @folder.remove_lease(sheet.name) }
    return Outcome { ending: @handle_failure(render, failure), in_doubt_until }
  }

  // The lease goes first, so that a failure to save or to print can't leave it behind.
  @folder.remove_lease(sheet.name)
  @folder.save_sheet(sheet.name, drawn)
  say("rendered {sheet.name}")
  Outcome { ending: :finished }
}

// Also returns when the render will surely be over. That's 2 s after its deadline, since the
// service's clock may be behind.
fn new_lease(timeout: Duration) -> (Lease, MonotonicTime) {
  claim last Clock.now returned now and result.0 == Lease { start: now, deadline: now + timeout }
  claim last Clock.monotonic returned now and result.1 == now + timeout + 2s

  // In this order, a delay between the two readings can only add to the wait.
  claim before Clock.now { not Clock.monotonic called }

  start = Clock.now()
  lease = Lease { start, deadline: start + timeout }
  (lease, Clock.monotonic() + timeout + renderer.clock_margin)
}

fn Run.handle_failure(self, render: Render, failure: Failure) -> Ending {
  // A sheet is given up on exactly when it's refused, or has used all of its attempts.
  claim if succeeds {
    (result is :failed) == (failure.trouble is :refused or render.attempt >= @policy.attempts)
  }

  claim if succeeds { result is not :finished }
  claim if succeeds and result is :retry_at(due) {
    any Clock.monotonic returned now { due <= now + 30s }
  }

  // Renders are paused when the service asks, and for as long as it asks.
  claim if failure.trouble is :busy(_) { Progress.pause_until called }
  claim before Progress.pause_until(time) {
    failure.trouble is :busy(pause) and last Clock.monotonic returned now and time == now + pause
  }

  if failure.trouble is :busy(pause) { Progress.pause_until(Clock.monotonic() + pause) }

  summary = "{@plan.sheets[render.sheet].name} (attempt {render.attempt} of {@policy.attempts})"
  if failure.trouble is :refused or render.attempt >= @policy.attempts {
    say("gave up on {summary}: {failure.reason}")
    return :failed
  }

  say("will retry {summary}: {failure.reason}")
  delay = backoff.delay_after(render.attempt, first_retry_delay, longest_retry_delay)
  :retry_at(Clock.monotonic() + backoff.with_jitter(delay, Random.below(1_000_000)))
}

// ## Stitching and exporting

fn Run.assemble(self) {
  while not tasks.is_canceled() {
    if not @take_next_step() { break }
  }

  if tasks.is_canceled() {
    io.print_error("sheets: stopping once the renders under way have ended")
  }
}

// Waits for a step to be ready, and carries it out. Returns false if there won't be one.
fn Run.take_next_step(self) -> Bool {
  // Only the step that the board handed out is performed, and only once.
  claim before Run.perform(_, step) { Progress.next_step returned some(step) }
  claim Run.perform.calls.size <= 1

  // The board is told that a step is done when it has been performed, and not before.
  claim before Progress.finish_step(step) { Run.perform(_, step) returned _ }
  claim if succeeds { result == Progress.finish_step called }

  var next: Step? = none
  _ = render_ended.wait_until(() => {
    next = Progress.next_step()
    next is not none or Progress.is_at_rest()
  })

  step = next else return false
  tasks.uncanceled(forever, () => @perform(step))
  Progress.finish_step(step)
  true
}

fn Run.perform(self, step: Step) {
  // It saves the step's own file and no other, and doesn't return until it has.
  claim Folder.save_edge.calls.size + Folder.save_export.calls.size <= 1
  claim before Folder.save_edge(_, name, _) {
    step is :stitch(edge) and name == @plan.edge_name(edge)
  }

  claim before Folder.save_export(_, name, _) {
    step is :write(export) and name == @plan.exports[export].name
  }

  claim if succeeds { Folder.save_edge returned _ or Folder.save_export returned _ }

  match step {
    :stitch(edge) => {
      seam = assembly.stitch_edge(@plan, @folder, edge)
      var line = "stitched {@plan.edge_name(edge)}: {seam.joins.size} joined"
      for end in seam.loose_ends {
        line += ", {end.kind.name} {end.id} is loose at {end.offset}"
      }

      say(line)
    }
    :write(export) => {
      assembly.write_export(@plan, @folder, export)
      say("exported {@plan.exports[export].name}")
    }
  }
}
