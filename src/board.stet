// Keeps track of a run, and decides what may start next. Nothing here waits or touches a file.
import ./plan { Plan }

pub type Limit = Int where it >= 1

// A sheet is `drawing` for as long as the service may be working on it.
pub type SheetState = waiting | drawing | finished | failed

// How many attempts a sheet has had in this run, and when it may have the next.
data Turn { attempts: Size, due: MonotonicTime }

// The state of an edge or an export. It's `done` once its file is saved.
pub type StepState = waiting | started | done

pub type Board {
  pub readonly plan: Plan,
  pub readonly workers: Limit,
  pub readonly sheets: List<SheetState>,
  pub readonly edges: List<StepState>,
  pub readonly exports: List<StepState>,
  turns: List<Turn>,
  paused_until: MonotonicTime,
}
  where sheets.size == plan.sheets.size,
    edges.size == plan.edges.size,
    exports.size == plan.exports.size,
    turns.size == sheets.size
  // **The limit.** No more sheets are being drawn than there are workers.
  claim @sheets.count(state => state is :drawing) <= @workers

  // **An edge** is stitched only from two finished sheets.
  claim every index, edge in @plan.edges {
    if @edges[index] is not :waiting {
      @sheets[edge.first] is :finished and @sheets[edge.second] is :finished
    }
  }

  // **An export** is written only after its sheets and the edges between them.
  claim every index, export in @plan.exports {
    if @exports[index] is not :waiting {
      (every sheet in export.sheets { @sheets[sheet] is :finished })
        and every edge in export.edges { @edges[edge] is :done }
    }
  }

  // The same, without relying on the export's own list of edges.
  claim every index, export in @plan.exports {
    if @exports[index] is not :waiting {
      every at, edge in @plan.edges {
        if export.sheets.has(edge.first) and export.sheets.has(edge.second) { @edges[at] is :done }
      }
    }
  }

  // **Once.** Work is only handed out while it's waiting, and it never goes back to that.
  claim every method {
    (every index, state in old @sheets {
      if state is :finished { @sheets[index] is :finished }
    })
      and (every index, state in old @edges {
        if state is not :waiting { @edges[index] is not :waiting }
      })
      and every index, state in old @exports {
        if state is not :waiting { @exports[index] is not :waiting }
      }
  }

  // **Done means reported.** The board never decides by itself that some work is done.
  claim every method except [end_render, restore_sheet] {
    every index, state in @sheets {
      if state is :finished { (old @sheets)[index] is :finished }
    }
  }

  claim every method except [finish_step, restore_step] {
    (every index, state in @edges { (state is :done) == ((old @edges)[index] is :done) })
      and every index, state in @exports { (state is :done) == ((old @exports)[index] is :done) }
  }

  // **Its own renders.** Only the end of a render frees a worker or fails a sheet, and only the
  // start of one uses up an attempt. Each of those methods claims to leave the other sheets alone.
  claim every method except [end_render] {
    every index, state in old @sheets {
      (@sheets[index] is :failed) == (state is :failed)
        and if state is :drawing { @sheets[index] is :drawing }
    }
  }

  claim every method except [next_render] {
    every index, turn in old @turns { @turns[index].attempts == turn.attempts }
  }

  // A pause is never cut short or drawn out, and the job and the limit never change.
  claim every method { @paused_until >= old @paused_until }
  claim every method except [pause_until] { @paused_until == old @paused_until }
  claim every method { identical(@plan, old @plan) and @workers == old @workers }

pub fn Board.new(take plan: Plan, workers: Limit, now: MonotonicTime) -> Board {
  claim identical(result.plan, plan) and result.workers == workers
  claim every state in result.sheets { state is :waiting }
  claim every turn in result.turns { turn.attempts == 0 }
  claim not result.edges.any(state => state is not :waiting)
  claim not result.exports.any(state => state is not :waiting)

  sheets = List.filled(plan.sheets.size, SheetState.waiting)
  edges = List.filled(plan.edges.size, StepState.waiting)
  exports = List.filled(plan.exports.size, StepState.waiting)
  turns = List.filled(plan.sheets.size, Turn { attempts: 0, due: now })
  Board { plan, workers, sheets, edges, exports, turns, paused_until: now }
}

// ## Renders

// `attempt` counts from 1.
pub data Render { sheet: Size, attempt: Size }
pub type Order = start(Render) | wait_until(MonotonicTime) | stop

// Tells a free worker what to do. It can stop once no sheet is waiting, because a render that then
// fails frees a worker of its own for the retry.
pub fn Board.next_render(edit self, now: MonotonicTime) -> Order {
  claim if result is :start(render) {
    (old @sheets)[render.sheet] is :waiting and @sheets[render.sheet] is :drawing
  }

  claim if result is :start(render) {
    @sheets == (old @sheets).with_item_at(render.sheet, :drawing)
      and render.attempt == (old @turns)[render.sheet].attempts + 1
      and render.attempt == @turns[render.sheet].attempts
      and every other, turn in old @turns { other == render.sheet or @turns[other] == turn }
  } else {
    identical(self, old self)
  }

  claim if result is :start(render) { now >= @paused_until and now >= @turns[render.sheet].due }

  // **No sheet is left behind.** A free worker isn't sent away while a sheet waits, and isn't kept
  // idle past the time when one may start.
  claim if result is :stop {
    not @sheets.has(:waiting) or @sheets.count(state => state is :drawing) == @workers
  }

  claim if result is :wait_until(time) {
    time > now and every index, state in @sheets {
      if state is :waiting { time <= max(@paused_until, @turns[index].due) }
    }
  }

  if not @sheets.has(:waiting) { return :stop }
  if @sheets.count(state => state is :drawing) >= @workers { return :stop }
  if now < @paused_until { return :wait_until(@paused_until) }

  sheet = @first_in_line(now) else return :wait_until(@earliest_due())
  @sheets[sheet] = :drawing
  @turns[sheet].attempts += 1
  :start(Render { sheet, attempt: @turns[sheet].attempts })
}

// The sheet with the fewest attempts goes first, so one that keeps failing can't crowd out the
// rest.
fn Board.first_in_line(self, now: MonotonicTime) -> Size? {
  claim if result is some(sheet) {
    sheet < @sheets.size and @sheets[sheet] is :waiting and @turns[sheet].due <= now
  } else {
    every sheet, state in @sheets {
      if state is :waiting { @turns[sheet].due > now }
    }
  }

  var best: Size? = none
  for sheet, state in @sheets {
    if state is not :waiting or @turns[sheet].due > now { continue }
    if @turns[sheet].attempts == 0 { return sheet }
    if best is some(other) and @turns[other].attempts <= @turns[sheet].attempts { continue }
    best = sheet
  }

  best
}

fn Board.earliest_due(self) -> MonotonicTime {
  claim any sheet, state in @sheets { state is :waiting and @turns[sheet].due == result }
  claim every sheet, state in @sheets {
    if state is :waiting { result <= @turns[sheet].due }
  }

  var times = List<MonotonicTime>()
  for sheet, state in @sheets {
    invariant every seen in 0..sheet {
      if @sheets[seen] is :waiting { times.has(@turns[seen].due) }
    }

    if state is :waiting { times.push(@turns[sheet].due) }
  }

  times.min() else panic("the caller found a waiting sheet")
}

pub type Ending = finished | retry_at(MonotonicTime) | failed

// Frees the sheet's worker. Call it only once the service has stopped drawing the sheet.
pub fn Board.end_render(edit self, sheet: Size, ending: Ending) {
  require sheet < @sheets.size and @sheets[sheet] is :drawing
  claim (@sheets[sheet] is :finished) == (ending is :finished)
  claim (@sheets[sheet] is :failed) == (ending is :failed)
  claim if ending is :retry_at(due) { @sheets[sheet] is :waiting and @turns[sheet].due == due }

  // No other sheet is touched.
  claim every other in 0..@sheets.size {
    other == sheet
      or (@sheets[other] == (old @sheets)[other] and @turns[other] == (old @turns)[other])
  }

  match ending {
    :finished => @sheets[sheet] = :finished
    :failed => @sheets[sheet] = :failed
    :retry_at(due) => {
      @sheets[sheet] = :waiting
      @turns[sheet].due = due
    }
  }
}

// No render starts before this time.
pub fn Board.pause_until(edit self, time: MonotonicTime) {
  claim @paused_until >= time
  claim @paused_until == time or @paused_until == old @paused_until

  @paused_until = max(@paused_until, time)
}

// ## Edges and exports

pub type Step = stitch(edge: Size) | write(export: Size)

fn Board.can_stitch(self, index: Size) -> Bool {
  @edges[index] is :waiting
    and @sheets[@plan.edges[index].first] is :finished
    and @sheets[@plan.edges[index].second] is :finished
}

fn Board.can_write(self, index: Size) -> Bool {
  claim result
    == (@exports[index] is :waiting
      and (every sheet in @plan.exports[index].sheets { @sheets[sheet] is :finished })
      and every edge in @plan.exports[index].edges { @edges[edge] is :done })

  @exports[index] is :waiting
    and (@plan.exports[index].sheets.all(sheet => @sheets[sheet] is :finished))
    and @plan.exports[index].edges.all(edge => @edges[edge] is :done)
}

// Hands out a step that's ready. Exports go first, since someone is waiting for them.
pub fn Board.next_step(edit self) -> Step? {
  claim if result is some(:stitch(edge)) {
    (old @edges)[edge] is :waiting and @edges[edge] is :started
  }

  claim if result is some(:write(export)) {
    (old @exports)[export] is :waiting and @exports[export] is :started
  }

  // **A failure blocks nothing else.** When no render or step is left, the edges and exports that
  // aren't done are exactly those with a failed sheet.
  claim if result is none and @is_at_rest() {
    every index, edge in @plan.edges {
      (@edges[index] is :done)
        == (@sheets[edge.first] is not :failed and @sheets[edge.second] is not :failed)
    }
  }

  claim if result is none and @is_at_rest() {
    every index, export in @plan.exports {
      (@exports[index] is :done) == every sheet in export.sheets { @sheets[sheet] is not :failed }
    }
  }

  for export in 0..@exports.size {
    if @can_write(export) {
      @exports[export] = :started
      return :write(export)
    }
  }

  for edge in 0..@edges.size {
    if @can_stitch(edge) {
      @edges[edge] = :started
      return :stitch(edge)
    }
  }

  none
}

pub fn Board.finish_step(edit self, step: Step) {
  require match step {
    :stitch(edge) => edge < @edges.size and @edges[edge] is :started
    :write(export) => export < @exports.size and @exports[export] is :started
  }

  claim match step {
    :stitch(edge) => @edges == (old @edges).with_item_at(edge, :done) and @exports == old @exports
    :write(export) =>
      @exports == (old @exports).with_item_at(export, :done) and @edges == old @edges
  }

  match step {
    :stitch(edge) => @edges[edge] = :done
    :write(export) => @exports[export] = :done
  }
}

// Whether every sheet has finished or failed, and no step is under way.
pub fn Board.is_at_rest(self) -> Bool {
  claim result
    == not (@sheets.has(:waiting)
      or @sheets.has(:drawing)
      or @edges.has(:started)
      or @exports.has(:started))

  @sheets.all(state => state is :finished | :failed)
    and not @edges.has(:started)
    and not @exports.has(:started)
}

// ## Resuming

pub fn Board.restore_sheet(edit self, sheet: Size) {
  require sheet < @sheets.size and @sheets[sheet] is :waiting

  @sheets[sheet] = :finished
}

// Records a step that an earlier run saved. Returns false if what it was made from isn't done.
pub fn Board.restore_step(edit self, step: Step) -> Bool {
  match step {
    :stitch(edge) if @can_stitch(edge) => @edges[edge] = :done
    :write(export) if @can_write(export) => @exports[export] = :done
    :stitch(_) | :write(_) => return false
  }

  true
}

// ## Reporting

pub fn Board.snapshot(self) -> Board { self }

// Says what's done, and which failed sheets block which exports.
pub fn Board.report(self) -> Text {
  var lines = List<Text>()
  for export in @plan.exports {
    failed = export.sheets
      .filter(sheet => @sheets[sheet] is :failed)
      .map(sheet => @plan.sheets[sheet].name)
    if not failed.is_empty() {
      lines.push("export {export.name} is blocked by {failed.join(", ")}")
    }
  }

  sheets = "{@sheets.count(state => state is :finished)}/{@sheets.size} sheets"
  edges = "{@edges.count(state => state is :done)}/{@edges.size} edges"
  exports = "{@exports.count(state => state is :done)}/{@exports.size} exports"
  lines.push("done: {sheets}, {edges}, {exports}")
  lines.join("\n")
}
