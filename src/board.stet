// Keeps track of a run, and decides what may start next. Nothing here waits or touches a file.
import ./plan { Plan }

pub type Limit = Int where it >= 1

// A sheet is `drawing` for as long as the service may be working on it.
pub type SheetState = waiting | drawing | finished | failed

// How many attempts a sheet has had in this run, and when it may have the next.
data Turn { attempts: Size, due: MonotonicTime }

pub type Board {
  pub readonly plan: Plan,
  pub readonly workers: Limit,
  pub readonly sheets: List<SheetState>,
  turns: List<Turn>,
  paused_until: MonotonicTime,
} where sheets.size == plan.sheets.size, turns.size == sheets.size
  // **The limit.** No more sheets are being drawn than there are workers.
  claim @sheets.count(state => state is :drawing) <= @workers

pub fn Board.new(take plan: Plan, workers: Limit, now: MonotonicTime) -> Board {
  sheets = List.filled(plan.sheets.size, SheetState.waiting)
  turns = List.filled(plan.sheets.size, Turn { attempts: 0, due: now })
  Board { plan, workers, sheets, turns, paused_until: now }
}

// `attempt` counts from 1.
pub data Render { sheet: Size, attempt: Size }
pub type Order = start(Render) | wait_until(MonotonicTime) | stop

// Tells a free worker what to do. It can stop once no sheet is waiting, because a render that then
// fails frees a worker of its own for the retry.
pub fn Board.next_render(edit self, now: MonotonicTime) -> Order {
  claim if result is :start(render) {
    (old @sheets)[render.sheet] is :waiting and @sheets[render.sheet] is :drawing
  }

  if not @sheets.has(:waiting) { return :stop }
  if @sheets.count(state => state is :drawing) >= @workers { return :stop }
  if now < @paused_until { return :wait_until(@paused_until) }

  sheet = @first_in_line(now) else return :wait_until(@earliest_due())
  @sheets[sheet] = :drawing
  @turns[sheet].attempts += 1
  :start(Render { sheet, attempt: @turns[sheet].attempts })
}

// The sheet with the fewest attempts goes first, so one that keeps failing can't crowd out the
// rest.
fn Board.first_in_line(self, now: MonotonicTime) -> Size? {
  var best: Size? = none
  for sheet, state in @sheets {
    if state is not :waiting or @turns[sheet].due > now { continue }
    if @turns[sheet].attempts == 0 { return sheet }
    if best is some(other) and @turns[other].attempts <= @turns[sheet].attempts { continue }
    best = sheet
  }

  best
}

fn Board.earliest_due(self) -> MonotonicTime {
  var times = List<MonotonicTime>()
  for sheet, state in @sheets {
    if state is :waiting { times.push(@turns[sheet].due) }
  }

  times.min() else panic("the caller found a waiting sheet")
}

pub type Ending = finished | retry_at(MonotonicTime) | failed

// Frees the sheet's worker. Call it only once the service has stopped drawing the sheet.
pub fn Board.end_render(edit self, sheet: Size, ending: Ending) {
  require sheet < @sheets.size and @sheets[sheet] is :drawing
  claim (@sheets[sheet] is :finished) == (ending is :finished)
  claim (@sheets[sheet] is :failed) == (ending is :failed)

  match ending {
    :finished => @sheets[sheet] = :finished
    :failed => @sheets[sheet] = :failed
    :retry_at(due) => {
      @sheets[sheet] = :waiting
      @turns[sheet].due = due
    }
  }
}

// No render starts before this time.
pub fn Board.pause_until(edit self, time: MonotonicTime) {
  @paused_until = max(@paused_until, time)
}
