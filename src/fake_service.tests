// A fake of the rendering service, and a job to give it.
import json
import server/scenarios { FakeResponse, PeerRequest, Peers }
import ./drawing { Drawing, Line }
import ./renderer { RenderRequest }

//   a b c
//   d e f
pub const job = `
  {"region": "vale",
  "sheets": [
    {"name": "a", "column": 0, "row": 0}, {"name": "b", "column": 1, "row": 0},
    {"name": "c", "column": 2, "row": 0}, {"name": "d", "column": 0, "row": 1},
    {"name": "e", "column": 1, "row": 1}, {"name": "f", "column": 2, "row": 1}],
  "exports": [
    {"name": "west", "sheets": ["a", "b", "d", "e"]},
    {"name": "east", "sheets": ["c", "f"]},
    {"name": "south", "sheets": ["d", "e", "f"]}]}
  `

// What the service does with one request.
pub type Act =
  | draw
  | draw_slowly  // takes 30 s
  | hang         // draws until the deadline
  | hang_up      // the same, but the connection is lost at once
  | bad_gateway  // the same, but a gateway answers at once
  | crash
  | garble
  | ask_for_pause
  | refuse

// `script` has what to do at each of a sheet's requests. After those, the sheet is drawn.
// Its clock is as far behind as README.md allows, so it draws for that long past a deadline.
pub shared type Service {
  pub limit: Int = 2,
  pub clock_lag: Duration = 2s,
  pub pause: Duration = 20s,  // what `ask_for_pause` asks for
  pub gap: Int = 4,           // how far apart neighbors draw a line
  pub refusal: Text = "no survey",
  pub script: Map<Text, List<Act>> = Map(),
  pub requests: List<(Text, Moment)> = [],
  pub most_at_once: Int = 0,
  pub render_ends: List<MonotonicTime> = [],
}

pub Service is Peers {
  fn respond(edit self, request: PeerRequest) -> FakeResponse {
    expect request.route == ["POST", "renders"]
    render = json.try_decode<RenderRequest>(request.body) else panic("not a render request")
    earlier = @requests.count(((sheet, _)) => sheet == render.sheet)
    act = @script.get(render.sheet)?.get(earlier) else Act.draw
    @requests.push((render.sheet, request.at))
    time_left = render.deadline - (request.at - @clock_lag)
    if time_left <= 0s { return FakeResponse { status: 504 } }

    work = min(work_for(act), time_left)

    // Work is timed by the monotonic clock, since a simulation may make the date jump.
    now = Clock.monotonic()
    @render_ends.retain(end => end > now)
    @render_ends.push(now + work)
    @most_at_once = max(@most_at_once, @render_ends.size)
    expect @render_ends.size <= @limit  // The limit is never exceeded.

    @response_to(act, render, work, time_left)
  }
}

table work_for(act: Act) -> Duration {
  :draw or :crash or :garble        => 1s
  :draw_slowly                      => 30s
  :hang or :hang_up or :bad_gateway => forever
  :ask_for_pause or :refuse         => 0s
}

fn Service.response_to(
  self,
  act: Act,
  render: RenderRequest,
  work: Duration,
  time_left: Duration,
) -> FakeResponse {
  delay_ms = work.ms() + 1
  match act {
    :hang_up => FakeResponse { status: 0 }
    :bad_gateway => FakeResponse { status: 502 }
    :hang => FakeResponse { status: 504, delay_ms: delay_ms + 60_000 }
    _ if work == time_left => FakeResponse { status: 504, delay_ms }
    :draw | :draw_slowly => FakeResponse { body: json.encode(drawing_of(render, @gap)), delay_ms }
    :crash => FakeResponse { status: 500, body: `{"render_error":"out of ink"}`, delay_ms }
    :garble => FakeResponse { body: "<html>", delay_ms }
    :ask_for_pause => FakeResponse { status: 503, headers: [("retry-after", "{@pause.seconds()}")] }
    :refuse => FakeResponse { status: 422, body: "\{\"render_error\":{json.encode(@refusal)}}" }
  }
}

// A road runs along each row and a river down each column.
fn drawing_of(render: RenderRequest, gap: Int) -> Drawing {
  road = Line { kind: :road, id: "M{render.row}", points: [(0, 300 + gap), (1000, 300)] }
  river = Line { kind: :river, id: "R{render.column}", points: [(600 + gap, 0), (600, 1000)] }
  Drawing { sheet: render.sheet, lines: [road, river] }
}
