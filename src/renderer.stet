// Calls the rendering service, whose API is in README.md.
import json { Json }
import web
import ./drawing { Drawing }
import ./plan { Sheet }

// The service stops drawing at a request's deadline, by its own clock. This allows for that clock
// being behind ours.
pub const clock_margin: Duration = 2s

const max_drawing_bytes = 16 << 20
const longest_pause: Duration = 5m

pub type Renderer { api: web.Client }
  claim @api.retry is none

// The client has no `retry`, and a render isn't marked as repeatable. Either would let the library
// send it again while the service was still drawing it, and that would break the worker limit.
pub fn at(url: Url) -> Renderer { Renderer { api: web.Client { site: web.site(url) } } }

pub type Trouble =
  | refused         // another attempt would get the same answer
  | stopped         // the service isn't drawing the sheet, and another attempt may work
  | busy(Duration)  // the same, but the service wants no renders at all for this long
  | in_doubt        // the service may go on drawing until the deadline

pub data Failure { trouble: Trouble, reason: Text }

pub data RenderRequest is Json {
  region: Text,
  sheet: Text,
  column: i32,
  row: i32,
  deadline: Moment,
}

data ServiceError is Json { render_error: Text }

// Makes one attempt, and fails with a Failure.
pub fn Renderer.draw(
  self,
  region: Str,
  sheet: Sheet,
  deadline: Moment,
  timeout: Duration,
) -> Drawing {
  claim web.Client.send.calls.size == 1
  claim before web.Client.send(api, _, call) {
    api.retry is none
      and call.method == "POST"
      and call.effect is :by_method
      and call.max_redirects == 0
  }

  claim if succeeds { result.sheet == sheet.name }

  // A render only counts as ended if the service answered, or the request never left.
  claim if fails Failure(failure) {
    failure.trouble is :in_doubt or any web.Client.send(_, _, _) returned sent {
      sent is :response(_) | :too_large(200, _) | :not_sent(_) | :invalid(_)
    }
  }

  // The service can't stall a run for more than 5 minutes at a time.
  claim if fails Failure(failure) {
    if failure.trouble is :busy(pause) { pause <= 5m }
  }

  request = RenderRequest {
    region,
    sheet: sheet.name,
    column: sheet.column,
    row: sheet.row,
    deadline,
  }

  body = json.encode(request)

  // A kept connection could be closed just as it's used, which would leave the render in doubt.
  call = web.Request {
    method: "POST",
    headers: [("connection", "close")],
    body: :json(body),
    timeout,
    max_body: max_drawing_bytes,
  }

  sent = @api.send("/renders", call)
  trouble: Trouble = match sent {
    :response(response) => return read_response(response, sheet.name)
    :invalid(_) | :too_large(200, _) => :refused
    :not_sent(_) => :stopped
    :timed_out | :lost(_) | :truncated(_, _) | :too_large(_, _) | :canceled(_) => :in_doubt
  }

  fail Failure { trouble, reason: sent.describe() }
}

fn read_response(response: web.Response, sheet: Str) -> Drawing {
  if response.status == 200 {
    trouble: Trouble = if response.maybe_truncated { :in_doubt } else { :stopped }

    // A lenient reader would mend broken ids, and could make two different ones alike.
    drawing = json.decode_strict<Drawing>(response.body, ignores_unknown_names: true) catch e {
      fail Failure { trouble, reason: "the drawing can't be read: {e}" }
    }

    if drawing.sheet != sheet {
      fail Failure { trouble, reason: "the drawing is of another sheet" }
    }

    return drawing
  }

  explanation = json.try_decode<ServiceError>(response.lossy_text())
  pause = response.retry_after(Clock.now(), longest_pause)
  var reason = "status {response.status}"
  if explanation is some(given) { reason += ": {given.render_error.first_bytes(200)}" }
  fail Failure { trouble: trouble_of(response.status, explanation is not none, pause), reason }
}

// A 5xx may come from a gateway that gave up on a render that's still running. So only the
// service's own 500, or a 503 that asks for a pause, shows that nothing is being drawn.
fn trouble_of(status: u16, is_explained: Bool, pause: Duration?) -> Trouble {
  claim if status >= 500 and result is not :in_doubt {
    (status == 500 and is_explained) or (status == 503 and pause is not none)
  }

  // A fault of the service never fails a sheet at once.
  claim if result is :refused { 300 <= status < 500 and status != 408 and status != 429 }

  match status {
    408 => :stopped
    429 => :busy(pause else 1s)
    300..=499 => :refused
    500 if is_explained => :stopped
    503 if pause is some(asked) => :busy(asked)
    else => :in_doubt
  }
}
