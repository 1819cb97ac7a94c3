const sheet = Sheet { name: "a", column: 3, row: -4 }
const empty_drawing = `{"sheet":"a","lines":[]}`

fn draw() -> Drawing {
  at("http://render.example").draw("vale", sheet, Moment.epoch(), 5s)
}

fn trouble_after(reply: web.SendResult) -> Trouble? {
  var http = web.FakeHttp { replies: [reply] }
  with Http = edit http {
    _ = draw() catch Failure(failure) { return failure.trouble }
  }

  none
}

test "a request names the sheet and its deadline, and has a connection of its own" {
  var http = web.FakeHttp { replies: [web.reply(200, empty_drawing)] }
  with Http = edit http { expect draw() == Drawing { sheet: "a", lines: [] } }
  expect http.sent[0].headers.has(("connection", "close"))
  expect http.sent[0].body.utf8_lossy()
    == `{"region":"vale","sheet":"a","column":3,"row":-4,"deadline":"1970-01-01T00:00:00.000Z"}`
}

test "a render is in doubt unless the answer shows that it has ended" {
  expect trouble_after(:timed_out) == :in_doubt
  expect trouble_after(web.reply(each(202, 500, 502, 503, 504))) == :in_doubt
  expect trouble_after(web.reply(504, `{"render_error":"late"}`)) == :in_doubt
  expect trouble_after(web.reply(500, `{"render_error":"out of ink"}`)) == :stopped
  expect trouble_after(web.reply(408)) == :stopped
  expect trouble_after(web.reply(429)) == :busy(1s)
}

test "a call that broke off is in doubt, unless it never left" {
  expect trouble_after(:canceled(none)) == :in_doubt
  expect trouble_after(:lost(:no_response)) == :in_doubt
  expect trouble_after(:truncated(200, :timed_out)) == :in_doubt
  expect trouble_after(:too_large(502, :body)) == :in_doubt
  expect trouble_after(:not_sent(:timed_out)) == :stopped
}

test "a wrong drawing that may have been cut off is in doubt" {
  :response(response) = web.reply(200, `{"sheet":"a","li`) else panic("a reply is a response")
  expect trouble_after(:response(web.Response { ..response, maybe_truncated: true })) == :in_doubt
}

test "a busy service gets the pause that it asks for, up to 5 minutes" {
  (asked, pause) = each(
    ("0", 0s),
    ("299", 299s),
    ("300", 5m),
    ("301", 5m),
    ("30000", 5m),
    ("Fri, 31 Dec 9999 23:59:59 GMT", 5m),
    ("Thu, 01 Jan 1970 00:00:00 GMT", 0s),
  )
  expect trouble_after(web.reply(each(429, 503), headers: [("retry-after", asked)])) == :busy(pause)
}

test "a refusal is final" {
  expect trouble_after(web.reply(each(300, 301, 400, 404, 422, 499))) == :refused
  expect trouble_after(:too_large(200, :body)) == :refused
}

test "a drawing that's wrong isn't accepted" {
  body = each(
    "<html>",
    `{"sheet":"b","lines":[]}`,
    `{"sheet":"a","lines":[{"kind":"road","id":"M4","points":[[0,0]]}]}`,
    `{"sheet":"a","lines":[{"kind":"road","id":"M4","points":[[0,0],[0,1001]]}]}`,
  )
  expect trouble_after(web.reply(200, body)) == :stopped
}

// Both would be read as "Rh\u{fffd}ne", and then be stitched as one river.
test "an id with half of a surrogate pair isn't accepted" {
  id = each(`Rh\udcf4ne`, `Rh\udceene`)
  body = `{"sheet":"a","lines":[{"kind":"river","id":"ID","points":[[0,5],[9,9]]}]}`
  expect trouble_after(web.reply(200, body.replace("ID", id))) == :stopped
}

test "a drawing may have fields of the service's own, and whole numbers written as floats" {
  extra = each(`"a label"`, `"cut \ud83d"`, `{"deep":[[[1.5,null]]]}`, `{"x":1,"x":2}`)
  body = `{"sheet":"a","note":EXTRA,"lines":[{"kind":"road","id":"\ud83d\ude97","points":[[0,5.0],[9,9]]}]}`
  expect trouble_after(web.reply(200, body.replace("EXTRA", extra))) is none
}
