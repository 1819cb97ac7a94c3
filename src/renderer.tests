const sheet = Sheet { name: "a", column: 3, row: -4 }
const empty_drawing = `{"sheet":"a","lines":[]}`

fn draw() -> Drawing {
  at("http://render.example").draw("vale", sheet, Moment.epoch(), 5s)
}

fn trouble_after(reply: web.SendResult) -> Trouble? {
  var http = web.FakeHttp { replies: [reply] }
  with Http = edit http {
    _ = draw() catch Failure(failure) { return failure.trouble }
  }

  none
}

test "a request names the sheet and its deadline" {
  var http = web.FakeHttp { replies: [web.reply(200, empty_drawing)] }
  with Http = edit http { expect draw() == Drawing { sheet: "a", lines: [] } }
  expect http.sent[0].body.utf8_lossy()
    == `{"region":"vale","sheet":"a","column":3,"row":-4,"deadline":"1970-01-01T00:00:00.000Z"}`
}

test "a render is in doubt unless the answer shows that it has ended" {
  expect trouble_after(:timed_out) == :in_doubt
  expect trouble_after(web.reply(each(202, 500, 502, 503, 504))) == :in_doubt
  expect trouble_after(web.reply(504, `{"render_error":"late"}`)) == :in_doubt
  expect trouble_after(web.reply(500, `{"render_error":"out of ink"}`)) == :stopped
  expect trouble_after(web.reply(408)) == :stopped
  expect trouble_after(web.reply(429)) == :busy(1s)
}

test "a refusal is final" {
  expect trouble_after(web.reply(each(301, 400, 404, 422))) == :refused
}

test "a drawing that's wrong isn't accepted" {
  body = each(
    "<html>",
    `{"sheet":"b","lines":[]}`,
    `{"sheet":"a","lines":[{"kind":"road","id":"M4","points":[[0,0]]}]}`,
    `{"sheet":"a","lines":[{"kind":"road","id":"M4","points":[[0,0],[0,1001]]}]}`,
  )
  expect trouble_after(web.reply(200, body)) == :stopped
}
