const west = Sheet { name: "a", column: -1, row: 5 }
const east = Sheet { name: "b", column: 1, row: 4 }

test "an export is framed around its own sheets" {
  frame = Frame.around([west, east])
  expect opening(frame).contains(`viewBox="0 0 3000 2000"`)

  blank = Drawing { sheet: "a", lines: [] }
  expect sheet(frame, west, blank).starts_with(`<svg x="0" y="1000"`)
  expect sheet(frame, east, blank).starts_with(`<svg x="2000" y="0"`)
}

test "roads are drawn over rivers" {
  lines: List<Line> = [
    Line { kind: :road, id: "M4", points: [(0, 1), (2, 3)] },
    Line { kind: :river, id: "Avon", points: [(4, 5), (6, 7)] },
  ]
  expect sheet(Frame.around([west]), west, Drawing { sheet: "a", lines }).contains("""
    <polyline class="river" data-id="Avon" points="4,5 6,7"></polyline>
    <polyline class="road" data-id="M4" points="0,1 2,3"></polyline>
    """)
}

test "an id from the service can't add markup, or characters that XML forbids" {
  line = Line { kind: :road, id: "\"><script>\u{1}\u{ffff}", points: [(0, 0), (1, 1)] }
  text = sheet(Frame.around([west]), west, Drawing { sheet: "a", lines: [line] })
  expect not text.contains(each("<script", "\u{1}", "\u{ffff}"))
}
