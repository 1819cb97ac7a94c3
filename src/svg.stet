// Draws an export as SVG. It's made a sheet at a time, so a large one needn't fit in memory.
import markup
import ./drawing { Drawing, Kind, Line, sheet_size }
import ./plan { Sheet }

// The smallest block of the grid that holds an export's sheets.
pub data Frame { west: i32, north: i32, east: i32, south: i32 }

pub fn Frame.around(sheets: [Sheet]) -> Frame {
  first = sheets.first() else panic("a plan has no empty export")
  var frame = Frame { west: first.column, north: first.row, east: first.column, south: first.row }
  for sheet in sheets {
    frame.west = min(frame.west, sheet.column)
    frame.north = min(frame.north, sheet.row)
    frame.east = max(frame.east, sheet.column)
    frame.south = max(frame.south, sheet.row)
  }

  frame
}

fn distance(from: Int, to: Int) -> Int { (to - from) * sheet_size }

pub fn opening(frame: Frame) -> Text {
  width = distance(frame.west, frame.east) + sheet_size
  height = distance(frame.north, frame.south) + sheet_size
  """
    <svg xmlns="http://www.w3.org/2000/svg" viewBox="0 0 {width} {height}">
    <style>
    rect \{ fill: #f6f2e4; stroke: #cfc8b0; stroke-width: 2 }
    text \{ fill: #8a8268; font: 36px sans-serif }
    polyline \{ fill: none; stroke-linecap: round; stroke-linejoin: round }
    .river \{ stroke: #5b9bd5; stroke-width: 14 }
    .road \{ stroke: #c8553d; stroke-width: 8 }
    </style>

    """
}

pub const closing = "</svg>\n"

// The inner svg clips the sheet to its square. Rivers are drawn first, so roads bridge them.
pub fn sheet(frame: Frame, place: Sheet, drawing: Drawing) -> Text {
  x = distance(frame.west, place.column)
  y = distance(frame.north, place.row)
  var lines = List<Html>()
  for kind in [Kind.river, Kind.road] {
    for line in drawing.lines {
      if line.kind == kind { lines.push(polyline(line)) }
    }
  }

  group: Html = """
    <svg x="{x}" y="{y}" width="{sheet_size}" height="{sheet_size}">
    <rect width="{sheet_size}" height="{sheet_size}"></rect>
    {lines}<text x="24" y="56">{place.name}</text>
    </svg>

    """
  group.xml()
}

fn polyline(line: Line) -> Html {
  points = line.points.map(((x, y)) => "{x},{y}").join(" ")
  """
    <polyline class="{line.kind.name}" data-id="{markup.attribute_text(line.id)}" points="{points}"></polyline>

    """
}
