import io
import system { FakeDisk }
import ./drawing { Drawing, Kind, Line, Point, Points }
import ./plan { Group, Job, Sheet }

with Fs, Disk, FileInfo, FileControl = FakeDisk.new()

fn road(sheet: Str, points: Points) -> Drawing {
  Drawing { sheet, lines: [Line { kind: :road, id: "M4", points }] }
}

test "an export shows the joins between its own sheets, and no others" {
  job = Job {
    region: "vale",
    sheets: [
      Sheet { name: "a", column: 0, row: 0 },
      Sheet { name: "b", column: 1, row: 0 },
      Sheet { name: "c", column: 1, row: 1 },
    ],
    exports: [
      Group { name: "north", sheets: ["a", "b"] },
      Group { name: "all", sheets: ["a", "b", "c"] },
    ],
  }

  plan = Plan(job)
  out = folder.open("out", job)
  out.save_sheet("a", road("a", [(0, 300), (1000, 300)]))
  out.save_sheet("b", road("b", [(0, 308), (600, 1000)]))
  out.save_sheet("c", road("c", [(604, 0), (500, 500)]))
  for edge in 0..2 { expect stitch_edge(plan, out, edge).joins.size == 1 }
  for export in 0..2 { write_export(plan, out, export) }

  north = io.read_text("out/exports/north.svg")
  expect north.contains(`"0,300 1000,304"`) and north.contains(`"0,304 600,1000"`)
  expect north.count("<polyline") == 2

  all = io.read_text("out/exports/all.svg")
  expect all.contains(`"0,304 602,1000"`) and all.contains(`"602,0 500,500"`)
}

// A line across one of the four edges of a 2 by 2 grid, whose halves miss each other by `gap`.
type GridEdge = ab | cd | ac | bd
type Gap = Int where -12 <= it <= 12
data Crosser { edge: GridEdge, kind: Kind, gap: Gap, is_backward: Bool }
type Crossers = List<Crosser> where it.size <= 8

// The crosser's half in each of its two sheets, given how far along the edge each one ends.
fn halves(crosser: Crosser, id: Str, first: Int, second: Int) -> List<(Text, Line)> {
  ends: [Point; 2] = match crosser.edge {
    :ab | :cd => [(1000, first), (0, second)]
    :ac | :bd => [(first, 1000), (second, 0)]
  }

  [0, 1].map(half => {
    points: Points = if crosser.is_backward {
      [ends[half], (500, 500)]
    } else {
      [(500, 500), ends[half]]
    }

    (Text(crosser.edge.name[half..half + 1]), Line { kind: crosser.kind, id, points })
  })
}

// Reads an export back as one row for each line, with the name of the sheet that it's drawn in.
fn lines_in(export: Str) -> List<Text> {
  var rows = List<Text>()
  for part in export.split_text("</text>") {
    name = part.cut_last('>').1 else continue
    for row in part.lines() {
      if row.starts_with("<polyline") { rows.push("{name} {row}") }
    }
  }

  rows.sorted()
}

test "an export has every line once, and the halves that are close enough meet" (
  crossers: Crossers,
) {
  set_time_limit(120s)
  var drawn = Map<Text, List<Line>>(), expected = List<Text>()
  for index, crosser in crossers {
    (id, first) = ("L{index}", 100 + 5 * index)
    second = first + crosser.gap
    for (sheet, line) in halves(crosser, id, first, second) {
      drawn.get_or_insert(sheet, []).push(line)
    }

    middle = (first + second) / 2
    (first_end, second_end) = if crosser.gap.abs() <= 10 {
      (middle, middle)
    } else {
      (first, second)
    }

    for (sheet, line) in halves(crosser, id, first_end, second_end) {
      points = line.points.map(((x, y)) => "{x},{y}").join(" ")
      expected.push(
        "{sheet} <polyline class=\"{line.kind.name}\" data-id=\"{id}\" points=\"{points}\"></polyline>"
      )
    }
  }

  sheets: List<Sheet> = [
    Sheet { name: "d", column: 1, row: 1 },
    Sheet { name: "a", column: 0, row: 0 },
    Sheet { name: "c", column: 0, row: 1 },
    Sheet { name: "b", column: 1, row: 0 },
  ]
  job = Job {
    region: "vale",
    sheets,
    exports: [Group { name: "all", sheets: ["b", "d", "a", "c"] }],
  }

  plan = Plan(job)
  out = folder.open("out", job)
  for sheet in sheets {
    out.save_sheet(sheet.name, Drawing {
      sheet: sheet.name,
      lines: copy drawn.get(sheet.name) else [],
    })
  }

  for edge in 0..4 { _ = stitch_edge(plan, out, edge) }
  write_export(plan, out, 0)
  expect lines_in(io.read_text("out/exports/all.svg")) == expected.sorted()
}

test "an export isn't written, even in part, while a file that it needs is missing" {
  sheets: List<Sheet> = [
    Sheet { name: "a", column: 0, row: 0 },
    Sheet { name: "b", column: 0, row: 1 },
  ]
  job = Job { region: "vale", sheets, exports: [Group { name: "both", sheets: ["a", "b"] }] }
  plan = Plan(job)
  out = folder.open("out", job)
  for name in ["a", "b"] { out.save_sheet(name, road(name, [(300, 0), (300, 1000)])) }
  _ = stitch_edge(plan, out, 0)

  io.remove(each(out.sheet_file("a"), out.sheet_file("b"), out.edge_file("a+b")))
  expect write_export(plan, out, 0) fails io.Error { reason: :missing, .. }
  expect io.list_names("out/exports").is_empty()
}
