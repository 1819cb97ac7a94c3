import io
import system { FakeDisk }
import ./drawing { Drawing, Line, Points }
import ./plan { Group, Job, Sheet }

with Fs, Disk, FileInfo, FileControl = FakeDisk.new()

fn road(sheet: Str, points: Points) -> Drawing {
  Drawing { sheet, lines: [Line { kind: :road, id: "M4", points }] }
}

test "an export shows the joins between its own sheets, and no others" {
  job = Job {
    region: "vale",
    sheets: [
      Sheet { name: "a", column: 0, row: 0 },
      Sheet { name: "b", column: 1, row: 0 },
      Sheet { name: "c", column: 1, row: 1 },
    ],
    exports: [
      Group { name: "north", sheets: ["a", "b"] },
      Group { name: "all", sheets: ["a", "b", "c"] },
    ],
  }

  plan = Plan(job)
  out = folder.open("out", job)
  out.save_sheet("a", road("a", [(0, 300), (1000, 300)]))
  out.save_sheet("b", road("b", [(0, 308), (600, 1000)]))
  out.save_sheet("c", road("c", [(604, 0), (500, 500)]))
  for edge in 0..2 { expect stitch_edge(plan, out, edge).joins.size == 1 }
  for export in 0..2 { write_export(plan, out, export) }

  north = io.read_text("out/exports/north.svg")
  expect north.contains(`"0,300 1000,304"`) and north.contains(`"0,304 600,1000"`)
  expect north.count("<polyline") == 2

  all = io.read_text("out/exports/all.svg")
  expect all.contains(`"0,304 602,1000"`) and all.contains(`"602,0 500,500"`)
}
