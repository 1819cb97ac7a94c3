import system { FakeDisk }

with Fs, Disk, FileInfo, FileControl = FakeDisk.new()

fn job_for(region: Str) -> Job { Job { region, sheets: [], exports: [] } }

test "a folder keeps its work, for one job and one run at a time" {
  drawing = Drawing { sheet: "a", lines: [] }
  first = open("out", job_for("vale"))
  expect open("out", job_for("vale")) fails Unusable.in_use
  first.save_sheet("a", drawing)
  _ = take first

  expect open("out", job_for("fell")) fails Unusable.other_job
  expect open("out", job_for("vale")).load_sheet("a") == drawing
}

test "someone else's files are left alone" {
  part: Path =
    each("out/exports", "out/progress/sheets", "out/progress/edges", "out/progress/leases")
  io.make_folders(part)
  io.save("{part}/north.svg", "precious")
  expect open("out", job_for("vale")) fails Unusable.not_ours
}

test "a damaged file is named" {
  folder = open("out", job_for("vale"))
  io.save("out/progress/sheets/a.json", "\{")
  expect folder.load_sheet("a") fails Damaged { file: "out/progress/sheets/a.json", .. }
}
