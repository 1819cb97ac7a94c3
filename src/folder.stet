// The output folder. Each piece of work is one file, which is saved whole or not at all.
//
//     exports/NAME.svg
//     progress/job.json
//     progress/sheets/NAME.json
//     progress/edges/NAME+NAME.json
//     progress/leases/NAME.json
import io
import json { Json }
import ./drawing { Drawing, Seam }
import ./plan { Job }

pub unique type Folder { root: Path, lock: io.Lock }

data SavedJob { job: Job }
data SavedSheet { drawing: Drawing }
data SavedEdge { seam: Seam }

// A lease is saved for as long as the service may be drawing a sheet, so that a run that follows a
// kill knows of that render.
pub data Lease { start: Moment, deadline: Moment }

pub Lease is Json { is_saved = true }
SavedJob is Json { is_saved = true }
SavedSheet is Json { is_saved = true }
SavedEdge is Json { is_saved = true }

// Why a folder can't be used for this run.
pub type Unusable = in_use | other_job | not_ours

pub Unusable is Shown {
  fn text(self) -> LogLine {
    match self {
      :in_use => "another run is using the output folder"
      :other_job => "the output folder belongs to a different job"
      :not_ours => "the output folder already has files where this job's would go"
    }
  }
}

pub data Damaged { file: Text, problem: json.Error }

pub Damaged is Shown {
  fn text(self) -> LogLine { "{@file} is damaged: {@problem}" }
}

// Makes the folder if it's new, and keeps other runs out of it until the result is dropped.
pub fn open(root: Path, job: Job) -> Folder {
  io.make_folders("{root}/progress")
  lock = io.lock("{root}/progress/", 0s) catch io.Error { reason: :busy, .. } {
    fail Unusable.in_use
  }

  parts: List<Path> = [
    "{root}/exports",
    "{root}/progress/sheets",
    "{root}/progress/edges",
    "{root}/progress/leases",
  ]
  job_file: Path = "{root}/progress/job.json"
  if io.exists(job_file) {
    if load<SavedJob>(job_file).job != job { fail Unusable.other_job }
  } else {
    for part in parts {
      if io.exists(part) and not io.list_names(part).is_empty() { fail Unusable.not_ours }
    }

    io.save(job_file, json.encode(SavedJob { job }))
  }

  // An earlier run may have been killed between saving a file and syncing its name. This run will
  // build on that file, so it has to survive a power cut.
  for part in parts { io.make_folders(part) }
  io.sync_all(parts + ["{root}/progress"])
  Folder { root, lock }
}

fn load<T: Json + Owned>(file: Path) -> T {
  json.decode_saved<T>(io.read(file)) catch json.Error(problem) {
    fail Damaged { file: "{file}", problem }
  }
}

pub fn Folder.sheet_file(self, name: Str) -> Path { "{@root}/progress/sheets/{name}.json" }
pub fn Folder.edge_file(self, name: Str) -> Path { "{@root}/progress/edges/{name}.json" }
pub fn Folder.export_file(self, name: Str) -> Path { "{@root}/exports/{name}.svg" }
fn Folder.lease_file(self, name: Str) -> Path { "{@root}/progress/leases/{name}.json" }

// `io.save` writes a file whole or not at all, and a durable one survives a power cut.
spec fn was_saved(file: Path, contents: [u8]) -> Bool {
  io.save(file, contents, durable: true) returned _
}

spec fn was_read(file: Path) -> Bool { io.read(file) returned _ }

pub fn Folder.save_sheet(self, name: Str, take drawing: Drawing) {
  claim if succeeds {
    was_saved(@sheet_file(name), json.encode(SavedSheet { drawing }))
  }

  io.save(@sheet_file(name), json.encode(SavedSheet { drawing }))
}

pub fn Folder.load_sheet(self, name: Str) -> Drawing {
  claim if succeeds { was_read(@sheet_file(name)) }

  load<SavedSheet>(@sheet_file(name)).drawing
}

pub fn Folder.save_edge(self, name: Str, seam: Seam) {
  claim if succeeds { was_saved(@edge_file(name), json.encode(SavedEdge { seam })) }

  io.save(@edge_file(name), json.encode(SavedEdge { seam }))
}

pub fn Folder.load_edge(self, name: Str) -> Seam {
  claim if succeeds { was_read(@edge_file(name)) }

  load<SavedEdge>(@edge_file(name)).seam
}

pub fn Folder.save_export<E>(
  self,
  name: Str,
  fill: fn(fn([u8]) fails io.Error) fails E | io.Error,
) {
  claim if succeeds {
    io.save_with(path: @export_file(name), durable: true) returned _
  } except [fill]

  io.save_with(@export_file(name), fill)
}

pub fn Folder.save_lease(self, sheet: Str, lease: Lease) {
  claim if succeeds { was_saved(@lease_file(sheet), json.encode(lease)) }

  io.save(@lease_file(sheet), json.encode(lease))
}

pub fn Folder.load_lease(self, sheet: Str) -> Lease? {
  claim if succeeds and result is none { io.exists(@lease_file(sheet)) returned false }
  claim if succeeds and result is not none { was_read(@lease_file(sheet)) }

  if io.exists(@lease_file(sheet)) { load<Lease>(@lease_file(sheet)) } else { none }
}

// If a power cut brings the lease back, the next run only waits longer than it had to.
pub fn Folder.remove_lease(self, sheet: Str) {
  claim before io.remove(removed, _) { removed == @lease_file(sheet) }
  claim if succeeds { io.remove returned _ }

  io.remove(@lease_file(sheet), durable: false)
}
