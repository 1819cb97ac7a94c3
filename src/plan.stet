// Reads an operator's job, and works out its edges and what each export needs.
import json { Json }

// A name becomes part of a file's name, so it's kept short and portable.
pub type Name = Text where is_name(it), "must be 1 to 100 letters, digits, - or _"

fn is_name(text: Str) -> Bool {
  1 <= text.size <= 100 and text.bytes.all(c => c is 'a'..='z' | 'A'..='Z' | '0'..='9' | '-' | '_')
}

// Columns count eastward, and rows southward.
pub data Sheet is Json { name: Name, column: i32, row: i32 }
pub data Group is Json { name: Name, sheets: List<Name> }
pub data Job is Json { region: Text, sheets: List<Sheet>, exports: List<Group> }

pub type Direction = east | south

// `second` lies in `direction` from `first`. Both are positions in the plan's sheets.
pub data Edge { first: Size, second: Size, direction: Direction }

// `edges` has the edges between two of the export's own sheets.
pub data Export { name: Name, sheets: Set<Size>, edges: List<Size> }

pub type Plan {
  pub readonly region: Text,
  pub readonly sheets: List<Sheet>,
  pub readonly edges: List<Edge>,
  pub readonly exports: List<Export>,
}
  where every edge in edges { edge.first < sheets.size and edge.second < sheets.size },
    every export in exports {
      every sheet in export.sheets { sheet < sheets.size }
    },
    every export in exports {
      every edge in export.edges {
        edge < edges.size
          and export.sheets.has(edges[edge].first)
          and export.sheets.has(edges[edge].second)
      }
    }
  // **The edges** are exactly the pairs of neighbors, and each pair is there once.
  claim every edge in @edges { joins_neighbors(edge, @sheets) }
  claim every first in 0..@sheets.size { has_edges_from(first, @sheets, @edges) }
  claim has_no_repeats(@edges)

  // **An export's edges** leave out none that's between two of its sheets.
  claim every export in @exports { covers(export.edges, export.sheets, @edges) }

spec fn lies_toward(direction: Direction, first: Sheet, second: Sheet) -> Bool {
  match direction {
    :east => second.column == first.column + 1 and second.row == first.row
    :south => second.column == first.column and second.row == first.row + 1
  }
}

spec fn joins_neighbors(edge: Edge, sheets: [Sheet]) -> Bool {
  edge.first < sheets.size
    and edge.second < sheets.size
    and lies_toward(edge.direction, sheets[edge.first], sheets[edge.second])
}

spec fn has_edges_from(first: Int, sheets: [Sheet], edges: [Edge]) -> Bool {
  0 <= first < sheets.size and every second, other in sheets {
    if lies_toward(:east, sheets[first], other) or lies_toward(:south, sheets[first], other) {
      any edge in edges { edge.first == first and edge.second == second }
    }
  }
}

spec fn has_no_repeats(edges: [Edge]) -> Bool {
  every later in 0..edges.size {
    every earlier in 0..later {
      edges[earlier].first != edges[later].first or edges[earlier].second != edges[later].second
    }
  }
}

// Whether `chosen` has every edge between two of these sheets.
spec fn covers(chosen: [Size], sheets: Set<Size>, edges: [Edge]) -> Bool {
  every index, edge in edges {
    if sheets.has(edge.first) and sheets.has(edge.second) { chosen.has(index) }
  }
}

pub type Mistake =
  | repeated_sheet(Name)
  | repeated_export(Name)
  | same_place(Name, Name)
  | empty_export(Name)
  | unknown_sheet(export: Name, sheet: Name)

pub Mistake is Shown {
  fn text(self) -> LogLine {
    match self {
      :repeated_sheet(name) => "two sheets are named {name}"
      :repeated_export(name) => "two exports are named {name}"
      :same_place(one, other) => "sheets {one} and {other} are in the same place"
      :empty_export(name) => "export {name} has no sheets"
      :unknown_sheet(export, sheet) => "export {export} needs {sheet}, which isn't a sheet"
    }
  }
}

pub fn Plan.new(job: Job) -> Plan {
  // The plan has the job's sheets and exports, and each export has just the sheets that it names.
  claim if succeeds { result.region == job.region and result.sheets == job.sheets }
  claim if succeeds { are_exports_of(job, result.exports) }

  if repeated(job.sheets.map(sheet => sheet.name)) is some(name) {
    fail Mistake.repeated_sheet(name)
  }

  if repeated(job.exports.map(group => group.name)) is some(name) {
    fail Mistake.repeated_export(name)
  }

  edges = find_edges(job.sheets)
  exports = find_exports(job, edges)
  Plan { region: job.region, sheets: job.sheets, edges, exports }
}

spec fn are_exports_of(job: Job, exports: [Export]) -> Bool {
  exports.size == job.exports.size and every index, export in exports {
    export.name == job.exports[index].name
      and are_named(export.sheets, job.exports[index].sheets, job.sheets)
  }
}

spec fn are_named(chosen: Set<Size>, names: [Name], sheets: [Sheet]) -> Bool {
  (every index in chosen { index < sheets.size and names.has(sheets[index].name) })
    and every name in names {
      any index in chosen { index < sheets.size and sheets[index].name == name }
    }
}

// No sheet's name has a plus, so no two edges have the same name.
pub fn Plan.edge_name(self, edge: Size) -> Text {
  require edge < @edges.size
  claim never panics

  "{@sheets[@edges[edge].first].name}+{@sheets[@edges[edge].second].name}"
}

// Ignores case, since some disks would keep A1 and a1 in one file.
fn repeated(names: [Name]) -> Name? {
  var seen = Set<Text>()
  for name in names {
    if not seen.add(name.lower_ascii()) { return name }
  }

  none
}

fn Sheet.place(self) -> (Int, Int) { (Int(@column), Int(@row)) }

fn index_by_place(sheets: [Sheet]) -> Map<(Int, Int), Size> {
  claim if succeeds {
    every index, sheet in sheets { result.get(sheet.place()) == index }
  }

  claim if succeeds {
    every place, index in result { index < sheets.size and sheets[index].place() == place }
  }

  var by_place = Map<(Int, Int), Size>()
  for index, sheet in sheets {
    if by_place.get(sheet.place()) is some(other) {
      fail Mistake.same_place(sheets[other].name, sheet.name)
    }

    by_place[sheet.place()] = index
  }

  by_place
}

fn find_edges(sheets: [Sheet]) -> List<Edge> {
  claim if succeeds {
    every edge in result { joins_neighbors(edge, sheets) }
  }

  claim if succeeds {
    every first in 0..sheets.size { has_edges_from(first, sheets, result) }
  }

  claim if succeeds { has_no_repeats(result) }

  by_place = index_by_place(sheets)
  var edges = List<Edge>()
  for first, sheet in sheets {
    invariant every edge in edges { edge.first < first and joins_neighbors(edge, sheets) }
    invariant every seen in 0..first { has_edges_from(seen, sheets, edges) }

    (column, row) = sheet.place()
    if by_place.get((column + 1, row)) is some(second) {
      edges.push(Edge { first, second, direction: :east })
    }

    if by_place.get((column, row + 1)) is some(second) {
      edges.push(Edge { first, second, direction: :south })
    }
  }

  edges
}

fn find_exports(job: Job, edges: [Edge]) -> List<Export> {
  claim if succeeds {
    every export in result { covers(export.edges, export.sheets, edges) }
  }

  claim if succeeds { are_exports_of(job, result) }

  var by_name = Map<Text, Size>()
  for index, sheet in job.sheets {
    invariant every name, seen in by_name { seen < index and job.sheets[seen].name == name }

    by_name[sheet.name] = index
  }

  edges_from = group_by_first(edges, job.sheets.size)
  var exports = List<Export>()
  for at, group in job.exports {
    invariant exports.size == at

    if group.sheets.is_empty() { fail Mistake.empty_export(group.name) }

    var sheets = Set<Size>()
    for seen, name in group.sheets {
      invariant are_named(sheets, group.sheets[..seen], job.sheets)

      sheets.add(by_name.get(name) else fail Mistake.unknown_sheet(group.name, name))
    }

    exports.push(Export {
      name: group.name,
      sheets,
      edges: edges_between(sheets, edges, edges_from),
    })
  }

  exports
}

spec fn is_grouped(edges: [Edge], edges_from: [List<Size>]) -> Bool {
  every index, edge in edges {
    edge.first < edges_from.size and edges_from[edge.first].has(index)
  }
}

// Lists, for each sheet, the edges that it's the first sheet of.
fn group_by_first(edges: [Edge], sheet_count: Size) -> List<List<Size>> {
  claim is_grouped(edges, result)

  var edges_from = List.filled(sheet_count, List<Size>())
  for index, edge in edges { edges_from[edge.first].push(index) }

  edges_from
}

fn edges_between(sheets: Set<Size>, edges: [Edge], edges_from: [List<Size>]) -> List<Size> {
  claim if is_grouped(edges, edges_from) { covers(result, sheets, edges) }

  var found = List<Size>()
  for sheet in sheets {
    invariant if is_grouped(edges, edges_from) {
      every index, edge in edges {
        if sheets.has(edge.first) and not _rest.has(edge.first) and sheets.has(edge.second) {
          found.has(index)
        }
      }
    }

    found.append(edges_from[sheet].filter(edge => sheets.has(edges[edge].second)))
  }

  found
}
