// Reads an operator's job, and works out its edges and what each export needs.
import json { Json }

// A name becomes part of a file's name, so it's kept short and portable.
pub type Name = Text where is_name(it), "must be 1 to 100 letters, digits, - or _"

fn is_name(text: Str) -> Bool {
  1 <= text.size <= 100 and text.bytes.all(c => c is 'a'..='z' | 'A'..='Z' | '0'..='9' | '-' | '_')
}

// Columns count eastward, and rows southward.
pub data Sheet is Json { name: Name, column: i32, row: i32 }
pub data Group is Json { name: Name, sheets: List<Name> }
pub data Job is Json { region: Text, sheets: List<Sheet>, exports: List<Group> }

pub type Direction = east | south

// `second` lies in `direction` from `first`. Both are positions in the plan's sheets.
pub data Edge { first: Size, second: Size, direction: Direction }

// `edges` has the edges between two of the export's own sheets.
pub data Export { name: Name, sheets: Set<Size>, edges: List<Size> }

pub data Plan { region: Text, sheets: List<Sheet>, edges: List<Edge>, exports: List<Export> }
  where every edge in edges { edge.first < sheets.size and edge.second < sheets.size },
    every export in exports {
      every sheet in export.sheets { sheet < sheets.size }
    },
    every export in exports {
      every edge in export.edges {
        edge < edges.size
          and export.sheets.has(edges[edge].first)
          and export.sheets.has(edges[edge].second)
      }
    }

pub type Mistake =
  | repeated_sheet(Name)
  | repeated_export(Name)
  | same_place(Name, Name)
  | empty_export(Name)
  | unknown_sheet(export: Name, sheet: Name)

pub Mistake is Shown {
  fn text(self) -> LogLine {
    match self {
      :repeated_sheet(name) => "two sheets are named {name}"
      :repeated_export(name) => "two exports are named {name}"
      :same_place(one, other) => "sheets {one} and {other} are in the same place"
      :empty_export(name) => "export {name} has no sheets"
      :unknown_sheet(export, sheet) => "export {export} needs {sheet}, which isn't a sheet"
    }
  }
}

pub fn Plan.new(job: Job) -> Plan {
  if repeated(job.sheets.map(sheet => sheet.name)) is some(name) {
    fail Mistake.repeated_sheet(name)
  }

  if repeated(job.exports.map(group => group.name)) is some(name) {
    fail Mistake.repeated_export(name)
  }

  edges = find_edges(job.sheets)
  exports = find_exports(job, edges)
  Plan { region: job.region, sheets: job.sheets, edges, exports }
}

// No sheet's name has a plus, so no two edges have the same name.
pub fn Plan.edge_name(self, edge: Size) -> Text {
  "{@sheets[@edges[edge].first].name}+{@sheets[@edges[edge].second].name}"
}

// Ignores case, since some disks would keep A1 and a1 in one file.
fn repeated(names: [Name]) -> Name? {
  var seen = Set<Text>()
  for name in names {
    if not seen.add(name.lower_ascii()) { return name }
  }

  none
}

fn find_edges(sheets: [Sheet]) -> List<Edge> {
  var by_place = Map<(Int, Int), Size>()
  for index, sheet in sheets {
    place = (Int(sheet.column), Int(sheet.row))
    if by_place.get(place) is some(other) {
      fail Mistake.same_place(sheets[other].name, sheet.name)
    }

    by_place[place] = index
  }

  var edges = List<Edge>()
  for (column, row), first in by_place {
    if by_place.get((column + 1, row)) is some(second) {
      edges.push(Edge { first, second, direction: :east })
    }

    if by_place.get((column, row + 1)) is some(second) {
      edges.push(Edge { first, second, direction: :south })
    }
  }

  edges
}

fn find_exports(job: Job, edges: [Edge]) -> List<Export> {
  var by_name = Map<Text, Size>()
  for index, sheet in job.sheets { by_name[sheet.name] = index }

  var edges_from = List.filled(job.sheets.size, List<Size>())
  for index, edge in edges { edges_from[edge.first].push(index) }

  var exports = List<Export>()
  for group in job.exports {
    if group.sheets.is_empty() { fail Mistake.empty_export(group.name) }

    var sheets = Set<Size>()
    for name in group.sheets {
      sheets.add(by_name.get(name) else fail Mistake.unknown_sheet(group.name, name))
    }

    var inner_edges = List<Size>()
    for sheet in sheets {
      inner_edges.append(edges_from[sheet].filter(edge => sheets.has(edges[edge].second)))
    }

    exports.push(Export { name: group.name, sheets, edges: inner_edges })
  }

  exports
}
