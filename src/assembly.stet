// Stitches edges and writes exports, from the files in the output folder.
import tasks
import ./drawing { Moves, Seam }
import ./folder { Folder }
import ./plan { Plan }
import ./svg

pub fn stitch_edge(plan: Plan, folder: Folder, index: Size) -> Seam {
  // What's saved is the seam between the saved drawings of the edge's own two sheets.
  claim before Folder.save_edge(_, _, saved) {
    any Folder.load_sheet(_, first_name) returned first {
      any Folder.load_sheet(_, second_name) returned second {
        first_name == plan.sheets[plan.edges[index].first].name
          and second_name == plan.sheets[plan.edges[index].second].name
          and saved == drawing.stitch(first, second, plan.edges[index].direction)
      }
    }
  }

  edge = plan.edges[index]
  first = folder.load_sheet(plan.sheets[edge.first].name)
  second = folder.load_sheet(plan.sheets[edge.second].name)
  seam = drawing.stitch(first, second, edge.direction)
  folder.save_edge(plan.edge_name(index), seam)
  seam
}

// Reading a file doesn't let other tasks run, so this yields after each one. Otherwise a large
// export could make the renders that are under way time out.
pub fn write_export(plan: Plan, folder: Folder, index: Size) {
  // An export is only saved after all of its edges were read back, and it reads all of its sheets.
  claim before Folder.save_export(_, _, _) {
    every edge in plan.exports[index].edges { Folder.load_edge(_, plan.edge_name(edge)) returned _ }
  }

  claim if succeeds {
    every sheet in plan.exports[index].sheets {
      Folder.load_sheet(_, plan.sheets[sheet].name) returned _
    }
  }

  export = plan.exports[index]
  var moves = Map<Size, Moves>()
  for inner in export.edges {
    edge = plan.edges[inner]
    (first_moves, second_moves) = folder.load_edge(plan.edge_name(inner)).moves(edge.direction)
    for end, offset in first_moves { moves.get_or_insert(edge.first, Map())[end] = offset }
    for end, offset in second_moves { moves.get_or_insert(edge.second, Map())[end] = offset }
    _ = tasks.yield_now()
  }

  frame = svg.Frame.around(export.sheets.map(sheet => plan.sheets[sheet]))
  folder.save_export(export.name, add => {
    add(svg.opening(frame))
    for sheet in export.sheets {
      var drawn = folder.load_sheet(plan.sheets[sheet].name)
      if moves.get(sheet) is some(own_moves) { drawn.move_ends(own_moves) }
      add(svg.sheet(frame, plan.sheets[sheet], drawn))
      _ = tasks.yield_now()
    }

    add(svg.closing)
  })
}
