// Stitches edges and writes exports, from the files in the output folder.
import tasks
import ./drawing { Moves, Seam }
import ./folder { Folder }
import ./plan { Plan }
import ./svg

pub fn stitch_edge(plan: Plan, folder: Folder, index: Size) -> Seam {
  edge = plan.edges[index]
  first = folder.load_sheet(plan.sheets[edge.first].name)
  second = folder.load_sheet(plan.sheets[edge.second].name)
  seam = drawing.stitch(first, second, edge.direction)
  folder.save_edge(plan.edge_name(index), seam)
  seam
}

// Reading a file doesn't let other tasks run, so this yields after each one. Otherwise a large
// export could make the renders that are under way time out.
pub fn write_export(plan: Plan, folder: Folder, index: Size) {
  export = plan.exports[index]
  var moves = Map<Size, Moves>()
  for inner in export.edges {
    edge = plan.edges[inner]
    (first_moves, second_moves) = folder.load_edge(plan.edge_name(inner)).moves(edge.direction)
    for end, offset in first_moves { moves.get_or_insert(edge.first, Map())[end] = offset }
    for end, offset in second_moves { moves.get_or_insert(edge.second, Map())[end] = offset }
    _ = tasks.yield_now()
  }

  frame = svg.Frame.around(export.sheets.map(sheet => plan.sheets[sheet]))
  folder.save_export(export.name, add => {
    add(svg.opening(frame))
    for sheet in export.sheets {
      var drawn = folder.load_sheet(plan.sheets[sheet].name)
      if moves.get(sheet) is some(own_moves) { drawn.move_ends(own_moves) }
      add(svg.sheet(frame, plan.sheets[sheet], drawn))
      _ = tasks.yield_now()
    }

    add(svg.closing)
  })
}
