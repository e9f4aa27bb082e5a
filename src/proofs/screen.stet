// What the rows and the marks of a survey cover.
part of screen

spec fn Screen.has_laid_out(
  self,
  count: Int,
  places: [Place],
  edges: [Edge],
  first_shift: Int,
  size: Int,
) -> Bool {
  count <= @references.size and every at in 0..count {
    every shift in first_shift..@references[at].size - @min_pairs + 1 {
      is_laid_out(places, edges, at, @references[at].size, shift, size)
    }
  }
}

spec fn is_marked(marks: [Mark], row: Int, lane: Int) -> Bool {
  any mark in marks { has_bit(mark.quads, lanes * (row - mark.row) + lane) }
}

spec fn are_marked(rows: [Row], least: F32, marks: [Mark], count: Int) -> Bool {
  count <= rows.size and every row in 0..count {
    every lane in 0..lanes {
      if rows[row][lane] >= least { is_marked(marks, row, lane) }
    }
  }
}

spec fn is_edge_marked(rows: [Row], least: F32, marks: [Mark], edge: Edge, size: Int) -> Bool {
  every lane in 0..lanes {
    if edge.row < rows.size and (rows[edge.row][lane] >= least or size > edge.years) {
      is_marked(marks, edge.row, lane)
    }
  }
}
