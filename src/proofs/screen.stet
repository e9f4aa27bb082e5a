// What the rows and the marks of a survey cover.
part of screen

spec fn Screen.has_laid_out(
  self,
  count: Int,
  places: [Place],
  edges: [Edge],
  first_shift: Int,
  size: Int,
) -> Bool {
  count <= @references.size and every at in 0..count {
    every shift in first_shift..@references[at].size - @min_pairs + 1 {
      is_laid_out(places, edges, at, @references[at].size, shift, size)
    }
  }
}

spec fn is_marked(marks: [Mark], row: Int, lane: Int) -> Bool {
  any mark in marks { has_bit(mark.groups, lanes * (row - mark.row) + lane) }
}

spec fn are_marked(rows: [Row], least: F32, marks: [Mark], count: Int) -> Bool {
  count <= rows.size and every row in 0..count {
    every lane in 0..lanes {
      if rows[row][lane] >= least { is_marked(marks, row, lane) }
    }
  }
}

spec fn is_edge_marked(rows: [Row], least: F32, marks: [Mark], edge: Edge, size: Int) -> Bool {
  every lane in 0..lanes {
    if edge.row < rows.size and (rows[edge.row][lane] >= least or size > edge.years) {
      is_marked(marks, edge.row, lane)
    }
  }
}

proof fn marks_grow(before: [Mark], now: [Mark], mark: Mark) {
  require now == before + [mark] or (now == before and mark.groups == 0)
  claim every row: Int {
    every lane in 0..lanes {
      is_marked(now, row, lane)
        == (is_marked(before, row, lane) or has_bit(mark.groups, lanes * (row - mark.row) + lane))
    }
  }
}

proof fn one_more_mark(
  rows: [Row],
  least: F32,
  before: [Mark],
  now: [Mark],
  mark: Mark,
  count: Int,
) {
  require now == before + [mark] or (now == before and mark.groups == 0)
  require are_marked(rows, least, before, mark.row),
    count <= rows_per_mark,
    mark.row + count <= rows.size
  require every row in mark.row..mark.row + count {
    every lane in 0..lanes {
      if rows[row][lane] >= least { has_bit(mark.groups, lanes * (row - mark.row) + lane) }
    }
  }

  claim are_marked(rows, least, now, mark.row + count)

  marks_grow(before, now, mark)
}
