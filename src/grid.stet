// The grid that's laid over the roof and the ground around it. Cell (0, 0) is at the left end of
// the eave, x counts to the right, and y counts up the slope.

pub const cell_centimeters = 25
pub const cell_meters = F64(cell_centimeters) / 100.0

pub data Cell { x: Int, y: Int }

// The cells with left <= x < right and bottom <= y < top.
pub data Rect { left: Int, bottom: Int, right: Int, top: Int }

pub fn Rect.has(self, cell: Cell) -> Bool { @left <= cell.x < @right and @bottom <= cell.y < @top }

spec fn Rect.has_cells(self) -> Bool { @left < @right and @bottom < @top }

pub fn Rect.overlaps(self, other: Rect) -> Bool {
  claim every cell: Cell {
    if @has(cell) and other.has(cell) { result }
  }

  // Pieces that only touch aren't refused.
  spec corner = Cell { x: max(@left, other.left), y: max(@bottom, other.bottom) }
  claim if result and @has_cells() and other.has_cells() { @has(corner) and other.has(corner) }

  @left < other.right and other.left < @right and @bottom < other.top and other.bottom < @top
}

pub fn Rect.encloses(self, inner: Rect) -> Bool {
  claim every cell: Cell {
    if result and inner.has(cell) { @has(cell) }
  }

  // A piece may go right up to the roof's edges.
  claim if inner.has_cells()
      and @has(Cell { x: inner.left, y: inner.bottom })
      and @has(Cell { x: inner.right - 1, y: inner.top - 1 }) {
    result
  }

  @left <= inner.left and inner.right <= @right and @bottom <= inner.bottom and inner.top <= @top
}

pub fn Cell.area(self) -> Rect { Rect { left: @x, bottom: @y, right: @x + 1, top: @y + 1 } }

pub fn Rect.grown(self, cells: Int) -> Rect {
  Rect { left: @left - cells, bottom: @bottom - cells, right: @right + cells, top: @top + cells }
}

pub fn Rect.including(self, cell: Cell) -> Rect {
  Rect {
    left: min(@left, cell.x),
    bottom: min(@bottom, cell.y),
    right: max(@right, cell.x + 1),
    top: max(@top, cell.y + 1),
  }
}

pub fn Rect.nearest_to(self, cell: Cell) -> Cell {
  Cell { x: cell.x.clamp(@left, @right - 1), y: cell.y.clamp(@bottom, @top - 1) }
}
