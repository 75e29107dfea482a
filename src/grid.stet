// The grid that's laid over the roof and the ground around it. Cell (0, 0) is at the left end of
// the eave, x counts to the right, and y counts up the slope.

pub const cell_centimeters = 25
pub const cell_meters = F64(cell_centimeters) / 100.0

pub data Cell { x: Int, y: Int }

// The cells with left <= x < right and bottom <= y < top.
pub data Rect { left: Int, bottom: Int, right: Int, top: Int }

pub fn Rect.has(self, cell: Cell) -> Bool { @left <= cell.x < @right and @bottom <= cell.y < @top }

pub fn Rect.overlaps(self, other: Rect) -> Bool {
  claim every cell: Cell {
    if @has(cell) and other.has(cell) { result }
  }

  @left < other.right and other.left < @right and @bottom < other.top and other.bottom < @top
}

pub fn Rect.encloses(self, inner: Rect) -> Bool {
  claim every cell: Cell {
    if result and inner.has(cell) { @has(cell) }
  }

  @left <= inner.left and inner.right <= @right and @bottom <= inner.bottom and inner.top <= @top
}

pub fn Cell.area(self) -> Rect { Rect { left: @x, bottom: @y, right: @x + 1, top: @y + 1 } }

pub fn Rect.grown(self, cells: Int) -> Rect {
  Rect { left: @left - cells, bottom: @bottom - cells, right: @right + cells, top: @top + cells }
}

pub fn Rect.including(self, cell: Cell) -> Rect {
  Rect {
    left: min(@left, cell.x),
    bottom: min(@bottom, cell.y),
    right: max(@right, cell.x + 1),
    top: max(@top, cell.y + 1),
  }
}

pub fn Rect.nearest_to(self, cell: Cell) -> Cell {
  Cell { x: cell.x.clamp(@left, @right - 1), y: cell.y.clamp(@bottom, @top - 1) }
}
