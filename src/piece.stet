// The things that can be placed: panels, and the obstacles that shade them.
import json { Json }
import ./grid { Cell, Rect, cell_centimeters }
import ./roof { Number }

// The grid reaches at least 50 m past each edge of the largest roof.
pub type Coordinate = Int where -200 <= it <= 400

pub data Spot { x: Coordinate, y: Coordinate }

pub fn Spot.cell(self) -> Cell { Cell { x: @x, y: @y } }

// Returns none past the end of the grid.
pub fn Spot.shifted(self, right: Int, up: Int) -> Spot? {
  Spot { x: try Coordinate.of(@x + right), y: try Coordinate.of(@y + up) }
}

// A panel is 1 m by 1.75 m.
pub table Orientation | columns: Int | rows: Int {
  portrait            | 4            | 7
  landscape           | 7            | 4
}

pub const cells_per_panel = 28

pub data Panel { at: Spot, orientation: Orientation }

pub fn Panel.area(self) -> Rect { Piece { at: @at, shape: :panel(@orientation) }.footprint() }

// Numbers the panel's cells from 0, a row at a time.
pub fn Panel.cell(self, index: Int) -> Cell {
  claim if 0 <= index < cells_per_panel { @area().has(result) }

  Cell { x: @at.x + index % @orientation.columns, y: @at.y + index / @orientation.columns }
}

// So a count over the numbers misses none of the panel's cells, and takes none twice.
pub proof fn each_cell_has_one_number(panel: Panel, cell: Cell, index: Int) {
  require panel.area().has(cell), 0 <= index < cells_per_panel

  spec number = (cell.y - panel.at.y) * panel.orientation.columns + cell.x - panel.at.x
  claim 0 <= number < cells_per_panel
  claim (panel.cell(index) == cell) == (index == number)
}

// These two are in meters.
pub type Height = Number where 0.05 <= it <= 100
pub type Width = Number where 0.05 <= it <= 50

pub table Kind | title: Str | usual_height: Height | usual_width: Width {
  chimney      | "Chimney"  | 1.5                  | 0.75
  vent         | "Vent"     | 0.5                  | 0.25
  tree         | "Tree"     | 9                    | 5
}

// A tree's height is from the ground, and its width is its crown's. A chimney or a vent covers a
// square of the sloping roof, and its height is from the roof on its upper side.
pub data Obstacle { kind: Kind, height: Height, width: Width }

pub fn Obstacle.usual(kind: Kind) -> Obstacle {
  Obstacle { kind, height: kind.usual_height, width: kind.usual_width }
}

pub type Shape = panel(Orientation) | obstacle(Obstacle)

// `at` is the lower left cell of the piece's footprint.
pub data Piece { at: Spot, shape: Shape }

Piece is Json

pub fn Piece.is_panel(self) -> Bool { @shape is :panel(_) }

pub fn Piece.is_tree(self) -> Bool { @shape is :obstacle(obstacle) and obstacle.kind is :tree }

pub fn Piece.has_crown_over(self, cell: Cell) -> Bool {
  :obstacle(Obstacle { kind: :tree, width, .. }) = @shape else return false
  F64(cell.x - @at.x).hypot(F64(cell.y - @at.y)) * grid.cell_meters < roof.float(width) / 2.0
}

// The cells that the piece stands on. For a tree, that's its trunk.
pub fn Piece.footprint(self) -> Rect {
  (columns, rows) = match @shape {
    :panel(orientation) => (orientation.columns, orientation.rows)
    :obstacle(_) if @is_tree() => (1, 1)
    :obstacle(obstacle) => {
      side = obstacle.width.units.ceil_div(cell_centimeters)
      (side, side)
    }
  }

  Rect { left: @at.x, bottom: @at.y, right: @at.x + columns, top: @at.y + rows }
}
