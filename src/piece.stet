// The things that can be placed: panels, and the obstacles that shade them.
import json { Json }
import ./grid { Cell, Rect, cell_centimeters }
import ./roof { Number, Roof, float, radians }

// The grid reaches at least 50 m past each edge of the largest roof.
pub type Coordinate = Int where -200 <= it <= 400

pub data Spot { x: Coordinate, y: Coordinate }

pub fn Spot.cell(self) -> Cell { Cell { x: @x, y: @y } }

// Returns none past the end of the grid.
pub fn Spot.shifted(self, right: Int, up: Int) -> Spot? {
  Spot { x: try Coordinate.of(@x + right), y: try Coordinate.of(@y + up) }
}

fn Spot.corner_of(self, columns: Int, rows: Int) -> Rect {
  Rect { left: @x, bottom: @y, right: @x + columns, top: @y + rows }
}

// A panel is 1 m by 1.75 m.
pub table Orientation | columns: Int | rows: Int {
  portrait            | 4            | 7
  landscape           | 7            | 4
}

pub const cells_per_panel = 28

pub const last_string = 9

pub type StringNumber = Int where 1 <= it <= last_string

pub data Panel { at: Spot, orientation: Orientation, string: StringNumber }

pub fn Panel.area(self) -> Rect { @at.corner_of(@orientation.columns, @orientation.rows) }

// Numbers the panel's cells from 0, a row at a time.
pub fn Panel.cell(self, index: Int) -> Cell {
  claim if 0 <= index < cells_per_panel { @area().has(result) }

  Cell { x: @at.x + index % @orientation.columns, y: @at.y + index / @orientation.columns }
}

// So a count over the numbers misses none of the panel's cells, and takes none twice.
pub proof fn each_cell_has_one_number(panel: Panel, cell: Cell, index: Int) {
  require panel.area().has(cell), 0 <= index < cells_per_panel

  spec number = (cell.y - panel.at.y) * panel.orientation.columns + cell.x - panel.at.x
  claim 0 <= number < cells_per_panel
  claim (panel.cell(index) == cell) == (index == number)
}

pub const strips_per_panel = 4
pub const cells_per_strip = cells_per_panel / strips_per_panel

// A strip is one cell wide, and runs the panel's long way. Both numbers count from 0.
pub fn Panel.strip_cell(self, strip: Int, along: Int) -> Cell {
  claim if 0 <= strip < 4 and 0 <= along < 7 { @area().has(result) }

  match @orientation {
    :portrait => Cell { x: @at.x + strip, y: @at.y + along }
    :landscape => Cell { x: @at.x + along, y: @at.y + strip }
  }
}

// The number that `cell` gives the same cell.
pub fn Panel.strip_index(self, strip: Int, along: Int) -> Int {
  claim if 0 <= strip < 4 and 0 <= along < 7 {
    0 <= result < cells_per_panel and @cell(result) == @strip_cell(strip, along)
  }

  match @orientation {
    :portrait => along * strips_per_panel + strip
    :landscape => strip * cells_per_strip + along
  }
}

// These three are in meters.
pub type Height = Number where 0.05 <= it <= 100
pub type Width = Number where 0.05 <= it <= 50

// The form takes a depth within a Width's range, but a vent from an old file can be shallower.
pub type LevelDepth = Number where 0.01 <= it <= 50

// A chimney or a vent from front to back. Only one from an old file is measured along the slope,
// which keeps its shadow exact, since its level depth isn't a whole number of centimeters.
pub type Depth = level(LevelDepth) | sloping(Width)

pub table Kind | title: Str | usual_height: Height | usual_width: Width {
  chimney      | "Chimney"  | 1.5                  | 0.75
  vent         | "Vent"     | 0.5                  | 0.25
  tree         | "Tree"     | 9                    | 5
}

// A tree's height is from the ground, and its width is its crown's. A chimney's or a vent's height
// is from the roof on its upper side. `depth` is as the file has it, so read `front_to_back`.
pub data Obstacle { kind: Kind, height: Height, width: Width, depth: Depth? }
  where kind is not :tree or depth is none, "a tree has no depth"

// A chimney or a vent is square from above.
pub fn Obstacle.new(kind: Kind, height: Height, width: Width) -> Obstacle {
  Obstacle { kind, height, width, depth: if kind is :tree { none } else { :level(width) } }
}

pub fn Obstacle.usual(kind: Kind) -> Obstacle {
  Obstacle(kind, kind.usual_height, kind.usual_width)
}

// Old files give no depth, which means that it's as long up the slope as it's wide.
pub fn Obstacle.front_to_back(self) -> Depth { @depth else :sloping(@width) }

// The reverse of `front_to_back`. An old chimney needs a depth once its width changes, or it would
// grow up the slope too. It drops that again when the width is put back, so that it equals the one
// that was opened: q has nothing to ask about, and the file is as it was.
fn Depth.unless_implied_by(self, width: Width) -> Depth? {
  if self == :sloping(width) { none } else { self }
}

pub fn Obstacle.resized(self, height: Height, width: Width) -> Obstacle {
  claim result.kind == @kind and result.height == height and result.width == width
  claim if @kind is not :tree { result.front_to_back() == @front_to_back() }

  if @kind is :tree or width == @width { return Obstacle { ..self, height, width } }
  Obstacle { ..self, height, width, depth: @front_to_back().unless_implied_by(width) }
}

// The depth that the form shows. It's at least a centimeter, since a block with none has no cells.
pub fn Obstacle.level_depth(self, site: Roof) -> LevelDepth {
  match @front_to_back() {
    :level(depth) => depth
    :sloping(length) => {
      centimeters = F64(length.units) * radians(site.pitch).cos()
      Number.units(centimeters.round().to_int_clamped(1, length.units))
    }
  }
}

// Both its cells and its shadow go by this, which is to the nearest centimeter.
pub fn Obstacle.length_up_slope(self, site: Roof) -> Number {
  match @front_to_back() {
    :sloping(length) => length
    :level(depth) => {
      // The clamp never acts, since no roof is vertical. But this runs on a file as it's read, so
      // it has to be proved not to panic, and the prover doesn't know cosines.
      centimeters = F64(depth.units) / radians(site.pitch).cos()
      Number.units(centimeters.round().to_int_clamped(low: depth.units))
    }
  }
}

pub type Shape = panel(Orientation) | obstacle(Obstacle)

// `at` is the lower left cell of the piece's footprint. `string` means nothing for an obstacle.
pub data Piece { at: Spot, shape: Shape, string: StringNumber = 1 }
  where shape is :panel(_) or string == 1, "only a panel can be put on a string"

Piece is Json

pub fn Piece.is_panel(self) -> Bool { @shape is :panel(_) }

pub fn Piece.is_tree(self) -> Bool { @shape is :obstacle(obstacle) and obstacle.kind is :tree }

pub fn Piece.has_crown_over(self, cell: Cell) -> Bool {
  :obstacle(Obstacle { kind: :tree, width, .. }) = @shape else return false
  F64(cell.x - @at.x).hypot(F64(cell.y - @at.y)) * grid.cell_meters < float(width) / 2.0
}

// Gives a chimney or a vent the depth that the form shows for it on this roof.
pub fn Piece.leveled(self, site: Roof) -> Piece {
  :obstacle(obstacle) = @shape else return self
  if @is_tree() { return self }
  depth = Depth.level(obstacle.level_depth(site))
  Piece { ..self, shape: :obstacle(Obstacle { ..obstacle, depth }) }
}

// The cells that the piece stands on. For a tree, that's its trunk.
pub fn Piece.footprint(self, site: Roof) -> Rect {
  // A chimney or a vent fits inside its cells, and has none to spare.
  claim if @shape is :obstacle(obstacle) and obstacle.kind is not :tree {
    (result.left, result.bottom) == (@at.x, @at.y)
      and 0 <= (result.right - result.left) * 25 - obstacle.width.units < 25
      and 0 <= (result.top - result.bottom) * 25 - obstacle.length_up_slope(site).units < 25
  }

  @at.corner_of(@columns(), @rows(site))
}

// This is asked of every piece at every pixel, so it seldom works out the rows.
pub fn Piece.stands_on(self, site: Roof, cell: Cell) -> Bool {
  claim result == @footprint(site).has(cell)

  @at.x <= cell.x < @at.x + @columns() and @at.y <= cell.y < @at.y + @rows(site)
}

fn Piece.columns(self) -> Int {
  match @shape {
    :panel(orientation) => orientation.columns
    :obstacle(_) if @is_tree() => 1
    :obstacle(obstacle) => obstacle.width.units.ceil_div(cell_centimeters)
  }
}

fn Piece.rows(self, site: Roof) -> Int {
  match @shape {
    :panel(orientation) => orientation.rows
    :obstacle(_) if @is_tree() => 1
    :obstacle(obstacle) => obstacle.length_up_slope(site).units.ceil_div(cell_centimeters)
  }
}
