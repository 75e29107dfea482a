// Fits the plan to the terminal. A pixel is half a character, which makes it roughly square.
//
// A cell always gets at least one pixel, since a smaller picture would have to leave out shadows
// that the losses count. A roof that's too large for that scrolls with the cursor.
import ./grid { Cell, Rect }
import ./layout { Layout }

// `pixels` pixels show `cells` cells.
data Scale { pixels: Int, cells: Int } where 1 <= cells <= pixels

fn Scale.cell_at(self, pixel: Int) -> Int { (pixel * @cells).floor_div(@pixels) }

fn Scale.first_pixel(self, cell: Int) -> Int { -(-cell * @pixels).floor_div(@cells) }

// Pixel (0, 0) is at the top left, and `left` and `top` say where that is on the plan.
pub type Viewport {
  pub readonly width: Int,
  pub readonly height: Int,
  scale: Scale,
  left: Int,
  top: Int,
}

// These two are in cells. The roof shrinks to make room for a tree, but only by so much.
const margin = 2
const room_for_trees = 16

pub fn Viewport.fitting(plan: Layout, cursor: Cell, width: Size, height: Size) -> Viewport {
  roof = plan.site.area()
  var wanted = roof.including(cursor)
  for tree in plan.pieces.filter(each => each.is_tree()) {
    wanted = wanted.including(roof.grown(room_for_trees).nearest_to(tree.at.cell()))
  }

  wanted = wanted.grown(margin)
  scale = largest_scale(wanted, width, height)
  left = scroll(scale, width, (wanted.left, wanted.right), roof.right, cursor.x)
  bottom = scroll(scale, height, (wanted.bottom, wanted.top), roof.top, cursor.y)
  Viewport { width, height, scale, left, top: bottom + height - 1 }
}

fn largest_scale(wanted: Rect, width: Int, height: Int) -> Scale {
  (columns, rows) = (wanted.right - wanted.left, wanted.top - wanted.bottom)
  if width < columns or height < rows { return Scale { pixels: 1, cells: 1 } }
  if width * rows < height * columns { return Scale { pixels: width, cells: columns } }
  Scale { pixels: height, cells: rows }
}

// Returns the first pixel to show along one axis. The cursor comes first, then the roof, and then
// the rest of what's wanted.
fn scroll(scale: Scale, span: Int, wanted: (Int, Int), roof_cells: Int, cursor: Int) -> Int {
  (roof_end, pointer) = (scale.first_pixel(roof_cells), scale.first_pixel(cursor))
  start = if roof_end <= span {
    centered = (scale.first_pixel(wanted.0) + scale.first_pixel(wanted.1) - span).floor_div(2)
    centered.clamp(roof_end - span, 0)
  } else {
    (pointer - span / 2).clamp(0, roof_end - span)
  }

  min(max(start, scale.first_pixel(cursor + 1) - span), pointer)
}

pub fn Viewport.cell_at(self, x: Int, y: Int) -> Cell {
  Cell { x: @scale.cell_at(@left + x), y: @scale.cell_at(@top - y) }
}

// Returns the pixel in the middle of an area, which may be off the screen.
pub fn Viewport.middle_of(self, area: Rect) -> (Int, Int) {
  x = (@scale.first_pixel(area.left) + @scale.first_pixel(area.right) - 1).floor_div(2)
  y = (@scale.first_pixel(area.bottom) + @scale.first_pixel(area.top) - 1).floor_div(2)
  (x - @left, @top - y)
}
