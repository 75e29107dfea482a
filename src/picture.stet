// Paints the roof, its pieces and their shadows, at two pixels to a character.
import extra/tui { Frame, Style }
import ./calendar { Instant }
import ./forecast { Forecast }
import ./grid { Cell, Rect }
import ./layout
import ./piece { Piece }
import ./shade { Scene, Shade }
import ./viewport { Viewport }

// The colors are numbers in the terminal's palette of 256, chosen so that they stay apart on one
// that has only 16. A glyph is drawn in its own background's color, so it shows only on a terminal
// that has no colors.
table Surface | lit: u8 | dark: u8 | lit_glyph: Str | dark_glyph: Str {
  ground      | 22      | 233      | "╌"            | "╌"
  crown       | 40      | 22       | "╳"            | "╳"
  roof        | 188     | 240      | "░"            | " "
  panel       | 32      | 17       | "█"            | "▒"
  panel_rim   | 117     | 60       | "█"            | "▒"
  worst       | 160     | 52       | "█"            | "▒"
  worst_rim   | 210     | 95       | "█"            | "▒"
  chosen_rim  | 226     | 100      | "█"            | "▒"
  chimney     | 172     | 130      | "╬"            | "╬"
  blocked     | 201     | 127      | "▚"            | "▚"
  vent        | 255     | 250      | "╬"            | "╬"
}

data Pixel { surface: Surface, is_lit: Bool }

fn Pixel.color(self) -> tui.Color {
  :numbered(if @is_lit { @surface.lit } else { @surface.dark })
}

// What's drawn over the layout while it's being edited. `blocked` is a piece that's held where it
// doesn't fit.
pub data Marks {
  cursor: Cell? = none,
  chosen: Size? = none,
  blocked: Rect? = none,
  names_strings: Bool = false,
}

data Picture { shown: read Forecast, now: Shade, port: read Viewport, marks: Marks, worst: Size? }

// A frame, with all that it was painted from.
pub type Painting {
  shown: Forecast,
  when: Instant,
  port: Viewport,
  marks: Marks,
  pub readonly frame: Frame,
}
  claim identical(@frame, paint(@shown, @when, @port, @marks))

// The view runs twice for every key, and a large roof takes longer to paint than a key to repeat.
pub fn repaint(
  last: Frozen<Painting>?,
  shown: Forecast,
  when: Instant,
  port: Viewport,
  marks: Marks,
) -> Frozen<Painting> {
  claim identical(result.frame, paint(shown, when, port, marks))

  if last is some(known)
      and (known.when, known.port, known.marks) == (when, port, marks)
      and known.shown == shown {
    return known
  }

  Frozen.of(Painting { shown, when, port, marks, frame: paint(shown, when, port, marks) })
}

pub fn paint(shown: Forecast, when: Instant, port: Viewport, marks: Marks) -> Frame {
  // It paints the very shadows that the losses count at that instant, and the worst of this layout.
  claim before Picture.pixel(picture, _, _) {
    identical(picture.now, Scene.of(shown.plan).shade_at(when))
      and picture.shown.plan == shown.plan
      and picture.worst == shown.worst()
  }

  now = Scene.of(shown.plan).shade_at(when)
  picture = Picture { shown, now, port, marks, worst: shown.worst() }
  var frame = Frame.new((port.width, port.height / 2))
  for row in 0..frame.rows {
    for column in 0..frame.columns { picture.fill(edit frame, column, row) }
  }

  for index, each in shown.plan.pieces {
    picture.write(edit frame, each.footprint(shown.plan.site), picture.label(index, each))
  }

  if marks.cursor is some(cursor) {
    (x, y) = port.middle_of(cursor.area())
    frame.put(x, y.floor_div(2), "+", Style {
      color: :black,
      background: :numbered(231),
      bold: true,
    })
  }

  frame
}

fn Picture.fill(self, edit frame: Frame, column: Int, row: Int) {
  (upper, lower) = (@pixel(column, 2 * row), @pixel(column, 2 * row + 1))
  glyph = if upper != lower {
    "▀"
  } else if upper.is_lit {
    upper.surface.lit_glyph
  } else {
    upper.surface.dark_glyph
  }

  frame.put(column, row, glyph, Style { color: upper.color(), background: lower.color() })
}

fn Picture.pixel(self, x: Int, y: Int) -> Pixel {
  // Bare roof and panels are lit just where direct light reaches them.
  claim if result.surface is :roof | :panel | :panel_rim | :worst | :worst_rim | :chosen_rim {
    result.is_lit == (@now.light.exposure is :shining and not @now.covers(@port.cell_at(x, y)))
  }

  claim result.surface == @surface(@port.cell_at(x, y), diagonal: @port.cell_at(x + 1, y + 1))

  cell = @port.cell_at(x, y)
  surface = @surface(cell, diagonal: @port.cell_at(x + 1, y + 1))
  is_lit = match surface {
    :ground | :crown | :chimney | :vent => @now.light.exposure is not :down
    else => @now.light.exposure is :shining and not @now.covers(cell)
  }

  Pixel { surface, is_lit }
}

// `diagonal` is the cell of the next pixel down and to the right. A panel has a rim on those two
// sides, to tell it from its neighbors.
fn Picture.surface(self, cell: Cell, diagonal: Cell) -> Surface {
  // Only the worst panel is red, and all of it is, apart from the marks that are drawn over it.
  claim if result is :worst | :worst_rim { @is_on_worst(cell) }
  claim if @is_on_worst(cell) {
    result is :worst | :worst_rim
      or (result is :chosen_rim and not @is_on_worst(diagonal))
      or (@marks.blocked is some(area) and area.has(cell))
  }

  proof if @worst is some(number) and @is_on_worst(cell) {
    layout.panel_is_found_on_its_cells(@shown.plan, number, cell)
  }

  if @marks.blocked is some(area) and area.has(cell) { return :blocked }
  plan = @shown.plan
  index = plan.piece_on(cell) else return if plan.site.area().has(cell) { :roof } else { :ground }
  match plan.pieces[index].shape {
    :obstacle(obstacle) => match obstacle.kind {
      :chimney => :chimney
      :vent => :vent
      :tree => :crown
    }
    :panel(_) => panel_surface(
      is_rim: not plan.pieces[index].footprint(plan.site).has(diagonal),
      is_chosen: index == @marks.chosen,
      is_worst: plan.panel_index(index) == @worst,
    )
  }
}

spec fn Picture.is_on_worst(self, cell: Cell) -> Bool {
  @worst is some(number)
    and @shown.plan.panels().get(number) is some(panel)
    and panel.area().has(cell)
}

table panel_surface(is_rim: Bool, is_chosen: Bool, is_worst: Bool) -> Surface {
  true  | true  | _     => :chosen_rim
  true  | false | true  => :worst_rim
  true  | false | false => :panel_rim
  false | _     | true  => :worst
  false | _     | false => :panel
}

fn Picture.label(self, index: Size, placed: Piece) -> Text {
  if placed.shape is :obstacle(obstacle) { return obstacle.kind.title.first_bytes(1) }
  panel = @shown.plan.panel_index(index) else panic("it isn't an obstacle")
  name = if @marks.names_strings { "S{placed.string}" } else { "{panel + 1}" }
  if panel == @worst { "{name}!" } else { name }
}

// Each letter keeps the color of the upper pixel that it covers, so shadows show through labels.
fn Picture.write(self, edit frame: Frame, area: Rect, label: Str) {
  (middle, y) = @port.middle_of(area)
  row = y.floor_div(2)
  for offset, letter in label.char_list() {
    column = middle - (label.size - 1) / 2 + offset
    under = @pixel(column, 2 * row)
    is_pale = under.surface is :vent or (under.is_lit and under.surface is :roof | :chosen_rim)
    style = Style {
      color: :numbered(if is_pale { 16 } else { 231 }),
      background: under.color(),
      bold: true,
    }

    frame.put(column, row, "{letter}", style)
  }
}
