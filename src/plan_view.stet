// The plan inside its border, which shows the compass, the sun and any trees that are out of view.
import extra/tui { Frame, Style }
import ./calendar { Instant }
import ./forecast { Forecast }
import ./grid { Cell }
import ./layout { Layout }
import ./picture { Marks, Painting }
import ./roof { Roof }
import ./sun
import ./viewport { Viewport }

pub fn draw(
  edit frame: Frame,
  edit painting: Frozen<Painting>?,
  shown: Forecast,
  when: Instant,
  focus: Cell,
  marks: Marks,
) {
  if frame.columns < 3 or frame.rows < 3 { return }
  port = Viewport.fitting(shown.plan, focus, frame.columns - 2, (frame.rows - 2) * 2)
  painted = picture.repaint(painting, shown, when, port, marks)
  frame.put_frame(1, 1, painted.frame)
  painting = painted
  border(edit frame)
  var markers = trees_out_of_view(frame, shown.plan, port)
  if sun_on_border(frame, sun.light_on(shown.plan.site, when)) is some((column, row)) {
    markers.push(Marker { column, row, glyph: "☼", background: :numbered(226) })
  }

  compass(edit frame, shown.plan.site, markers)
  for Marker { column, row, glyph, background } in markers {
    frame.put(column, row, glyph, Style { color: :black, background, bold: true })
  }
}

data Marker { column: Int, row: Int, glyph: Text, background: tui.Color }

fn trees_out_of_view(frame: Frame, plan: Layout, port: Viewport) -> List<Marker> {
  plan.pieces.filter_map(each => {
    (x, y) = port.middle_of(each.footprint(plan.site))
    if not each.is_tree() or (0 <= x < port.width and 0 <= y < port.height) { return none }
    Marker {
      column: (x + 1).clamp(0, frame.columns - 1),
      row: (y.floor_div(2) + 1).clamp(0, frame.rows - 1),
      glyph: "T",
      background: :green,
    }
  })
}

fn border(edit frame: Frame) {
  (line, style) = ("─".repeat(frame.columns - 2), Style { dim: true })
  frame.put(0, 0, "┌{line}┐", style)
  frame.put(0, frame.rows - 1, "└{line}┘", style)
  for row in 1..frame.rows - 1 {
    frame.put(0, row, "│", style)
    frame.put(frame.columns - 1, row, "│", style)
  }
}

// The ridge is always at the top, so the compass turns with the roof.
fn compass(edit frame: Frame, site: Roof, markers: [Marker]) {
  (facing, style) = (roof.float(site.facing), Style { bold: true })
  for (row, name, turn) in [(0, "ridge", 180.0), (frame.rows - 1, "eave", 0.0)] {
    label = " {name}: {roof.compass_point(facing + turn)} "
    taken = markers.filter(marker => marker.row == row).map(marker => marker.column)
    frame.put(label_start(label.size, frame.columns, taken), row, label, style)
  }

  for (column, turn) in [(0, 90.0), (frame.columns - 1, -90.0)] {
    label = roof.compass_point(facing + turn)
    taken = markers.filter(marker => marker.column == column).map(marker => marker.row)
    start = label_start(label.size, frame.rows, taken)
    for offset, letter in label.char_list() { frame.put(column, start + offset, "{letter}", style) }
  }
}

// A label moves to the other end of its side while a marker is in its way.
fn label_start(size: Int, side: Int, taken: [Int]) -> Int {
  if taken.any(at => 2 <= at < 2 + size) { side - 2 - size } else { 2 }
}

// Returns where a line from the middle of the plan toward the sun crosses the border.
fn sun_on_border(frame: Frame, light: sun.Light) -> (Int, Int)? {
  if light.exposure is :down { return none }
  toward = try light.toward_sun.xy().normalize()  // It may be straight overhead.
  (half_width, half_height) = (F64(frame.columns - 1) / 2.0, F64(frame.rows - 1) / 2.0)
  (right, down) = (toward.x, -toward.y / 2.0)
  distance = min(half_width / right.abs(), half_height / down.abs())
  (
    (half_width + right * distance).round().to_int_clamped(0, frame.columns - 1),
    (half_height + down * distance).round().to_int_clamped(0, frame.rows - 1),
  )
}
