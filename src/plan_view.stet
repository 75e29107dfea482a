// The plan inside its border, which shows the compass, the sun and any trees that are out of view.
import extra/tui { Frame, Style }
import ./calendar { Instant }
import ./forecast { Forecast }
import ./grid { Cell }
import ./picture { Marks }
import ./roof { Roof }
import ./sun
import ./viewport { Viewport }

pub fn draw(edit frame: Frame, shown: Forecast, when: Instant, focus: Cell, marks: Marks) {
  if frame.columns < 3 or frame.rows < 3 { return }
  port = Viewport.fitting(shown.plan, focus, frame.columns - 2, (frame.rows - 2) * 2)
  frame.put_frame(1, 1, picture.paint(shown, when, port, marks))
  border(edit frame)
  sun_at = sun_on_border(frame, sun.light_on(shown.plan.site, when))
  compass(edit frame, shown.plan.site, sun_at)
  for tree in shown.plan.pieces.filter(each => each.is_tree()) {
    (x, y) = port.middle_of(tree.footprint())
    if 0 <= x < port.width and 0 <= y < port.height { continue }
    (column, row) =
      ((x + 1).clamp(0, frame.columns - 1), (y.floor_div(2) + 1).clamp(0, frame.rows - 1))
    frame.put(column, row, "T", Style { color: :green, bold: true, reverse: true })
  }

  if sun_at is some((column, row)) {
    frame.put(column, row, "☼", Style { color: :black, background: :numbered(226), bold: true })
  }
}

fn border(edit frame: Frame) {
  (line, style) = ("─".repeat(frame.columns - 2), Style { dim: true })
  frame.put(0, 0, "┌{line}┐", style)
  frame.put(0, frame.rows - 1, "└{line}┘", style)
  for row in 1..frame.rows - 1 {
    frame.put(0, row, "│", style)
    frame.put(frame.columns - 1, row, "│", style)
  }
}

// The ridge is always at the top, so the compass turns with the roof.
fn compass(edit frame: Frame, site: Roof, sun_at: (Int, Int)?) {
  (facing, style) = (roof.float(site.facing), Style { bold: true })
  for (row, name, turn) in [(0, "ridge", 180.0), (frame.rows - 1, "eave", 0.0)] {
    label = " {name}: {roof.compass_point(facing + turn)} "
    taken = if sun_at is some((x, y)) and y == row { x } else { none }
    frame.put(label_start(label.size, frame.columns, taken), row, label, style)
  }

  for (column, turn) in [(0, 90.0), (frame.columns - 1, -90.0)] {
    label = roof.compass_point(facing + turn)
    taken = if sun_at is some((x, y)) and x == column { y } else { none }
    start = label_start(label.size, frame.rows, taken)
    for offset, letter in label.char_list() { frame.put(column, start + offset, "{letter}", style) }
  }
}

// A label moves to the other end of its side while the sun is in its way.
fn label_start(size: Int, side: Int, taken: Int?) -> Int {
  if taken is some(at) and 2 <= at < 2 + size { side - 2 - size } else { 2 }
}

// Returns where a line from the middle of the plan toward the sun crosses the border.
fn sun_on_border(frame: Frame, light: sun.Light) -> (Int, Int)? {
  if light.exposure is :down { return none }
  toward = try light.toward_sun.xy().normalize()  // It may be straight overhead.
  (half_width, half_height) = (F64(frame.columns - 1) / 2.0, F64(frame.rows - 1) / 2.0)
  (right, down) = (toward.x, -toward.y / 2.0)
  distance = min(half_width / right.abs(), half_height / down.abs())
  (
    (half_width + right * distance).round().to_int_clamped(0, frame.columns - 1),
    (half_height + down * distance).round().to_int_clamped(0, frame.rows - 1),
  )
}
