// The plan inside its border, which shows the compass, the sun and any trees that are out of view.
import extra/tui { Frame, Style }
import ./calendar { Instant }
import ./forecast { Forecast }
import ./grid { Cell }
import ./picture { Marks }
import ./roof { Roof }
import ./sun
import ./viewport { Viewport }

pub fn draw(edit frame: Frame, shown: Forecast, when: Instant, focus: Cell, marks: Marks) {
  if frame.columns < 3 or frame.rows < 3 { return }
  port = Viewport.fitting(shown.plan, focus, frame.columns - 2, (frame.rows - 2) * 2)
  frame.put_frame(1, 1, picture.paint(shown, when, port, marks))
  border(edit frame)
  compass(edit frame, shown.plan.site)
  for tree in shown.plan.pieces.filter(each => each.is_tree()) {
    (x, y) = port.middle_of(tree.footprint())
    if 0 <= x < port.width and 0 <= y < port.height { continue }
    (column, row) =
      ((x + 1).clamp(0, frame.columns - 1), (y.floor_div(2) + 1).clamp(0, frame.rows - 1))
    frame.put(column, row, "T", Style { color: :green, bold: true, reverse: true })
  }

  sun_marker(edit frame, sun.light_on(shown.plan.site, when))
}

fn border(edit frame: Frame) {
  (line, style) = ("─".repeat(frame.columns - 2), Style { dim: true })
  frame.put(0, 0, "┌{line}┐", style)
  frame.put(0, frame.rows - 1, "└{line}┘", style)
  for row in 1..frame.rows - 1 {
    frame.put(0, row, "│", style)
    frame.put(frame.columns - 1, row, "│", style)
  }
}

// The ridge is always at the top, so the compass turns with the roof. The labels are away from the
// middle of each side, which is where the noon sun usually is.
fn compass(edit frame: Frame, site: Roof) {
  (facing, style) = (roof.float(site.facing), Style { bold: true })
  frame.put(2, 0, " ridge: {roof.compass_point(facing + 180.0)} ", style)
  frame.put(2, frame.rows - 1, " eave: {roof.compass_point(facing)} ", style)
  for (column, turn) in [(0, 90.0), (frame.columns - 1, -90.0)] {
    for offset, letter in roof.compass_point(facing + turn).char_list() {
      frame.put(column, 2 + offset, "{letter}", style)
    }
  }
}

// Marks where a line from the middle of the plan toward the sun crosses the border.
fn sun_marker(edit frame: Frame, light: sun.Light) {
  if light.exposure is :down { return }
  toward = light.toward_sun.xy().normalize() else return  // It's straight overhead.
  (half_width, half_height) = (F64(frame.columns - 1) / 2.0, F64(frame.rows - 1) / 2.0)
  (right, down) = (toward.x, -toward.y / 2.0)
  distance = min(half_width / right.abs(), half_height / down.abs())
  frame.put(
    (half_width + right * distance).round().to_int_clamped(0, frame.columns - 1),
    (half_height + down * distance).round().to_int_clamped(0, frame.rows - 1),
    "☼",
    Style { color: :black, background: :numbered(226), bold: true },
  )
}
