// What each key does.
import extra/term_ui as ui
import extra/tui { Key, Mods }
import ./app { App }
import ./calendar

pub fn handle(edit state: App) {
  scrub(edit state)
  if ui.is_pressed(:char('q')) { ui.quit() }
}

// Returns 1 or -1 if one of a pair of opposite keys was pressed.
fn direction(back: Key, forward: Key, mods: Mods = :plain) -> Int? {
  if ui.is_pressed(back, mods: mods) { return -1 }
  if ui.is_pressed(forward, mods: mods) { return 1 }
  none
}

fn scrub(edit state: App) {
  edit when = state.when
  if direction(:left, :right) is some(sign) { when = calendar.plus_steps(when, sign) }
  if direction(:left, :right, :shift) is some(sign) {
    when = calendar.plus_steps(when, sign * calendar.steps_per_hour)
  }

  if direction(:down, :up) is some(sign) { when = calendar.plus_days(when, sign * 7) }
  if direction(:down, :up, :shift) is some(sign) { when = calendar.plus_days(when, sign) }
  if direction(:page_down, :page_up) is some(sign) { when = calendar.plus_months(when, sign) }
}
