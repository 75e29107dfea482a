// Arranges the screen.
import extra/term_ui as ui
import ./app { App }
import ./calendar
import ./keys

// This runs again after every key, so the state changes only inside a key's handler.
pub fn show(edit state: App) {
  ui.label("{calendar.describe(state.when)} solar time")
  keys.handle(edit state)
}
