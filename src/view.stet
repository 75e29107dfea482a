// Arranges the screen.
import extra/term_ui as ui
import extra/tui { Style }
import ./app { App }
import ./calendar { Instant }
import ./keys
import ./roof { Roof }
import ./sun

// This runs again after every key, so the state changes only inside a key's handler.
pub fn show(edit state: App) {
  header(state.site, state.when)
  keys.handle(edit state)
}

fn header(site: Roof, when: Instant) {
  ui.label(" {calendar.describe(when)} solar time   {sun_summary(site, when)}", style: Style {
    reverse: true,
    bold: true,
  })
}

fn sun_summary(site: Roof, when: Instant) -> Text {
  (elevation, bearing) = sun.position(site.latitude, when)
  place = "Sun {elevation.to_fixed(0)}° high in the {roof.compass_point(bearing)}"
  light = sun.light_on(site, when)
  match light.exposure {
    :down => "Sun is down: no light"
    :behind_roof => "{place}, behind the roof"
    :shining => "{place}, about {light.direct} W/m² direct"
  }
}
