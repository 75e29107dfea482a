// Arranges the screen.
import extra/term_ui as ui
import extra/tui { Style }
import ./app { App }
import ./calendar { Instant }
import ./keys
import ./pane
import ./picture { Marks }
import ./plan_view
import ./roof { Roof, brief }
import ./sun

// This runs again after every key, so the state changes only inside a key's handler.
pub fn show(edit state: App) {
  header(state.working.plan.site, state.when)
  ui.row(height: :fill, () => plan_and_pane(state))
  keys.handle(edit state)
}

fn plan_and_pane(state: App) {
  (shown, cursor) = (state.working, state.cursor.cell())
  chosen = shown.plan.piece_on(cursor)
  ui.canvas((edit frame) => plan_view.draw(edit frame, shown, state.when, cursor, Marks {
    cursor,
    chosen,
  }))

  chosen_panel = if chosen is some(index) { shown.plan.panel_index(index) } else { none }
  ui.canvas(
    width: :fixed(pane.width),
    (edit frame) => pane.draw(edit frame, shown, state.when, chosen_panel),
  )
}

fn header(site: Roof, when: Instant) {
  ui.label(" {roof_summary(site)}")
  ui.label(" {calendar.describe(when)} solar time   {sun_summary(site, when)}", style: Style {
    reverse: true,
    bold: true,
  })
}

fn roof_summary(site: Roof) -> Text {
  size = "{brief(site.width)} × {brief(site.length)} m"
  facing = "{brief(site.facing)}° ({roof.compass_point(roof.float(site.facing))})"
  latitude = if site.latitude < 0 {
    "{brief(-site.latitude)}°S"
  } else {
    "{brief(site.latitude)}°N"
  }

  "Roof {size}, pitch {brief(site.pitch)}°, facing {facing}, at {latitude}"
}

fn sun_summary(site: Roof, when: Instant) -> Text {
  (elevation, bearing) = sun.position(site.latitude, when)
  place = "Sun {elevation.to_fixed(0)}° high in the {roof.compass_point(bearing)}"
  light = sun.light_on(site, when)
  match light.exposure {
    :down => "Sun is down: no light"
    :behind_roof => "{place}, behind the roof"
    :shining => "{place}, about {light.direct} W/m² direct"
  }
}
