// Arranges the screen.
import extra/term_ui as ui
import extra/tui { Style }
import ./app { App }
import ./calendar { Instant }
import ./dialogs
import ./grid { cell_centimeters }
import ./keys
import ./layout { Layout }
import ./layout_file { NotSaved }
import ./pane
import ./picture { Marks }
import ./piece { Obstacle, Spot }
import ./plan_view
import ./roof { Roof, brief }
import ./sun

// This runs again after every key, so apart from caches, the state changes only in a key's or a
// timer's handler. `write` saves a layout in place of the one that the file is known to hold.
pub fn show(edit state: App, write: fn(Layout, Layout?) fails NotSaved) {
  // The header, the plan and the pane are all for one instant, and for the layout that's on show.
  claim before calendar.describe(when) { when == (old state).when }
  claim before roof_summary(site) { site == (old state).shown().plan.site }
  claim before sun_summary(site, when) {
    when == (old state).when and site == (old state).shown().plan.site
  }

  claim before picture.repaint(_, shown, when, _, _) {
    when == (old state).when and shown.plan == (old state).shown().plan
  }

  claim before pane.draw(_, shown, when, _, _) {
    when == (old state).when and shown.plan == (old state).shown().plan
  }

  claim before pane.draw_wiring(_, shown, when, _) {
    when == (old state).when and shown.plan == (old state).shown().plan
  }

  // Only k and R save, and nothing else changes the layout that's kept for comparing.
  claim before App.save(_, _) { last keys.typed(letter) returned true and letter == 'k' }
  claim before App.replace_theirs(_, _) { last keys.typed(letter) returned true and letter == 'R' }
  claim App.save_over.calls.size == App.save.calls.size + App.replace_theirs.calls.size
  claim if App.save never called and App.replace_theirs never called {
    state.saved == (old state).saved
  }

  // Only a save opens the question about replacing someone else's layout.
  claim if App.save never called and state.dialog is some(:confirm_replace) {
    (old state).dialog is some(:confirm_replace)
  }

  header(state)
  ui.row(height: :fill, () => plan_and_pane(edit state))
  status_line(edit state)
  for hint in keys.hints(state) { ui.label(" {hint}", style: Style { dim: true }) }
  wiring_line(state)
  keys.handle(edit state, write)
  dialogs.show(edit state, write)
}

fn plan_and_pane(edit state: App) {
  yearly_losses = if state.is_showing_wiring { state.yearly_losses() } else { none }
  var painting = state.caches.painting
  (shown, cursor) = (state.shown(), state.cursor.cell())
  chosen = state.chosen()
  marks = Marks {
    cursor,
    chosen,
    blocked: state.obstruction().map(((_, area)) => area),
    names_strings: state.is_showing_wiring,
  }

  ui.canvas(
    (edit frame) => plan_view.draw(edit frame, edit painting, shown, state.when, cursor, marks)
  )

  chosen_panel = if chosen is some(index) { shown.plan.panel_index(index) } else { none }
  ui.canvas(width: :fixed(pane.width), (edit frame) => match yearly_losses {
    some(losses) => pane.draw_wiring(edit frame, shown, state.when, losses)
    none => pane.draw(edit frame, shown, state.when, chosen_panel, state.baseline())
  })

  state.caches.painting = painting
}

fn header(state: App) {
  (site, when) = (state.shown().plan.site, state.when)
  if state.is_showing_saved {
    ui.label(" SAVED LAYOUT  {roof_summary(site)}", style: Style { color: :cyan, reverse: true })
  } else {
    ui.label(" {roof_summary(site)}")
  }

  ui.label(" {calendar.describe(when)} solar time   {sun_summary(site, when)}", style: Style {
    reverse: true,
    bold: true,
  })
}

fn roof_summary(site: Roof) -> Text {
  size = "{brief(site.width)} × {brief(site.length)} m"
  facing = "{brief(site.facing)}° ({roof.compass_point(roof.float(site.facing))})"
  latitude = if site.latitude < 0 {
    "{brief(-site.latitude)}°S"
  } else {
    "{brief(site.latitude)}°N"
  }

  "Roof {size}, pitch {brief(site.pitch)}°, facing {facing}, at {latitude}"
}

fn sun_summary(site: Roof, when: Instant) -> Text {
  (elevation, bearing) = sun.position(site.latitude, when)
  place = "Sun {elevation.to_fixed(0)}° high in the {roof.compass_point(bearing)}"
  light = sun.light_on(site, when)
  match light.exposure {
    :down => "Sun is down: no light"
    :behind_roof => "{place}, behind the roof"
    :shining => "{place}, about {light.direct} W/m² direct"
  }
}

fn status_line(edit state: App) {
  warning = Style { color: :yellow, bold: true }
  if not state.notice.is_empty() { return ui.label(" {state.notice}", style: warning) }
  if state.obstruction() is some((reason, _)) {
    return ui.label(" {reason.message}", style: warning)
  }

  (in_month, in_year) = state.obstacle_cost() else return ui.label(" {cursor_summary(state)}")
  month = calendar.month_names[calendar.month_of(state.when)]
  cost = "{pane.energy(in_month)} kWh in {month}, {pane.energy(in_year)} kWh a year"
  ui.label(" {cursor_summary(state)}: costs an estimated {cost}", style: Style { bold: true })
}

fn wiring_line(state: App) {
  ui.row(gap: 2, () => {
    ui.label(" Wiring: {state.shown().plan.wiring.scheme.name}", width: :fixed(19))
    ui.label(keys.wiring_hints(state), style: Style { dim: true }, width: :fill)
  })
}

fn cursor_summary(state: App) -> Text {
  plan = state.shown().plan
  index = state.chosen() else return "Cursor: {place(plan.site, state.cursor)}"
  chosen = plan.pieces[index]
  match chosen.shape {
    :panel(_) => {
      number = (plan.panel_index(index) else panic("it's a panel")) + 1
      "Panel {number}: {place(plan.site, chosen.at)}, on string {chosen.string}"
    }
    :obstacle(Obstacle { kind, height, .. }) => "{kind.title}, {brief(height)} m high"
  }
}

// Gives the distances that someone would measure with a tape.
fn place(site: Roof, spot: Spot) -> Text {
  (x, y) =
    (roof.Number.units(spot.x * cell_centimeters), roof.Number.units(spot.y * cell_centimeters))
  across = if x < 0 {
    "{brief(-x)} m left of the roof"
  } else if x > site.width {
    "{brief(x - site.width)} m right of the roof"
  } else {
    "{brief(x)} m from the left"
  }

  if y < 0 { return "{across}, {brief(-y)} m out from the eave" }
  if y > site.length {
    return "{across}, {brief(y - site.length)} m behind the ridge"
  }

  "{across}, {brief(y)} m up from the eave"
}
