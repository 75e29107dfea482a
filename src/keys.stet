// What each key does.
import extra/term_ui as ui
import extra/tui { Key, Mods }
import ./app { App }
import ./calendar
import ./grid
import ./layout { Layout }
import ./layout_file { NotSaved }
import ./piece { last_string }

// Returns two lines about the keys that work now.
pub fn hints(state: App) -> [Str; 2] {
  if state.carry is not none {
    return ["wasd move (WASD 1 m)  r turn  Space put down  Esc put back", "←→ time  ↑↓ date"]
  }

  if state.is_showing_saved {
    return [
      "f flip to your layout  b go back to this one",
      "←→ time  ↑↓ date  wasd cursor  Tab next  q quit",
    ]
  }

  [
    "←→ time  ↑↓ date  wasd cursor  Tab next  p panel  c chimney  v vent  t tree",
    "Space move  r turn  e edit  x delete  u undo  o roof  k save  f flip  q quit",
  ]
}

pub fn wiring_hints(state: App) -> Text {
  page = if state.is_showing_wiring { "g back to the panels" } else { "g wiring page" }
  if state.carry is not none or state.is_showing_saved { return page }
  "i wiring  1-9 string  {page}"
}

pub fn handle(edit state: App, write: fn(Layout, Layout?) fails NotSaved) {
  claim if App.save never called and state.dialog is some(:confirm_replace) {
    (old state).dialog is some(:confirm_replace)
  }

  // A notice lasts until the next key, but a second R mustn't hide what came of the first.
  ui.intercept_keys(event => {
    if event is not :key(:char('R'), :plain) { state.request(:clear_notice) }
    false
  })

  scrub(edit state)
  steer(edit state)
  if state.carry is not none {
    carry(edit state)
  } else {
    browse(edit state)
    if not state.is_showing_saved { arrange(edit state) }
  }

  if not state.is_showing_saved and typed('r') { state.request(:turn) }
  if typed('g') { state.request(:switch_page) }
  if typed('k') { state.try_to_save(write) }
  if typed('q') {
    state.catch_up()
    if state.has_unsaved_work() { state.dialog = :confirm_quit } else { ui.quit() }
  }

  if state.time_between_ticks() is some(period) and ui.every("catch up", period) { state.tick() }
}

pub fn typed(letter: Char) -> Bool { ui.is_pressed(:char(letter)) }

// Returns 1 or -1 if one of a pair of opposite keys was pressed.
fn direction(back: Key, forward: Key, mods: Mods = :plain) -> Int? {
  if ui.is_pressed(back, mods: mods) { return -1 }
  if ui.is_pressed(forward, mods: mods) { return 1 }
  none
}

fn scrub(edit state: App) {
  if direction(:left, :right) is some(sign) { state.request(:quarter_hours(sign)) }
  if direction(:left, :right, :shift) is some(sign) {
    state.request(:quarter_hours(sign * calendar.steps_per_hour))
  }

  if direction(:down, :up) is some(sign) { state.request(:days(sign * 7)) }
  if direction(:down, :up, :shift) is some(sign) { state.request(:days(sign)) }
  if direction(:page_down, :page_up) is some(sign) { state.request(:months(sign)) }
}

const cells_per_meter = 100 / grid.cell_centimeters

fn steer(edit state: App) {
  if direction(:char('a'), :char('d')) is some(sign) { state.request(:move(sign, 0)) }
  if direction(:char('s'), :char('w')) is some(sign) { state.request(:move(0, sign)) }
  if direction(:char('A'), :char('D')) is some(sign) {
    state.request(:move(sign * cells_per_meter, 0))
  }

  if direction(:char('S'), :char('W')) is some(sign) {
    state.request(:move(0, sign * cells_per_meter))
  }
}

// These keys work while the saved layout is on show, too.
fn browse(edit state: App) {
  if ui.is_pressed(:tab) { state.choose_next(1) }
  if ui.is_pressed(:tab, mods: :shift) { state.choose_next(-1) }
  if typed('f') or (state.is_showing_saved and ui.is_pressed(:escape)) { state.flip() }
  if typed('b') { state.restore_saved() }
}

fn arrange(edit state: App) {
  claim state.dialog is some(:form(_, _)) or state.dialog == (old state).dialog

  if typed('p') { state.add_panel() }
  if typed('c') { state.ask_about_new(:chimney) }
  if typed('v') { state.ask_about_new(:vent) }
  if typed('t') { state.ask_about_new(:tree) }
  if typed('e') { state.ask_about_chosen() }
  if typed('o') { state.ask_about_roof() }
  if typed('i') { state.ask_about_wiring() }
  if typed(' ') { state.pick_up() }
  if typed('x') or ui.is_pressed(:delete) { state.remove() }
  if typed('u') { state.undo() }
  for string in 1..=last_string {
    if typed(Char('0' + u8(string))) { state.put_on_string(string) }
  }
}

fn carry(edit state: App) {
  if typed(' ') or ui.is_pressed(:enter) { state.put_down() }
  if ui.is_pressed(:escape) { state.put_back() }
}
