// The boxes that open over the plan.
import extra/term_ui as ui
import extra/tui { Style }
import ./app { App, Subject }
import ./form { Form }
import ./keys
import ./layout { Layout }
import ./layout_file { NotSaved }

pub fn show(edit state: App, write: fn(Layout, Layout?) fails NotSaved) {
  claim if state.dialog is some(:confirm_replace) { (old state).dialog is some(:confirm_replace) }

  match state.dialog {
    none => {}
    some(:form(subject, shown)) => form_dialog(edit state, shown, subject)
    some(:confirm_quit) => quit_dialog(edit state)
    some(:confirm_replace) => replace_dialog(edit state, write)
  }
}

fn title_of(subject: Subject) -> Str {
  match subject {
    :roof => "Roof"
    :wiring => "Wiring"
    :obstacle(obstacle, _, _) => obstacle.kind.title
  }
}

fn form_dialog(edit state: App, shown: Form, subject: Subject) {
  ui.dialog("form", title_of(subject), width: :fixed(66), () => {
    for index, field in shown.fields {
      is_active = index == shown.active
      ui.row(gap: 1, () => {
        ui.label(field.question.title, style: Style { bold: is_active }, width: :fixed(12))
        text = if is_active and shown.is_typing { "{field.text}_" } else { field.text }
        ui.label(text, style: Style { reverse: is_active }, width: :fixed(11))
        ui.label(field.question.hint, style: Style { dim: true })
      })
    }

    ui.label("")
    if not shown.problem.is_empty() {
      ui.text(shown.problem, style: Style { color: :red, bold: true })
    }

    ui.label("Type to replace  Tab or ↑↓ field  Enter done  Esc cancel", style: Style { dim: true })
    if ui.is_pressed(:enter) { state.submit() }
    if ui.is_pressed(:escape) { state.dialog = none }
    ui.intercept_keys(event => {
      some(:form(_, current)) = edit state.dialog else return false
      fill_in(edit current, event)
    })
  })
}

// Returns whether the event was one that edits a form.
fn fill_in(edit current: Form, event: tui.Event) -> Bool {
  match event {
    :key(:char(letter), :plain) => current.type_char(letter)
    :paste(text) => for letter in text.trim().chars { current.type_char(letter) }
    :key(:backspace, :plain) => current.erase()
    :key(:tab | :down, :plain) => current.go_to(current.active + 1)
    :key(:tab, :shift) | :key(:up, :plain) => current.go_to(current.active - 1)
    else => return false
  }

  true
}

fn quit_dialog(edit state: App) {
  ui.dialog("quit", "Quit without saving?", () => {
    ui.text("This layout has changes that aren't saved. To keep them, go back and press k.")
    if ui.is_pressed(:char('y'), help: "quit") { ui.quit() }
    if ui.is_pressed(:escape, help: "go back") or ui.is_pressed(:char('n')) { state.dialog = none }

    ui.key_help()
  })
}

fn replace_dialog(edit state: App, write: fn(Layout, Layout?) fails NotSaved) {
  ui.dialog("replace", "The file has another layout", () => {
    ui.text("Someone else saved it. If you replace it with yours, theirs is lost.")
    ui.text("To see theirs first, go back and press f.")
    ui.label("Capital R replaces it  Esc goes back", style: Style { dim: true })

    // It's always open here, but a proof can't see that through the closure.
    if state.dialog is some(:confirm_replace) and keys.typed('R') {
      state.replace_theirs(write)
    } else if ui.is_pressed(:escape) {
      state.keep_theirs()
    }

    _ = ui.is_pressed(:char('z'), mods: :ctrl)  // Or it would suspend the planner.
  })
}
