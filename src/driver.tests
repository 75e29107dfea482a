// Runs the view with no terminal, for the tests of the screen and the keys.
import extra/term_ui as ui
import extra/tui { Frame }
import ./app { App }
import ./layout { Layout }
import ./layout_file { NotSaved }
import ./piece { Piece }
import ./roof { Roof }
import ./samples
import ./view

pub const escape = "\x1b"
pub const up = "\x1b[A"
pub const down = "\x1b[B"
pub const right = "\x1b[C"
pub const left = "\x1b[D"
pub const shift_up = "\x1b[1;2A"
pub const shift_down = "\x1b[1;2B"
pub const shift_right = "\x1b[1;2C"
pub const shift_tab = "\x1b[Z"
pub const page_up = "\x1b[5~"
pub const page_down = "\x1b[6~"
pub const delete = "\x1b[3~"
pub const ctrl_c = "\x03"
pub const ctrl_z = "\x1a"

pub fn pasted(text: Str) -> Text { "\x1b[200~{text}\x1b[201~" }

// README.md's example, once the sample roof is accepted: a chimney below the second of three
// panels.
pub const readme_example = "WpppSAc2\r"

// `written` has each layout that the view has asked to have saved.
pub data Driver { state: App, session: ui.Session, written: List<Layout> = [] }

pub fn Driver.on(site: Roof, pieces: [Piece] = [], size: (Int, Int) = (80, 24)) -> Driver {
  Driver { state: App.new(samples.laid_out(site, pieces)), session: ui.Session.new(size) }
}

// Starts as the planner does when its file holds `saved`.
pub fn Driver.start(saved: Layout?) -> Driver {
  Driver { state: App.start(saved), session: ui.Session.new((80, 24)) }
}

pub fn Driver.open(file: Path) -> Driver { Driver.start(layout_file.load(file)) }

// Starts with no file, and accepts the sample roof. Then it types the keys.
pub fn Driver.after(keys: Str) -> Driver {
  var user = Driver.start(none)
  _ = user.press("\r{keys}")
  user
}

// Returns the screen once the planner has caught up with the keys.
pub fn Driver.frame(edit self) -> Frame {
  loop {
    latest = @next_frame()
    @session.advance(@session.next_timeout() else return latest)
  }
}

pub fn Driver.next_frame(edit self) -> Frame {
  var written = List<Layout>()
  frame = @render((plan, _) => written.push(plan))
  @written += written
  frame
}

fn Driver.render(edit self, write: fn(Layout, Layout?) fails NotSaved) -> Frame {
  edit state = @state
  @session.render((edit provider) => with ui.View = edit provider { view.show(edit state, write) })
}

// Types the keys, all at once, and returns the text on the screen.
pub fn Driver.press(edit self, keys: Str) -> Text {
  @session.send_keys(keys, uses_alt: false)
  @frame().text()
}

// The same, but a save really goes to `file`, and it doesn't wait for a carried piece to catch up.
pub fn Driver.press_on(edit self, file: Path, keys: Str) -> Text {
  @session.send_keys(keys, uses_alt: false)
  @render((plan, known) => layout_file.save(file, plan, known)).text()
}
