// Runs the view with no terminal, for the tests of the screen and the keys.
import extra/term_ui as ui
import extra/tui { Frame }
import ./app { App }
import ./layout { Layout }
import ./piece { Piece }
import ./roof { Roof }
import ./samples
import ./view

pub const escape = "\x1b"
pub const up = "\x1b[A"
pub const down = "\x1b[B"
pub const right = "\x1b[C"
pub const left = "\x1b[D"

// `written` has each layout that the view has asked to have saved.
pub data Driver { state: App, session: ui.Session, written: List<Layout> = [] }

pub fn Driver.on(site: Roof, pieces: [Piece] = [], size: (Int, Int) = (80, 24)) -> Driver {
  Driver { state: App.new(samples.laid_out(site, pieces)), session: ui.Session.new(size) }
}

// Returns the screen once the planner has caught up with the keys.
pub fn Driver.frame(edit self) -> Frame {
  loop {
    latest = @next_frame()
    @session.advance(@session.next_timeout() else return latest)
  }
}

pub fn Driver.next_frame(edit self) -> Frame {
  edit state = @state
  edit written = @written
  @session.render((edit provider) => with ui.View = edit provider {
    view.show(edit state, (plan, _) => written.push(plan))
  })
}

// Types the keys, and returns the text on the screen.
pub fn Driver.press(edit self, keys: Str) -> Text {
  @session.send_keys(keys)
  @frame().text()
}

// Returns what an obstacle's form shows in its fields, from the top.
pub fn answers(screen: Str) -> List<Text> {
  screen.lines().filter_map(line => {
    title = try ["Height  ", "Width  ", "Depth  "].first_where(each => line.contains(each))
    "{try (try line.cut_text(title).1).words().first()}"
  })
}

// Returns the last two words of the pane's row of lost energy.
pub fn lost_figures(screen: Str) -> (Text, Text) {
  rest = screen.cut_text(" Lost  ").1 else panic("the pane has that row")
  [month, year] = rest.cut('\n').0.words().list() else panic("it has two figures")
  (month, year)
}
