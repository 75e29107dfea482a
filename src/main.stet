// roofshade [FILE]
//
// Plans solar panels on a roof, and estimates what shade will cost them.
import cli
import io
import json
import screen_io { ScreenIo }
import terminal
import extra/term_ui as ui
import ./app { App }
import ./layout_file { NoFolder }
import ./view

// The file is only ever written by a save, which view.show only makes at the user's k or R.
claim never uses files except [layout_file.load, layout_file.save]
claim before layout_file.save(_, _, _) inside App.save_over { true }
claim before App.save_over(_, _, _) inside view.show { true }

// Plans solar panels around the shadows on a roof.
data Options {
  file: cli.File?,  // where the layout is saved (default: roof-layout.json)
}

Options is cli.Cli { file as "FILE" }

// How long the program has to finish after a signal such as SIGTERM.
const time_to_stop = 5s

// Takes over the terminal, runs the view until it ends, and then puts the terminal back.
fn run_on_screen(edit app: App, path: Path) -> ui.Ending {
  (ending, received) = terminal.full_screen(time_to_stop, screen => with ScreenIo = screen.io() {
    ui.run(
      edit app,
      ui.Options { uses_mouse: false, uses_alt: false },
      (edit draft, edit provider) => with ui.View = edit provider {
        view.show(edit draft, (plan, known) => {
          claim before layout_file.save(target, saved, expected) {
            target == path and saved == plan and expected == known
          }

          layout_file.save(path, plan, known)
        })
      },
    )
  })

  // If a signal stopped the program, it exits by that signal once main has returned.
  if received is some(signal) { Signals.exit_with_signal(signal) }
  ending
}

fn main() -> u8 {
  options = cli.read<Options>("roofshade") catch e { return cli.report(e) }
  path: Path = options.file?.path() else "roof-layout.json"
  saved = layout_file.load(path) catch e {
    return match e {
      io.Error(reason) => io.report(1, "roofshade: {reason}")
      NoFolder(folder) => io.report(1, "roofshade: there's no such folder: {folder.name}")
      json.Error(problem) =>
        io.report(1, "roofshade: {path.display()} isn't a roof layout: {problem}")
    }
  }

  var app = App.start(saved)
  ending = run_on_screen(edit app, path) catch e {
    return io.report(1, "roofshade: can't use the terminal: {e}")
  }

  match ending {
    :quit => 0
    :interrupted => 130  // as a shell reports Ctrl-C
  }
}
