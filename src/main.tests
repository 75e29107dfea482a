// These tests run the real main on a fake terminal. Time is simulated, so waiting takes no time.
import sockets { FakeSignals }
import system { FakeDisk, FakeEnv, FakeLog, FakeStdin, FakeStdout }
import tasks
import unix { FakeTerminal }
import ./layout { Layout }
import ./roof { Roof }
import ./samples { laid_out, obstacle, panel }

with Env = FakeEnv.new(),
  Fs, Disk = FakeDisk.new(),
  Log = FakeLog.new(),
  Signals = FakeSignals.new(),
  Stdin = FakeStdin { input: [], stays_open: true },
  Stdout, Console = FakeStdout.new(),
  Terminal = FakeTerminal.new()

test "q quits, and the terminal is put back" {
  // If the q were lost, the program would rightly keep running.
  run_as_written()
  Stdin.after(1s, "\r")
  Stdin.after(2s, "q")
  expect main() == 0 and Terminal.mode is :normal
  expect Stdout.out.contains("solar")
}

test "Ctrl-C isn't a success" {
  run_as_written()
  Stdin.after(1s, "\x03")
  expect main() == 130
}

test "the terminal is put back after SIGTERM" {
  run_as_written()  // If the signal were lost, the program would rightly keep running.
  Signals.after(1s, :term)
  _ = main()
  expect Terminal.mode is :normal and Signals.exit_signal == :term
}

test "it says so if there's no terminal" {
  Terminal.attached = false
  expect main() == 1 and Log.lines.any(line => line.contains("can't use the terminal"))
}

const default_file = "roof-layout.json"

test "a saved layout comes back, and later changes reach the file only when they're saved" {
  run_as_written()
  Stdin.after(1s, "-34\rpWWc2\rkDp")
  Stdin.after(2s, "qy")
  expect main() == 0
  first = laid_out(Roof { latitude: -34 }, [panel(2, 2), obstacle(:chimney, 2, 10, 2, 0.75)])
  expect layout_file.load(default_file) == first

  Stdin.after(1s, "xkq")
  expect main() == 0 and layout_file.load(default_file) == first.without(0)
}

test "a save that fails says so, and the work still counts as unsaved" {
  run_as_written()
  Fs.free_bytes = 0
  Stdin.after(1s, "\rpk")
  Stdin.after(2s, "q")
  Stdin.after(3s, "y")
  expect main() == 0 and Stdout.out.contains("saved:") and Stdout.out.contains("saving?")
  expect not Fs.files.has(default_file)
}

test "a file that isn't a layout is left alone" {
  run_as_written()
  Fs.files[default_file] = copy "shopping list".bytes
  Stdin.after(1s, "\rpkq")
  expect main() == 1 and Fs.files[default_file] == "shopping list"
  expect Log.lines.any(line => line.contains("isn't a roof layout"))
}

// Runs the planner while `user` types at it, and changes its file from outside.
fn plan_while(user: fn()) {
  run_as_written()
  (code, _) = tasks.all(
    () => main(),
    () => {
      _ = tasks.sleep(1s)
      user()
      press("qy")
    },
  )

  expect code == 0
}

fn press(keys: Str) {
  Stdin.after(1s, keys)
  _ = tasks.sleep(2s)
}

fn file_text(plan: Layout) -> List<u8> { copy json.encode(plan).bytes }

test "k doesn't replace what was put in the file after the planner opened it" {
  theirs = each(file_text(laid_out(Roof { latitude: -34 }, [panel(9, 9)])), copy "notes".bytes)
  plan_while(() => {
    Fs.files[default_file] = theirs
    press("\rpk")
  })

  expect Fs.files[default_file] == theirs
}
