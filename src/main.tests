// These tests run the real main on a fake terminal. Time is simulated, so waiting takes no time.
import sockets { FakeSignals }
import system { FakeDisk, FakeEnv, FakeLog, FakeStdin, FakeStdout }
import tasks
import unix { FakeTerminal }
import ./driver { ctrl_c, ctrl_z, escape }
import ./layout { Layout }
import ./roof { Roof, sample_roof }
import ./samples { laid_out, obstacle, panel }

with Env = FakeEnv.new(),
  Fs, Disk = FakeDisk.new(),
  Log = FakeLog.new(),
  Signals = FakeSignals.new(),
  Stdin = FakeStdin { input: [], stays_open: true },
  Stdout, Console = FakeStdout.new(),
  Terminal = FakeTerminal.new()

test "q quits, and the terminal is put back" {
  // If the q were lost, the program would rightly keep running.
  run_as_written()
  Stdin.after(1s, "\r")
  Stdin.after(2s, "q")
  expect main() == 0 and Terminal.mode is :normal
  expect Stdout.out.contains("solar")
}

test "Ctrl-C isn't a success" {
  run_as_written()
  Stdin.after(1s, ctrl_c)
  expect main() == 130
}

test "the terminal is put back after SIGTERM" {
  run_as_written()  // If the signal were lost, the program would rightly keep running.
  Signals.after(1s, :term)
  _ = main()
  expect Terminal.mode is :normal and Signals.exit_signal == :term
}

test "it says so if there's no terminal" {
  Terminal.attached = false
  expect main() == 1 and Log.lines.any(line => line.contains("can't use the terminal"))
}

const default_file = "roof-layout.json"

test "a saved layout comes back, and later changes reach the file only when they're saved" {
  run_as_written()
  Stdin.after(1s, "-34\rpWWc2\rkDp")
  Stdin.after(2s, "qy")
  expect main() == 0
  first = laid_out(Roof { ..sample_roof, latitude: -34 }, [
    panel(2, 2),
    obstacle(:chimney, 2, 10, 2, 0.75),
  ])
  expect layout_file.load(default_file) == first

  Stdin.after(1s, "xkq")
  expect main() == 0 and layout_file.load(default_file) == first.without(0)
}

test "a save that fails says so, and the work still counts as unsaved" {
  run_as_written()
  Fs.free_bytes = 0
  Stdin.after(1s, "\rpk")
  Stdin.after(2s, "q")
  Stdin.after(3s, "y")
  expect main() == 0 and Stdout.out.contains("saved:") and Stdout.out.contains("saving?")
  expect not Fs.files.has(default_file)
}

test "a file that isn't a layout is left alone" {
  run_as_written()
  Fs.files[default_file] = copy "shopping list".bytes
  Stdin.after(1s, "\rpkq")
  expect main() == 1 and Fs.files[default_file] == "shopping list"
  expect Log.lines.any(line => line.contains("isn't a roof layout"))
}

// Runs the planner, and types a group of keys every two seconds. `meanwhile` is called a second
// before each group, and has to sleep through it.
fn plan_while(keys: [Text], meanwhile: fn(Size)) {
  run_as_written()
  for index, group in keys { Stdin.after(2s * (index + 1), group) }
  Stdin.after(2s * (keys.size + 1), "qy")
  (_, code) = tasks.all(
    () => {
      _ = tasks.sleep(1s)
      for index in 0..keys.size { meanwhile(index) }
    },
    () => main(),
  )

  expect code == 0
}

fn file_text(plan: Layout) -> List<u8> { copy json.encode(plan).bytes }

test "k doesn't replace what was put in the file after the planner opened it" {
  theirs = each(
    file_text(laid_out(Roof { ..sample_roof, latitude: -34 }, [panel(9, 9)])),
    copy "notes".bytes,
  )
  plan_while(["\rpk{escape}"], _ => {
    Fs.files[default_file] = theirs
    _ = tasks.sleep(2s)
  })

  expect Fs.files[default_file] == theirs and Stdout.out.contains("saved:")
}

// Layouts differ by their latitude alone, and there are few, so that they often coincide.
type Version = Int where 0 <= it <= 2

fn version(number: Version) -> Layout {
  Layout.new(Roof { ..sample_roof, latitude: roof.Number(number) })
}

type Meddling = nothing | saves(Version) | scribbles | removes

fn meddle(meddling: Meddling) {
  match meddling {
    :nothing => {}
    :saves(number) => Fs.files[default_file] = file_text(version(number))
    :scribbles => Fs.files[default_file] = copy "notes".bytes
    :removes => _ = Fs.files.swap_remove(default_file)
  }
}

fn layout_on_disk() -> Layout? {
  json.try_decode<Layout>(try Fs.files.get(default_file)?.utf8())
}

test "whatever others do to the file, k replaces only the user's own layout, and R any layout" (
  drawn: List<(Meddling, Version, Bool)>,
) {
  set_time_limit(120s)
  rounds = drawn.first_items(6)
  meddle(:saves(0))

  // Her own is the one that she opened or last saved, until a save finds another.
  var own: Layout? = version(0)
  keys = rounds.map(((_, number, insists)) => "o{number}\rk{if insists { "R" } else { escape }}")
  plan_while(keys, round => {
    (meddling, number, insists) = rounds[round]
    meddle(meddling)
    (contents, held, mine) = (copy Fs.files.get(default_file), layout_on_disk(), version(number))
    _ = tasks.sleep(2s)
    if contents is none or (held is not none and (held == own or held == mine or insists)) {
      expect layout_on_disk() == mine
      own = mine
    } else {
      expect Fs.files.get(default_file) == contents
      if held is not none { own = none }
    }
  })
}

test "the question takes no notice of Ctrl-Z, and Ctrl-C leaves the other layout in the file" {
  run_as_written()
  Stdin.after(2s, "\rpk{ctrl_z}")
  Stdin.after(3s, ctrl_c)
  (_, code) = tasks.all(
    () => {
      _ = tasks.sleep(1s)
      meddle(:saves(1))
    },
    () => main(),
  )

  expect code == 130 and layout_on_disk() == version(1)

  // It gave the terminal back only at the end.
  expect Terminal.set_input_mode.calls.count(call => call.args.mode is :normal) == 1
}

test "a file that lacks one of the roof's figures is refused, and left alone" {
  (name, written) = each(
    ("latitude", `"latitude":45.0,`),
    ("width", `"width":10.0,`),
    ("length", `"length":6.0,`),
    ("pitch", `"pitch":60.0,`),
    ("facing", `"facing":180.0,`),
    ("eave_height", `,"eave_height":3.0`),
  )
  run_as_written()
  damaged = samples.old_file.replace(written, "")
  Fs.files[default_file] = copy damaged.bytes
  Stdin.after(1s, "kq")
  expect main() == 1 and Fs.files[default_file] == damaged.bytes
  expect Log.lines.any(line => line.contains("isn't a roof layout") and line.contains(name))
}

test "it won't start on a file in a folder that isn't there, but will once the folder is made" {
  run_as_written()
  folder = "customers/2027/january/smith-12-acacia-avenue"
  Env.arguments = ["{folder}/south-facing-roof.json"]
  Stdin.after(1s, "\rq")
  expect main() == 1 and Log.lines.any(line => line.contains(folder) and line.contains("folder"))
  expect Stdout.out.is_empty() and Fs.files.is_empty() and not io.exists("customers")

  io.make_folders(system.any_path(folder))
  expect main() == 0 and Stdout.out.contains("Latitude") and Fs.files.is_empty()
}

test "it starts on a new file just when k can save it there" {
  run_as_written()
  io.make_folders("a/b")
  (folder, is_there) = each(
    (".", true),
    ("a", true),
    ("a/b", true),
    ("a/..", true),
    ("/tmp", true),
    ("b", false),
    ("a/c", false),
    ("a/b/c/d", false),
    ("c/..", false),
    ("/c", false),
  )
  Env.arguments = ["{folder}/{if is_there { "plan.json" } else { each("plan.json", "") }}"]
  Stdin.after(1s, "\rpk")
  Stdin.after(2s, "qy")
  if is_there {
    expect main() == 0 and Fs.files.size == 1
  } else {
    expect main() == 1 and Fs.files.is_empty() and Stdout.out.is_empty()
    expect Log.lines.any(line => line.contains("no such folder") and line.contains(folder))
  }
}
