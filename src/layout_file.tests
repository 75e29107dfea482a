import sim
import system { FakeDisk }
import tasks
import ./circuit { Wiring }
import ./forecast { Forecast }
import ./piece { Piece }
import ./roof { Roof, sample_roof }
import ./samples { laid_out, panel, usual }

with Fs, Disk = FakeDisk.new()

const example = `
  {"site":{"latitude":-33.87,"width":10,"length":6,"pitch":30,"facing":0,"eave_height":3},
  "pieces":[{"at":{"x":2,"y":2},"shape":{"panel":"portrait"}},
  {"at":{"x":9,"y":2},"shape":{"obstacle":
  {"kind":"vent","height":0.5,"width":0.25,"depth":{"level":0.25}}}}]}
  `

fn load_text(text: Str) -> Layout? {
  io.save("plan.json", text)
  load("plan.json")
}

test "any layout reads back as it was saved" (site: Roof, wiring: Wiring, pieces: List<Piece>) {
  var plan = Layout.new(site).wired(wiring)
  for each in pieces {
    plan = plan.adding(each) catch _ { continue }
  }

  save("plan.json", plan, known: none)
  expect load("plan.json") == plan
}

test "the file's format" {
  expect load_text(example) == laid_out(Roof { ..sample_roof, latitude: -33.87, facing: 0 }, [
    panel(2, 2),
    usual(:vent, 9, 2),
  ])
}

test "a file that breaks a rule is refused" {
  (good, bad) = each(
    (`"x":9`, `"x":3`),
    (`"x":9`, `"x":40`),
    (`"x":9`, `"x":9223372036854775807`),
    (`"vent","height":0.5,"width":0.25,"depth":{"level":0.25}`, `"tree","height":0.5,"width":0.25`),
    (`"level":0.25`, `"level":0`),
    (`"level":0.25`, `"level":5`),
    ("-33.87", "-91"),
    ("latitude", "lattitude"),
  )
  expect load_text(example.replace(good, bad)) fails json.Error { .. }
}

const on_strings = `
  {"site":{"latitude":45,"width":10,"length":6,"pitch":30,"facing":180,"eave_height":3},
  "wiring":{"scheme":"strings","minimum":5},
  "pieces":[{"at":{"x":2,"y":2},"shape":{"panel":"portrait"},"string":9},
  {"at":{"x":-9,"y":0},"shape":{"obstacle":{"kind":"tree","height":9,"width":5}},"string":1}]}
  `

test "the format of the wiring and the strings" {
  plan = laid_out(sample_roof, [panel(2, 2, string: 9), usual(:tree, -9, 0)])
  expect load_text(on_strings) == plan.wired(Wiring { scheme: :strings, minimum: 5 })
}

test "a file with a wiring or a string that can't be is refused" {
  (good, bad) = each(
    (`"strings"`, `"micro"`),
    (`"minimum":5`, `"minimum":0`),
    (`"minimum":5`, `"minimum":31`),
    (`"minimum":5`, `"minimum":2.5`),
    (`"string":9`, `"string":10`),
    (`"string":9`, `"string":0`),
    (`"string":1`, `"string":2`),
  )
  expect load_text(on_strings.replace(good, bad)) fails json.Error { .. }
}

fn with_tolerance(written: Str) -> Text {
  on_strings.replace(`"minimum":5`, `"minimum":5,"tolerance":` + written)
}

test "a file's tolerance is from 0 to 3, and is 0 if it has none" {
  tolerance = each(0..=3)
  expect load_text(with_tolerance("{tolerance}"))?.wiring.tolerance == tolerance
  expect load_text(on_strings)?.wiring.tolerance == 0
}

test "a file with a tolerance that the form would refuse is refused" {
  written = each("4", "-1", "1.5", "1.0", "1e0", `"x"`, "null")
  expect load_text(with_tolerance(written)) fails json.Error { .. }
}

test "a file with no wiring has area, a minimum of 4 and every panel on string 1" {
  plan = load_text(samples.old_file) else panic("it was just written")
  expect plan.wiring == Wiring { scheme: :area, minimum: 4 }
  expect plan.panels().map(each => each.string) == [1, 1]
}

fn with_panel_at(x: piece.Coordinate) -> Layout { laid_out(sample_roof, [panel(x, 0)]) }

test "a save that crashes or fails leaves the old layout or the new one" {
  save("plan.json", with_panel_at(0), known: none)
  simulate(() => sim.with_crashes(() => {
    // It may fail, but the file has to stay whole.
    save("plan.json", with_panel_at(1), known: with_panel_at(0)) catch _ {}
  }))

  Disk.restart(Sim.below(9))
  kept = load("plan.json")
  expect kept == with_panel_at(0) or kept == with_panel_at(1)
}

test "of two planners that save at once, one succeeds and the other is given its layout" {
  known: Layout? = each(none, with_panel_at(0))
  if known is some(first) { save("plan.json", first, known: none) }
  problems = tasks.map([1, 2], x => problem_saving(with_panel_at(x), known))
  kept = load("plan.json") else panic("one of them saved")
  expect (kept == with_panel_at(1) and problems == [none, :another_layout(kept)])
    or (kept == with_panel_at(2) and problems == [:another_layout(kept), none])
}

fn problem_saving(plan: Layout, known: Layout?) -> NotSaved? {
  save("plan.json", plan, known) catch problem { return problem }
  none
}

// This is how the planner saved a layout before chimneys and vents had a depth.
const with_no_depths = `
  {"site":{"latitude":-34.0,"width":5.0,"length":4.0,"pitch":45.0,"facing":20.0,"eave_height":3.0},
  "pieces":[{"at":{"x":0,"y":0},"shape":{"panel":"portrait"}},
  {"at":{"x":4,"y":4},"shape":{"obstacle":{"kind":"chimney","height":1.5,"width":0.75}}},
  {"at":{"x":4,"y":7},"shape":{"panel":"landscape"}},
  {"at":{"x":11,"y":8},"shape":{"obstacle":{"kind":"vent","height":0.5,"width":0.05}}},
  {"at":{"x":12,"y":9},"shape":{"panel":"portrait"}},
  {"at":{"x":16,"y":12},"shape":{"obstacle":{"kind":"chimney","height":0.8,"width":0.99}}},
  {"at":{"x":24,"y":-12},"shape":{"obstacle":{"kind":"tree","height":9.0,"width":5.0}}}]}
  `

test "a file with no depths opens with exactly the losses that it had" {
  (pitch, lost): (Str, [Int; 3]) = each(
    ("0.0", [45_694_344, 67_519_342, 55_173_802]),
    ("22.5", [45_514_423, 83_092_937, 53_457_430]),
    ("45.0", [38_117_772, 89_961_732, 40_577_050]),
    ("60.0", [30_027_192, 90_452_687, 31_161_987]),
    ("89.0", [13_807_614, 65_238_237, 21_715_183]),
  )
  plan = load_text(with_no_depths.replace("45.0", pitch)) else panic("it was just written")
  expect Forecast.of(plan).year.lost == lost
}

test "a tree in a file can't have a depth" {
  expect load_text(
    with_no_depths.replace(`"height":9.0`, `"height":9.0,"depth":{"level":1}`)
  ) fails json.Error { .. }
}

// Returns the path of every member of every object in a value.
fn members_of(node: json.Node) -> List<List<Text>> {
  var paths = List<List<Text>>()
  match node.value() {
    :object(members) => for member in members {
      name: List<Text> = [member.name]
      paths += [name] + members_of(member.value).map(below => name + below)
    }
    :list(items) => for index, item in items.list() {
      step: List<Text> = ["{index}"]
      paths += members_of(item).map(below => step + below)
    }
    else => {}
  }

  paths
}

test "whatever is left out of a saved file, it's refused and not made up" (site: Roof) {
  pieces = [panel(0, 0), usual(:chimney, 4, 0), usual(:vent, 7, 0), usual(:tree, -9, 0)]
  whole = json.parse(text_of(laid_out(Roof { ..site, width: 10, length: 50 }, pieces)))
  for path in members_of(whole.root()) {
    // Without one of these, a piece or a layout is just as an older planner saved it.
    name = path[path.size - 1]
    if name is "depth" | "string" | "wiring" | "tolerance" { continue }

    var rest = whole.tree()
    expect rest.remove_at(path.map(step => step[..])) is not none
    expect load_text(rest.json()) fails json.Error(problem)
      and (path[0] != "site" or "{problem}".contains(name))
  }
}
