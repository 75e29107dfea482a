// These tests wire a roof as the installer would, and read what that costs from the screen.
import io
import system { FakeDisk }
import ./calendar
import ./circuit { Scheme, Wiring }
import ./driver { Driver, escape, left, readme_example, right }
import ./forecast { Forecast }
import ./layout_file
import ./pane
import ./piece { Piece }
import ./reading { has_row, has_totals, lost_figures, shares_now, squeezed, yearly_share }
import ./roof { Roof, sample_roof }
import ./samples { panel, usual }

with Fs, Disk = FakeDisk.new()

// Like README.md's example, this has a chimney below its second panel.
const row_of_six = "WppppppSAAAAc2\r"

test "a chimney costs more with optimizers than by area, and more again on a short string" {
  var user = Driver.after(readme_example)
  expect lost_figures(user.press("")) == ("36.7", "479.9")
  optimized = user.press("io\r")
  expect lost_figures(optimized) == ("57.3", "1051.2")
  expect has_row(optimized, "2 75.0% 78.0% 61.9% worst")

  strung = user.press("is\r")
  expect lost_figures(strung) == ("111.1", "2199.7")
  expect has_row(strung, "1 89.3% 87.7% 82.9% worst")
  expect has_row(strung, "2 89.3% 87.7% 82.9%") and has_row(strung, "3 89.3% 87.7% 82.9%")
  expect has_row(user.press("g"), "S1 3 89.3% 87.7% 82.9% short") and user.press("g") == strung
}

test "with the chimney gone, nothing is lost under any wiring" {
  var user = Driver.after(readme_example)
  screen = user.press("i{each("a", "o", "s")}\rx")
  expect lost_figures(screen) == ("0.0", "0.0") and not screen.contains("orst")
}

test "a string drags down a panel that no shadow reaches, the more so with a higher minimum" {
  var user = Driver.after(row_of_six)
  screen = user.press("is\r")
  expect lost_figures(screen) == ("82.4", "1529.1") and has_row(screen, "6 0% 12.8% 10.7%")
  expect lost_figures(user.press("i\t5\r")) == ("180.3", "3575.4")
  expect lost_figures(user.press("i\t6\r")) == ("222.1", "4420.5")
  expect lost_figures(user.press("i\t7\r")) == ("222.1", "4420.5")
  expect lost_figures(user.press("uu")) == ("180.3", "3575.4")
}

test "the form stays open after a bad answer" {
  (keys, problem) = each(
    ("x", "Wiring has to be one of these: area, optimizers or strings."),
    ("\t0", "Minimum has to be a whole number"),
    ("\t31", "Minimum has to be a whole number"),
    ("s\t2.5", "Minimum has to be a whole number"),
    ("\t\t4", "Tolerance has to be a whole number"),
    ("\t\t-1", "Tolerance has to be a whole number"),
    ("\t\t1.5", "Tolerance has to be a whole number"),
    ("\t\tx", "Tolerance has to be a whole number"),
  )
  var user = Driver.on(sample_roof)
  expect user.press("i{keys}\r").contains(problem) and user.state.dialog is some(:form(_, _))
  _ = user.press(escape)
  expect not user.state.has_unsaved_work()
}

test "accepting the form as it stands changes nothing" {
  user = Driver.after("i\r")
  expect user.state.dialog is none and user.state.history.is_empty()
}

test "the form shows the layout's tolerance, and keeps it when the rest is changed" {
  var user = Driver.on(sample_roof)
  asked = squeezed(user.press("i"))
  expect asked.contains("Tolerance 0 shaded cells in a strip, 0 to 3")
  _ = user.press("\t\t2\ri\r")
  expect user.state.dialog is none and user.state.history.size == 1
  _ = user.press("is\t5\r")
  expect user.state.working.plan.wiring == Wiring { scheme: :strings, minimum: 5, tolerance: 2 }
}

test "which panel is the worst depends on the wiring" {
  var user = Driver.on(Roof { ..sample_roof, latitude: -34, facing: 20, pitch: 25 }, [
    panel(4, 8),
    Piece { ..panel(28, 8), shape: :panel(:landscape) },
    usual(:vent, 30, 6),
    usual(:tree, 2, -16),
  ])
  for (keys, first, second) in [
    ("", "7.4% worst", "5.2%"),
    ("io\r", "11.3%", "16.9% worst"),
    ("is\t1\r\t\t2", "12.9%", "44.1% worst"),
  ] {
    screen = user.press(keys)
    expect yearly_share(screen, 1) == first and yearly_share(screen, 2) == second
  }
}

fn strings_of(user: Driver) -> List<Int> {
  user.state.working.plan.panels().map(each => each.string)
}

test "deleting a panel changes what its own string loses, and no other" {
  var user = Driver.after("{row_of_six}is\r\t\t\t\t2\t2\t2")
  before = user.press("")
  expect lost_figures(before) == ("127.3", "2592.3") and yearly_share(before, 1) == "82.9% worst"
  expect [4, 5, 6].all(number => yearly_share(before, number) == "14.8%")

  after = user.press("\t\t\tx")
  expect lost_figures(after) == ("80.0", "1678.3") and yearly_share(after, 1) == "72.7% worst"
  expect [3, 4, 5].all(number => yearly_share(after, number) == "14.8%")
  expect strings_of(user) == [1, 1, 2, 2, 2]

  expect user.press("u")
    .contains("Panel 2: 1.5 m from the left, 1.5 m up from the eave, on string 1")
  expect user.press("\t\t\t\tp").contains("on string 2")
  expect strings_of(user) == [1, 1, 1, 2, 2, 2, 2]
}

test "the page compares the three wirings whichever is in use, and marks a short string" {
  var user = Driver.after("{row_of_six}gi{each("a", "o", "s")}\r")
  expect has_totals(user.press(""), "535.2", "1199.2", "1529.1")
  for (minimum, is_short) in [(6, false), (7, true)] {
    screen = user.press("i\t{minimum}\r")
    expect has_totals(screen, "535.2", "1199.2", "4420.5") and screen.contains("short") == is_short
  }
}

// Two rows of six, each on its own string, between a chimney and a tree.
fn on_two_strings() -> Driver {
  rows = List.filled_by(12, index => panel(8 + index % 6 * 4, 4 + index / 6 * 8, 1 + index / 6))
  var user = Driver.on(sample_roof, rows + [usual(:chimney, 4, 8), usual(:tree, 32, -24)])
  _ = user.press("is\r")
  user
}

fn shows_two_strings(screen: Str) -> Bool {
  has_row(screen, "S1 6 89.3% 48.8% 18.5%")
    and has_row(screen, "S2 6 29.2% 47.4% 12.5%")
    and has_totals(screen, "607.5", "1151.6", "1647.6")
}

test "each string has its own figures, and an obstacle's cost follows the wiring" {
  var user = on_two_strings()
  screen = user.press("\t".repeat(13))
  expect lost_figures(screen) == ("243.6", "1647.6") and screen.contains("Worst: #7, 260.4 kWh")
  expect screen.contains("costs an estimated 18.8 kWh in Dec, 671.1 kWh a year")
  expect shows_two_strings(user.press("g"))
  expect user.press("i\t5\r").contains("Worst: #1, 268.6 kWh")
}

test "the wiring and the strings are saved, compared and flipped with the rest" {
  var user = on_two_strings()
  screen = user.press("k" + "\t".repeat(6) + "\t1".repeat(6))
  expect lost_figures(screen) == ("196.9", "1319.4")
  expect has_row(screen, "Output change +46.7 +328.2")
  expect user.press("g").contains("S1 12") and shows_two_strings(user.press("f"))
  expect lost_figures(user.press("g")) == ("243.6", "1647.6")
  expect user.press("q").contains("Quit without saving?")

  [plan] = user.written else panic("she saved once")
  layout_file.save("plan.json", plan, known: none)
  var again = Driver.open("plan.json")
  expect lost_figures(again.press("")) == ("243.6", "1647.6")
  expect shows_two_strings(again.press("g"))
}

test "a file from before there was wiring opens as it was, with every panel on string 1" {
  io.save("plan.json", samples.old_file)
  var user = Driver.open("plan.json")
  expect lost_figures(user.press("")) == ("28.4", "278.9")
  asked = squeezed(user.press("i"))
  expect asked.contains("Wiring area ") and asked.contains("Minimum 4 ")
  expect user.press("\rg").contains(" S1  2 ")
  _ = user.press("q")
  expect user.session.has_quit()
}

test "the page follows a panel while it's carried, and is never left over from another layout" {
  set_time_limit(120s)
  var user = Driver.after("{readme_example}is\t2\r")
  for keys in ["k\t g", "w", "W", escape, "\t3", "gxg", "f", "f", "io\t1\r", "o50\r", "u", "b"] {
    screen = user.press(keys)
    plan = user.state.shown().plan
    for scheme in Scheme.all {
      fresh = Forecast.of(plan.wired(Wiring { ..plan.wiring, scheme }))
      expect has_row(screen, "{scheme.name} {pane.energy(fresh.year.total_lost())}")
    }
  }
}

fn bottom_line(screen: Str) -> Text { squeezed(screen.lines()[23]) }

test "the screen names the wiring of the layout on show, beside the keys that work" {
  var user = Driver.after("pk")
  expect bottom_line(user.press("io\r")) == "Wiring: optimizers i wiring 1-9 string g wiring page"
  expect bottom_line(user.press("f")) == "Wiring: area g wiring page"
  expect bottom_line(user.press("fis\r g")) == "Wiring: strings g back to the panels"
}

test "nine strings and the three wirings fit on 80 × 24" {
  row = List.filled_by(9, index => panel(index * 4, 8, 9 - index))
  var user = Driver.on(sample_roof, row + [usual(:chimney, 8, 4)])
  lines = user.press("kg").lines().map(line => "{line}")
  for string in 1..=9 {
    expect lines[3 + string].contains(" S{string}  1 ") and lines[3 + string].ends_with("% short")
  }

  expect lines[15].contains(" Tolerance: 0 ")
    and lines[19].contains(" strings ")
    and lines[20] == " Cursor: 0.5 m from the left, 0.5 m up from the eave"
}

fn tolerating(cells: Int) -> Text { "i\t\t{cells}\r" }

test "a strip stops only when more of its cells are in shadow than the tolerance" {
  (tolerance, morning, afternoon): (Int, Str, Str) = each(
    (0, "87.1% 75.0% 0%", "0% 87.1% 87.1%"),
    (1, "87.1% 50.0% 0%", "0% 75.0% 87.1%"),
    (2, "87.1% 50.0% 0%", "0% 75.0% 75.0%"),
    (3, "87.1% 25.0% 0%", "0% 50.0% 75.0%"),
  )
  var user = Driver.after("{readme_example}io\r{tolerating(tolerance)}")
  early = user.press(left.repeat(9))
  expect early.contains("21 Dec 09:45") and shares_now(early) == morning
  late = user.press(right.repeat(18))
  expect late.contains("21 Dec 14:15") and shares_now(late) == afternoon
}

const all_dimmed = "86.5% 86.5% 86.5% 86.5% 86.5% 86.5%"
const bypassing = "0% 75.0% 100.0% 25.0% 0% 0%"

test "a tolerance can leave a string enough strips to bypass" {
  var user = Driver.after("{row_of_six}is\r")
  screen = user.press(right.repeat(10))
  expect screen.contains("21 Dec 14:30") and shares_now(screen) == all_dimmed
  expect shares_now(user.press(tolerating(1))) == bypassing
  expect user.press("g").contains(" S1  6  33.3% ")
}

test "a landscape panel's strips tolerate shade along their length" {
  var user = Driver.on(Roof { ..sample_roof, latitude: -34, facing: 20, pitch: 25 }, [
    Piece { ..panel(28, 8), shape: :panel(:landscape) },
    usual(:vent, 30, 6),
  ])
  user.state.when = calendar.at(5, 21, 8)
  expect shares_now(user.press("io\r")) == "75.0%"
  expect shares_now(user.press(tolerating(1))) == "25.0%"
}

test "area ignores the tolerance" {
  var user = Driver.after(readme_example)
  before = user.press("")
  after = user.press(tolerating(3))
  expect lost_figures(after) == ("36.7", "479.9") and after == before
}

test "the page's totals follow the tolerance of the layout on show, whichever wiring is in use" {
  set_time_limit(120s)
  var user = Driver.after("{readme_example}i{each("a", "o", "s")}\t2\rkg")
  var totals = Set<Int>()
  for (keys, tolerance) in [
    (tolerating(1), 1),
    ("f", 0),
    ("f", 1),
    ("g{tolerating(3)}g", 3),
    ("\t w", 3),
    ("{escape}", 3),
    ("u", 1),
    ("b", 0),
  ] {
    screen = user.press(keys)
    expect screen.contains("Tolerance: {tolerance} ")
    for scheme in Scheme.all {
      fresh = Forecast.of(user.state.shown().plan.wired(Wiring { scheme, minimum: 2, tolerance }))
      expect has_row(screen, "{scheme.name} {pane.energy(fresh.year.total_lost())}")
      totals.add(fresh.year.total_lost())
    }
  }

  // Area has one for each place of the panel. The others have one for each tolerance too.
  expect totals.size == 2 + 2 * 4
}

test "an obstacle's cost follows the tolerance" {
  var user = Driver.after("{readme_example}io\r")
  expect user.press("").contains("57.3 kWh in Dec, 1051.2 kWh a year")
  screen = user.press(tolerating(2))
  (month, year) = lost_figures(screen)
  expect year != "1051.2" and screen.contains("{month} kWh in Dec, {year} kWh a year")
}

test "the tolerance is saved, flipped and undone with the rest" {
  var user = Driver.after("{row_of_six}is\rk{right.repeat(10)}{tolerating(1)}")
  expect user.press("q").contains("Quit without saving?")
  expect shares_now(user.press("nf")) == all_dimmed and user.press("g").contains("Tolerance: 0 ")
  expect user.press("f").contains("Tolerance: 1 ") and user.press("u").contains("Tolerance: 0 ")
  expect shares_now(user.press("g")) == all_dimmed and not user.state.has_unsaved_work()

  _ = user.press("{tolerating(1)}kq")
  expect user.session.has_quit()
  [_, plan] = user.written else panic("she saved twice")
  layout_file.save("plan.json", plan, known: none)
  var again = Driver.open("plan.json")
  expect shares_now(again.press(right.repeat(10))) == bypassing
  expect again.press("g").contains("Tolerance: 1 ")
}

// The planner saved README.md's example like this before there was a tolerance.
const with_no_tolerance = `
  {"site":{"latitude":45.0,"width":10.0,"length":6.0,"pitch":30.0,"facing":180.0,"eave_height":3.0},
  "wiring":{"scheme":"strings","minimum":4},
  "pieces":[{"at":{"x":2,"y":6},"shape":{"panel":"portrait"},"string":1},
  {"at":{"x":6,"y":6},"shape":{"panel":"portrait"},"string":1},
  {"at":{"x":10,"y":6},"shape":{"panel":"portrait"},"string":1},
  {"at":{"x":6,"y":2},"shape":{"obstacle":
  {"kind":"chimney","height":2.0,"width":0.75,"depth":{"level":0.75}}},"string":1}]}
  `

test "a file from before there was a tolerance opens as it was, with 0" {
  io.save("plan.json", with_no_tolerance)
  var user = Driver.open("plan.json")
  expect lost_figures(user.press("")) == ("111.1", "2199.7")
  expect squeezed(user.press("i")).contains("Tolerance 0 ")
  _ = user.press("\rq")
  expect user.session.has_quit()
}

const with_two_vents = `
  {"site":{"latitude":-2,"width":4.96,"length":5.73,"pitch":54,"facing":0,"eave_height":5},
  "wiring":{"scheme":"strings","minimum":1,"tolerance":2},
  "pieces":[{"at":{"x":2,"y":15},"shape":{"obstacle":{"kind":"vent","height":0.82,"width":0.52}}},
  {"at":{"x":13,"y":3},"shape":{"panel":"portrait"}},
  {"at":{"x":11,"y":15},"shape":{"panel":"landscape"}},
  {"at":{"x":5,"y":10},"shape":{"panel":"landscape"}},
  {"at":{"x":6,"y":14},"shape":{"obstacle":
  {"kind":"vent","height":1.6,"width":0.24,"depth":{"level":0.83}}}},
  {"at":{"x":3,"y":5},"shape":{"panel":"landscape"}},
  {"at":{"x":19,"y":8},"shape":{"obstacle":{"kind":"tree","height":11,"width":5}}}]}
  `

test "a vent doesn't cost less than nothing, by tipping a string into being dimmed" {
  io.save("plan.json", with_two_vents)
  var user = Driver.open("plan.json")
  screen = user.press("\t")
  expect screen.contains("costs an estimated 0.0 kWh in Dec, 1.3 kWh a year")
  expect lost_figures(screen) == ("60.0", "1839.4")
  cleared = user.press("x")
  expect lost_figures(cleared).0 == "60.0" and shares_now(cleared) == "76.1% 76.1% 76.1% 76.1%"
}

test "a tolerance doesn't make a string bypass when dimming makes more" {
  var user = Driver.after("{row_of_six}is\t1\r{tolerating(each(0, 1))}")
  user.state.when = calendar.at(2, 3, 17, 30)
  expect shares_now(user.press("")) == "50.0% 50.0% 50.0% 50.0% 50.0% 50.0%"
}

test "README.md's example loses what it says with a tolerance of 2" {
  var user = Driver.after("{readme_example}{tolerating(2)}")
  expect has_totals(user.press("g"), "479.9", "703.5", "1902.3")
}
