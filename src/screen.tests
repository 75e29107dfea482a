// These tests press keys, and then read the screen as the installer would: the date from the
// header, the shadows and the worst panel from the colors, and the figures from the pane.
import random
import extra/tui { Frame }
import ./calendar { Instant }
import ./driver { Driver, down, escape, left, page_up, right, shift_right, shift_tab, shift_up, up }
import ./forecast { Forecast }
import ./grid { Cell }
import ./layout { Layout }
import ./pane
import ./piece { Piece, Spot }
import ./reading { pane_lines }
import ./roof { Roof, sample_roof }
import ./samples { obstacle, panel, usual }
import ./shade { Scene }
import ./sun
import ./tally { Tally }
import ./viewport { Viewport }

const month_names = "Jan Feb Mar Apr May Jun Jul Aug Sep Oct Nov Dec"
const month_lengths = [31, 28, 31, 30, 31, 30, 31, 31, 30, 31, 30, 31]

fn number(text: Str) -> Int { text.to_int() else panic("{text} isn't a number") }

data Header { month: Int, when: Instant }

fn header(frame: Frame) -> Header {
  text = frame.text()
  [day, name, time, ..] = text.lines()[1].words().list() else panic("the header has a date")
  month = month_names.words().list().find(name) else panic("{name} isn't a month")
  days = month_lengths[..month].sum() + number(day) - 1
  Header { month, when: days * 96 + number(time[..2]) * 4 + number(time[3..]) / 15 }
}

type Paint = bare | blue | red | yellow | other

// Returns what a color shows, and whether that's in direct light.
table meaning(color: u8) -> (Paint, Bool) {
  188        => (:bare, true)
  240        => (:bare, false)
  32 or 117  => (:blue, true)
  17 or 60   => (:blue, false)
  160 or 210 => (:red, true)
  52 or 95   => (:red, false)
  226        => (:yellow, true)
  100        => (:yellow, false)
  else       => (:other, false)
}

data Spied { cell: Cell, paint: Paint, is_lit: Bool, letter: Char? }

fn spied(cell: Cell, color: tui.Color, letter: Char? = none) -> Spied {
  :numbered(code) = color else panic("every pixel is painted")
  (paint, is_lit) = meaning(code)
  Spied { cell, paint, is_lit, letter }
}

// Returns the pixels inside the plan's border. The cursor hides two, and a letter hides one.
fn pixels(frame: Frame, plan: Layout, cursor: Cell) -> List<Spied> {
  (columns, rows) = (frame.columns - 33 - 2, frame.rows - 6 - 2)
  port = Viewport.fitting(plan, cursor, columns, 2 * rows)
  var found = List<Spied>()
  for row, runs in frame.runs()[3..3 + rows] {
    var x = -2
    for run in runs {
      for glyph in run.text.chars {
        x += 1
        if not 0 <= x < columns or glyph == '+' { continue }
        upper = port.cell_at(x, 2 * row)
        if run.style.bold {
          found.push(spied(upper, run.style.background, glyph))
        } else {
          found.push(
            spied(upper, if glyph == '▀' { run.style.color } else { run.style.background })
          )
          found.push(spied(port.cell_at(x, 2 * row + 1), run.style.background))
        }
      }
    }
  }

  found
}

fn worst_of(lost: [Int]) -> Size? {
  most = try lost.max()
  if most > 0 { lost.find(most) } else { none }
}

// Checks every pixel against a fresh forecast of the layout. Returns the pixels.
fn check_plan(edit user: Driver, fresh: Forecast) -> List<Spied> {
  (frame, plan) = (user.frame(), fresh.plan)
  now = Scene.of(plan).shade_at(header(frame).when)
  (panels, worst) = (plan.panels(), worst_of(fresh.year.lost))
  seen = pixels(frame, plan, user.state.cursor.cell())
  for Spied { cell, paint, is_lit, .. } in seen {
    if user.state.obstruction() is some((_, held)) and held.has(cell) { continue }
    if panels.find_where(each => each.area().has(cell)) is some(index) {
      is_chosen =
        user.state.chosen() is some(chosen) and plan.pieces[chosen].footprint(plan.site).has(cell)
      expect paint == (if index == worst { :red } else { :blue })
        or (paint is :yellow and is_chosen)
    } else if plan.site.area().has(cell)
        and not plan.pieces.any(each => each.footprint(plan.site).has(cell)) {
      expect paint is :bare
    } else {
      expect paint is :other
      continue
    }

    expect is_lit == (now.light.exposure is :shining and not now.covers(cell))
  }

  seen
}

fn tenths(top: Int, bottom: Int) -> Text {
  rounded = (20 * top + bottom) / (2 * bottom)
  if rounded == 0 and top > 0 { "<0.1" } else { "{rounded / 10}.{rounded % 10}" }
}

fn percent(lost: Int, unshaded: Int) -> Text {
  if unshaded == 0 { "-" } else if lost == 0 { "0%" } else { "{tenths(100 * lost, unshaded)}%" }
}

// 1,000 W/m² on 28 cells for four steps makes 0.4 kWh.
fn rounded_kwh(energy: Int) -> Text { tenths(4 * energy, 10 * 1000 * 28 * 4) }

// A figure that's exactly halfway between two tenths may be printed as either.
fn kwh(energy: Int) -> Text {
  if energy % 28_000 != 14_000 { return rounded_kwh(energy) }
  printed = pane.energy(energy)
  expect printed == rounded_kwh(energy) or printed == rounded_kwh(energy - 1)
  printed
}

expect kwh(19_754_000) == "70.5" and kwh(19_782_000) == "70.7"

fn output(span: Tally) -> Int { span.lost.sum(lost => span.unshaded - lost) }

fn gain(span: Tally, saved: Tally) -> Text {
  more = output(span) - output(saved)
  if more == 0 { "same" } else if more > 0 { "+{kwh(more)}" } else { "-{kwh(-more)}" }
}

// Checks every figure against fresh forecasts. The screen has to be tall enough for all the panels.
fn check_pane(frame: Frame, fresh: Forecast, saved: Forecast?) {
  Header { month, when } = header(frame)
  (name, part, year) = (month_names[4 * month..4 * month + 3], fresh.months[month], fresh.year)
  var expected: List<Text> = ["Lost to shade (estimates)"]
  if year.lost.is_empty() {
    expected.push("No panels yet: p places one.")
  } else {
    spans = [
      Tally.of(Scene.of(fresh.plan), fresh.plan.wiring, fresh.plan.panels(), when, when + 1),
      part,
      year,
    ]
    worst = worst_of(year.lost)
    expected.push("Panel Now {name} Year")
    for index in 0..year.lost.size {
      shares = spans.map(span => percent(span.lost[index], span.unshaded)).join(" ")
      expected.push("{index + 1} {shares}{if index == worst { " worst" } else { "" }}")
    }

    totals = spans.map(span => percent(span.lost.sum(), span.unshaded * span.lost.size))
    expected.push("All {totals.join(" ")}")
    expected.push(match worst {
      some(index) => "Worst: #{index + 1}, {kwh(year.lost[index])} kWh a year"
      none => "No panel loses anything."
    })

    expected.push("Loss {chart(fresh.months.map(span => span.lost.sum()))}")
    expected.push("J F M A M J J A S O N D")
  }

  expected.push("Clear-sky kWh {name} Year")
  expected.push("Lost {kwh(part.lost.sum())} {kwh(year.lost.sum())}")
  expected.push("Output {kwh(output(part))} {kwh(output(year))}")
  if saved is some(other) {
    expected.push("Saved: lost {kwh(other.months[month].lost.sum())} {kwh(other.year.lost.sum())}")
    expected.push("Saved: output {kwh(output(other.months[month]))} {kwh(output(other.year))}")
    expected.push("Output change {gain(part, other.months[month])} {gain(year, other.year)}")
  }

  expect pane_lines(frame.text(), frame.columns).filter(line => not line.is_empty()) == expected
}

// Each bar is the lowest that's tall enough, in eighths of the worst month's loss.
fn chart(losses: [Int]) -> Text {
  (bars, most) = ("·▁▂▃▄▅▆▇█".char_list(), losses.max() else 0)
  losses
    .map(lost => "{bars[[0, 1, 2, 3, 4, 5, 6, 7].count(bar => bar * most < 8 * lost)]}")
    .join(" ")
}

// Obstacles come before, between and after the panels, and the worst panel is the third.
const crowded = [
  obstacle(:chimney, 20, 5, 2, 0.75),
  panel(3, 3),
  usual(:vent, 5, 1),
  usual(:tree, 46, -10),
  Piece { at: Spot { x: 30, y: 14 }, shape: :panel(:landscape) },
  usual(:vent, 12, 20),
  panel(19, 9),
  panel(9, 3),
  usual(:vent, 33, 12),
]

test "at any scale, the plan has the shadows of the header's date and time, on roof and panels" {
  site = each(sample_roof, Roof { ..sample_roof, latitude: -34, facing: 20 })
  var user = Driver.on(site, crowded, each((60, 17), (80, 24), (117, 41), (200, 60)))
  fresh = Forecast.of(user.state.working.plan)
  var kinds = Set<(Paint, Bool)>()
  for keys in [
    "",
    left,
    shift_right.repeat(3),
    up,
    page_up,
    "\t\t{shift_up}",
    down.repeat(19),
    "\t\t\t\t\t",
  ] {
    _ = user.press(keys)
    for pixel in check_plan(edit user, fresh) { kinds.add((pixel.paint, pixel.is_lit)) }
  }

  for paint in [Paint.bare, :blue, :red] {
    expect kinds.has((paint, true)) and kinds.has((paint, false))
  }

  // On round the clock, through dusk, night and dawn.
  for _ in 0..24 {
    _ = user.press(shift_right)
    _ = check_plan(edit user, fresh)
  }
}

test "each panel bears its number, and only the worst is red and has a mark" {
  // At one pixel to a cell, the label's two letters hide two of the panel's 28 cells.
  (size, red_cells) = each(((80, 24), 26), ((200, 60), 28))
  var user = Driver.on(sample_roof, crowded, size)
  plan = user.state.working.plan
  seen = check_plan(edit user, Forecast.of(plan))
  labels = plan.panels().map(each => {
    seen.filter(pixel => each.area().has(pixel.cell)).filter_map(pixel => pixel.letter)
  })

  expect labels == [['1'], ['2'], ['3', '!'], ['4']]
  red = seen.filter(pixel => pixel.paint is :red)
  expect Set.of(red.map(pixel => pixel.cell)).size == red_cells
}

test "while the wiring page is open, each panel bears its string, and the worst is still marked" {
  var user = Driver.on(sample_roof, crowded, each((80, 24), (200, 60)))
  _ = user.press("g\t\t7\t\t\t\t\t2\t\t")
  plan = user.state.working.plan
  seen = check_plan(edit user, Forecast.of(plan))
  labels = plan.panels().map(each => {
    seen.filter(pixel => each.area().has(pixel.cell)).filter_map(pixel => pixel.letter)
  })

  expect labels == [['S', '7'], ['S', '1'], ['S', '2', '!'], ['S', '1']]
}

// This one doesn't ask the viewport where the cells are. The sun is 30 degrees high at a bearing of
// 125, so a vent of 1 m throws its shadow 5.7 cells to the left and 4 up.
test "a morning shadow is drawn up and to the left, on a roof that faces south" {
  vent = obstacle(:vent, 12, 1, 1, 0.25)
  var user = Driver.on(Roof { ..sample_roof, pitch: 0, width: 4, length: 3 }, [vent], (55, 16))
  screen = user.press(page_up.repeat(3) + left.repeat(12))
  expect screen.contains("21 Mar 09:00")
  expect screen.lines()[2..12].map(line => copy line.char_list()[..22])
    == [
      "┌─ ridge: N ─────────┐",
      "│╌╌╌╌╌╌╌╌╌╌╌╌╌╌╌╌╌╌╌╌│",
      "W╌╌░░░░░░░░░░░░░░░░╌╌E",
      "│╌╌░░░░░░░░░░░░░░░░╌╌│",
      "│╌╌░░░░░░░░░░░░░░░░╌╌│",
      "│╌╌░░░░░░▀ ▀░░░░░░░╌╌│",
      "│╌╌░░+░░░░░▀▀ ▀░░░░╌╌│",
      "│╌╌░░░░░░░░░░░▀V░░░╌╌│",
      "│╌╌╌╌╌╌╌╌╌╌╌╌╌╌╌╌╌╌╌╌☼",
      "└─ eave: S ──────────┘",
    ].map(line => line.char_list())
}

test "in each month, every figure in the pane is for the header's date and time" {
  var user = Driver.on(
    each(sample_roof, Roof { ..sample_roof, latitude: -34, facing: 20 }),
    crowded,
    (80, 30),
  )
  before = Forecast.of(user.state.working.plan)
  check_pane(user.frame(), before, saved: none)

  // This saves, and then moves the chimney.
  _ = user.press("k\t Aw ")
  after = Forecast.of(user.state.working.plan)
  expect after.year != before.year
  for keys in ["", "{left.repeat(9)}{shift_up.repeat(10)}", "{right.repeat(40)}{shift_up}"] {
    _ = user.press(keys)
    for _ in 0..12 {
      _ = user.press(page_up)
      check_pane(user.frame(), after, saved: before)
      _ = user.press("f")
      check_pane(user.frame(), before, saved: none)
      _ = user.press("f")
    }
  }
}

test "a month's figures add up the shadows that the arrow keys show in it" {
  set_time_limit(120s)
  site = Roof { ..sample_roof, width: 2.5, length: 2.25, facing: 200 }
  var user =
    Driver.on(site, [obstacle(:chimney, 4, 0, 1.2, 0.5), panel(0, 2), panel(6, 2)], (80, 21))
  plan = user.state.working.plan
  expect user.press("S{up.repeat(6)}").contains(" 1 Feb ")
  lines = pane_lines(user.press(""))

  var lost = [0, 0], unshaded = 0, visited = Set<Instant>()
  for _ in 0..28 {
    for _ in 0..96 {
      frame = user.frame()
      when = header(frame).when
      visited.add(when)
      light = sun.light_on(site, when)
      unshaded += 28 * (light.direct + light.diffuse)
      if light.direct > 0 {
        expect frame.text().contains("about {light.direct} W/")
        dark = pixels(frame, plan, user.state.cursor.cell()).filter(pixel => not pixel.is_lit)
        cells = Set.of(dark.map(pixel => pixel.cell))
        for index, each in plan.panels() {
          lost[index] += light.direct * cells.count(cell => each.area().has(cell))
        }
      }

      user.session.send_keys(right)
    }

    user.session.send_keys(shift_up)
  }

  expect visited.size == 28 * 96 and lost[0] > 0
  expect user.state.working.months[1] == Tally { unshaded, lost: [lost[0], lost[1]] }
  expect lines[2].words().get(2) == percent(lost[0], unshaded)
  expect lines.any(line => line.starts_with("Lost {kwh(lost.sum())} "))
}

// Most edits begin with Tab, or the cursor would seldom be on a piece.
const edits = [
  "w",
  "a",
  "S",
  "D",
  "\t",
  shift_tab,
  " ",
  escape,
  "r",
  "p",
  "x",
  "u",
  "k",
  "k",
  "ff",
  "f",
  "b",
  "\t d ",
  "\t w ",
  "\t aa ",
  "\t Ds",
  "\tr",
  "\tp",
  "\tx",
  "\te3\r",
  "\tav\r",
  "\tDc2\t0.5\r",
  "\tSSSt\r",
  "o-20\r",
  "o60\t5\r",
  "ia\r",
  "io\r",
  "is\t1\r",
  "is\t2\r",
  "\t1",
  "\t2",
  "io\t\t1\r",
  "is\t1\t3\r",
  "i\t\t0\r",
]

fn forecast_for(edit known: List<Forecast>, plan: Layout) -> Forecast {
  if known.first_where(each => each.plan == plan) is some(found) { return found }
  known.push(Forecast.of(plan))
  known[known.size - 1]
}

test "after every key of a long session, the screen is true and only k has saved" {
  set_time_limit(120s)
  var rng = random.new(each(0..8)), known = List<Forecast>()
  pieces = [usual(:vent, 6, 1), panel(1, 2), usual(:vent, 12, 0), panel(8, 3)]
  var user = Driver.on(Roof { ..sample_roof, width: 4, length: 3 }, pieces, (80, 30))
  for _ in 0..80 {
    // A piece that's carried to where it doesn't fit would hold up the rest of the session.
    is_stuck = user.state.obstruction() is not none and rng.chance(0.5)
    keys = if is_stuck { escape } else { rng.choice(edits) else panic("there are some") }
    scrub = rng.choice([left, right, up, down, page_up, shift_up]) else panic("there are some")
    (before, saves) = (user.state.working.plan, user.written.size)
    can_save = user.state.carry is none and not user.press("").contains("SAVED LAYOUT")
    _ = user.press(keys)
    if user.state.dialog is some(:form(_, _)) { _ = user.press(escape) }
    expect user.written[saves..] == if keys == "k" and can_save { [before] } else { [] }

    saved = user.written.last().map(plan => forecast_for(edit known, plan))
    is_flipped = user.press(scrub).contains("SAVED LAYOUT")
    shown = if is_flipped {
      saved else panic("only a saved layout can be shown")
    } else {
      forecast_for(edit known, user.state.working.plan)
    }

    _ = check_plan(edit user, shown)
    check_pane(user.frame(), shown, if is_flipped { none } else { saved })
  }

  expect known.size > 3 and not user.written.is_empty()
}

test "with no colors, the glyphs still tell shadow from light" {
  var user = Driver.on(sample_roof, crowded, (200, 60))
  var glyphs = Set<(Bool, Char)>()
  for keys in ["", "\t\t", "\t\t\t\t\t", shift_right.repeat(12)] {
    _ = user.press(keys)
    for runs in user.frame().runs() {
      for run in runs {
        if run.style.color != run.style.background { continue }
        :numbered(code) = run.style.color else continue
        (paint, is_lit) = meaning(code)
        if paint is :other { continue }
        for glyph in run.text.chars { glyphs.add((is_lit, glyph)) }
      }
    }
  }

  expect glyphs == Set.of([(true, '░'), (true, '█'), (false, ' '), (false, '▒')])
}

test "the plan, the status line and the pane agree on which panel is under the cursor" {
  var user = Driver.on(sample_roof, crowded)
  var panels = 0
  for each in crowded {
    screen = user.press("\t")
    highlighted = user.frame().runs()[2..].flat_map(runs => runs.filter(run => run.style.reverse))
    if each.is_panel() {
      panels += 1
      expect screen.contains(" Panel {panels}: ")
      expect highlighted.size == 1 and highlighted[0].text.starts_with(" {panels} ")
    } else {
      expect highlighted.is_empty()
    }
  }
}

test "a roof and a list that scroll still show each panel's own shadows and figures" {
  set_time_limit(120s)
  var pieces: List<Piece> = [obstacle(:chimney, 70, 30, 4, 1), usual(:tree, 10, -40)]
  for index in 0..24 { pieces.push(panel(index % 12 * 8, 5 + index / 12 * 30)) }
  var user = Driver.on(Roof { ..sample_roof, width: 25, length: 12 }, pieces)
  fresh = Forecast.of(user.state.working.plan)
  now = Tally.of(
    Scene.of(fresh.plan),
    fresh.plan.wiring,
    fresh.plan.panels(),
    user.state.when,
    user.state.when + 1,
  )
  expect worst_of(fresh.year.lost) == 21

  _ = user.press("\t\t")
  for index, chosen in fresh.plan.panels() {
    _ = user.press("\t")
    seen = check_plan(edit user, fresh)
    expect seen.any(pixel => chosen.area().has(pixel.cell))

    shares =
      [now, fresh.months[11], fresh.year].map(span => percent(span.lost[index], span.unshaded))
    lines = pane_lines(user.press(""))
    expect lines.has("{index + 1} {shares.join(" ")}{if index == 21 { " worst" } else { "" }}")
    expect lines.has("Worst: #22, {kwh(fresh.year.lost[21])} kWh a year")
  }
}

test "at every width, a figure is shown whole, or not at all, or is marked as cut" {
  set_time_limit(120s)
  many = List.filled_by(100, index => panel(index % 50 * 4, 4 + index / 50 * 7))
  var user = if each(true, false) {
    Driver.on(sample_roof, crowded, (120, 24))
  } else {
    Driver.on(Roof { ..sample_roof, width: 50 }, [usual(:vent, 9, 1)] + many, (120, 24))
  }

  // The pane has a comparison or the wiring page, and the status line has an obstacle's cost.
  wide = user.press(each("k\t", "g\t"))
  whole = pane_lines(wide, 120)
  for columns in 1..120 {
    user.session.resize((columns, 24))
    screen = user.press("")
    lines = screen.lines()
    if columns < 33 {
      message = lines[2..20].join("").words().list().join("")
      expect message.contains("wider") and not message.bytes.any(byte => byte.is_digit())
      expect not screen.contains("%") and not screen.contains("kWh")
    } else {
      expect pane_lines(screen, columns) == whole
    }

    for row in [0, 1, 20] {
      expect lines[row] == wide.lines()[row] or lines[row].ends_with("…")
    }
  }
}
