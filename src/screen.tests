// These tests press keys, and then read the screen as the installer would: the date from the
// header, and the shadows and the worst panel from the colors.
import extra/tui { Frame }
import ./calendar { Instant }
import ./driver { Driver, down, escape, left, right, up }
import ./forecast { Forecast }
import ./grid { Cell }
import ./layout { Layout }
import ./piece { Piece, Spot }
import ./roof { Roof }
import ./samples { obstacle, panel, usual }
import ./shade { Scene }
import ./viewport { Viewport }

const month_names = "Jan Feb Mar Apr May Jun Jul Aug Sep Oct Nov Dec"
const month_lengths = [31, 28, 31, 30, 31, 30, 31, 31, 30, 31, 30, 31]

fn number(text: Str) -> Int { text.to_int() else panic("{text} isn't a number") }

data Header { month: Int, when: Instant }

fn header(frame: Frame) -> Header {
  text = frame.text()
  [day, name, time, ..] = text.lines()[1].words().list() else panic("the header has a date")
  month = month_names.words().list().find(name) else panic("{name} isn't a month")
  days = month_lengths[..month].sum() + number(day) - 1
  Header { month, when: days * 96 + number(time[..2]) * 4 + number(time[3..]) / 15 }
}

type Paint = bare | blue | red | yellow | other

// Returns what a color shows, and whether that's in direct light.
table meaning(color: u8) -> (Paint, Bool) {
  223        => (:bare, true)
  240        => (:bare, false)
  32 or 117  => (:blue, true)
  17 or 60   => (:blue, false)
  160 or 210 => (:red, true)
  52 or 95   => (:red, false)
  226        => (:yellow, true)
  100        => (:yellow, false)
  else       => (:other, false)
}

data Spied { cell: Cell, paint: Paint, is_lit: Bool, letter: Char? }

fn spied(cell: Cell, color: tui.Color, letter: Char? = none) -> Spied {
  :numbered(code) = color else panic("every pixel is painted")
  (paint, is_lit) = meaning(code)
  Spied { cell, paint, is_lit, letter }
}

// Returns the pixels inside the plan's border. The cursor hides two, and a letter hides one.
fn pixels(frame: Frame, plan: Layout, cursor: Cell) -> List<Spied> {
  (columns, rows) = (frame.columns - 33 - 2, frame.rows - 5 - 2)
  port = Viewport.fitting(plan, cursor, columns, 2 * rows)
  var found = List<Spied>()
  for row, runs in frame.runs()[3..3 + rows] {
    var x = -2
    for run in runs {
      for glyph in run.text.chars {
        x += 1
        if not 0 <= x < columns or glyph == '+' { continue }
        upper = port.cell_at(x, 2 * row)
        if run.style.bold {
          found.push(spied(upper, run.style.background, glyph))
        } else {
          found.push(
            spied(upper, if glyph == '▀' { run.style.color } else { run.style.background })
          )
          found.push(spied(port.cell_at(x, 2 * row + 1), run.style.background))
        }
      }
    }
  }

  found
}

fn worst_of(lost: [Int]) -> Size? {
  most = try lost.max()
  if most > 0 { lost.find(most) } else { none }
}

// Checks every pixel against a fresh forecast of the layout. Returns the pixels.
fn check_plan(edit user: Driver, fresh: Forecast) -> List<Spied> {
  (frame, plan) = (user.frame(), fresh.plan)
  now = Scene.of(plan).shade_at(header(frame).when)
  (panels, worst) = (plan.panels(), worst_of(fresh.year.lost))
  seen = pixels(frame, plan, user.state.cursor.cell())
  for Spied { cell, paint, is_lit, .. } in seen {
    if user.state.obstruction() is some((_, held)) and held.has(cell) { continue }
    if panels.find_where(each => each.area().has(cell)) is some(index) {
      is_chosen = user.state.chosen() is some(chosen) and plan.pieces[chosen].footprint().has(cell)
      expect paint == (if index == worst { :red } else { :blue })
        or (paint is :yellow and is_chosen)
    } else if plan.site.area().has(cell)
        and not plan.pieces.any(each => each.footprint().has(cell)) {
      expect paint is :bare
    } else {
      expect paint is :other
      continue
    }

    expect is_lit == (now.light.exposure is :shining and not now.covers(cell))
  }

  seen
}

// Obstacles come before, between and after the panels, and the worst panel is the third.
const crowded = [
  obstacle(:chimney, 20, 5, 2, 0.75),
  panel(3, 3),
  usual(:vent, 5, 1),
  usual(:tree, 46, -10),
  Piece { at: Spot { x: 30, y: 14 }, shape: :panel(:landscape) },
  usual(:vent, 12, 20),
  panel(19, 9),
  panel(9, 3),
  usual(:vent, 33, 12),
]

const page_up = "\x1b[5~"
const hour_on = "\x1b[1;2C"
const day_on = "\x1b[1;2A"

test "at any scale, the plan has the shadows of the header's date and time, on roof and panels" {
  site = each(Roof {}, Roof { latitude: -34, facing: 20 })
  var user = Driver.on(site, crowded, each((60, 16), (80, 24), (117, 41), (200, 60)))
  fresh = Forecast.of(user.state.working.plan)
  var kinds = Set<(Paint, Bool)>()
  for keys in [
    "",
    left,
    hour_on.repeat(3),
    up,
    page_up,
    "\t\t{day_on}",
    down.repeat(19),
    "\t\t\t\t\t",
  ] {
    _ = user.press(keys)
    for pixel in check_plan(edit user, fresh) { kinds.add((pixel.paint, pixel.is_lit)) }
  }

  for paint in [Paint.bare, :blue, :red] {
    expect kinds.has((paint, true)) and kinds.has((paint, false))
  }

  // On round the clock, through dusk, night and dawn.
  for _ in 0..24 {
    _ = user.press(hour_on)
    _ = check_plan(edit user, fresh)
  }
}

test "each panel bears its number, and only the worst is red and has a mark" {
  // At one pixel to a cell, the label's two letters hide two of the panel's 28 cells.
  (size, red_cells) = each(((80, 24), 26), ((200, 60), 28))
  var user = Driver.on(Roof {}, crowded, size)
  plan = user.state.working.plan
  seen = check_plan(edit user, Forecast.of(plan))
  labels = plan.panels().map(each => {
    seen.filter(pixel => each.area().has(pixel.cell)).filter_map(pixel => pixel.letter)
  })

  expect labels == [['1'], ['2'], ['3', '!'], ['4']]
  red = seen.filter(pixel => pixel.paint is :red)
  expect Set.of(red.map(pixel => pixel.cell)).size == red_cells
}

// This one doesn't ask the viewport where the cells are. The sun is 30 degrees high at a bearing of
// 125, so a vent of 1 m throws its shadow 5.7 cells to the left and 4 up.
test "a morning shadow is drawn up and to the left, on a roof that faces south" {
  vent = obstacle(:vent, 12, 1, 1, 0.25)
  var user = Driver.on(Roof { pitch: 0, width: 4, length: 3 }, [vent], (55, 15))
  screen = user.press(page_up.repeat(3) + left.repeat(12))
  expect screen.contains("21 Mar 09:00")
  expect screen.lines()[2..12].map(line => copy line.char_list()[..22])
    == [
      "┌─ ridge: N ─────────┐",
      "│╌╌╌╌╌╌╌╌╌╌╌╌╌╌╌╌╌╌╌╌│",
      "W╌╌░░░░░░░░░░░░░░░░╌╌E",
      "│╌╌░░░░░░░░░░░░░░░░╌╌│",
      "│╌╌░░░░░░░░░░░░░░░░╌╌│",
      "│╌╌░░░░░░▀ ▀░░░░░░░╌╌│",
      "│╌╌░░+░░░░░▀▀ ▀░░░░╌╌│",
      "│╌╌░░░░░░░░░░░▀V░░░╌╌│",
      "│╌╌╌╌╌╌╌╌╌╌╌╌╌╌╌╌╌╌╌╌☼",
      "└─ eave: S ──────────┘",
    ].map(line => line.char_list())
}
