// These tests read the shadows back from the colors that are drawn.
import colors
import ./calendar { at }
import ./layout { Layout }
import ./roof { Roof, sample_roof }
import ./samples { laid_out, obstacle, panel, usual }
import ./sun

// Returns the colors of the upper pixels, by row and column.
fn upper_colors(frame: Frame) -> List<List<tui.Color>> {
  frame.runs().map(runs => runs.flat_map(run => run.text.char_list().map(glyph => {
    if glyph == '▀' { run.style.color } else { run.style.background }
  })))
}

const dark_panel_colors: [tui.Color; 4] = [
  :numbered(17),
  :numbered(60),
  :numbered(52),
  :numbered(95),
]

// At two pixels to a cell, each row of characters shows one row of cells.
fn double_scale(plan: Layout) -> Viewport {
  area = plan.site.area()
  Viewport.fitting(Layout.new(plan.site), Cell { x: 0, y: 0 }, 2 * area.right + 8, 2 * area.top + 8)
}

fn dark_cells_by_panel(shown: Forecast, when: Instant) -> List<Int> {
  colors = upper_colors(paint(shown, when, double_scale(shown.plan), Marks {}))
  shown.plan.panels().map(each => {
    area = each.area()
    var count = 0
    for y in area.bottom..area.top {
      for x in area.left..area.right {
        if dark_panel_colors.has(colors[shown.plan.site.area().top + 1 - y][2 * x + 4]) {
          count += 1
        }
      }
    }

    count
  })
}

test "the year's losses and the worst panel follow from the shadows in every frame of the year" {
  set_time_limit(120s)
  site = Roof { ..sample_roof, latitude: -34, facing: 20, pitch: 25, width: 2.5, length: 2.25 }
  plan = laid_out(site, [
    obstacle(:chimney, 4, 0, 1.2, 0.5),
    panel(0, 2),
    usual(:tree, 24, -12),
    panel(6, 2),
  ])
  shown = Forecast.of(plan)
  var lost = [0, 0]
  for when in 0..calendar.steps_per_year {
    direct = sun.light_on(site, when).direct
    if direct == 0 { continue }
    for index, cells in dark_cells_by_panel(shown, when) { lost[index] += direct * cells }
  }

  expect shown.year.lost == [lost[0], lost[1]] and 0 < lost[0] < lost[1]
  text = paint(shown, at(0, 1, 12), double_scale(plan), Marks {}).text()
  expect text.contains("2!") and not text.contains("1!")
}

test "the whole roof is dark when the sun is down or behind it" {
  shown = Forecast.of(laid_out(Roof { ..sample_roof, facing: 0 }, [panel(0, 0)]))
  expect dark_cells_by_panel(shown, at(11, 21, 12)) == [28]
  expect dark_cells_by_panel(shown, at(5, 21, 0)) == [28]
  expect dark_cells_by_panel(shown, at(5, 21, 12)) == [0]
}

// Returns what a terminal is sent for a color.
fn code_for(color: tui.Color, palette: colors.ColorSupport) -> Text {
  tui.format_runs([tui.Run { text: " ", style: Style { background: color } }], palette)
}

test "with 16 colors, the worst panel stands out from the sunlit roof" {
  shown = Forecast.of(laid_out(sample_roof, [panel(0, 0), usual(:chimney, 5, 0)]))
  rows = upper_colors(paint(shown, at(5, 21, 12), double_scale(shown.plan), Marks {}))
  (on_panel, on_roof) = (rows[24][6], rows[24][40])
  expect on_panel == :numbered(Surface.worst.lit) and on_roof == :numbered(Surface.roof.lit)
  expect code_for(on_panel, :ansi16) != code_for(on_roof, :ansi16)
}

// A rim is part of its panel. The chosen one's only follows the cursor, so it may share a color.
table thing_shown(surface: Surface) -> Surface? {
  :panel_rim  => Surface.panel
  :worst_rim  => Surface.worst
  :chosen_rim => none
  else        => surface
}

fn pixels_of(surfaces: [Surface], is_lit: Bool) -> List<Pixel> {
  surfaces.map(surface => Pixel { surface, is_lit })
}

test "on any terminal with colors, no color means two things at once" {
  palette: colors.ColorSupport = each(:ansi16, :ansi256, :true_color)
  shadable = Surface.all.filter(surface => surface is not :ground | :crown | :chimney | :vent)
  by_day = pixels_of(Surface.all, true) + pixels_of(shadable, false)
  for together in [by_day, pixels_of(Surface.all, false)] {
    for first in together {
      for second in together {
        if code_for(first.color(), palette) != code_for(second.color(), palette) { continue }
        expect first.is_lit == second.is_lit
        if (thing_shown(first.surface), thing_shown(second.surface)) is (some(one), some(other)) {
          expect one == other
        }
      }
    }
  }
}
