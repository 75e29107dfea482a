import random
import ./calendar { at }
import ./circuit { Scheme }
import ./grid { Cell }
import ./layout { Layout }
import ./piece { Piece }
import ./roof { Roof, sample_roof }
import ./samples { laid_out, obstacle, panel, usual }

test "a panel's numbered cells are all of its cells, once each" (placed: Panel) {
  cells = List.filled_by(cells_per_panel, index => placed.cell(index))
  area = placed.area()
  expect Set.of(cells).size == (area.right - area.left) * (area.top - area.bottom)
  expect Set.of(cells).size == cells_per_panel and cells.all(cell => area.has(cell))
}

test "a shadow down one of a panel's four columns costs a quarter of its direct light" {
  plan = laid_out(Roof { ..sample_roof, pitch: 0 }, [
    obstacle(:vent, 20, 10, 2, 0.25),
    panel(19, 11),
    panel(0, 0),
  ])
  now = Scene.of(plan).shade_at(at(2, 21, 12))
  expect now.light.direct > 0
  expect plan.panels().map(each => lost_by_area(now, each)) == [now.light.direct * 28 / 4, 0]
}

test "a panel in full shadow keeps the light from the sky" {
  plan = laid_out(sample_roof, [obstacle(:tree, 2, -24, 12, 8), panel(0, 0)])
  now = Scene.of(plan).shade_at(at(11, 21, 12))
  expect unshaded(now.light) - lost_by_area(now, plan.panels()[0]) == now.light.diffuse * 28
}

test "an hour of 1,000 W/m² makes the panel's rated output" {
  expect kilowatt_hours(1000 * 28 * 4).is_near(0.4, 1e-12)
}

// Clear skies put roughly 2,000 to 2,400 kWh/m² a year on a well-tilted roof at this latitude.
test "a year of clear skies gives a believable output" {
  plan = laid_out(sample_roof, [panel(0, 0)])
  year = tally(Scene.of(plan), plan.wiring, plan.panels(), 0, steps_per_year)
  expect 800.0 < kilowatt_hours(year.unshaded) < 960.0 and year.lost == [0]
}

test "panels that mirror each other across a chimney's noon line lose the same" {
  plan = laid_out(sample_roof, [obstacle(:chimney, 19, 8, 2, 0.5), panel(14, 9), panel(22, 9)])
  year = tally(Scene.of(plan), plan.wiring, plan.panels(), 0, steps_per_year)
  expect year.lost[0] > 0 and year.lost[0] == year.lost[1]
}

// This slow model follows README.md, and works with what's made where the code works with what's
// lost.
fn clear_strips(now: Shade, placed: Panel) -> Int {
  area = placed.area()
  is_tall = area.top - area.bottom > area.right - area.left
  var shaded = Set<Int>()
  for x in area.left..area.right {
    for y in area.bottom..area.top {
      if now.covers(Cell { x, y }) {
        shaded.add(if is_tall { x } else { y })
      }
    }
  }

  4 - shaded.size
}

fn model_output(now: Shade, wiring: Wiring, panels: [Panel], placed: Panel) -> Int {
  (quarter, dimmed) = (7 * (now.light.direct + now.light.diffuse), 28 * now.light.diffuse)
  bypassing = quarter * clear_strips(now, placed)
  if wiring.scheme is :optimizers { return max(bypassing, dimmed) }

  string = panels.filter(other => other.string == placed.string)
  clear = string.sum(other => clear_strips(now, other))
  if clear == 4 * string.size { return 4 * quarter }
  if clear >= 4 * wiring.minimum and clear * quarter >= string.size * dimmed {
    bypassing
  } else {
    dimmed
  }
}

// Returns about a dozen panels, turned either way and on three strings, among three obstacles.
fn scattered(edit rng: random.Rng) -> Layout {
  site = Roof {
    ..sample_roof,
    latitude: roof.Number(rng.below(121) - 60),
    facing: roof.Number(rng.below(360)),
  }

  var plan = laid_out(site, [usual(:chimney, 18, 8), usual(:vent, 6, 15), usual(:tree, 32, -16)])
  for _ in 0..60 {
    upright = panel(rng.below(37), rng.below(21), string: [1, 2, 9][rng.below(3)])
    added = if rng.chance(0.5) { upright } else { Piece { ..upright, shape: :panel(:landscape) } }
    plan = plan.adding(added) catch _ { continue }
  }

  plan
}

test "optimizers and strings lose what the slow model says, and each at least as much as the last" {
  var rng = random.new(each(0..12)), strict_orders = 0
  plan = scattered(edit rng)
  panels = plan.panels()
  for _ in 0..150 {
    (now, minimum) = (Scene.of(plan).shade_at(rng.below(steps_per_year)), 1 + rng.below(5))
    lost = Scheme.all.map(scheme => losses_at(now, Wiring { scheme, minimum }, panels))
    for index, placed in panels {
      for scheme in [Scheme.optimizers, :strings] {
        made = model_output(now, Wiring { scheme, minimum }, panels, placed)
        expect lost[Int(scheme)][index] == unshaded(now.light) - made
      }

      expect lost[0][index] <= lost[1][index] <= lost[2][index]
      if lost[0][index] < lost[1][index] < lost[2][index] { strict_orders += 1 }
    }
  }

  expect strict_orders > 0
}
