import random
import vectors { vec3 }
import ./calendar { at, steps_per_year }
import ./circuit { Scheme }
import ./grid { Cell }
import ./layout { Layout }
import ./piece { Piece }
import ./roof { Roof, sample_roof }
import ./samples { laid_out, obstacle, panel, usual }
import ./shade { Scene }
import ./solid

test "a panel's numbered cells are all of its cells, once each" (placed: Panel) {
  cells = List.filled_by(cells_per_panel, index => placed.cell(index))
  area = placed.area()
  expect Set.of(cells).size == (area.right - area.left) * (area.top - area.bottom)
  expect Set.of(cells).size == cells_per_panel and cells.all(cell => area.has(cell))
}

test "a shadow down one of a panel's four columns costs a quarter of its direct light" {
  plan = laid_out(Roof { ..sample_roof, pitch: 0 }, [
    obstacle(:vent, 20, 10, 2, 0.25),
    panel(19, 11),
    panel(0, 0),
  ])
  now = Scene.of(plan).shade_at(at(2, 21, 12))
  expect now.light.direct > 0
  expect plan.panels().map(each => lost_by_area(now, each)) == [now.light.direct * 28 / 4, 0]
}

test "a panel in full shadow keeps the light from the sky" {
  plan = laid_out(sample_roof, [obstacle(:tree, 2, -24, 12, 8), panel(0, 0)])
  now = Scene.of(plan).shade_at(at(11, 21, 12))
  expect unshaded(now.light) - lost_by_area(now, plan.panels()[0]) == now.light.diffuse * 28
}

test "an hour of 1,000 W/m² makes the panel's rated output" {
  expect kilowatt_hours(1000 * 28 * 4).is_near(0.4, 1e-12)
}

// This slow model follows README.md, and works with what's made where the code works with what's
// lost.
fn shaded_by_strip(now: Shade, placed: Panel) -> [Int; 4] {
  area = placed.area()
  is_tall = area.top - area.bottom > area.right - area.left
  var counts = [0; 4]
  for x in area.left..area.right {
    for y in area.bottom..area.top {
      if now.covers(Cell { x, y }) {
        counts[if is_tall { x - area.left } else { y - area.bottom }] += 1
      }
    }
  }

  counts
}

fn clear_strips(now: Shade, wiring: Wiring, placed: Panel) -> Int {
  shaded_by_strip(now, placed).count(cells => cells <= wiring.tolerance)
}

fn output_by_area(now: Shade, placed: Panel) -> Int {
  28 * now.light.diffuse + (28 - shaded_by_strip(now, placed).sum()) * now.light.direct
}

fn output_bypassing(now: Shade, wiring: Wiring, placed: Panel) -> Int {
  by_strips = 7 * (now.light.direct + now.light.diffuse) * clear_strips(now, wiring, placed)
  if wiring.tolerance == 0 { by_strips } else { min(by_strips, output_by_area(now, placed)) }
}

fn model_output(now: Shade, wiring: Wiring, panels: [Panel], placed: Panel) -> Int {
  if wiring.scheme is :area { return output_by_area(now, placed) }
  (bypassing, dimmed) = (output_bypassing(now, wiring, placed), 28 * now.light.diffuse)
  if wiring.scheme is :optimizers { return max(bypassing, dimmed) }

  string = panels.filter(other => other.string == placed.string)
  clear = string.sum(other => clear_strips(now, wiring, other))
  if clear == 4 * string.size { return bypassing }
  made = string.sum(other => output_bypassing(now, wiring, other))
  if clear >= 4 * wiring.minimum and made >= string.size * dimmed { bypassing } else { dimmed }
}

// Returns about a dozen panels, turned either way and on three strings, among three obstacles.
fn scattered(edit rng: random.Rng) -> Layout {
  site = Roof {
    ..sample_roof,
    latitude: roof.Number(rng.below(121) - 60),
    facing: roof.Number(rng.below(360)),
  }

  var plan = laid_out(site, [usual(:chimney, 18, 8), usual(:vent, 6, 15), usual(:tree, 32, -16)])
  for _ in 0..60 {
    upright = panel(rng.below(37), rng.below(21), string: [1, 2, 9][rng.below(3)])
    added = if rng.chance(0.5) { upright } else { Piece { ..upright, shape: :panel(:landscape) } }
    plan = plan.adding(added) catch _ { continue }
  }

  plan
}

test "each wiring loses what the slow model says, and at least as much as the last" {
  tolerance = each(0..=3)
  var rng = random.new(each(0..12)), strict_orders = 0
  plan = scattered(edit rng)
  panels = plan.panels()
  for _ in 0..150 {
    (now, minimum) = (Scene.of(plan).shade_at(rng.below(steps_per_year)), 1 + rng.below(5))
    lost = Scheme.all.map(scheme => losses_at(now, Wiring { scheme, minimum, tolerance }, panels))
    for index, placed in panels {
      for scheme in Scheme.all {
        made = model_output(now, Wiring { scheme, minimum, tolerance }, panels, placed)
        expect lost[Int(scheme)][index] == unshaded(now.light) - made
      }

      expect lost[0][index] <= lost[1][index] <= lost[2][index]
      if lost[0][index] < lost[1][index] < lost[2][index] { strict_orders += 1 }
    }
  }

  expect strict_orders > 0
}

// At noon, this shades just these cells, each by its own small block. One may be listed twice.
fn shadows_on(cells: [(Int, Int)]) -> Shade {
  clear = Scene { site: Roof { ..sample_roof, pitch: 0 }, obstacles: [] }.shade_at(at(2, 21, 12))
  shadows = cells.map(((x, y)) => shade.Shadow {
    caster: solid.Solid {
      primitive: :block,
      center: vec3((F64(x) + 0.5) / 4.0, (F64(y) + 0.5) / 4.0, 0.0),
      radii: vec3(0.01, 0.01, 0.01),
    },
    bounds: Cell { x, y }.area(),
  })

  Shade { ..clear, shadows }
}

const in_corner = Panel { at: piece.Spot { x: 0, y: 0 }, orientation: :portrait, string: 1 }

test "a strip's cells count wherever they are, and one that's in two shadows counts once" {
  now = shadows_on([(0, 0), (0, 3), (0, 6), (1, 2), (1, 2), (3, 1), (3, 5)])
  (tolerance, strips): (Tolerance, Int) = each((0, 3), (1, 2), (2, 1), (3, 0))
  expect shading_of(now, tolerance, in_corner).strips == strips
}

test "a shadow that's tolerated still costs what it does by area" {
  wiring = Wiring { scheme: each(Scheme.all), minimum: 4, tolerance: 1 }
  clipped = shadows_on([(0, 0), (2, 0)])
  expect losses_at(clipped, wiring, [in_corner]) == [2 * clipped.light.direct]
}

test "a tolerated shadow adds nothing to a stopped strip, unless area would cost more" {
  wiring = Wiring { scheme: :optimizers, minimum: 4, tolerance: 3 }
  stopped = [(0, 0), (0, 1), (0, 2), (0, 3), (1, 0), (1, 1), (1, 2)]
  light = shadows_on([]).light
  expect losses_at(shadows_on(stopped), wiring, [in_corner]) == [unshaded(light) / 4]
  expect losses_at(shadows_on(stopped + [(2, 0), (2, 1)]), wiring, [in_corner])
    == [9 * light.direct]
}
