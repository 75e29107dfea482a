import ./calendar { at }
import ./roof { Roof, sample_roof }
import ./samples { laid_out, obstacle, panel }

test "a panel's numbered cells are all of its cells, once each" (placed: Panel) {
  cells = List.filled_by(cells_per_panel, index => placed.cell(index))
  area = placed.area()
  expect Set.of(cells).size == (area.right - area.left) * (area.top - area.bottom)
  expect Set.of(cells).size == cells_per_panel and cells.all(cell => area.has(cell))
}

test "a shadow down one of a panel's four columns costs a quarter of its direct light" {
  plan = laid_out(Roof { ..sample_roof, pitch: 0 }, [
    obstacle(:vent, 20, 10, 2, 0.25),
    panel(19, 11),
    panel(0, 0),
  ])
  now = Scene.of(plan).shade_at(at(2, 21, 12))
  expect now.light.direct > 0
  expect plan.panels().map(each => lost_at(now, each)) == [now.light.direct * 28 / 4, 0]
}

test "a panel in full shadow keeps the light from the sky" {
  plan = laid_out(sample_roof, [obstacle(:tree, 2, -24, 12, 8), panel(0, 0)])
  now = Scene.of(plan).shade_at(at(11, 21, 12))
  expect unshaded(now.light) - lost_at(now, plan.panels()[0]) == now.light.diffuse * 28
}

test "an hour of 1,000 W/m² makes the panel's rated output" {
  expect kilowatt_hours(1000 * 28 * 4).is_near(0.4, 1e-12)
}

// Clear skies put roughly 2,000 to 2,400 kWh/m² a year on a well-tilted roof at this latitude.
test "a year of clear skies gives a believable output" {
  plan = laid_out(sample_roof, [panel(0, 0)])
  year = tally(Scene.of(plan), plan.panels(), 0, steps_per_year)
  expect 800.0 < kilowatt_hours(year.unshaded) < 960.0 and year.lost == [0]
}

test "panels that mirror each other across a chimney's noon line lose the same" {
  plan = laid_out(sample_roof, [obstacle(:chimney, 19, 8, 2, 0.5), panel(14, 9), panel(22, 9)])
  year = tally(Scene.of(plan), plan.panels(), 0, steps_per_year)
  expect year.lost[0] > 0 and year.lost[0] == year.lost[1]
}
