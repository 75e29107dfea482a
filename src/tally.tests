import ./roof { sample_roof }
import ./samples { laid_out, obstacle, panel }

// Clear skies put roughly 2,000 to 2,400 kWh/m² a year on a well-tilted roof at this latitude.
test "a year of clear skies gives a believable output" {
  plan = laid_out(sample_roof, [panel(0, 0)])
  year = Tally.of(Scene.of(plan), plan.wiring, plan.panels(), 0, steps_per_year)
  expect 800.0 < loss.kilowatt_hours(year.unshaded) < 960.0 and year.lost == [0]
}

test "panels that mirror each other across a chimney's noon line lose the same" {
  plan = laid_out(sample_roof, [obstacle(:chimney, 19, 8, 2, 0.5), panel(14, 9), panel(22, 9)])
  year = Tally.of(Scene.of(plan), plan.wiring, plan.panels(), 0, steps_per_year)
  expect year.lost[0] > 0 and year.lost[0] == year.lost[1]
}
