import ./calendar { at }
import ./circuit { Scheme }
import ./loss
import ./roof { Roof, sample_roof }
import ./samples { laid_out, obstacle, panel, usual }

test "the worst panel is on the side of the chimney that faces the pole" {
  pieces = [panel(18, 0), obstacle(:chimney, 19, 9, 2, 0.75), panel(18, 13)]
  expect Forecast.of(laid_out(Roof { ..sample_roof, pitch: 10 }, pieces)).worst() == 1
  expect Forecast.of(laid_out(Roof { ..sample_roof, pitch: 10, latitude: -45 }, pieces)).worst()
    == 0
}

test "the worst panel over the year needn't be the worst on a December noon" {
  plan = laid_out(sample_roof, [
    panel(0, 0),
    obstacle(:tree, 2, -60, 11, 2),
    panel(30, 10),
    usual(:chimney, 30, 6),
  ])
  now = Scene.of(plan).shade_at(at(11, 21, 12))
  expect loss.lost_by_area(now, plan.panels()[0]) > loss.lost_by_area(now, plan.panels()[1])
  expect Forecast.of(plan).worst() == 1
}

test "no panel is the worst if nothing is lost, and the first is if two tie" {
  expect Forecast.of(Layout.new(sample_roof)).worst() is none
  expect Forecast.of(laid_out(sample_roof, [panel(0, 0), panel(4, 0)])).worst() is none
  mirrored = laid_out(sample_roof, [obstacle(:chimney, 19, 8, 2, 0.5), panel(22, 9), panel(14, 9)])
  expect Forecast.of(mirrored).worst() == 0
}

test "a distant tree costs in midwinter and not in midsummer, whichever months those are" {
  pieces = [panel(18, 0), obstacle(:tree, 20, -40, 10, 5)]
  north = Forecast.of(laid_out(sample_roof, pieces))
  expect north.months[11].lost[0] > 0 and north.months[5].lost[0] == 0
  south = Forecast.of(laid_out(Roof { ..sample_roof, latitude: -45, facing: 0 }, pieces))
  expect south.months[5].lost[0] > 0 and south.months[11].lost[0] == 0
  expect north.months.sum(month => month.unshaded) == north.year.unshaded
}

test "a revised forecast is the one that a fresh start gives" {
  chimney = usual(:chimney, 10, 4)
  wiring = Wiring { scheme: each(Scheme.all), minimum: 2, tolerance: each(0, 2) }
  pieces = [panel(6, 8), chimney, panel(10, 8), panel(14, 8), panel(18, 8, 2), panel(2, 8, 3)]
  before = Forecast.of(laid_out(sample_roof, pieces).wired(wiring))
  plan = each(
    before.plan.without(0),
    before.plan.without(1),
    before.plan.replacing(2, panel(10, 9)),
    before.plan.replacing(1, usual(:chimney, 11, 4)),
    before.plan.replacing(2, panel(10, 8, string: 2)),
    before.plan.wired(Wiring { scheme: :strings, minimum: 3 }),
    before.plan.wired(Wiring { ..wiring, tolerance: 1 }),
    before.plan.adding(panel(6, 0)),
    before.plan.on_roof(Roof { ..sample_roof, latitude: 50 }),
  )
  expect before.revised(plan) == Forecast.of(plan)
}

test "a string loses just what it would if it were alone on the roof" {
  wiring = Wiring { scheme: :strings, minimum: 1 }
  alone: List<piece.Piece> = [usual(:chimney, 10, 4), panel(14, 8, 2), panel(30, 8, 2)]
  together =
    Forecast.of(laid_out(sample_roof, alone + [panel(10, 8), panel(6, 8, 3)]).wired(wiring))
  expect together.year.lost[..2]
    == Forecast.of(laid_out(sample_roof, alone).wired(wiring)).year.lost
}
