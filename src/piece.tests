import ./roof { sample_roof }

test "at every pitch, a block's length up the slope is its depth's to the nearest centimeter" {
  depth: Width = each(0.05, 0.25, 0.75, 1.2, 49.99, 50)
  for hundredths in 0..=8900 {
    site = Roof { ..sample_roof, pitch: Number.units(hundredths) }
    exact = float(depth) * (F64(hundredths) / 100.0).to_radians().tan().hypot(1.0)
    expect float(Obstacle(:chimney, 1, depth).length_up_slope(site)).is_near(exact, 0.00501)
  }
}

test "an old vent's depth is shown to the nearest centimeter, and never as none" {
  (width, pitch, depth): (Width, roof.Pitch, LevelDepth) =
    each((0.75, 0, 0.75), (0.75, 45, 0.53), (0.05, 70, 0.02), (0.05, 89, 0.01), (50, 89, 0.87))
  vent = Obstacle { kind: :vent, height: 1, width, depth: none }
  expect vent.level_depth(Roof { ..sample_roof, pitch }) == depth
}

test "an old chimney that's made wider and then put back is as it was" (width: Width) {
  original = Obstacle { kind: :chimney, height: 1, width: 0.75, depth: none }
  expect original.resized(2, width).resized(1, 0.75) == original
}
