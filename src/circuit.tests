import vectors { Vec3 }

fn light(direct: sun.Irradiance, diffuse: sun.Irradiance) -> Light {
  Light { toward_sun: Vec3.zero(), exposure: :shining, direct, diffuse }
}

test "an optimizer bypasses shaded strips until dimming makes more" {
  (shaded, lost): (Strips, Int) = each((0, 0), (1, 250), (2, 500), (3, 700), (4, 700))
  expect lost_with_optimizer(light(700, 300), shaded) == lost * 28
}

test "a string with no shaded strip isn't dimmed, however short" {
  expect string_bypasses(light(900, 100), minimum: 30, panels: 1, shaded: 0, lost: 0)
}

test "a string bypasses only while it has four unshaded strips for each panel of the minimum" {
  expect string_bypasses(light(900, 100), minimum: 4, panels: 6, shaded: 8, lost: 8 * 7000)
  expect not string_bypasses(light(900, 100), minimum: 4, panels: 6, shaded: 9, lost: 9 * 7000)
}

test "a string bypasses if that makes just as much as dimming, but not if it makes less" {
  expect string_bypasses(light(100, 100), minimum: 1, panels: 6, shaded: 12, lost: 12 * 1400)
  expect not string_bypasses(light(100, 100), minimum: 1, panels: 6, shaded: 13, lost: 13 * 1400)

  // One cell that stops no strip is enough to tip it.
  expect not string_bypasses(light(100, 100), minimum: 1, panels: 6, shaded: 12, lost: 16_900)
}
