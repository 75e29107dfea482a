import ./calendar { at }

fn is_at(latitude: Latitude, when: Instant, elevation: F64, bearing: F64) -> Bool {
  (height, direction) = position(latitude, when)
  miss = (direction - bearing + 180.0).floor_mod(360.0) - 180.0
  (height - elevation).abs() < 0.2 and miss.abs() < 0.3
}

// At a solstice, the noon sun is 23.44 degrees above or below where it is at an equinox.
test "the noon sun is to the south in London, and to the north in Sydney" {
  expect is_at(51.5, at(5, 21, 12), 61.94, 180.0)
  expect is_at(51.5, at(11, 21, 12), 15.06, 180.0)
  expect is_at(-33.87, at(5, 21, 12), 32.69, 0.0)
  expect is_at(-33.87, at(11, 21, 12), 79.57, 0.0)
}

test "in the tropics, the noon sun changes sides" {
  expect is_at(0, at(5, 21, 12), 66.56, 0.0)
  expect is_at(0, at(11, 21, 12), 66.56, 180.0)
}

test "at an equinox, the sun rises due east and sets due west" {
  latitude: Latitude = each(-60, -20, 0, 35, 70)
  expect is_at(latitude, at(2, 21, 6), 0.0, 90.0)
  expect is_at(latitude, at(2, 21, 18), 0.0, 270.0)
}

test "the poles have midnight sun in summer and none in winter" {
  expect light_on(Roof { latitude: 90, pitch: 0 }, at(5, 21, 0)).direct > 0
  expect light_on(Roof { latitude: 90, pitch: 0 }, at(11, 21, 12)).exposure is :down
  expect light_on(Roof { latitude: -90, pitch: 0 }, at(11, 21, 0)).direct > 0
  expect light_on(Roof { latitude: -90, pitch: 0 }, at(5, 21, 12)).exposure is :down
}

test "a sun that's below the horizon gives nothing, even to a steep roof that faces it" {
  light = light_on(Roof { pitch: 80, facing: 90 }, at(11, 21, 7))
  expect light.exposure is :down and light.direct == 0 and light.diffuse == 0
}

test "a sun that's behind the roof gives only sky light" {
  for (site, when) in [
    (Roof { facing: 0 }, at(11, 21, 12)),
    (Roof { latitude: -45, facing: 180 }, at(5, 21, 12)),
    (Roof { facing: 270, pitch: 45 }, at(5, 21, 7)),
    (Roof { facing: 90, pitch: 45 }, at(5, 21, 17)),
  ] {
    light = light_on(site, when)
    expect light.exposure is :behind_roof and light.direct == 0 and light.diffuse > 0
  }
}

test "a high sun that faces the roof gives about a kilowatt per square meter" {
  light = light_on(Roof { pitch: 45 }, at(2, 21, 12))
  expect 900 < light.direct + light.diffuse < 1050
}

// Duffie and Beckman's formula for the angle of incidence uses no vectors.
test "the sun meets the roof at the textbook's angle" (site: Roof, when: Instant) {
  (place, season, tilt) = (radians(site.latitude), declination(when), radians(site.pitch))
  turn = radians(site.facing) - tau / 2.0
  hour = (F64(when % 96) / 4.0 - 12.0) * (15.0).to_radians()
  expected = season.sin() * (place.sin() * tilt.cos() - place.cos() * tilt.sin() * turn.cos())
    + season.cos() * hour.cos() * (place.cos() * tilt.cos() + place.sin() * tilt.sin() * turn.cos())
    + season.cos() * tilt.sin() * turn.sin() * hour.sin()

  light = light_on(site, when)
  expect (incidence(site, light.toward_sun) - expected).abs() < 1e-9
  if expected <= 0.0 or position(site.latitude, when).0 <= 0.0 { expect light.direct == 0 }
}
