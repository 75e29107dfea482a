import ./calendar { at }
import ./roof { sample_roof }

fn is_at(latitude: Latitude, when: Instant, elevation: F64, bearing: F64) -> Bool {
  (height, direction) = position(latitude, when)
  miss = (direction - bearing + 180.0).floor_mod(360.0) - 180.0
  (height - elevation).abs() < 0.2 and miss.abs() < 0.3
}

// At a solstice, the noon sun is 23.44 degrees above or below where it is at an equinox.
test "the noon sun is to the south in London, and to the north in Sydney" {
  expect is_at(51.5, at(5, 21, 12), 61.94, 180.0)
  expect is_at(51.5, at(11, 21, 12), 15.06, 180.0)
  expect is_at(-33.87, at(5, 21, 12), 32.69, 0.0)
  expect is_at(-33.87, at(11, 21, 12), 79.57, 0.0)
}

test "in the tropics, the noon sun changes sides" {
  expect is_at(0, at(5, 21, 12), 66.56, 0.0)
  expect is_at(0, at(11, 21, 12), 66.56, 180.0)
}

test "at an equinox, the sun rises due east and sets due west" {
  latitude: Latitude = each(-60, -20, 0, 35, 70)
  expect is_at(latitude, at(2, 21, 6), 0.0, 90.0)
  expect is_at(latitude, at(2, 21, 18), 0.0, 270.0)
}

test "the poles have midnight sun in summer and none in winter" {
  expect light_on(Roof { ..sample_roof, latitude: 90, pitch: 0 }, at(5, 21, 0)).direct > 0
  expect light_on(Roof { ..sample_roof, latitude: 90, pitch: 0 }, at(11, 21, 12)).exposure is :down
  expect light_on(Roof { ..sample_roof, latitude: -90, pitch: 0 }, at(11, 21, 0)).direct > 0
  expect light_on(Roof { ..sample_roof, latitude: -90, pitch: 0 }, at(5, 21, 12)).exposure is :down
}

test "a sun that's below the horizon gives nothing, even to a steep roof that faces it" {
  light = light_on(Roof { ..sample_roof, pitch: 80, facing: 90 }, at(11, 21, 7))
  expect light.exposure is :down and light.direct == 0 and light.diffuse == 0
}

test "a sun that's behind the roof gives only sky light" {
  for (site, when) in [
    (Roof { ..sample_roof, facing: 0 }, at(11, 21, 12)),
    (Roof { ..sample_roof, latitude: -45, facing: 180 }, at(5, 21, 12)),
    (Roof { ..sample_roof, facing: 270, pitch: 45 }, at(5, 21, 7)),
    (Roof { ..sample_roof, facing: 90, pitch: 45 }, at(5, 21, 17)),
  ] {
    light = light_on(site, when)
    expect light.exposure is :behind_roof and light.direct == 0 and light.diffuse > 0
  }
}

test "a high sun that faces the roof gives about a kilowatt per square meter" {
  light = light_on(Roof { ..sample_roof, pitch: 45 }, at(2, 21, 12))
  expect 900 < light.direct + light.diffuse < 1050
}

// Duffie and Beckman's formula for the angle of incidence uses no vectors.
test "the sun meets the roof at the textbook's angle" (site: Roof, when: Instant) {
  (place, season, tilt) = (radians(site.latitude), declination(when), radians(site.pitch))
  turn = radians(site.facing) - tau / 2.0
  hour = (F64(when % 96) / 4.0 - 12.0) * (15.0).to_radians()
  expected = season.sin() * (place.sin() * tilt.cos() - place.cos() * tilt.sin() * turn.cos())
    + season.cos() * hour.cos() * (place.cos() * tilt.cos() + place.sin() * tilt.sin() * turn.cos())
    + season.cos() * tilt.sin() * turn.sin() * hour.sin()

  light = light_on(site, when)
  expect (incidence(site, light.toward_sun) - expected).abs() < 1e-9
  if expected <= 0.0 or position(site.latitude, when).0 <= 0.0 { expect light.direct == 0 }
}

// The Astronomical Almanac's short formula for the declination at noon, in 2027. It follows the
// earth round its orbit, and shares nothing with Spencer's series.
fn almanac_declination(day: Int) -> F64 {
  since_2000 = F64(27 * 365 + 7 + day)
  anomaly = (357.528 + 0.9856003 * since_2000).to_radians()
  longitude = 280.46 + 0.9856474 * since_2000 + 1.915 * anomaly.sin() + 0.02 * (2.0 * anomaly).sin()
  ((23.439).to_radians().sin() * longitude.to_radians().sin()).asin()
}

test "on every day, the sun is within 0.4 degrees of the almanac's" {
  for day in 0..365 {
    miss = declination(day * 96 + 48) - almanac_declination(day)
    expect miss.to_degrees().abs() < 0.4
  }
}

// The slow model of shadows starts from `position`, so this checks it by spherical trigonometry.
test "at every instant, the sun has the textbook's height and bearing, and sets when it should" {
  latitude: Latitude = each(-89, -66.6, -33.87, -5, 0, 19.43, 51.5, 78)
  (site, place) = (Roof { ..sample_roof, latitude, pitch: 0 }, radians(latitude))
  for when in 0..calendar.steps_per_year {
    (season, hour) = (declination(when), (F64(when % 96 - 48) * 3.75).to_radians())
    height = place.sin() * season.sin() + place.cos() * season.cos() * hour.cos()
    from_south = hour.sin().atan2(hour.cos() * place.sin() - season.tan() * place.cos())

    (elevation, bearing) = position(latitude, when)
    expect elevation.to_radians().sin().is_near(height, 1e-9)
    expect (bearing.to_radians() - from_south).cos().is_near(-1.0, 1e-9)
    expect (light_on(site, when).exposure is :down) == (height < 1e-9)
  }
}

// These were worked out apart from the program, from the almanac's sun and its distance.
test "the light is as strong as Meinel's formula says, to within 2 W/m²" {
  for (site, when, direct, diffuse) in [
    (sample_roof, at(11, 21, 12), 544, 65),
    (sample_roof, at(5, 21, 12), 891, 84),
    (sample_roof, at(11, 21, 8), 41, 11),
    (Roof { ..sample_roof, latitude: -34, pitch: 60, facing: 20 }, at(5, 21, 9, 30), 632, 50),
    (Roof { ..sample_roof, latitude: 0, pitch: 0 }, at(2, 21, 17, 30), 45, 35),
  ] {
    light = light_on(site, when)
    expect (light.direct - direct).abs() <= 2 and (light.diffuse - diffuse).abs() <= 2
  }
}
