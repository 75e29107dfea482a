// Where the sun is, and how much light a clear sky puts on the roof.
import math { tau }
import vectors { Vec3, vec3 }
import ./calendar { Instant }
import ./roof { Latitude, Roof, radians }

// Watts per square meter.
pub type Irradiance = Int where 0 <= it <= 1500

pub type Exposure = down | behind_roof | shining

pub data Light {
  // A unit vector toward the sun, on the roof's axes.
  toward_sun: Vec3<F64>,
  exposure: Exposure,
  // What comes straight from the sun, and so is lost in a shadow.
  direct: Irradiance,
  // What comes from the rest of the sky, and still reaches a shadow.
  diffuse: Irradiance,
}

const solar_constant = 1353.0
const diffuse_share = 0.1

fn year_angle(when: Instant) -> F64 {
  tau * F64(calendar.day_of(when)) / F64(calendar.days_per_year)
}

// Spencer's series (1971), in radians.
fn declination(when: Instant) -> F64 {
  angle = year_angle(when)
  0.006918
    - 0.399912 * angle.cos()
    + 0.070257 * angle.sin()
    - 0.006758 * (2.0 * angle).cos()
    + 0.000907 * (2.0 * angle).sin()
    - 0.002697 * (3.0 * angle).cos()
    + 0.00148 * (3.0 * angle).sin()
}

// Returns a unit vector toward the sun, in which x is east, y is north and z is up.
fn in_sky(latitude: Latitude, when: Instant) -> Vec3<F64> {
  (place, season) = (radians(latitude), declination(when))
  hour_angle = (calendar.hour_of(when) - 12.0) * tau / 24.0
  along_meridian = season.cos() * hour_angle.cos()
  vec3(
    -season.cos() * hour_angle.sin(),
    place.cos() * season.sin() - place.sin() * along_meridian,
    place.sin() * season.sin() + place.cos() * along_meridian,
  )
}

// Returns the sun's height above the horizon and its compass bearing, in degrees.
pub fn position(latitude: Latitude, when: Instant) -> (F64, F64) {
  sky = in_sky(latitude, when)
  (sky.z.atan2(sky.xy().length()).to_degrees(), sky.x.atan2(sky.y).to_degrees().floor_mod(360.0))
}

fn toward_sun(site: Roof, when: Instant) -> Vec3<F64> {
  sky = in_sky(site.latitude, when)
  (east, north) = (radians(site.facing).sin(), radians(site.facing).cos())
  vec3(sky.y * east - sky.x * north, -sky.x * east - sky.y * north, sky.z)
}

// The cosine of the angle between a direction and the perpendicular that stands on the roof.
fn incidence(site: Roof, direction: Vec3<F64>) -> F64 {
  direction.z * radians(site.pitch).cos() - direction.y * radians(site.pitch).sin()
}

// The strength of the beam on a surface that faces it, by Meinel's clear-sky formula with Kasten
// and Young's air mass. `height` is the sine of the sun's elevation.
fn beam(height: F64, when: Instant) -> F64 {
  elevation = min(height, 1.0).asin().to_degrees()  // Rounding can take a sine just past 1.
  air_mass = 1.0 / (height + 0.50572 * (elevation + 6.07995).pow(-1.6364))
  nearness = 1.0 + 0.033 * year_angle(when).cos()  // The earth is closest to the sun in January.
  solar_constant * nearness * (0.7).pow(air_mass.pow(0.678))
}

fn rounded(watts: F64) -> Irradiance {
  watts.round().to_int(0, 1500) else panic("sunlight is weaker on the ground than in space")
}

// Rounding leaves a sun that's exactly level with the horizon or the roof a hair to either side.
const grazing = 1e-9

pub fn light_on(site: Roof, when: Instant) -> Light {
  // No direct light counts when the sun is down or behind the roof.
  claim if result.toward_sun.z <= 0.0 { result.direct == 0 and result.diffuse == 0 }
  claim if incidence(site, result.toward_sun) <= 0.0 { result.direct == 0 }
  claim if result.exposure is not :shining { result.direct == 0 }

  // At any other time, the sun does shine on the roof.
  claim identical(result.toward_sun, toward_sun(site, when))
  claim if result.toward_sun.z > 1e-9 and incidence(site, result.toward_sun) > 1e-9 {
    result.exposure is :shining
  }

  direction = toward_sun(site, when)
  if direction.z <= grazing {
    return Light { toward_sun: direction, exposure: :down, direct: 0, diffuse: 0 }
  }

  strength = beam(direction.z, when)
  sky_in_view = (1.0 + radians(site.pitch).cos()) / 2.0
  diffuse = rounded(strength * diffuse_share * sky_in_view)
  cosine = incidence(site, direction)
  if cosine <= grazing {
    return Light { toward_sun: direction, exposure: :behind_roof, direct: 0, diffuse }
  }

  Light { toward_sun: direction, exposure: :shining, direct: rounded(strength * cosine), diffuse }
}
