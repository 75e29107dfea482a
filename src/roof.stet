// One flat, sloping face of a roof, and the grid that's laid over it.
//
// Points in space are in meters from the left end of the eave, as seen from in front of the house.
// x runs along the eave, y runs level toward the ridge, and z is straight up.
import json { Json }
import ./grid { Rect, cell_centimeters }

pub type Number = Decimal(2)

// Degrees north of the equator.
pub type Latitude = Number where -90 <= it <= 90

// Degrees from level.
pub type Pitch = Number where 0 <= it <= 89

// Degrees clockwise from true north.
pub type Bearing = Number where 0 <= it <= 360

// These two are in meters.
pub type Side = Number where 1 <= it <= 50
pub type EaveHeight = Number where 0 <= it <= 100

// A field must have no default, or a file that lacks it would be read as another roof.
pub data Roof {
  latitude: Latitude,
  width: Side,
  // Measured up the slope, from the eave to the ridge.
  length: Side,
  pitch: Pitch,
  // The way that water runs off.
  facing: Bearing,
  eave_height: EaveHeight,
}

Roof is Json

// What the form suggests for a new layout.
pub const sample_roof = Roof {
  latitude: 45,
  width: 10,
  length: 6,
  pitch: 30,
  facing: 180,
  eave_height: 3,
}

// The whole cells that fit on the roof.
pub fn Roof.area(self) -> Rect {
  Rect {
    left: 0,
    bottom: 0,
    right: @width.units / cell_centimeters,
    top: @length.units / cell_centimeters,
  }
}

pub fn float(number: Number) -> F64 { F64(number.units) / 100.0 }

pub fn brief(number: Number) -> Text { number.text().without_trailing_zeros() }

pub fn radians(degrees: Number) -> F64 { float(degrees).to_radians() }

pub const compass_points: [Str; 16] = [
  "N", "NNE", "NE", "ENE", "E", "ESE", "SE", "SSE",
  "S", "SSW", "SW", "WSW", "W", "WNW", "NW", "NNW",
]

pub fn compass_point(degrees: F64) -> Str {
  nearest = (degrees / 22.5).round().to_int() else panic("a bearing is finite")
  compass_points[nearest.floor_mod(16)]
}

expect compass_point(0.0) == "N" and compass_point(355.0) == "N" and compass_point(-90.0) == "W"
