import random { Rng }
import ./calendar { at }
import ./piece { Kind, Obstacle, Spot }
import ./roof { float, sample_roof }
import ./samples { laid_out, obstacle, shallow, with_depth }

fn shade_of(site: Roof, caster: Piece, when: Instant) -> Shade {
  Scene.of(laid_out(site, [caster])).shade_at(when)
}

// Returns the rows that are in shadow in column 20, where these tests stand their obstacles.
fn shaded_rows(site: Roof, caster: Piece, when: Instant) -> List<Int> {
  shade = shade_of(site, caster, when)
  rows_between(0, 23).filter(y => shade.covers(Cell { x: 20, y }))
}

fn rows_between(first: Int, last: Int) -> List<Int> {
  List.filled_by(last - first + 1, offset => first + offset)
}

// The noon sun is 45 degrees high at latitude 45 on an equinox.
const equinox_noon = at(2, 21, 12)

test "on a flat roof, a 45 degree sun makes a shadow as long as the vent is tall" {
  vent = obstacle(:vent, 20, 10, 2, 0.25)
  expect shaded_rows(Roof { ..sample_roof, pitch: 0 }, vent, equinox_noon) == rows_between(10, 18)
}

test "in the southern hemisphere, a noon shadow points south" {
  vent = obstacle(:vent, 20, 10, 2, 0.25)
  expect shaded_rows(Roof { ..sample_roof, latitude: -45, pitch: 0 }, vent, equinox_noon)
    == rows_between(2, 10)
}

// By the law of sines, the shadow is 2 m * sin 45 / sin (45 + pitch) long. On a slope, the vent
// takes up two rows.
test "a slope toward the sun shortens a shadow, and one away from it lengthens it" {
  vent = obstacle(:vent, 20, 10, 2, 0.25)
  expect shaded_rows(Roof { ..sample_roof, pitch: 45 }, vent, equinox_noon) == rows_between(10, 16)
  expect shaded_rows(
    Roof { ..sample_roof, latitude: -45, pitch: 45, facing: 0 },
    vent,
    equinox_noon,
  ) == rows_between(10, 16)
  expect shaded_rows(
    Roof { ..sample_roof, pitch: 15, facing: 0 },
    obstacle(:vent, 20, 20, 2, 0.25),
    equinox_noon,
  ) == rows_between(9, 21)
}

test "a morning shadow points west: left on a south roof, and right on a north one" {
  chimney = obstacle(:chimney, 19, 10, 2, 0.75)
  south = shade_of(sample_roof, chimney, at(2, 21, 8))
  expect south.covers(Cell { x: 16, y: 11 }) and not south.covers(Cell { x: 24, y: 11 })
  north = shade_of(Roof { ..sample_roof, latitude: -45, facing: 0 }, chimney, at(2, 21, 8))
  expect north.covers(Cell { x: 24, y: 11 }) and not north.covers(Cell { x: 16, y: 11 })
}

test "a tree that's lower than the eave casts nothing on the roof" (when: Instant) {
  expect shaded_rows(sample_roof, obstacle(:tree, 20, -2, 2.9, 3), when).is_empty()
}

test "there are no shadows when the sun is down or behind the roof" {
  tree = obstacle(:tree, 20, -4, 20, 10)
  expect shaded_rows(sample_roof, tree, at(11, 21, 22)).is_empty()
  expect shaded_rows(Roof { ..sample_roof, facing: 0 }, tree, at(11, 21, 12)).is_empty()
}

// What follows is a slow model. It works in east, north and up, and walks toward the sun in small
// steps, asking at each whether it's inside the obstacle.

fn horizontal(bearing: F64) -> Vec3<F64> {
  vec3(bearing.to_radians().sin(), bearing.to_radians().cos(), 0.0)
}

// The point of the roof that's so many meters to the right of its corner, and so many up its slope.
fn on_roof(site: Roof, right: F64, up: F64) -> Vec3<F64> {
  (facing, pitch) = (float(site.facing), float(site.pitch).to_radians())
  horizontal(facing - 90.0).scale(right)
    + horizontal(facing + 180.0).scale(up * pitch.cos())
    + vec3(0.0, 0.0, float(site.eave_height) + up * pitch.sin())
}

// A vertical prism, around a point on the ground, with its sides parallel to the house's.
data Prism { middle: Vec3<F64>, half_width: F64, half_depth: F64, top: F64 }

data Model { right: Vec3<F64>, back: Vec3<F64>, prism: Prism, crown: (F64, F64)? }

// A chimney or a vent as it's measured with a tape and a level, in the middle of its cells. Its
// length up the slope is taken to the nearest centimeter.
fn block(site: Roof, corner: Spot, sizes: Obstacle) -> Prism {
  (height, width) = (float(sizes.height), float(sizes.width))
  run = (on_roof(site, 0.0, 1.0) - on_roof(site, 0.0, 0.0)).xy().length()
  sloping = match sizes.depth {
    some(:level(depth)) => (float(depth) / run * 100.0).round() / 100.0
    some(:sloping(length)) => float(length)
    none => width
  }

  x = F64(corner.x) / 4.0 + (width * 4.0).ceil() / 8.0
  y = F64(corner.y) / 4.0 + (sloping * 4.0).ceil() / 8.0
  (lower, upper) = (on_roof(site, x, y - sloping / 2.0), on_roof(site, x, y + sloping / 2.0))
  Prism {
    middle: on_roof(site, x, y),
    half_width: width / 2.0,
    half_depth: (upper - lower).xy().length() / 2.0,
    top: upper.z + height,
  }
}

fn Model.new(site: Roof, caster: Piece) -> Model {
  :obstacle(sizes) = caster.shape else panic("it's an obstacle")
  (height, width) = (float(sizes.height), float(sizes.width))
  (right, back) = (horizontal(float(site.facing) - 90.0), horizontal(float(site.facing) + 180.0))
  if not caster.is_tree() {
    return Model { right, back, prism: block(site, caster.at, sizes), crown: none }
  }

  (x, y) = (F64(caster.at.x) / 4.0 + 0.125, F64(caster.at.y) / 4.0 + 0.125)
  length = float(site.length)
  middle = if y < 0.0 {
    on_roof(site, x, 0.0) + back.scale(y)
  } else if y > length {
    on_roof(site, x, length) + back.scale(y - length)
  } else {
    on_roof(site, x, y)
  }

  trunk = Prism { middle, half_width: 0.125, half_depth: 0.125, top: height * 0.65 }
  Model { right, back, prism: trunk, crown: (width / 2.0, height * 0.35) }
}

// `margin` grows the obstacle, or shrinks it if it's negative.
fn Model.contains(self, point: Vec3<F64>, margin: F64) -> Bool {
  offset = point - @prism.middle
  is_in_prism = offset.dot(@right).abs() < @prism.half_width + margin
    and offset.dot(@back).abs() < @prism.half_depth + margin
    and point.z < @prism.top + margin
  (spread, rise) = @crown else return is_in_prism
  distance = (offset.xy().length() / spread).hypot((point.z - @prism.top) / rise)
  is_in_prism or distance < 1.0 + margin / min(spread, rise)
}

const stride = 0.04

// No obstacle's top is as much as 240 m from a cell.
fn Model.is_met(self, from: Vec3<F64>, toward: Vec3<F64>, margin: F64) -> Bool {
  top = @prism.top + (@crown.map(((_, rise)) => rise) else 0.0)
  for step in 0..6000 {
    point = from + toward.scale(F64(step) * stride)
    if @contains(point, margin) { return true }
    if point.z > top { break }
  }

  false
}

fn cells_of(site: Roof) -> List<Cell> {
  Rect { right, top, .. } = site.area()
  List.filled_by(right * top, index => Cell { x: index % right, y: index / right })
}

fn check_against_model(site: Roof, casters: [Piece], when: Instant) -> Int {
  check_cells(site, casters, when, cells_of(site))
}

// Returns how many of the cells are in shadow. A cell within a stride of a shadow's edge can go
// either way.
fn check_cells(site: Roof, casters: [Piece], when: Instant, cells: [Cell]) -> Int {
  (elevation, bearing) = sun.position(site.latitude, when)
  toward = horizontal(bearing).scale(elevation.to_radians().cos())
    + vec3(0.0, 0.0, elevation.to_radians().sin())
  corner = on_roof(site, 0.0, 0.0)
  normal = (on_roof(site, 1.0, 0.0) - corner).cross(on_roof(site, 0.0, 1.0) - corner)
  is_sunny = toward.z > 1e-9 and normal.dot(toward) > 1e-9

  shade = Scene.of(laid_out(site, casters)).shade_at(when)
  models = casters.map(caster => Model.new(site, caster))
  var shaded = 0
  for cell in cells {
    point = on_roof(site, F64(cell.x) / 4.0 + 0.125, F64(cell.y) / 4.0 + 0.125)
    if shade.covers(cell) {
      expect is_sunny and models.any(model => model.is_met(point, toward, stride))
      shaded += 1
    } else if is_sunny {
      expect not models.any(model => model.is_met(point, toward, -1e-6))
    }
  }

  shaded
}

test "shadows match the slow model all round the compass, in both hemispheres" {
  site = Roof {
    ..sample_roof,
    latitude: each(52, -34),
    facing: each(0, 75, 180, 235),
    pitch: each(0, 35),
    width: 4,
    length: 3,
  }

  var shaded = 0
  for caster in [
    obstacle(:chimney, 7, 5, 1.2, 0.6),
    with_depth(obstacle(:chimney, 7, 2, 1.2, 0.4), 1.3),
    shallow(:chimney, 7, 5, 1.2, 0.6),
    obstacle(:tree, 8, -6, 9, 4),
    obstacle(:tree, -5, 6, 9, 4),
    obstacle(:tree, 12, 16, 12, 5),
  ] {
    for when in [at(11, 21, 10), at(5, 21, 14, 30), at(8, 1, 7, 15), at(2, 9, 17)] {
      shaded += check_against_model(site, [caster], when)
    }
  }

  expect shaded > 100
}

test "shadows that cross each other match the slow model" {
  site = each(
    Roof { ..sample_roof, width: 4, length: 3 },
    Roof { ..sample_roof, latitude: -34, facing: 20, width: 4, length: 3 },
  )
  casters = [
    obstacle(:vent, 1, 1, 0.5, 0.25),
    obstacle(:tree, -6, -4, 6, 2),
    obstacle(:chimney, 4, 2, 1.2, 0.6),
    obstacle(:vent, 5, 6, 1, 0.25),
    obstacle(:chimney, 10, 3, 0.8, 0.5),
    obstacle(:tree, 20, -5, 7, 1.5),
    obstacle(:vent, 14, 8, 0.4, 0.25),
  ]
  for when in [at(11, 21, 10), at(5, 21, 14, 30), at(2, 9, 16)] {
    expect 0 < check_against_model(site, casters, when) < 16 * 12
  }
}

test "each of a hundred vents casts a shadow of its own" {
  vents = List.filled_by(100, index => obstacle(:vent, 2 * index, 10, 2, 0.25))
  shade =
    Scene.of(laid_out(Roof { ..sample_roof, pitch: 0, width: 50 }, vents)).shade_at(equinox_noon)
  for x in 0..200 { expect shade.covers(Cell { x, y: 18 }) == (x % 2 == 0) }
}

type Nearby = Int where -20 <= it <= 30
type Inside = Int where 0 <= it <= 8
type Tenths = Int where 1 <= it <= 150

test "shadows match the slow model on any roof" (
  any_site: Roof,
  when: Instant,
  kind: Kind,
  outside: (Nearby, Nearby),
  inside: (Inside, Inside),
  sizes: (Tenths, Tenths),
) {
  site = Roof { ..any_site, width: 3, length: 3, eave_height: 3 }
  (height, width) = (roof.Number.units(sizes.0 * 10), roof.Number.units(sizes.1 * 10))
  caster = if kind is :tree {
    obstacle(kind, outside.0, outside.1, height, width)
  } else {
    obstacle(kind, inside.0, inside.1, height, roof.Number.units(5 + sizes.1 % 96))
  }

  if Layout.new(site).refusal(caster) is not none { return }

  // Small numbers are drawn most often, and they would all be night in January.
  _ = check_against_model(site, [caster], (when * 7919 + 48) % calendar.steps_per_year)
}

// The tests below draw evenly from all that the forms accept, and go on until there's a shadow.

fn between(edit rng: Rng, low: roof.Number, high: roof.Number) -> roof.Number {
  roof.Number.units(low.units + rng.below(high.units - low.units + 1))
}

fn any_roof(edit rng: Rng) -> Roof {
  Roof {
    latitude: between(edit rng, -90, 90),
    width: between(edit rng, 1, 50),
    length: between(edit rng, 1, 50),
    pitch: between(edit rng, 0, 89),
    facing: between(edit rng, 0, 360),
    eave_height: between(edit rng, 0, if rng.below(2) == 0 { 10 } else { 100 }),
  }
}

fn any_obstacle(edit rng: Rng, site: Roof) -> Piece {
  kind = Kind.all[rng.below(3)]
  loop {
    (tallest, widest): (roof.Number, roof.Number) = if rng.below(2) == 0 {
      (5, 2)
    } else {
      (100, 50)
    }

    (height, width) = (between(edit rng, 0.05, tallest), between(edit rng, 0.05, widest))
    (x, y) = (rng.below(601) - 200, rng.below(601) - 200)
    placed = if kind is :tree {
      obstacle(kind, x, y, height, width)
    } else if rng.below(4) == 0 {
      shallow(kind, x, y, height, width)
    } else {
      with_depth(obstacle(kind, x, y, height, width), between(edit rng, 0.05, widest))
    }

    if Layout.new(site).refusal(placed) is none { return placed }
  }
}

fn any_shadow(seed: u64, check: fn(Roof, Piece, Instant, Shade) -> Bool) {
  var rng = random.new(seed)
  for _ in 0..200 {
    site = any_roof(edit rng)
    (caster, when) = (any_obstacle(edit rng, site), rng.below(calendar.steps_per_year))
    shade = shade_of(site, caster, when)
    if shade.light.exposure is :shining and check(site, caster, when, shade) { return }
  }

  panic("nothing cast a shadow")
}

fn spread_over(cells: [Cell], count: Size) -> List<Cell> {
  List.filled_by(
    min(count, cells.size),
    index => cells[index * cells.size / min(count, cells.size)],
  )
}

test "the edges of shadows match the slow model at any size, distance and eave height" (seed: u64) {
  any_shadow(seed, (site, caster, when, shade) => {
    cells = cells_of(site)
    var edge = List<Cell>()
    for cell in cells {
      for next in [Cell { ..cell, x: cell.x + 1 }, Cell { ..cell, y: cell.y + 1 }] {
        if site.area().has(next) and shade.covers(cell) != shade.covers(next) {
          edge.extend([cell, next])
        }
      }
    }

    check_cells(site, [caster], when, spread_over(edge, 41) + spread_over(cells, 23)) > 0
  })
}

test "a shadow's bounds cut off none of it" (seed: u64) {
  any_shadow(seed, (site, _, _, shade) => {
    shaded = cells_of(site).filter(cell => shade.shadows.any(shadow => {
      shadow.caster.blocks(center_of(cell, shade.upslope), shade.light.toward_sun)
    }))

    expect shaded.all(cell => shade.covers(cell))
    not shaded.is_empty()
  })
}
