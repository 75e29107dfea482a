// The shapes that obstacles take up in space, and whether a ray meets them.
import vectors { Vec3, vec3 }
import ./grid { cell_meters }
import ./piece { Obstacle, Piece }
import ./roof { Roof, float, radians }

pub type Primitive = block | ellipsoid

// `radii` is half of its size along each axis.
pub data Solid { primitive: Primitive, center: Vec3<F64>, radii: Vec3<F64> }

const trunk_radius = 0.125

// The upper part of a tree's height that its crown takes up.
const crown_share = 0.7

pub fn solids_of(site: Roof, placed: Piece) -> List<Solid> {
  :obstacle(obstacle) = placed.shape else return []
  base = placed.footprint(site)
  across = F64(base.left + base.right) / 2.0 * cell_meters
  along = F64(base.bottom + base.top) / 2.0 * cell_meters
  match obstacle.kind {
    :chimney | :vent => [stack(site, across, along, obstacle)]
    :tree => tree(site, across, along, obstacle)
  }
}

// A plumb block with a level top. `along` is the distance to its middle, up the slope.
fn stack(site: Roof, across: F64, along: F64, obstacle: Obstacle) -> Solid {
  (run, rise) = (radians(site.pitch).cos(), radians(site.pitch).sin())
  (half_width, half_height) = (float(obstacle.width) / 2.0, float(obstacle.height) / 2.0)
  half_length = float(obstacle.length_up_slope(site)) / 2.0
  Solid {
    primitive: :block,
    center: vec3(across, along * run, along * rise + half_height),
    radii: vec3(half_width, half_length * run, half_length * rise + half_height),
  }
}

fn tree(site: Roof, across: F64, along: F64, obstacle: Obstacle) -> List<Solid> {
  // The grid slopes only between the eave and the ridge. Beyond them it's level, so that a tree
  // which is 3 m from the eave on the plan is 3 m from it on the ground.
  sloping = along.clamp(0.0, float(site.length))
  y = sloping * radians(site.pitch).cos() + (along - sloping)

  ground = -float(site.eave_height)
  spread = float(obstacle.width) / 2.0
  half_crown = float(obstacle.height) * crown_share / 2.0
  stem = float(obstacle.height) - half_crown
  [
    Solid {
      primitive: :ellipsoid,
      center: vec3(across, y, ground + stem),
      radii: vec3(spread, spread, half_crown),
    },
    Solid {
      primitive: :block,
      center: vec3(across, y, ground + stem / 2.0),
      radii: vec3(trunk_radius, trunk_radius, stem / 2.0),
    },
  ]
}

pub fn Solid.blocks(self, origin: Vec3<F64>, direction: Vec3<F64>) -> Bool {
  start = origin - @center
  match @primitive {
    :block => meets_block(start, direction, @radii)
    :ellipsoid => meets_unit_sphere(start.over(@radii), direction.over(@radii))
  }
}

fn meets_unit_sphere(start: Vec3<F64>, direction: Vec3<F64>) -> Bool {
  outside = start.length_squared() - 1.0
  approach = -start.dot(direction)
  outside < 0.0 or (approach > 0.0 and approach * approach > direction.length_squared() * outside)
}

// A ray is in a block while it's between all three pairs of faces at once.
fn meets_block(start: Vec3<F64>, direction: Vec3<F64>, radii: Vec3<F64>) -> Bool {
  var enters = 0.0, leaves = F64.infinity()
  for axis in 0..3 {
    (from, speed) = (start.component(axis), direction.component(axis))
    radius = radii.component(axis)
    if speed == 0.0 {
      if from.abs() >= radius { return false }
    } else {
      (middle, half) = (-from / speed, radius / speed.abs())
      enters = max(enters, middle - half)
      leaves = min(leaves, middle + half)
    }
  }

  enters < leaves
}
