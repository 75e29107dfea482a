// The shadows on the roof at one instant. Both the screen and the losses come from `Shade.covers`.
import vectors { Vec3, vec3 }
import ./calendar { Instant }
import ./grid { Cell, Rect, cell_meters }
import ./layout { Layout }
import ./piece { Piece }
import ./roof { Roof, radians }
import ./solid { Solid }
import ./sun { Light }

// All that decides where shadows fall. Panels lie flush with the roof, and cast none.
pub data Scene { site: Roof, obstacles: List<Piece> }

pub fn Scene.of(plan: Layout) -> Scene {
  claim result.site == plan.site
  claim every each: Piece {
    result.obstacles.has(each) == (plan.pieces.has(each) and each.shape is :obstacle(_))
  }

  Scene { site: plan.site, obstacles: plan.pieces.filter(each => not each.is_panel()) }
}

// The shadow lies within `bounds`, which spares most cells a ray.
pub data Shadow { caster: Solid, bounds: Rect }

pub data Shade {
  light: Light,
  // A unit vector up the roof's slope.
  upslope: Vec3<F64>,
  shadows: List<Shadow>,
}

pub fn Scene.shade_at(self, when: Instant) -> Shade {
  claim identical(result.light, sun.light_on(@site, when))

  // Every obstacle casts its shadow, whatever else is there, and nothing else casts one.
  claim every cell: Cell {
    result.covers(cell)
      == (result.light.exposure is :shining and any each in @obstacles {
        any caster in solid.solids_of(@site, each) {
          shades(caster, cell, @site, result.light.toward_sun)
        }
      })
  }

  light = sun.light_on(@site, when)
  if light.exposure is not :shining { return Shade { light, upslope: Vec3.zero(), shadows: [] } }

  upslope = upslope_of(@site)
  solids = @obstacles.flat_map(each => solid.solids_of(@site, each))
  shadows = solids.map(caster => Shadow {
    caster,
    bounds: shadow_bounds(caster, @site.area(), upslope, light.toward_sun),
  })

  Shade { light, upslope, shadows }
}

// Whether one solid shades a cell. The floating-point geometry in here is tested, and not proved.
spec fn shades(caster: Solid, cell: Cell, site: Roof, toward_sun: Vec3<F64>) -> Bool {
  shadow_bounds(caster, site.area(), upslope_of(site), toward_sun).has(cell)
    and caster.blocks(center_of(cell, upslope_of(site)), toward_sun)
}

fn upslope_of(site: Roof) -> Vec3<F64> {
  vec3(0.0, radians(site.pitch).cos(), radians(site.pitch).sin())
}

// A cell is in shadow if the ray from its center toward the sun meets an obstacle.
pub fn Shade.covers(self, cell: Cell) -> Bool { @shadows.any(shadow => @falls_on(shadow, cell)) }

pub fn Shade.falls_on(self, shadow: Shadow, cell: Cell) -> Bool {
  shadow.bounds.has(cell) and shadow.caster.blocks(center_of(cell, @upslope), @light.toward_sun)
}

fn center_of(cell: Cell, upslope: Vec3<F64>) -> Vec3<F64> {
  along = (F64(cell.y) + 0.5) * cell_meters
  vec3((F64(cell.x) + 0.5) * cell_meters, along * upslope.y, along * upslope.z)
}

// A point's shadow is displaced from the spot below it in proportion to its height over the roof.
// So the solid's shadow is within its outline, swept between its lowest and highest points' shifts.
fn shadow_bounds(caster: Solid, area: Rect, upslope: Vec3<F64>, toward_sun: Vec3<F64>) -> Rect {
  Solid { center, radii, .. } = caster
  gradient = upslope.z / upslope.y
  middle = center.z - center.y * gradient
  reach = radii.z + radii.y * gradient
  if middle + reach <= 0.0 { return Rect { left: 0, bottom: 0, right: 0, top: 0 } }

  // This is positive, since the sun is in front of the roof.
  climb = toward_sun.z - toward_sun.y * gradient
  near = toward_sun.scale(max(middle - reach, 0.0) / climb)
  far = toward_sun.scale((middle + reach) / climb)
  low = center - radii - near.max(far)
  high = center + radii - near.min(far)

  // A low sun throws a shadow far past the roof, and only the part that's on it matters.
  row_depth = cell_meters * upslope.y
  Rect {
    left: (low.x / cell_meters).floor().to_int_clamped(0, area.right),
    bottom: (low.y / row_depth).floor().to_int_clamped(0, area.top),
    right: (high.x / cell_meters).ceil().to_int_clamped(0, area.right),
    top: (high.y / row_depth).ceil().to_int_clamped(0, area.top),
  }
}
