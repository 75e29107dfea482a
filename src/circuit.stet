// How the panels are wired, and what that makes of their shaded strips. Energy is in the units of
// loss.stet.
import ./piece { cells_per_panel, cells_per_strip, strips_per_panel }
import ./sun { Light }

pub type Scheme = area | optimizers | strings

// The fewest panels that the inverter needs on a string.
pub type Minimum = Int where 1 <= it <= 30

// How many of a strip's cells can be in shadow before it stops.
pub type Tolerance = Int where 0 <= it <= 3

pub data Wiring { scheme: Scheme, minimum: Minimum, tolerance: Tolerance = 0 }

pub const by_area = Wiring { scheme: :area, minimum: 4 }

// How many of one panel's strips are shaded.
pub type Strips = Int where 0 <= it <= strips_per_panel

// A strip that's bypassed makes nothing, not even from the sky's light.
fn lost_bypassing(light: Light, shaded: Int) -> Int {
  (light.direct + light.diffuse) * cells_per_strip * shaded
}

fn lost_dimmed(light: Light) -> Int { light.direct * cells_per_panel }

// The claims go by what's made, as README.md does, and not by what's lost.
spec fn made_bypassing(light: Light, unshaded_strips: Int) -> Int {
  (light.direct + light.diffuse) * 7 * unshaded_strips
}

spec fn made_dimmed(light: Light) -> Int { light.diffuse * 28 }

// `lost` is what the string's panels would really lose in all, if they bypassed.
pub spec fn should_bypass(light: Light, minimum: Int, panels: Int, shaded: Int, lost: Int) -> Bool {
  made = panels * made_bypassing(light, 4) - lost
  shaded == 0 or (4 * panels - shaded >= 4 * minimum and made >= panels * made_dimmed(light))
}

pub fn lost_with_optimizer(light: Light, shaded: Strips) -> Int {
  claim made_bypassing(light, 4) - result
    == max(made_bypassing(light, 4 - shaded), made_dimmed(light))

  min(lost_bypassing(light, shaded), lost_dimmed(light))
}

pub fn lost_on_string(light: Light, shaded: Strips, is_bypassing: Bool) -> Int {
  claim made_bypassing(light, 4) - result
    == if is_bypassing { made_bypassing(light, 4 - shaded) } else { made_dimmed(light) }

  if is_bypassing { lost_bypassing(light, shaded) } else { lost_dimmed(light) }
}

// Whether a string of `panels` panels, with `shaded` shaded strips in all, escapes being dimmed.
// Bypassing would cost it `lost`.
pub fn string_bypasses(
  light: Light,
  minimum: Minimum,
  panels: Int,
  shaded: Int,
  lost: Int,
) -> Bool {
  claim result == should_bypass(light, minimum, panels, shaded, lost)

  if shaded == 0 { return true }
  panels * strips_per_panel - shaded >= minimum * strips_per_panel
    and lost <= panels * lost_dimmed(light)
}
