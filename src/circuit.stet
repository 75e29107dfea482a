// How the panels are wired, and what that makes of their shaded strips. Energy is in the units of
// loss.stet.
import ./piece { cells_per_panel, cells_per_strip, strips_per_panel }
import ./sun { Light }

pub type Scheme = area | optimizers | strings

// The fewest panels that the inverter needs on a string.
pub type Minimum = Int where 1 <= it <= 30

pub data Wiring { scheme: Scheme, minimum: Minimum }

pub const by_area = Wiring { scheme: :area, minimum: 4 }

// How many of one panel's strips are shaded.
pub type Strips = Int where 0 <= it <= strips_per_panel

// A strip that's bypassed makes nothing, not even from the sky's light.
fn lost_bypassing(light: Light, shaded: Int) -> Int {
  (light.direct + light.diffuse) * cells_per_strip * shaded
}

fn lost_dimmed(light: Light) -> Int { light.direct * cells_per_panel }

pub fn lost_with_optimizer(light: Light, shaded: Strips) -> Int {
  min(lost_bypassing(light, shaded), lost_dimmed(light))
}

pub fn lost_on_string(light: Light, shaded: Strips, is_bypassing: Bool) -> Int {
  if is_bypassing { lost_bypassing(light, shaded) } else { lost_dimmed(light) }
}

// Whether a string of `panels` panels, with `shaded` shaded strips in all, escapes being dimmed.
pub fn string_bypasses(light: Light, minimum: Minimum, panels: Int, shaded: Int) -> Bool {
  if shaded == 0 { return true }
  panels * strips_per_panel - shaded >= minimum * strips_per_panel
    and lost_bypassing(light, shaded) <= panels * lost_dimmed(light)
}
