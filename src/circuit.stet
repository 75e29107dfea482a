// How the panels are wired.

pub type Scheme = area | optimizers | strings

// The fewest panels that the inverter needs on a string.
pub type Minimum = Int where 1 <= it <= 30

pub data Wiring { scheme: Scheme, minimum: Minimum }

pub const by_area = Wiring { scheme: :area, minimum: 4 }
