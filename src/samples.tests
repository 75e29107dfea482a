// Short ways for tests to build layouts.
import ./layout { Layout }
import ./piece { Coordinate, Height, Kind, Obstacle, Piece, Spot, StringNumber, Width }
import ./roof { Roof }

pub fn panel(x: Coordinate, y: Coordinate, string: StringNumber = 1) -> Piece {
  Piece { at: Spot { x, y }, shape: :panel(:portrait), string }
}

pub fn obstacle(kind: Kind, x: Coordinate, y: Coordinate, height: Height, width: Width) -> Piece {
  Piece { at: Spot { x, y }, shape: :obstacle(Obstacle(kind, height, width)) }
}

pub fn with_depth(placed: Piece, depth: Width) -> Piece {
  :obstacle(sizes) = placed.shape else panic("a panel has no depth")
  Piece { ..placed, shape: :obstacle(Obstacle { ..sizes, depth: :level(depth) }) }
}

// A chimney or a vent from a file that gives it no depth.
pub fn shallow(kind: Kind, x: Coordinate, y: Coordinate, height: Height, width: Width) -> Piece {
  Piece { at: Spot { x, y }, shape: :obstacle(Obstacle { kind, height, width, depth: none }) }
}

pub fn usual(kind: Kind, x: Coordinate, y: Coordinate) -> Piece {
  Piece { at: Spot { x, y }, shape: :obstacle(Obstacle.usual(kind)) }
}

pub fn laid_out(site: Roof, pieces: [Piece]) -> Layout {
  var plan = Layout.new(site)
  for each in pieces {
    plan = plan.adding(each) catch reason { panic("{reason.message}") }
  }

  plan
}

// The planner wrote this before chimneys had a depth. The panels touch the chimney, above and
// below.
pub const old_file = `
  {"site":{"latitude":45.0,"width":10.0,"length":6.0,"pitch":60.0,"facing":180.0,"eave_height":3.0},
  "pieces":[{"at":{"x":16,"y":1},"shape":{"panel":"portrait"}},
  {"at":{"x":16,"y":11},"shape":{"panel":"portrait"}},
  {"at":{"x":16,"y":8},"shape":{"obstacle":{"kind":"chimney","height":1.5,"width":0.75}}}]}
  `
