import ./samples { laid_out, obstacle, panel, usual }

// The default roof is 40 cells by 24.
test "a panel may touch the roof's edges, but not cross them" {
  empty = Layout.new(Roof {})
  expect empty.refusal(panel(0, 0)) is none and empty.refusal(panel(36, 17)) is none
  expect empty.adding(each(panel(-1, 0), panel(0, -1), panel(37, 0), panel(0, 18))) fails :off_roof
}

test "a strip of roof that's narrower than a cell isn't used" {
  expect Layout.new(Roof { width: 10.24 }).adding(panel(37, 0)) fails :off_roof
  expect Layout.new(Roof { width: 10.25 }).refusal(panel(37, 0)) is none
}

test "pieces may touch, but not overlap" {
  plan = laid_out(Roof {}, [panel(0, 0), panel(4, 0), obstacle(:chimney, 10, 10, 1, 0.6)])
  expect plan.adding(panel(7, 6)) fails :overlap
  expect plan.adding(usual(:vent, 3, 3)) fails :overlap
  expect plan.adding(panel(12, 12)) fails :overlap
  expect plan.refusal(panel(13, 12)) is none
}

test "trees stand off the roof, and chimneys on it" {
  empty = Layout.new(Roof {})
  expect empty.adding(usual(:tree, 0, 0)) fails :tree_on_roof
  expect empty.refusal(usual(:tree, -1, 0)) is none
  expect empty.adding(usual(:chimney, -5, 0)) fails :off_roof
}

test "a piece that moves isn't in its own way" {
  plan = laid_out(Roof {}, [panel(0, 0), panel(5, 0)])
  expect plan.replacing(0, panel(1, 0)).pieces == [panel(1, 0), panel(5, 0)]
  expect plan.replacing(0, panel(2, 0)) fails :overlap
  expect plan.without(0).pieces == [panel(5, 0)]
}

test "the roof can't shrink from under a panel, or grow under a tree" {
  plan = laid_out(Roof {}, [panel(36, 0), usual(:tree, 44, 0)])
  expect plan.on_roof(Roof { width: 9 }) fails :strands_pieces
  expect plan.on_roof(Roof { width: 12 }) fails :strands_pieces
  expect plan.on_roof(Roof { width: 11, pitch: 10 }).pieces == plan.pieces
}
