import ./roof { sample_roof }
import ./samples { laid_out, obstacle, panel, shallow, usual }

// The sample roof is 40 cells by 24.
test "a panel may touch the roof's edges, but not cross them" {
  empty = Layout.new(sample_roof)
  expect empty.refusal(panel(0, 0)) is none and empty.refusal(panel(36, 17)) is none
  expect empty.adding(each(panel(-1, 0), panel(0, -1), panel(37, 0), panel(0, 18))) fails :off_roof
}

test "a strip of roof that's narrower than a cell isn't used" {
  expect Layout.new(Roof { ..sample_roof, width: 10.24 }).adding(panel(37, 0)) fails :off_roof
  expect Layout.new(Roof { ..sample_roof, width: 10.25 }).refusal(panel(37, 0)) is none
}

test "pieces may touch, but not overlap" {
  plan = laid_out(sample_roof, [panel(0, 0), panel(4, 0), obstacle(:chimney, 10, 10, 1, 0.6)])
  expect plan.adding(panel(7, 6)) fails :overlap
  expect plan.adding(usual(:vent, 3, 3)) fails :overlap
  expect plan.adding(panel(12, 12)) fails :overlap
  expect plan.refusal(panel(13, 12)) is none
}

test "trees stand off the roof, and chimneys on it" {
  empty = Layout.new(sample_roof)
  expect empty.adding(usual(:tree, 0, 0)) fails :tree_on_roof
  expect empty.refusal(usual(:tree, -1, 0)) is none
  expect empty.adding(usual(:chimney, -5, 0)) fails :off_roof
}

test "a piece that moves isn't in its own way" {
  plan = laid_out(sample_roof, [panel(0, 0), panel(5, 0)])
  expect plan.replacing(0, panel(1, 0)).pieces == [panel(1, 0), panel(5, 0)]
  expect plan.replacing(0, panel(2, 0)) fails :overlap
  expect plan.without(0).pieces == [panel(5, 0)]
}

test "the roof can't shrink from under a panel, or grow under a tree" {
  plan = laid_out(sample_roof, [panel(36, 0), usual(:tree, 44, 0)])
  expect plan.on_roof(Roof { ..sample_roof, width: 9 }) fails :strands_pieces
  expect plan.on_roof(Roof { ..sample_roof, width: 12 }) fails :strands_pieces
  expect plan.on_roof(Roof { ..sample_roof, width: 11, pitch: 10 }).pieces == plan.pieces
}

test "a chimney takes up more rows on a steeper roof" {
  (pitch, rows): (roof.Pitch, Int) =
    each((0, 3), (6, 3), (7, 4), (30, 4), (45, 5), (60, 6), (89, 172))
  expect usual(:chimney, 0, 0).footprint(Roof { ..sample_roof, pitch })
    == grid.Rect { left: 0, bottom: 0, right: 3, top: rows }
  expect shallow(:chimney, 0, 0, 1.5, 0.75).footprint(Roof { ..sample_roof, pitch }).top == 3
}

test "a change of pitch can't put a chimney off the roof or on another piece" {
  at_ridge = laid_out(sample_roof, [usual(:chimney, 0, 20)])
  expect at_ridge.on_roof(Roof { ..sample_roof, pitch: 45 }) fails :pitch_off_roof
  expect at_ridge.on_roof(Roof { ..sample_roof, pitch: 45, length: 6.25 }).pieces == at_ridge.pieces
  expect at_ridge.on_roof(Roof { ..sample_roof, pitch: 0, length: 5.75 }).pieces == at_ridge.pieces
  expect at_ridge.on_roof(Roof { ..sample_roof, pitch: 0, length: 5.5 }) fails :strands_pieces

  (chimney, above) = (usual(:chimney, 0, 0), each(panel(2, 4), usual(:vent, 2, 4)))
  stacked = laid_out(sample_roof, each([chimney, above], [above, chimney]))
  expect stacked.on_roof(Roof { ..sample_roof, pitch: 45 }) fails :pitch_overlap
}

test "an old chimney keeps its shape until the pitch changes, and then its level depth" {
  plan = laid_out(Roof { ..sample_roof, pitch: 45 }, [
    shallow(:chimney, 0, 0, 1.5, 0.75),
    usual(:tree, -9, 0),
  ])
  expect plan.on_roof(Roof { ..sample_roof, pitch: 45, latitude: 10, width: 4 }).pieces
    == plan.pieces
  [chimney, tree] =
    plan.on_roof(Roof { ..sample_roof, pitch: 60 }).pieces else panic("none is lost")
  expect chimney.shape is :obstacle(sizes) and sizes.depth == :level(0.53)
  expect chimney.footprint(Roof { ..sample_roof, pitch: 60 }).top == 5 and tree == plan.pieces[1]
}
