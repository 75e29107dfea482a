// These tests send keys faster than the year's figures can be worked out, while a piece is carried.
import ./app { App }
import ./circuit { Wiring }
import ./driver { Driver, escape, left, lost_figures, right, up }
import ./layout { Layout }
import ./piece { Coordinate, Piece }
import ./roof { Roof, sample_roof }
import ./samples { laid_out, obstacle, panel, usual }

fn opened(plan: Layout) -> Driver { Driver { ..Driver.on(sample_roof), state: App.start(plan) } }

const shift_tab = "\x1b[Z"

fn barn(last_tree: Coordinate) -> Layout {
  var pieces = List.filled_by(120, index => {
    panel(2 + index % 24 * 4, 8 + index / 24 * 7, string: 1 + index / 24)
  })

  for x in [8, 28, 48, 68, 88] { pieces.push(usual(:chimney, x, 2)) }
  for x in [20, 52, last_tree] { pieces.push(obstacle(:tree, x, -20, 12, 6)) }
  laid_out(Roof { ..sample_roof, width: 25, length: 12 }, pieces)
    .wired(Wiring { scheme: :strings, minimum: 4, tolerance: 2 })
}

test "on the barn, 50 keys take a tree 12.5 m, and Esc or one u takes it back" {
  set_time_limit(120s)
  var user = opened(barn(84)), fresh = opened(barn(34))
  before = user.press("{shift_tab} ")
  expected = fresh.press("{shift_tab} ")
  moved = user.press("a".repeat(50))
  expect user.state.working == fresh.state.working and lost_figures(moved) == lost_figures(expected)
  expect lost_figures(moved) != lost_figures(before) and user.press(escape).contains("Space move")
  expect user.press(" ") == before

  expect user.press("{"a".repeat(50)} k").contains("Saved.") and user.written == [barn(34)]
  _ = user.press("u")
  expect user.state.working.plan == barn(84)
}

const one_of_each = [
  panel(2, 4),
  usual(:chimney, 3, 0),
  usual(:vent, 14, 1),
  usual(:tree, 8, -12),
  panel(10, 4, string: 2),
]

fn small_roof() -> Layout {
  laid_out(Roof { ..sample_roof, width: 5, length: 4 }, one_of_each)
    .wired(Wiring { scheme: :strings, minimum: 1, tolerance: 1 })
}

// Working out the year again for each key would take minutes.
test "whatever is carried, on either page, thousands of keys are caught up with at once" {
  set_time_limit(30s)
  var user = opened(small_roof())
  before = user.press("{each("", "g")}{"\t".repeat(each(1..=4))} ")
  for keys in ["da", "ws", "DA", "WS", "rr", "d{left}a{right}", "dgag"] {
    expect user.press("{keys.repeat(400)}z") == before
  }
}
