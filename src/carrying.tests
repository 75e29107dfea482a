// These tests send keys faster than the year's figures can be worked out, while a piece is carried.
import random
import ./circuit { Wiring }
import ./driver { Driver, escape, left, page_up, readme_example, right, shift_tab, up }
import ./layout { Layout }
import ./piece { Coordinate, Piece }
import ./reading { figures, has_totals, lost_figures }
import ./roof { Roof, sample_roof }
import ./samples { laid_out, obstacle, panel, usual }

fn barn(last_tree: Coordinate) -> Layout {
  var pieces = List.filled_by(120, index => {
    panel(2 + index % 24 * 4, 8 + index / 24 * 7, string: 1 + index / 24)
  })

  for x in [8, 28, 48, 68, 88] { pieces.push(usual(:chimney, x, 2)) }
  for x in [20, 52, last_tree] { pieces.push(obstacle(:tree, x, -20, 12, 6)) }
  laid_out(Roof { ..sample_roof, width: 25, length: 12 }, pieces)
    .wired(Wiring { scheme: :strings, minimum: 4, tolerance: 2 })
}

test "on the barn, 50 keys take a tree 12.5 m, and Esc or one u takes it back" {
  set_time_limit(120s)
  var user = Driver.start(barn(84)), fresh = Driver.start(barn(34))
  before = user.press("{shift_tab} ")
  expected = fresh.press("{shift_tab} ")
  moved = user.press("a".repeat(50))
  expect user.state.working == fresh.state.working and lost_figures(moved) == lost_figures(expected)
  expect lost_figures(moved) != lost_figures(before) and user.press(escape).contains("Space move")
  expect user.press(" ") == before

  expect user.press("{"a".repeat(50)} k").contains("Saved.") and user.written == [barn(34)]
  _ = user.press("u")
  expect user.state.working.plan == barn(84)
}

const one_of_each = [
  panel(2, 4),
  usual(:chimney, 3, 0),
  usual(:vent, 14, 1),
  usual(:tree, 8, -12),
  panel(10, 4, string: 2),
]

fn small_roof() -> Layout {
  laid_out(Roof { ..sample_roof, width: 5, length: 4 }, one_of_each)
    .wired(Wiring { scheme: :strings, minimum: 1, tolerance: 1 })
}

// Working out the year again for each key would take minutes.
test "whatever is carried, on either page, thousands of keys are caught up with at once" {
  set_time_limit(120s)
  var user = Driver.start(small_roof())
  before = user.press("{each("", "g")}{"\t".repeat(each(1..=4))} ")
  for keys in ["da", "ws", "DA", "WS", "rr", "d{left}a{right}", "dgag"] {
    expect user.press("{keys.repeat(400)}z") == before
  }
}

const keys_in_hand = ["w", "a", "s", "d", "W", "A", "S", "D", "r", "g", "z", left, up, page_up]
const other_keys = ["k", " ", "\t", "u", escape]

test "keys that come at once do just what they do one by one, and every screen on the way is true" {
  set_time_limit(120s)
  var rng = random.new(each(0..6))
  var hasty = Driver.start(small_roof())
  var patient = Driver.start(small_roof())
  var longest_lag = 0
  for _ in 0..8 {
    var keys: List<Text> = if hasty.state.carry is none { [escape, "\t", " "] } else { [] }
    for _ in 0..1 + rng.below(12) {
      key = if rng.chance(0.85) { rng.choice(keys_in_hand) } else { rng.choice(other_keys) }
      keys.push(key else panic("there are some"))
    }

    var screens: List<Text> = [patient.press("")]
    for key in keys {
      hasty.session.send_keys(key)
      screens.push(patient.press(key))
    }

    // What's drawn before it has caught up is what one of those keys led to.
    lag = screens.reversed().find(hasty.next_frame().text()) else panic("no key led to that")
    longest_lag = max(longest_lag, lag)
    expect hasty.press("") == screens[keys.size] and hasty.written == patient.written
    expect hasty.state.working == patient.state.working
    expect hasty.state.history == patient.state.history
  }

  expect longest_lag > 1
}

test "a held key is followed step by step, but once it's far behind, only when it's let go" {
  typed_ahead = each(0, 40)
  var user = Driver.start(small_roof())
  _ = user.press("\t\t\t\t ")
  user.session.send_keys("a".repeat(typed_ahead))
  for count in 1..=8 {
    user.session.send_keys("a")
    for _ in 0..33 {
      _ = user.next_frame()
      user.session.advance(1ms)
    }

    expect user.state.working.plan.pieces[3].at.x == if typed_ahead == 0 { 8 - count } else { 8 }
  }

  _ = user.frame()
  expect user.state.working.plan.pieces[3].at.x == -typed_ahead
}

test "q asks about a move that hasn't been drawn yet" {
  var user = Driver.start(small_roof())
  expect user.press("\t dq").contains("Quit without saving?") and not user.session.has_quit()
}

test "Esc drops a move that hasn't been drawn yet, but keeps the new date and page" {
  var user = Driver.after(readme_example)
  screen = user.press("\t\t DD{page_up.repeat(6)}g{escape}")
  expect screen.contains("Panel 2: 1.5 m from the left") and screen.contains("21 Jun 12:00")
  expect figures(screen, "S1 3") == ["9.8%", "8.2%", "18.1%", "short"]
  expect has_totals(screen, "479.9", "1051.2", "2199.7")

  // There's no move to undo, so this takes the chimney away.
  expect has_totals(user.press("u"), "0.0", "0.0", "0.0")
}
