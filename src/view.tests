import ./driver { Driver, left, right }
import ./samples { laid_out, panel, usual }

test "the header says where the sun is" {
  var user = Driver.on(Roof {})
  expect user.press("").contains("Sun 22° high in the S, about")
  user = Driver.on(Roof { facing: 0 })
  expect user.press("").contains("Sun 22° high in the S, behind the roof")
  user.state.when = calendar.at(11, 21, 20)
  expect user.press("").contains("Sun is down")
}

test "the compass turns with the roof" {
  var user = Driver.on(Roof { facing: 225, latitude: -33.87 })
  screen = user.press("")
  expect screen.contains("ridge: NE") and screen.contains("eave: SW")
  expect screen.contains("Roof 10 × 6 m, pitch 30°, facing 225° (SW), at 33.87°S")
}

test "the sun goes round the border, from the east to the west" {
  var user = Driver.on(Roof {})
  user.state.when = calendar.at(5, 21, 7)
  expect user.press("").contains("╌☼")
  expect user.press(right.repeat(20)).contains("─☼─")
  expect user.press(right.repeat(20)).contains("\n☼╌")
  expect not user.press(left.repeat(64)).contains("☼")
}

test "a tree that's out of view is marked on the border" {
  var user = Driver.on(Roof {}, [usual(:tree, 30, -80)])
  expect user.press("").contains("─T─")
}

test "a screen of any size can be drawn" (columns: u8, rows: u8) {
  var user = Driver.on(Roof {}, [panel(0, 0), usual(:tree, -9, -9)], (Int(columns), Int(rows) / 3))
  _ = user.frame()
}
