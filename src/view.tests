import json
import ./driver { Driver, escape, left, page_up, right }
import ./reading { lost_figures }
import ./roof { sample_roof }
import ./samples { laid_out, obstacle, panel, usual }

test "the header says where the sun is" {
  var user = Driver.on(sample_roof)
  expect user.press("").contains("Sun 22° high in the S, about")
  user = Driver.on(Roof { ..sample_roof, facing: 0 })
  expect user.press("").contains("Sun 22° high in the S, behind the roof")
  user.state.when = calendar.at(11, 21, 20)
  expect user.press("").contains("Sun is down")
}

test "the compass turns with the roof" {
  var user = Driver.on(Roof { ..sample_roof, facing: 225, latitude: -33.87 })
  screen = user.press("")
  expect screen.contains("ridge: NE") and screen.contains("eave: SW")
  expect screen.contains("Roof 10 × 6 m, pitch 30°, facing 225° (SW), at 33.87°S")
}

test "the sun goes round the border, from the east to the west" {
  var user = Driver.on(sample_roof)
  user.state.when = calendar.at(5, 21, 7)
  expect user.press("").contains("╌☼")
  expect user.press(right.repeat(20)).contains("─☼─")
  expect user.press(right.repeat(20)).contains("\n☼╌")
  expect not user.press(left.repeat(64)).contains("☼")
}

test "the sun's place on the border turns with the roof" {
  // At noon the sun is in the south, which is on the left of a roof that faces east.
  var user = Driver.on(Roof { ..sample_roof, facing: 90 })
  expect user.press("").contains("\n☼╌")
  user = Driver.on(Roof { ..sample_roof, facing: 270 })
  expect user.press("").contains("╌☼")
  user = Driver.on(Roof { ..sample_roof, facing: 0 })
  expect user.press("").lines()[2].contains("─☼─")
}

test "a tree that's out of view is marked on the border" {
  var user = Driver.on(sample_roof, [usual(:tree, 30, -80)])
  expect user.press("").contains("─T─")
  user = Driver.on(sample_roof, [usual(:tree, 4, -80)])
  expect user.press("").contains("─T─") and user.press("").contains(" eave: S ")
}

test "a screen of any size can be drawn" (columns: u8, rows: u8) {
  var user =
    Driver.on(sample_roof, [panel(0, 0), usual(:tree, -9, -9)], (Int(columns), Int(rows) / 3))
  _ = user.frame()
}

test "a lone chimney costs all that's lost, in the month on show" {
  var user = Driver.on(sample_roof, [panel(2, 6), usual(:chimney, 2, 2)])
  for (keys, name) in [("", "Dec"), ("{page_up}{page_up}", "Feb"), ("e3\r", "Feb")] {
    screen = user.press(keys)
    (month, year) = lost_figures(screen)
    expect year != "0.0"
    expect screen.contains("costs an estimated {month} kWh in {name}, {year} kWh a year")
  }
}

test "an obstacle isn't blamed for what another would shade anyway" {
  // The chimney is wholly inside the crown.
  var user =
    Driver.on(sample_roof, [panel(2, 6), usual(:chimney, 2, 2), obstacle(:tree, 2, -1, 6, 50)])
  expect user.press("")
    .contains("Chimney, 1.5 m high: costs an estimated 0.0 kWh in Dec, 0.0 kWh a year")
}

test "a square chimney between two panels costs what it really does" {
  (pitch, lost): (roof.Pitch, (Text, Text)) = each((45, ("10.2", "303.0")), (0, ("4.9", "253.3")))
  var user = Driver.on(Roof { ..sample_roof, pitch }, [panel(12, 8), panel(19, 8)])
  expect lost_figures(user.press("DDDddWwwc\r")) == lost
}

test "a chimney keeps its depth at a new pitch, unless it would reach under a panel" {
  var user = Driver.on(sample_roof, [usual(:chimney, 16, 8), panel(16, 12)])
  expect lost_figures(user.press("")) == ("19.8", "201.7")
  expect lost_figures(user.press("o\t\t\t40\r")) == ("22.5", "236.2")
  before = user.state.working.plan
  expect user.press("o\t\t\t45\r").contains("At that pitch, a chimney or a vent would overlap")
  expect user.press(escape).contains("pitch 40°") and user.state.working.plan == before
}

test "a window that's too narrow for the pane asks to be wider, and the keys still work" {
  plan = json.decode<Layout>(samples.old_file)
  var user = Driver.on(plan.site, plan.pieces, (each(28, 32), 24))
  screen = user.press("\t\t\t{right}")
  expect screen.contains("wider") and not screen.contains("%") and not screen.contains("kWh")
  expect screen.contains("12:15") and not screen.contains("28.4")

  user.session.resize((33, 24))
  expect lost_figures(user.press(""), columns: 33) == ("28.4", "278.9")
    and not user.press("").contains("wider")
}
