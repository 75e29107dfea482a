import ./driver { Driver, down, left, right, up }
import ./roof { Roof }

test "the arrows scrub through the hours and the seasons" {
  var user = Driver.on(Roof {})
  expect user.press("").contains("21 Dec 12:00")
  expect user.press("{right}{right}{left}").contains("21 Dec 12:15")
  expect user.press("{up}{up}{up}{down}").contains("4 Jan 12:15")
  expect user.press("\x1b[1;2C\x1b[1;2B").contains("3 Jan 13:15")  // With Shift.
  expect user.press("\x1b[5~").contains("3 Feb 13:15")             // Page Up.
}
