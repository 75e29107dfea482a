import ./driver { Driver }

test "the header says where the sun is" {
  var user = Driver.new(App {})
  expect user.press("").contains("Sun 22° high in the S, about")
  user.state.site.facing = 0
  expect user.press("").contains("Sun 22° high in the S, behind the roof")
  user.state.when = calendar.at(11, 21, 20)
  expect user.press("").contains("Sun is down")
}
