fn roof_with(index: Size, answer: Str) -> Roof {
  var form = Form.for_roof(Roof {})
  form.go_to(index)
  for letter in answer.chars { form.type_char(letter) }
  form.roof()
}

test "a form that's left alone changes nothing" (site: Roof, obstacle: Obstacle) {
  expect Form.for_roof(site).roof() == site
  expect Form.for_obstacle(obstacle).obstacle(obstacle) == obstacle
}

test "a latitude takes a sign or a hemisphere, and is rounded to two places" {
  expect roof_with(0, each("-33.87", "33.87S", " 33.8688 s ")).latitude == -33.87
  expect roof_with(0, each("51.5", "+51.5", "51.5N")).latitude == 51.5
}

test "a direction is in degrees or a point of the compass" {
  expect roof_with(4, each("225", "sw")).facing == 225
  expect roof_with(4, "NNW").facing == 337.5
}

test "an answer that's out of range or isn't a number is refused" {
  expect roof_with(
    0,
    each("91", "-90.01", "-5S", "S", " ", "nan", "inf", "1e300", "4,5"),
  ) fails BadAnswer { field: 0 }
  expect roof_with(1, each("0.99", "50.01", "N")) fails BadAnswer { field: 1 }
  expect roof_with(2, each("0.99", "50.01")) fails BadAnswer { field: 2 }
  expect roof_with(5, each("-0.01", "100.01")) fails BadAnswer { field: 5 }
  expect roof_with(3, each("-1", "90")) fails BadAnswer { field: 3 }
  expect roof_with(4, each("361", "south")) fails BadAnswer { field: 4 }
}

test "an obstacle's height or width that's out of range is refused" {
  (index, answer) = each((0, "0.04"), (0, "100.01"), (1, "0"), (1, "50.01"))
  var form = Form.for_obstacle(Obstacle.usual(:tree))
  form.go_to(index)
  for letter in answer.chars { form.type_char(letter) }
  expect form.obstacle(Obstacle.usual(:tree)) fails BadAnswer { field } and field == index
}

test "Backspace edits the suggestion where typing replaces it" {
  var form = Form.for_roof(Roof {})
  form.erase()
  form.type_char('8')
  expect form.roof().latitude == 48
}
