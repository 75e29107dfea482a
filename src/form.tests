import ./roof { sample_roof }

fn Form.type_into(edit self, index: Size, text: Str) {
  @go_to(index)
  for letter in text.chars { @type_char(letter) }
}

fn roof_with(index: Size, answer: Str) -> Roof {
  var form = Form.for_roof(sample_roof)
  form.type_into(index, answer)
  form.roof()
}

test "a form that's left alone changes nothing" (site: Roof, obstacle: Obstacle, wiring: Wiring) {
  expect Form.for_wiring(wiring).wiring() == wiring
  expect Form.for_roof(site).roof() == site
  expect Form.for_obstacle(obstacle, site).obstacle(obstacle) == obstacle
}

test "a latitude takes a sign or a hemisphere, and is rounded to two places" {
  expect roof_with(0, each("-33.87", "33.87S", " 33.8688 s ")).latitude == -33.87
  expect roof_with(0, each("51.5", "+51.5", "51.5N")).latitude == 51.5
}

test "a direction is in degrees or a point of the compass" {
  expect roof_with(4, each("225", "sw")).facing == 225
  expect roof_with(4, "NNW").facing == 337.5
}

test "an answer that's out of range or isn't a number is refused" {
  expect roof_with(
    0,
    each("91", "-90.01", "-5S", "S", " ", "nan", "inf", "1e300", "4,5"),
  ) fails BadAnswer { question: :latitude }
  expect roof_with(1, each("0.99", "50.01", "N")) fails BadAnswer { question: :roof_width }
  expect roof_with(2, each("0.99", "50.01")) fails BadAnswer { question: :roof_length }
  expect roof_with(5, each("-0.01", "100.01")) fails BadAnswer { question: :eave_height }
  expect roof_with(3, each("-1", "90")) fails BadAnswer { question: :pitch }
  expect roof_with(4, each("361", "south")) fails BadAnswer { question: :facing }
}

test "an obstacle's height or width that's out of range is refused" {
  (index, answer) = each((0, "0.04"), (0, "100.01"), (1, "0"), (1, "50.01"))
  var form = Form.for_new(:tree, sample_roof)
  form.type_into(index, answer)
  expect form.obstacle(Obstacle.usual(:tree)) fails BadAnswer { question }
    and question == form.fields[index].question
}

test "Backspace edits the suggestion where typing replaces it" {
  var form = Form.for_roof(sample_roof)
  form.erase()
  form.type_char('8')
  expect form.roof().latitude == 48
}

test "a depth that's out of range is refused" {
  var form = Form.for_new(each(:chimney, :vent), sample_roof)
  form.type_into(2, each("0", "0.04", "50.01", "deep"))
  expect form.obstacle(Obstacle.usual(:vent)) fails BadAnswer { question: :stack_depth }
}

type Row = Int where 0 <= it <= 2

// A step with no number only visits its field.
test "in any order of typing, Depth is what she typed there, or else follows Width or stays" (
  site: Roof,
  edited: Obstacle,
  is_new: Bool,
  steps: List<(Row, Width?)>,
) {
  kind: Kind = if edited.kind is :tree { :vent } else { edited.kind }
  original = if is_new { Obstacle.usual(kind) } else { Obstacle { ..edited, kind } }
  var form = if is_new { Form.for_new(kind, site) } else { Form.for_obstacle(original, site) }
  var typed: [Width?; 3] = [none, none, none]
  for (row, number) in steps {
    form.type_into(row, number.map(value => brief(value)) else "")
    typed[row] = number else typed[row]
  }

  (height, width): (Height, Width) = (typed[0] else original.height, typed[1] else original.width)
  depth: piece.Depth = match typed[2] {
    some(number) => :level(number)
    none => if is_new { :level(width) } else { original.front_to_back() }
  }

  answer = form.obstacle(original)
  expect (answer.kind, answer.height, answer.width) == (kind, height, width)
  expect answer.front_to_back() == depth
  expect form.fields[2].text == brief(answer.level_depth(site))
}

fn wiring_with(index: Size, answer: Str) -> Wiring {
  var form = Form.for_wiring(circuit.by_area)
  form.type_into(index, answer)
  form.wiring()
}

test "a wiring is its name or its first letter, in either case" {
  expect wiring_with(0, each("a", "A", "Area")).scheme == :area
  expect wiring_with(0, each("o", "OPTIMIZERS")).scheme == :optimizers
  expect wiring_with(0, each("S", " strings ")).scheme == :strings
  expect wiring_with(0, each("x", " ", "opt", "1")) fails BadAnswer { question: :wiring }
}

test "a minimum is a whole number from 1 to 30" {
  expect wiring_with(1, "1").minimum == 1 and wiring_with(1, " 30").minimum == 30
  expect wiring_with(1, each("0", "31", "2.5", "2.999", "-4", " ", "four")) fails BadAnswer {
    question: :minimum,
  }
}

test "a tolerance is a whole number from 0 to 3" {
  expect wiring_with(2, "0").tolerance == 0 and wiring_with(2, " 3").tolerance == 3
  expect wiring_with(2, each("4", "-1", "1.5", "1.0", "x", " ")) fails BadAnswer {
    question: :tolerance,
  }
}
