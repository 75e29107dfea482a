// The numbers that the user types in: the roof's, and an obstacle's.
import ./piece { Height, Obstacle, Width }
import ./roof { Bearing, EaveHeight, Latitude, Number, Pitch, Roof, Side, brief }

pub table Question | title: Str    | hint: Str {
  latitude         | "Latitude"    | "degrees, -90 (south) to 90 (north)"
  roof_width       | "Width"       | "m along the eave, 1 to 50"
  roof_length      | "Length"      | "m up the slope, 1 to 50"
  pitch            | "Pitch"       | "degrees, 0 (flat) to 89"
  facing           | "Facing"      | "0 to 360 from north, or N, SW, ESE…"
  eave_height      | "Eave height" | "m above the ground, 0 to 100"
  stack_height     | "Height"      | "m above the roof, 0.05 to 100"
  stack_width      | "Width"       | "m along the eave, 0.05 to 50"
  tree_height      | "Height"      | "m above the ground, 0.05 to 100"
  tree_width       | "Width"       | "m across the crown, 0.05 to 50"
}

// A field's text is only a suggestion until it's been edited, so typing replaces it.
pub data Field { question: Question, text: Text, is_edited: Bool = false }

pub data Form { fields: List<Field>, active: Size = 0, problem: Text = "" }

pub data BadAnswer { field: Size }

fn field(question: Question, value: Number) -> Field { Field { question, text: brief(value) } }

pub fn Form.for_roof(site: Roof) -> Form {
  Form {
    fields: [
      field(:latitude, site.latitude),
      field(:roof_width, site.width),
      field(:roof_length, site.length),
      field(:pitch, site.pitch),
      field(:facing, site.facing),
      field(:eave_height, site.eave_height),
    ],
  }
}

pub fn Form.roof(self) -> Roof {
  Roof {
    latitude: Latitude.of(@number(0)) else fail BadAnswer { field: 0 },
    width: Side.of(@number(1)) else fail BadAnswer { field: 1 },
    length: Side.of(@number(2)) else fail BadAnswer { field: 2 },
    pitch: Pitch.of(@number(3)) else fail BadAnswer { field: 3 },
    facing: Bearing.of(@number(4)) else fail BadAnswer { field: 4 },
    eave_height: EaveHeight.of(@number(5)) else fail BadAnswer { field: 5 },
  }
}

pub fn Form.for_obstacle(obstacle: Obstacle) -> Form {
  is_tree = obstacle.kind is :tree
  Form {
    fields: [
      field(if is_tree { :tree_height } else { :stack_height }, obstacle.height),
      field(if is_tree { :tree_width } else { :stack_width }, obstacle.width),
    ],
  }
}

pub fn Form.obstacle(self, original: Obstacle) -> Obstacle {
  height = Height.of(@number(0)) else fail BadAnswer { field: 0 }
  width = Width.of(@number(1)) else fail BadAnswer { field: 1 }
  original.resized(height, width)
}

fn Form.number(self, index: Size) -> Number {
  Field { question, text, .. } = @fields[index]
  value = read_answer(question, text.trim().upper_ascii()) else fail BadAnswer { field: index }
  Number.from_float(value, :half_up) else fail BadAnswer { field: index }
}

fn read_answer(question: Question, text: Str) -> F64? {
  if question is :facing and roof.compass_points.find(text) is some(point) {
    return F64(point) * 22.5
  }

  if question is :latitude and not text.starts_with("-") {
    if text.strip_suffix("S") is some(south) { return -(try south.trim().to_float()) }
    if text.strip_suffix("N") is some(north) { return north.trim().to_float() }
  }

  text.to_float()
}

pub fn Form.type_char(edit self, letter: Char) {
  edit current = @fields[@active]
  if not current.is_edited { current.text.clear() }
  current.is_edited = true
  current.text.push_char(letter)
}

pub fn Form.erase(edit self) {
  edit current = @fields[@active]
  current.is_edited = true
  _ = current.text.pop()
}

pub fn Form.go_to(edit self, index: Int) {
  @active = index.floor_mod(@fields.size)
  @fields[@active].is_edited = false
}

pub fn Form.reject(edit self, answer: BadAnswer) {
  @go_to(answer.field)
  question = @fields[@active].question
  @problem = "{question.title} has to be a number: {question.hint}."
}
