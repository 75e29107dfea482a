// What the user types in about the roof, an obstacle or the wiring.
import ./circuit { Minimum, Scheme, Tolerance, Wiring }
import ./piece { Height, Kind, Obstacle, Width }
import ./roof { Bearing, EaveHeight, Latitude, Number, Pitch, Roof, Side, brief }

pub table Question | title: Str    | hint: Str {
  latitude         | "Latitude"    | "degrees, -90 (south) to 90 (north)"
  roof_width       | "Width"       | "m along the eave, 1 to 50"
  roof_length      | "Length"      | "m up the slope, 1 to 50"
  pitch            | "Pitch"       | "degrees, 0 (flat) to 89"
  facing           | "Facing"      | "0 to 360 from north, or N, SW, ESE…"
  eave_height      | "Eave height" | "m above the ground, 0 to 100"
  stack_height     | "Height"      | "m above the roof, 0.05 to 100"
  stack_width      | "Width"       | "m along the eave, 0.05 to 50"
  stack_depth      | "Depth"       | "m level, front to back, 0.05 to 50"
  tree_height      | "Height"      | "m above the ground, 0.05 to 100"
  tree_width       | "Width"       | "m across the crown, 0.05 to 50"
  wiring           | "Wiring"      | "area, optimizers or strings"
  minimum          | "Minimum"     | "panels on a string, 1 to 30"
  tolerance        | "Tolerance"   | "shaded cells in a strip, 0 to 3"
}

// Where a field's text has come from, since the form opened.
pub type Source = shown | copied_from_above | typed

// On each visit, a field's text is only a suggestion until it's been edited, so typing replaces it.
pub data Field { question: Question, text: Text, is_edited: Bool = false, source: Source = :shown }

pub data Form { fields: List<Field>, active: Size = 0, problem: Text = "" }

pub data BadAnswer { field: Size }

fn field(question: Question, value: Number) -> Field { Field { question, text: brief(value) } }

pub fn Form.for_roof(site: Roof) -> Form {
  Form {
    fields: [
      field(:latitude, site.latitude),
      field(:roof_width, site.width),
      field(:roof_length, site.length),
      field(:pitch, site.pitch),
      field(:facing, site.facing),
      field(:eave_height, site.eave_height),
    ],
  }
}

pub fn Form.roof(self) -> Roof {
  Roof {
    latitude: Latitude.of(@number(0)) else fail BadAnswer { field: 0 },
    width: Side.of(@number(1)) else fail BadAnswer { field: 1 },
    length: Side.of(@number(2)) else fail BadAnswer { field: 2 },
    pitch: Pitch.of(@number(3)) else fail BadAnswer { field: 3 },
    facing: Bearing.of(@number(4)) else fail BadAnswer { field: 4 },
    eave_height: EaveHeight.of(@number(5)) else fail BadAnswer { field: 5 },
  }
}

const depth_field = 2

pub fn Form.for_obstacle(obstacle: Obstacle, site: Roof) -> Form {
  Obstacle { kind, height, width, .. } = obstacle
  if kind is :tree {
    return Form { fields: [field(:tree_height, height), field(:tree_width, width)] }
  }

  Form {
    fields: [
      field(:stack_height, height),
      field(:stack_width, width),
      field(:stack_depth, obstacle.level_depth(site)),
    ],
  }
}

pub fn Form.for_new(kind: Kind, site: Roof) -> Form {
  var form = Form.for_obstacle(Obstacle.usual(kind), site)
  if kind is not :tree { form.fields[depth_field].source = :copied_from_above }
  form
}

pub fn Form.obstacle(self, original: Obstacle) -> Obstacle {
  height = Height.of(@number(0)) else fail BadAnswer { field: 0 }
  width = Width.of(@number(1)) else fail BadAnswer { field: 1 }

  // An old chimney's depth is rounded for showing, so it mustn't be read back.
  if original.kind is :tree or @fields[depth_field].source is :shown {
    return original.resized(height, width)
  }

  depth = Width.of(@number(depth_field)) else fail BadAnswer { field: depth_field }
  Obstacle { kind: original.kind, height, width, depth: :level(depth) }
}

pub fn Form.for_wiring(wiring: Wiring) -> Form {
  Form {
    fields: [
      Field { question: :wiring, text: wiring.scheme.name },
      Field { question: :minimum, text: "{wiring.minimum}" },
      Field { question: :tolerance, text: "{wiring.tolerance}" },
    ],
  }
}

pub fn Form.wiring(self) -> Wiring {
  word = @fields[0].text.trim().lower_ascii()
  scheme = Scheme.all.first_where(each => word == each.name or word == each.name.first_bytes(1))
    else fail BadAnswer { field: 0 }
  Wiring {
    scheme,
    minimum: Minimum.of(@whole_number(1)) else fail BadAnswer { field: 1 },
    tolerance: Tolerance.of(@whole_number(2)) else fail BadAnswer { field: 2 },
  }
}

fn Form.whole_number(self, index: Size) -> Int {
  @fields[index].text.trim().to_int() else fail BadAnswer { field: index }
}

fn Form.number(self, index: Size) -> Number {
  Field { question, text, .. } = @fields[index]
  value = read_answer(question, text.trim().upper_ascii()) else fail BadAnswer { field: index }
  Number.from_float(value, :half_up) else fail BadAnswer { field: index }
}

fn read_answer(question: Question, text: Str) -> F64? {
  if question is :facing and roof.compass_points.find(text) is some(point) {
    return F64(point) * 22.5
  }

  if question is :latitude and not text.starts_with("-") {
    if text.strip_suffix("S") is some(south) { return -(try south.trim().to_float()) }
    if text.strip_suffix("N") is some(north) { return north.trim().to_float() }
  }

  text.to_float()
}

pub fn Form.type_char(edit self, letter: Char) {
  edit current = @fields[@active]
  if not current.is_edited { current.text.clear() }
  current.text.push_char(letter)
  @note_edit()
}

pub fn Form.erase(edit self) {
  _ = @fields[@active].text.pop()
  @note_edit()
}

fn Form.note_edit(edit self) {
  @fields[@active].is_edited = true
  @fields[@active].source = :typed
  if @fields.get(@active + 1)?.source == :copied_from_above {
    @fields[@active + 1].text = @fields[@active].text
  }
}

pub fn Form.go_to(edit self, index: Int) {
  @active = index.floor_mod(@fields.size)
  @fields[@active].is_edited = false
}

table kind_of_answer(question: Question) -> Str {
  :wiring                => "one of these"
  :minimum or :tolerance => "a whole number"
  else                   => "a number"
}

pub fn Form.reject(edit self, answer: BadAnswer) {
  @go_to(answer.field)
  question = @fields[@active].question
  @problem = "{question.title} has to be {kind_of_answer(question)}: {question.hint}."
}
