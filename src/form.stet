// What the user types in about the roof, an obstacle or the wiring.
import ./circuit { Minimum, Scheme, Tolerance, Wiring }
import ./piece { Height, Kind, Obstacle, Width }
import ./roof { Bearing, EaveHeight, Latitude, Number, Pitch, Roof, Side, brief }

pub table Question | title: Str    | hint: Str {
  latitude         | "Latitude"    | "degrees, -90 (south) to 90 (north)"
  roof_width       | "Width"       | "m along the eave, 1 to 50"
  roof_length      | "Length"      | "m up the slope, 1 to 50"
  pitch            | "Pitch"       | "degrees, 0 (flat) to 89"
  facing           | "Facing"      | "0 to 360 from north, or N, SW, ESE…"
  eave_height      | "Eave height" | "m above the ground, 0 to 100"
  stack_height     | "Height"      | "m above the roof, 0.05 to 100"
  stack_width      | "Width"       | "m along the eave, 0.05 to 50"
  stack_depth      | "Depth"       | "m level, front to back, 0.05 to 50"
  tree_height      | "Height"      | "m above the ground, 0.05 to 100"
  tree_width       | "Width"       | "m across the crown, 0.05 to 50"
  wiring           | "Wiring"      | "area, optimizers or strings"
  minimum          | "Minimum"     | "panels on a string, 1 to 30"
  tolerance        | "Tolerance"   | "shaded cells in a strip, 0 to 3"
}

// Where a field's text has come from, since the form opened. One that's `copied_from` another goes
// on following it, until it's typed in itself.
pub type Source = shown | copied_from(Question) | typed

pub data Field { question: Question, text: Text, source: Source = :shown }

pub data Form {
  fields: List<Field>,
  active: Size = 0,
  // Whether the active field has been edited on this visit. Until then, typing replaces its text.
  is_typing: Bool = false,
  problem: Text = "",
}

pub data BadAnswer { question: Question }

fn field(question: Question, value: Number) -> Field { Field { question, text: brief(value) } }

pub fn Form.for_roof(site: Roof) -> Form {
  Form {
    fields: [
      field(:latitude, site.latitude),
      field(:roof_width, site.width),
      field(:roof_length, site.length),
      field(:pitch, site.pitch),
      field(:facing, site.facing),
      field(:eave_height, site.eave_height),
    ],
  }
}

pub fn Form.roof(self) -> Roof {
  Roof {
    latitude: @number(:latitude, Latitude.of),
    width: @number(:roof_width, Side.of),
    length: @number(:roof_length, Side.of),
    pitch: @number(:pitch, Pitch.of),
    facing: @number(:facing, Bearing.of),
    eave_height: @number(:eave_height, EaveHeight.of),
  }
}

pub fn Form.for_obstacle(obstacle: Obstacle, site: Roof) -> Form {
  Obstacle { kind, height, width, .. } = obstacle
  if kind is :tree {
    return Form { fields: [field(:tree_height, height), field(:tree_width, width)] }
  }

  Form {
    fields: [
      field(:stack_height, height),
      field(:stack_width, width),
      field(:stack_depth, obstacle.level_depth(site)),
    ],
  }
}

pub fn Form.for_new(kind: Kind, site: Roof) -> Form {
  var form = Form.for_obstacle(Obstacle.usual(kind), site)
  if kind is not :tree {
    form.fields[form.position(:stack_depth)].source = :copied_from(:stack_width)
  }

  form
}

pub fn Form.obstacle(self, original: Obstacle) -> Obstacle {
  if original.kind is :tree {
    return original.resized(@number(:tree_height, Height.of), @number(:tree_width, Width.of))
  }

  (height, width) = (@number(:stack_height, Height.of), @number(:stack_width, Width.of))

  // An old chimney's depth is rounded for showing, so it mustn't be read back.
  if @fields[@position(:stack_depth)].source is :shown { return original.resized(height, width) }
  Obstacle { kind: original.kind, height, width, depth: :level(@number(:stack_depth, Width.of)) }
}

pub fn Form.for_wiring(wiring: Wiring) -> Form {
  Form {
    fields: [
      Field { question: :wiring, text: wiring.scheme.name },
      Field { question: :minimum, text: "{wiring.minimum}" },
      Field { question: :tolerance, text: "{wiring.tolerance}" },
    ],
  }
}

pub fn Form.wiring(self) -> Wiring {
  Wiring {
    scheme: @answer(:wiring, read_scheme),
    minimum: @answer(:minimum, text => Minimum.of(try text.to_int())),
    tolerance: @answer(:tolerance, text => Tolerance.of(try text.to_int())),
  }
}

fn Form.position(self, question: Question) -> Size {
  @fields.find_where(each => each.question == question) else panic("this form asks that")
}

// `accept` returns none for an answer that it refuses, here and in `number`.
fn Form.answer<T>(self, question: Question, accept: fn(Str) -> T?) -> T {
  accept(@fields[@position(question)].text.trim()) else fail BadAnswer { question }
}

fn Form.number<T>(self, question: Question, accept: fn(Number) -> T?) -> T {
  @answer(question, text => {
    value = try read_float(question, text.upper_ascii())
    accept(try Number.from_float(value, :half_up))
  })
}

fn read_scheme(text: Str) -> Scheme? {
  word = text.lower_ascii()
  Scheme.all.first_where(each => word == each.name or word == each.name.first_bytes(1))
}

fn read_float(question: Question, text: Str) -> F64? {
  if question is :facing and roof.compass_points.find(text) is some(point) {
    return F64(point) * 22.5
  }

  if question is :latitude and not text.starts_with("-") {
    if text.strip_suffix("S") is some(south) { return -(try south.trim().to_float()) }
    if text.strip_suffix("N") is some(north) { return north.trim().to_float() }
  }

  text.to_float()
}

pub fn Form.type_char(edit self, letter: Char) {
  edit current = @fields[@active]
  if not @is_typing { current.text.clear() }
  current.text.push_char(letter)
  @note_edit()
}

pub fn Form.erase(edit self) {
  _ = @fields[@active].text.pop()
  @note_edit()
}

fn Form.note_edit(edit self) {
  @is_typing = true
  @fields[@active].source = :typed
  Field { question, text, .. } = copy @fields[@active]
  for edit other in @fields {
    if other.source == :copied_from(question) { other.text = text }
  }
}

pub fn Form.go_to(edit self, index: Int) {
  @active = index.floor_mod(@fields.size)
  @is_typing = false
}

table kind_of_answer(question: Question) -> Str {
  :wiring                => "one of these"
  :minimum or :tolerance => "a whole number"
  else                   => "a number"
}

pub fn Form.reject(edit self, answer: BadAnswer) {
  question = answer.question
  @go_to(@position(question))
  @problem = "{question.title} has to be {kind_of_answer(question)}: {question.hint}."
}
