// Reads the text of a screen, for the tests.

// Leaves single spaces between the words.
pub fn squeezed(text: Str) -> Text { text.words().list().join(" ") }

// The side pane's lines, squeezed. It's the last 33 columns, between the header and the status
// line.
pub fn pane_lines(screen: Str, columns: Size = 80) -> List<Text> {
  lines = screen.lines()
  lines[2..lines.size - 4].map(line => {
    var text = ""
    for letter in line.pad_end(columns).char_list()[columns - 33..] { text.push_char(letter) }
    squeezed(text)
  })
}

pub fn has_row(screen: Str, row: Str) -> Bool { pane_lines(screen).any(line => line == row) }

// Returns what follows `title` in the first row that has it, below the pane's heading.
pub fn figures(screen: Str, title: Str, columns: Size = 80) -> List<Text> {
  for line in pane_lines(screen, columns)[1..] {
    if line.strip_prefix("{title} ") is some(rest) { return rest.words().map(word => "{word}") }
  }

  panic("the pane has no row for {title}")
}

// The energy that's lost in the month and in the year.
pub fn lost_figures(screen: Str, columns: Size = 80) -> (Text, Text) {
  [month, year] = figures(screen, "Lost", columns) else panic("it has two figures")
  (month, year)
}

// A panel's share for the year, with its flag if it's the worst.
pub fn yearly_share(screen: Str, panel: Int) -> Text { figures(screen, "{panel}")[2..].join(" ") }

// The Now column, in the order of the panels.
pub fn shares_now(screen: Str) -> Text {
  rows = pane_lines(screen)[2..]
  count = rows.find_where(row => row.starts_with("All ")) else panic("the pane has that row")
  List.filled_by(count, index => figures(screen, "{index + 1}")[0]).join(" ")
}

// Whether the wiring page gives these yearly losses.
pub fn has_totals(screen: Str, area: Str, optimizers: Str, strings: Str) -> Bool {
  has_row(screen, "area {area}")
    and has_row(screen, "optimizers {optimizers}")
    and has_row(screen, "strings {strings}")
}

// Returns what an obstacle's form shows in its fields, from the top.
pub fn answers(screen: Str) -> List<Text> {
  screen.lines().filter_map(line => {
    title = try ["Height  ", "Width  ", "Depth  "].first_where(each => line.contains(each))
    "{try (try line.cut_text(title).1).words().first()}"
  })
}
