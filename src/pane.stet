// The side pane, which puts numbers on the shadows.
import extra/tui { Frame, Run, Style }
import ./calendar { Instant, Month, month_names, month_start }
import ./circuit { Scheme }
import ./forecast { Forecast }
import ./loss
import ./piece { last_string }
import ./shade { Scene }
import ./tally { Tally }

pub const width = 33

const heading = Style { bold: true }
const muted = Style { dim: true }
const alarm = Style { color: :red, bold: true }

const no_panels = "No panels yet: p places one."

type Line = List<Run>

fn line(text: Str, style: Style = Style {}) -> Line { [Run { text: " {text}", style }] }

// `chosen` is the panel under the cursor, and `saved` is a layout to compare with.
pub fn draw(
  edit frame: Frame,
  shown: Forecast,
  when: Instant,
  chosen: Size?,
  saved: read Forecast?,
) {
  // A figure that's cut short would read as a smaller one.
  if frame.columns < width { return ask_for_room(edit frame) }

  month = calendar.month_of(when)
  var totals = energy_table(shown, month)
  if saved is some(baseline) { totals += comparison(shown, baseline, month) }

  var lines: List<Line> = [line("Lost to shade (estimates)", heading)]
  if shown.year.lost.is_empty() {
    lines.push(line(no_panels, muted))
  } else {
    lines += share_table(shown, when, chosen, rows: frame.rows - totals.size - 2)
    lines.push(worst_line(shown))

    // The chart and the gaps get only the room that the panels leave.
    chart = month_chart(shown, month)
    spare = frame.rows - lines.size - totals.size - chart.size
    if spare >= 2 { lines += [line("")] + chart + [line("")] } else if spare >= 0 { lines += chart }
  }

  for row, runs in lines + totals { frame.put_row(0, row, runs) }
}

// `yearly_losses` has the layout's loss under each of `Scheme.all`.
pub fn draw_wiring(edit frame: Frame, shown: Forecast, when: Instant, yearly_losses: [Int]) {
  if frame.columns < width { return ask_for_room(edit frame) }

  wiring = shown.plan.wiring
  var lines: List<Line> = [line("Lost by string (estimates)", heading)]
  if shown.year.lost.is_empty() {
    lines.push(line(no_panels, muted))
  } else {
    lines += string_table(shown, when)
    lines.push(worst_line(shown))
  }

  lines.push(line("Minimum: {wiring.minimum} to a string", muted))
  lines.push(line("Tolerance: {wiring.tolerance} of a strip's cells", muted))
  lines.push(line("Yearly kWh lost (estimates)", heading))
  for index, scheme in Scheme.all {
    text = scheme.name.pad_end(17) + energy(yearly_losses[index]).pad_start(9)
    lines.push(line(text, Style { bold: scheme == wiring.scheme }))
  }

  for row, runs in lines { frame.put_row(0, row, runs) }
}

fn ask_for_room(edit frame: Frame) {
  message = Run { text: "Make the window wider to see the figures.", style: heading }
  for row, runs in tui.wrap([message], frame.columns) { frame.put_row(0, row, runs) }
}

// A loss that's too small to print still doesn't read as none.
fn share(lost: Int, unshaded: Int) -> Text {
  if unshaded == 0 { return "-" }
  if lost == 0 { return "0%" }
  percent = 100.0 * F64(lost) / F64(unshaded)
  if percent < 0.05 { "<0.1%" } else { "{percent.to_fixed(1)}%" }
}

fn share_row(title: Str, cells: [Text]) -> Text {
  title.pad_end(5) + cells.map(cell => cell.pad_start(7)).join("")
}

// The columns of the table: this instant, the month that it's in, and the year.
fn spans_at(shown: Forecast, when: Instant) -> [Tally; 3] {
  spec scene = Scene.of(shown.plan)
  spec wiring = shown.plan.wiring
  spec panels = shown.plan.panels()
  claim result[0].is_for(scene, wiring, panels, when, when + 1)
  claim every month in 0..12 {
    if month_start(month) <= when < month_start(month + 1) {
      result[1].is_for(scene, wiring, panels, month_start(month), month_start(month + 1))
    }
  }

  claim result[2].is_for(scene, wiring, panels, 0, calendar.steps_per_year)

  now = Tally.of(Scene.of(shown.plan), shown.plan.wiring, shown.plan.panels(), when, when + 1)
  [now, shown.months[calendar.month_of(when)], shown.year]
}

// If the panels don't all fit in `rows`, this shows those around the chosen one, or else the worst.
fn share_table(shown: Forecast, when: Instant, chosen: Size?, rows: Int) -> List<Line> {
  (month, spans) = (calendar.month_of(when), spans_at(shown, when))
  (count, worst) = (shown.year.lost.size, shown.worst())
  listed = if count <= rows - 2 { count } else { min(max(rows - 3, 1), count) }
  first = ((chosen else worst else 0) - listed / 2).clamp(0, count - listed)

  var lines: List<Line> = [line(share_row("Panel", ["Now", month_names[month], "Year"]), muted)]
  for index in first..first + listed {
    text = share_row("{index + 1}", spans.map(span => share(span.lost[index], span.unshaded)))
    style = Style { reverse: index == chosen }
    lines.push(
      if index == worst {
        line("{text} worst", Style { ..alarm, reverse: style.reverse })
      } else {
        line(text, style)
      }
    )
  }

  if listed < count {
    lines.push(line("{count - listed} more: Tab goes through them", muted))
  }

  totals = spans.map(span => share(span.total_lost(), span.total_unshaded()))
  lines + [line(share_row("All", totals), heading)]
}

fn string_table(shown: Forecast, when: Instant) -> List<Line> {
  (month, spans, panels) = (calendar.month_of(when), spans_at(shown, when), shown.plan.panels())
  var lines: List<Line> = [line(share_row("Panels   Now", [month_names[month], "Year"]), muted)]
  for string in 1..=last_string {
    members =
      List.filled_by(panels.size, index => index).filter(index => panels[index].string == string)
    if members.is_empty() { continue }
    shares =
      spans.map(span => share(members.sum(index => span.lost[index]), span.unshaded * members.size))
    text = share_row("S{string} " + "{members.size}".pad_start(2), shares)
    is_short = members.size < shown.plan.wiring.minimum
    lines.push(if is_short { line("{text} short", Style { color: :yellow }) } else { line(text) })
  }

  lines
}

fn worst_line(shown: Forecast) -> Line {
  worst = shown.worst() else return line("No panel loses anything.", Style { color: :green })
  line("Worst: #{worst + 1}, {energy(shown.year.lost[worst])} kWh a year", alarm)
}

const bars: [Str; 9] = ["·", "▁", "▂", "▃", "▄", "▅", "▆", "▇", "█"]

// Each bar is the energy that's lost in a month, against the month that loses the most.
fn month_chart(shown: Forecast, current: Month) -> List<Line> {
  losses = shown.months.map(month => month.total_lost())
  most = losses.max() else panic("a year has months")
  var chart = line("Loss  ", muted), initials = line("      ")
  for month, lost in losses {
    bar = if lost == 0 { bars[0] } else { bars[(lost * 8).ceil_div(most)] }
    style = if month == current { Style { color: :yellow, bold: true } } else { Style {} }
    chart.push(Run { text: "{bar} ", style })
    initials.push(Run { text: "{month_names[month].first_bytes(1)} ", style })
  }

  [chart, initials]
}

// A large figure has no tenths, so that it fits its column with a sign.
pub fn energy(amount: Int) -> Text {
  kilowatt_hours = loss.kilowatt_hours(amount)
  if 0.0 < kilowatt_hours < 0.05 { return "<0.1" }
  kilowatt_hours.to_fixed(if kilowatt_hours < 10_000.0 { 1 } else { 0 })
}

fn energy_row(title: Str, month: Str, year: Str) -> Text {
  title.pad_end(14) + month.pad_start(8) + year.pad_start(9)
}

fn energy_table(shown: Forecast, month: Month) -> List<Line> {
  (part, year) = (shown.months[month], shown.year)
  [
    line(energy_row("Clear-sky kWh", month_names[month], "Year"), muted),
    line(energy_row("Lost", energy(part.total_lost()), energy(year.total_lost()))),
    line(energy_row("Output", energy(part.total_output()), energy(year.total_output()))),
  ]
}

// The change is in output and not in loss, since taking a panel away lowers both.
fn comparison(shown: Forecast, saved: Forecast, month: Month) -> List<Line> {
  (part, year) = (saved.months[month], saved.year)
  month_gain = shown.months[month].total_output() - part.total_output()
  year_gain = shown.year.total_output() - year.total_output()
  color: tui.Color = if year_gain > 0 { :green } else if year_gain < 0 { :red } else { :usual }
  [
    line(energy_row("Saved: lost", energy(part.total_lost()), energy(year.total_lost()))),
    line(energy_row("Saved: output", energy(part.total_output()), energy(year.total_output()))),
    line(energy_row("Output change", change(month_gain), change(year_gain)), Style {
      color,
      bold: true,
    }),
  ]
}

fn change(gain: Int) -> Text {
  if gain == 0 { "same" } else if gain > 0 { "+{energy(gain)}" } else { "-{energy(-gain)}" }
}
