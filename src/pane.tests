import ./calendar { at }
import ./piece { Piece }
import ./reading { squeezed }
import ./roof { Roof, sample_roof }
import ./samples { laid_out, obstacle, panel }

// Returns the pane's lines, with single spaces between their words.
fn lines_for(pieces: [Piece], when: Instant, chosen: Size? = none) -> List<Text> {
  var frame = Frame.new((width, 18))
  draw(
    edit frame,
    Forecast.of(laid_out(Roof { ..sample_roof, pitch: 0 }, pieces)),
    when,
    chosen,
    saved: none,
  )
  frame.text().lines().map(text => squeezed(text))
}

const vent_and_panels = [obstacle(:vent, 20, 10, 2, 0.25), panel(0, 0), panel(19, 11)]

test "each panel has its share now, this month and over the year, labeled as estimates" {
  lines = lines_for(vent_and_panels, at(2, 21, 12))
  expect lines[0] == "Lost to shade (estimates)" and lines[1] == "Panel Now Mar Year"
  expect lines[2].starts_with("1 0% 0% ") and not lines[2].contains("worst")

  // A quarter of the panel is shaded, and 0.707 / (0.707 + 0.1) of the light is direct.
  expect lines[3].starts_with("2 21.9% ") and lines[3].ends_with("% worst")
  expect lines[4].starts_with("All 10.9% ") and lines[5].starts_with("Worst: #2, ")
}

test "at night there's no share to give" {
  expect lines_for(vent_and_panels, at(2, 21, 0))[3].starts_with("2 - ")
}

test "nothing is flagged on a roof with no shade" {
  lines = lines_for([panel(0, 0)], at(2, 21, 12))
  expect lines.has("1 0% 0% 0%")
    and lines.has("No panel loses anything.")
    and lines.has("Lost 0.0 0.0")
}

test "a long list shows the worst panel, or the one that's chosen" {
  var pieces = List.filled_by(20, index => panel(index % 10 * 4, index / 10 * 7))
  pieces.push(obstacle(:vent, 38, 14, 1, 0.25))
  lines = lines_for(pieces, at(2, 21, 12))
  expect lines.any(text => text.ends_with("% worst"))
    and lines.has("10 more: Tab goes through them")
  expect lines_for(pieces, at(2, 21, 12), chosen: 0)[2].starts_with("1 ")
}

test "the wiring page lists only the strings that have panels, in order" {
  plan = laid_out(sample_roof, [panel(0, 0, 7), panel(4, 0, 2), panel(8, 0, 7)])
  shown = Forecast.of(plan.wired(circuit.Wiring { scheme: :area, minimum: 2, tolerance: 3 }))
  var frame = Frame.new((width, 11))
  draw_wiring(edit frame, shown, at(2, 21, 0), [0, 280_000, 560_000])
  expect frame.text().lines() == [
    " Lost by string (estimates)",
    " Panels   Now    Mar   Year",
    " S2  1      -     0%     0% short",
    " S7  2      -     0%     0%",
    " No panel loses anything.",
    " Minimum: 2 to a string",
    " Tolerance: 3 of a strip's cells",
    " Yearly kWh lost (estimates)",
    " area                   0.0",
    " optimizers             1.0",
    " strings                2.0",
  ]
}

expect share(1, 100_000) == "<0.1%" and share(0, 5) == "0%" and share(1, 3) == "33.3%"

test "a large roof's figures don't run together" {
  site = Roof { ..sample_roof, width: 50 }
  full = laid_out(site, List.filled_by(150, index => panel(index % 50 * 4, index / 50 * 7)))
  var frame = Frame.new((width, 18))
  draw(edit frame, Forecast.of(laid_out(site, [])), at(5, 21, 12), none, saved: Forecast.of(full))
  expect frame.text().lines()[7].words().list() == ["Output", "change", "-14080", "-132701"]
}

// No roof makes more in a day than one of 50 × 50 m that's all panels, at 1,500 W/m² round the
// clock.
const most_in_a_day = 200 * 200 * 1500 * calendar.steps_per_day

test "a row of energy fits the pane, and each figure reads back, at every size" (
  parts: (u16, u16),
) {
  for scale in [1, 10, 100, 1000, 10_000, 100_000, 1_000_000, 10_000_000] {
    month = most_in_a_day * 31 / scale * Int(parts.0) / 65_535
    year = most_in_a_day * 365 / scale * Int(parts.1) / 65_535
    for (first, second) in [(month, year), (-month, -year)] {
      row = line(energy_row("Output change", change(first), change(second)))[0].text
      expect row.size <= width
      expect row.words().list() is ["Output", "change", left, right]
        and reads_as(left, first)
        and reads_as(right, second)
    }
  }
}

// A figure has to be right to 0.05 kWh, or else to five digits.
fn reads_as(figure: Str, amount: Int) -> Bool {
  exact = loss.kilowatt_hours(amount)
  if figure == "same" { return amount == 0 }
  if figure.ends_with("<0.1") { return 0.0 < exact.abs() < 0.1 }
  figure.to_float() is some(shown) and (shown - exact).abs() <= max(0.0501, exact.abs() / 19_999.0)
}
