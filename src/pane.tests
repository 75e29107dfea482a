import ./calendar { at }
import ./piece { Piece }
import ./roof { Roof }
import ./samples { laid_out, obstacle, panel }

// Returns the pane's lines, with single spaces between their words.
fn lines_for(pieces: [Piece], when: Instant, chosen: Size? = none) -> List<Text> {
  var frame = Frame.new((width, 18))
  draw(edit frame, Forecast.of(laid_out(Roof { pitch: 0 }, pieces)), when, chosen, saved: none)
  frame.text().lines().map(text => text.words().list().join(" "))
}

const vent_and_panels = [obstacle(:vent, 20, 10, 2, 0.25), panel(0, 0), panel(19, 11)]

test "each panel has its share now, this month and over the year, labeled as estimates" {
  lines = lines_for(vent_and_panels, at(2, 21, 12))
  expect lines[0] == "Lost to shade (estimates)" and lines[1] == "Panel Now Mar Year"
  expect lines[2].starts_with("1 0% 0% ") and not lines[2].contains("worst")

  // A quarter of the panel is shaded, and 0.707 / (0.707 + 0.1) of the light is direct.
  expect lines[3].starts_with("2 21.9% ") and lines[3].ends_with("% worst")
  expect lines[4].starts_with("All 10.9% ") and lines[5].starts_with("Worst: #2, ")
}

test "at night there's no share to give" {
  expect lines_for(vent_and_panels, at(2, 21, 0))[3].starts_with("2 - ")
}

test "nothing is flagged on a roof with no shade" {
  lines = lines_for([panel(0, 0)], at(2, 21, 12))
  expect lines.has("1 0% 0% 0%")
    and lines.has("No panel loses anything.")
    and lines.has("Lost 0.0 0.0")
}

test "a long list shows the worst panel, or the one that's chosen" {
  var pieces = List.filled_by(20, index => panel(index % 10 * 4, index / 10 * 7))
  pieces.push(obstacle(:vent, 38, 14, 1, 0.25))
  lines = lines_for(pieces, at(2, 21, 12))
  expect lines.any(text => text.ends_with("% worst"))
    and lines.has("10 more: Tab goes through them")
  expect lines_for(pieces, at(2, 21, 12), chosen: 0)[2].starts_with("1 ")
}

expect share(1, 100_000) == "<0.1%" and share(0, 5) == "0%" and share(1, 3) == "33.3%"

test "a large roof's figures don't run together" {
  site = Roof { width: 50 }
  full = laid_out(site, List.filled_by(150, index => panel(index % 50 * 4, index / 50 * 7)))
  var frame = Frame.new((width, 18))
  draw(edit frame, Forecast.of(laid_out(site, [])), at(5, 21, 12), none, saved: Forecast.of(full))
  expect frame.text().lines()[7].words().list() == ["Output", "change", "-14080", "-132701"]
}
