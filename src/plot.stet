// Draws a sampled curve in the terminal.
import ./profile

const columns = 65  // An odd number, so that a symmetric peak has a column of its own.
const rows = 8
const bars: List<Text> = [" ", "▁", "▂", "▃", "▄", "▅", "▆", "▇", "█"]

// The plot takes in all that reaches this share of the peak.
const faintest_shown = 0.002

// `label` names a position, which is counted in samples and may lie between two.
pub fn draw(powers: [F64], label: fn(F64) -> Text) -> Text {
  peak = profile.peak(powers)
  shown = profile.span_above(powers, faintest_shown)
  column_width = shown.width() / F64(columns - 1)
  eighths = List.filled_by(columns, column => {
    power = highest_near(powers, shown.start + F64(column) * column_width, column_width / 2.0)
    (power / peak * F64(8 * rows)).round().to_int_clamped(0, 8 * rows)
  })

  var lines = List<Text>()
  for row in reverse 0..rows {
    cells = eighths.map(height => bars[(height - 8 * row).clamp(0, 8)]).join("")
    lines.push(cells.trim_end())
  }

  half = columns / 2
  lines.push("┬{"─".repeat(half - 1)}┬{"─".repeat(half - 1)}┬")
  middle = label(shown.middle())
  labels = label(shown.start).pad_end(half - middle.size / 2) + middle
  lines.push(labels + label(shown.end).pad_start(columns - labels.size))
  lines.join("\n")
}

// Interpolates at the position, but never hides a higher sample within reach of it.
fn highest_near(powers: [F64], position: F64, reach: F64) -> F64 {
  last = powers.size - 1
  below = position.floor().to_int_clamped(0, last - 1)
  var highest = powers[below] + (powers[below + 1] - powers[below]) * (position - F64(below))
  for at in (position - reach).ceil().to_int_clamped(0, last)..=(position + reach).floor()
      .to_int_clamped(0, last) {
    highest = max(highest, powers[at])
  }

  highest
}
