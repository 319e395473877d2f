// Draws a finding in the terminal.
//
// K grows with a circle's area, which would hide everything at short distances. So as is usual, the
// chart shows L - r: the radius that would hold as many neighbors if they were scattered at random,
// less the true radius.
import math { pi }
import ./band { Side }
import ./finding { Reading }
import ./plot { Centimeters, in_meters }
import ./ripley { K }

const rows = 12
const usual_columns = 75
const label_width = 8

pub const legend = """
  The charts show Ripley's K as L - r, in meters. It's near 0 for trees scattered at random.
    ░  95% of the forests   o  the real plot, within that band   +  above it   -  below it

  """

table marker(side: Side) -> Str {
  :below  => "-"
  :within => "o"
  :above  => "+"
}

fn excess_radius(k: K, distance: Centimeters) -> F64 {
  (F64(k) / pi).sqrt() - F64(distance) / 100.0
}

// The vertical axis. Row 0 is at the bottom, and each row is `step` meters above the last.
data Scale { first_step: Int, step: F64, decimals: Size }

// Returns the finest scale of round numbers that has a row for each value.
fn Scale.new(values: [F64]) -> Scale {
  low = values.min_by(value => value) else panic("a chart has a reading")
  high = values.max_by(value => value) else panic("a chart has a reading")
  var exponent = -2
  loop {
    for digit in [1.0, 2.0, 5.0] {
      step = digit * F64(10).powi(exponent)
      scale = Scale { first_step: steps_to(low, step), step, decimals: max(-exponent, 0) }
      if scale.row(high) < rows { return scale }
    }

    exponent += 1
  }
}

fn steps_to(value: F64, step: F64) -> Int {
  (value / step).round().to_int() else panic("no value is larger than the plot")
}

fn Scale.row(self, value: F64) -> Int { steps_to(value, @step) - @first_step }

fn Scale.label(self, row: Int) -> Text { (F64(@first_step + row) * @step).to_fixed(@decimals) }

// A reading's real value, and then the low and high ends of its band.
fn heights(reading: Reading) -> List<F64> {
  [reading.real, reading.band.low, reading.band.high].map(k => excess_radius(k, reading.distance))
}

// Returns nothing if there are no readings.
pub fn draw(readings: [Reading]) -> Text {
  if readings.is_empty() { return "" }

  values = readings.flat_map(reading => heights(reading))
  scale = Scale(values)
  width = (usual_columns / readings.size).clamp(1, 5)
  top = values.map(value => scale.row(value)).max() else panic("there's a reading")

  var text = ""
  for row in reverse 0..=top {
    cells = readings.map(reading => cell(reading, scale, row, width)).join("")
    text.add("{scale.label(row).pad_start(label_width)} ┤{cells}".trim_end() + "\n")
  }

  text + distance_axis(readings, width)
}

fn cell(reading: Reading, scale: Scale, row: Int, width: Size) -> Text {
  [real, low, high] = heights(reading).map(value => scale.row(value)) else panic("there are three")
  fill = if low <= row <= high { "░" } else { " " }
  middle = if row == real { marker(reading.side()) } else { fill }
  fill.repeat(width / 2) + middle + fill.repeat((width - 1) / 2)
}

// Marks every fifth distance, or every one if there are few, wherever its label has room.
fn distance_axis(readings: [Reading], width: Size) -> Text {
  spacing = if readings.size < 10 { 1 } else { 5 }
  var line = "", labels = ""
  for k, reading in readings {
    column = k * width + width / 2
    is_marked = (k + 1) % spacing == 0 and (labels.is_empty() or labels.size < column)
    if is_marked {
      labels = labels.pad_end(column) + in_meters(reading.distance)
    }

    tick = if is_marked { "┬" } else { "─" }
    line.add("─".repeat(width / 2) + tick + "─".repeat((width - 1) / 2))
  }

  indent = " ".repeat(label_width)
  "{indent} └{line}\n{indent}  {labels} m\n"
}
