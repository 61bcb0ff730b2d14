// Draws each cell's bias as one character.
import ./avalanche { Avalanche }
import ./mean_squares
import ./samples

// A cell is drawn as chance if it's within this many standard errors of fair. A map has up to 4,096
// cells, and a fair coin strays further in only about one of 16,000.
const errors_for_dot = 4.0

pub const legend =
  "bias: @ from 90%   # from 50%   * from 10%   + from 1%   : less   . may be chance"

// Returns the lines of the map. Each row is an input bit, and each column an output bit.
pub fn draw(measured: Avalanche) -> List<Text> {
  width = measured.width

  // A character is about twice as tall as it's wide, so spread the cells out if there's room.
  cell_width = if width <= 32 { 2 } else { 1 }
  var heading = "  out "
  for output in 0..width by 8 { heading.add("{output}".pad_end(8 * cell_width)) }

  var lines: List<Text> = [heading.trim_end()]
  for input in 0..width {
    var line = (if input == 0 { "in  0" } else { "{input}".pad_start(5) }) + " "
    for output in 0..width {
      line.add(symbol(measured.cell_bias(input, output), measured.sample_count).pad_end(cell_width))
    }

    lines.push(line.trim_end())
  }

  lines
}

fn symbol(bias: F64, sample_count: samples.Count) -> Str {
  if bias >= 0.9 { return "@" }
  if bias <= errors_for_dot * mean_squares.noise(sample_count).sqrt() { return "." }
  if bias >= 0.5 { "#" } else if bias >= 0.1 { "*" } else if bias >= 0.01 { "+" } else { ":" }
}
