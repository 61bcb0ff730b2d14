// mixers [OPTIONS]
//
// Searches for integer mixers, and prints the best one at each cost as C code.
import cli
import io
import ./costs { Cost, Costs }
import ./listing
import ./report
import ./samples { Count, SampledWidth }
import ./search { Search, Settings }

// Searches short chains of shifts, rotations and multiplications for reversible integer mixers, and
// prints the best at each cost as C code, with its inverse, a bias map and test values.
data Options {
  width: SampledWidth = 32,    // the bits in a word
  budget: Cost = 12,           // the most that a chain may cost
  shift: Cost = 2,             // the cost of a shift with its xor, addition or subtraction
  rotate: Cost = 1,            // the cost of a rotation
  multiply: Cost = 3,          // the cost of a multiplication
  rounds: Count = 20,          // how long to search
  samples: Count = 4_194_304,  // more of them can tell smaller biases apart, and take longer
  seed: u64 = 1,               // another seed finds other chains
} where budget >= min(shift, multiply), "--budget has to cover one shift or one multiplication"

Options is cli.Cli {
  width as "-w --width BITS",
  budget as "-b --budget COST",
  shift as "--shift COST",
  rotate as "--rotate COST",
  multiply as "--multiply COST"
}

fn Options.settings(self) -> Settings {
  prices = Costs { shift: @shift, rotate: @rotate, multiply: @multiply }
  Settings { width: @width, prices, budget: @budget, samples: @samples, seed: @seed }
}

// Replaces the line of progress, if someone is watching.
fn show_progress(line: Str) {
  if Terminal.is_terminal(:error) { _ = Stderr.write("\r{line.pad_end(40)}\r") }
}

fn main() -> u8 {
  options = cli.read<Options>("mixers") catch e { return cli.report(e) }
  var search = Search.new(options.settings())
  search.run(options.rounds, round => show_progress("round {round} of {options.rounds}"))
  show_progress("final scores")
  output = report.text(search.settings, search.source.size, listing.of(search))
  show_progress("")
  io.with_stdout(add => add(output)) catch e { return io.report(1, "mixers: output was lost: {e}") }

  0
}
