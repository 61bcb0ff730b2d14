// mixers [OPTIONS]
//
// Searches for integer mixers, and prints the best one at each cost as C code.
import cli
import io
import system
import ./chain { Chain }
import ./costs { Cost, Costs }
import ./listing
import ./notation { Fault }
import ./race
import ./records { Records }
import ./report
import ./samples { Count, SampledWidth, usual_count }
import ./search
import ./settings { Rounds, Settings, Tries }
import ./tries { Try }

// Records are only kept and recalled by a try's races, in the table that it has made for them.
claim never uses Records except [Try.new, Try.run]
claim never uses Records except [race.run]

// Searches short chains of shifts, rotations and multiplications for reversible integer mixers, and
// prints the best at each cost as C code, with its inverse, a bias map and test values.
data Options {
  width: SampledWidth = 32,      // the bits in a word
  budget: Cost = 12,             // the most that a chain may cost
  shift: Cost = 2,               // the cost of a shift with its xor, addition or subtraction
  rotate: Cost = 1,              // the cost of a rotation
  multiply: Cost = 3,            // the cost of a multiplication
  rounds: Rounds = 20,           // how long to search, or 0 to only score your chains
  tries: Tries = 1,              // how many searches to make afresh, keeping the best of them all
  samples: Count = usual_count,  // fewer are quicker, but hide small biases and try fewer chains
  seed: u64 = 1,                 // another seed finds other chains
  chain: List<cli.AnyText>,      // a chain of yours, such as '^>>16 mul0x85ebca6b ^>>13'
}
  // A chain of the user's is over such a budget too, and is refused with its number and cost.
  where budget >= min(shift, multiply) or not chain.is_empty(),
    "--budget has to cover one shift or one multiplication",
    rounds >= 1 or not chain.is_empty(), "--rounds must be at least 1 without --chain"

Options is cli.Cli {
  width as "-w --width BITS",
  budget as "-b --budget COST",
  shift as "--shift COST",
  rotate as "--rotate COST",
  multiply as "--multiply COST",
  chain as "--chain STEPS"
}

// For a number that doesn't fit in a Cost's u32, cli gives the range from 0, or none if it's huge.
// Its refusal of 0 is in Cost's own words, and is kept.
fn with_cost_range(take refusal: cli.Error) -> cli.Error {
  is_cost = "{refusal.name}" is "--budget" | "--shift" | "--rotate" | "--multiply"
  is_zero = "{refusal}".ends_with("has to be at least 1")
  if not is_cost or refusal.reason is not :invalid or is_zero { return refusal }

  cli.invalid("mixers", "{refusal.name} must be from 1 to {u32.max_value()}")
}

// The user's chains are numbered from 1.
type BadChain { number: Int, fault: Fault }

fn Options.settings(self) -> Settings {
  claim if succeeds {
    @ask_for(result) and every at, typed in @chain {
      result.given[at] == notation.read(typed.text(), @width, result.prices, @budget)
    }
  }

  prices = Costs { shift: @shift, rotate: @rotate, multiply: @multiply }
  var given = List<Chain>()
  for at, typed in @chain {
    mixer = notation.read(typed.text(), @width, prices, @budget) catch fault {
      fail BadChain { number: at + 1, fault }
    }

    given.push(mixer)
  }

  Settings {
    width: @width,
    prices,
    budget: @budget,
    samples: @samples,
    seed: @seed,
    rounds: @rounds,
    tries: @tries,
    given,
  }
}

fn BadChain.message(self) -> LogLine {
  problem: Text = match @fault {
    :bad_step(typed) => "has a bad step: {typed}"
    :no_steps => "has no steps"
    :only_rotations => "has only rotations, which mix nothing"
    :over_budget(cost) => "costs {cost}, which is over the budget"
  }

  system.unquoted_line("chain {@number} {problem}")
}

fn Options.progress(self, try_number: Int, round: Int) -> Text {
  which_try = if @tries > 1 { "try {try_number} of {@tries}, " } else { "" }
  "{which_try}round {round} of {@rounds}"
}

// Replaces the line of progress, if someone is watching.
fn show_progress(line: Str) {
  if Terminal.is_terminal(:error) { _ = Stderr.write("\r{line.pad_end(40)}\r") }
}

spec fn Options.ask_for(self, settings: Settings) -> Bool {
  prices = settings.prices
  (settings.width, settings.budget, settings.samples, settings.seed)
      == (@width, @budget, @samples, @seed)
    and (settings.rounds, settings.tries) == (@rounds, @tries)
    and (prices.shift, prices.rotate, prices.multiply) == (@shift, @rotate, @multiply)
    and settings.given.size == @chain.size
}

fn search_and_print(options: Options) {
  // There's one search, which has the user's settings.
  claim search.run.calls.size <= 1
  claim before search.run(searched, _) {
    options.ask_for(searched)
      and any Options.settings(asked) returned settings {
        asked == options and searched == settings
      }
  }

  claim before listing.of(finished) {
    options.ask_for(finished.settings)
      and any search.run(_, _) returned results { identical(results, finished) }
  }

  // A chain that's refused stops the run before it searches or prints.
  claim if fails BadChain(_) { search.run never called and io.with_stdout never called }

  // What's printed is the report on that search's listing, and nothing else.
  claim if succeeds {
    any listing.of(finished) returned entries {
      verdicts = listing.verdicts(finished, entries)
      io.printed() == report.text(finished.settings, finished.source.size, entries, verdicts).bytes
    }
  }

  results = search.run(
    options.settings(),
    (number, round) => show_progress(options.progress(number, round)),
  )
  show_progress("final scores")
  entries = listing.of(results)
  verdicts = listing.verdicts(results, entries)
  output = report.text(results.settings, results.source.size, entries, verdicts)
  show_progress("")
  io.with_stdout(add => add(output))
}

fn main() -> u8 {
  claim search_and_print.calls.size <= 1
  claim before search_and_print(options) { cli.read<Options> returned options }
  claim if result == 0 {
    after cli.read<Options>(_, _, _, _, _) returned _ { search_and_print returned _ }
  }

  claim never uses Stdout except [cli.read, cli.report, search_and_print]

  options = cli.read<Options>("mixers") catch e { return cli.report(with_cost_range(e)) }
  search_and_print(options) catch e {
    return match e {
      BadChain(refused) => cli.report(cli.invalid("mixers", refused.message()))
      io.Error(reason) => io.report(1, "mixers: output was lost: {reason}")
    }
  }

  0
}
