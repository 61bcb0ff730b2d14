// Writes the results as a C header, with everything but the code in comments.
import unicode
import ./avalanche { Score }
import ./bias_map
import ./c_code
import ./costs { Costs }
import ./listing { Entry, Verdict }
import ./mean_squares
import ./notation
import ./samples { Count }
import ./settings { Settings }
import ./word { Width, mask }

// A narrower word has so few samples that "less chance" is often far from its bias on all inputs.
const narrowest_estimated = 9

pub fn text(
  settings: Settings,
  sample_count: Count,
  entries: [Entry],
  verdicts: [Verdict],
) -> Text {
  // It ends with a section for each entry, in order.
  claim result.ends_with(entries.flat_map(entry => section(entry, settings.prices).bytes))

  // No function is written but a listed chain or its inverse, under that chain's name.
  claim before c_code.function(name, written) {
    any entry in entries {
      (name == name_of(entry) and written == entry.mixer)
        or (name == "un{name_of(entry)}" and written == entry.mixer.inverse())
    }
  }

  var out = comment(summary(settings, sample_count, entries, verdicts)) + "\n#include <stdint.h>\n"
  spec heading = out.bytes
  for at, entry in entries {
    invariant out.bytes
      == heading + entries[..at].flat_map(done => section(done, settings.prices).bytes)

    out.add(section(entry, settings.prices))
  }

  out
}

fn summary(settings: Settings, sample_count: Count, entries: [Entry], verdicts: [Verdict]) -> Text {
  prices = settings.prices
  chance = avalanche.to_score(mean_squares.noise(sample_count).sqrt())
  overall_chance = avalanche.to_score(avalanche.overall_noise(settings.width).sqrt())
  in_tries = if settings.tries > 1 { ", in {settings.tries} tries" } else { "" }
  var out = """
    Mixers of {settings.width}-bit words, for a budget of {settings.budget}, from seed {settings.seed}{in_tries}.
    A shift costs {prices.shift}, a rotation {prices.rotate} and a multiplication {prices.multiply}.

    {overview(entries)}{verdict_lines(verdicts)}
    A pair of bits has a bias of 0% if the input bit flips the output bit half of the time, and
    100% if always or never. "bias" is the root mean square of all pairs, and "worst" the largest.
    They're measured on {sample_count.with_noun("sample", "samples")} that the search didn't use.
    There a perfect mixer, whose outputs look random, would get about {percent(chance)} by chance.
    "less chance" estimates the bias on all inputs, where it would get about {percent(overall_chance)}.
    A cost is left out if nothing that was found at it beats a cheaper chain.

    """
  if entries.any(entry => entry.measured.looks_perfect()) {
    out.add(
      "* On these samples, a perfect mixer could get this bias and this worst pair by chance.\n"
    )
  }

  out
}

fn overview(entries: [Entry]) -> Text {
  var rows: List<List<Text>> = [["cost", "bias", "less chance", "worst", "steps"]]
  for entry in entries {
    rows.push([
      "{entry.cost}",
      percent(entry.score),
      (if entry.measured.looks_perfect() { "* " } else { "" }) + less_chance(entry),
      percent(avalanche.to_score(entry.measured.worst_cell_bias())),
      entry.mixer.steps.map(notation.shorthand).join(" "),
    ])
  }

  unicode.format_table(rows, [:right, :right, :right, :right])
}

// Returns an empty line, a line for each of the user's chains and a warning, or nothing if there
// are none.
fn verdict_lines(verdicts: [Verdict]) -> Text {
  if verdicts.is_empty() { return "" }

  var out = "\n"
  for at, verdict in verdicts {
    out.add("Your chain {at + 1} costs {verdict.cost} and has a bias of {percent(verdict.score)}. ")
    out.add(if verdict.is_listed { "It is listed.\n" } else { "It is left out.\n" })
  }

  out + "A chain found under another seed may have met this run's samples, which can flatter it.\n"
}

fn less_chance(entry: Entry) -> Text {
  if entry.mixer.width < narrowest_estimated { return "unknown" }
  mean_square = entry.measured.overall_mean_square() else return "unknown"

  // Luck can put the estimate below 0, where no true bias is.
  percent(avalanche.to_score(max(mean_square, 0.0).sqrt()))
}

fn name_of(entry: Entry) -> Text { "mix{entry.mixer.width}_cost{entry.cost}" }

fn section(entry: Entry, prices: Costs) -> Text {
  claim result.contains(c_code.function(name_of(entry), entry.mixer))
  claim result.ends_with(c_code.function("un{name_of(entry)}", entry.mixer.inverse()))

  mixer = entry.mixer
  inverse = mixer.inverse()
  name = name_of(entry)
  values = test_inputs(mixer.width).map(x => {
    "{name}({c_code.literal(x, mixer.width)}) == {c_code.literal(mixer.apply(x), mixer.width)}"
  })

  title = "==== Cost {entry.cost}, with a bias of {percent(entry.score)} ===="
  [
    "",
    comment("{title}\n--chain '{notation.write(mixer)}'"),
    comment(bias_map.draw(entry.measured).join("\n") + "\n" + bias_map.legend),
    comment(values.join("\n")) + c_code.function(name, mixer),
    comment("The inverse costs {prices.of_chain(inverse)}.") + c_code.function("un{name}", inverse),
  ].join("\n")
}

// These are some neighbors, the top bit and the largest word.
fn test_inputs(width: Width) -> [u64; 6] { [0, 1, 2, 3, u64(1) << (width - 1), mask(width)] }

fn percent(score: Score) -> Text { "{score / 10_000}.{(score % 10_000).zero_pad(4)}%" }

fn comment(lines: Str) -> Text {
  lines.lines().map(line => if line.is_empty() { "//\n" } else { "// {line}\n" }).join("")
}
