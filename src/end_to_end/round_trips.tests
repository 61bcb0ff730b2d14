// A report's `--chain` lines, given back to the command, print the same again.
import server/scenarios { run_command }
import ../chain { Step }
import ../examples
import ../main { with_tool }
import ../notation
import ../samples { SampledWidth }

fn sections_of(output: Str) -> List<Text> {
  output.split_text("\n// ==== ").map(section => "{section}")[1..]
}

test "any printed chain, given back alone, prints the same section" (
  width: SampledWidth,
  steps: List<Step>,
  is_given: Bool,
  has_two_tries: Bool,
  seed: u64,
) with scenarios {
  mine = examples.fitted(width, steps.first_items(3) + [:add_left(1)])
  options = "-w {width} --samples {[1, 24, 64][seed % 3]} --seed {seed}"
    + (if has_two_tries { " --tries 2" } else { "" })
  with_tool(() => {
    given = if is_given { " --chain '{notation.write(mine)}'" } else { "" }
    sections = sections_of(run_command("{options} --rounds 2{given}").stdout)
    expect not sections.is_empty()
    for section in sections {
      line = section.lines()[1].trim_prefix("// ")
      expect sections_of(run_command("{options} --rounds 0 {line}").stdout) == [section]
    }
  })
}

type NarrowWidth = Int where 3 <= it <= 12

// In a narrow word, many winners are clearly better than a perfect mixer on the search's samples.
test "all of a report's chains, given back together, print the same table and sections" (
  width: NarrowWidth,
  is_reversed: Bool,
  seed: u64,
) with scenarios {
  options = "-w {width} -b 20 --samples {[24, 512, 2048][seed % 3]} --seed {seed} --tries 4"
  with_tool(() => {
    first = run_command("{options} --rounds 3").stdout
    var lines = sections_of(first).map(section => "{section.lines()[1].trim_prefix("//")}")
    if is_reversed { lines.reverse() }

    again = run_command("{options} --rounds 0{lines.join("")}").stdout
    expect again.cut_text("//\n// Your chain 1 ").0 == first.cut_text("//\n// A pair of bits").0
    expect sections_of(again) == sections_of(first) and not lines.is_empty()
  })
}
