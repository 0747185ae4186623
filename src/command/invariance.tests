// Changes to a generated harvest's files that have to leave its tables alone.
import random
import server/scenarios { write_file }
import /src/orchard { block_csv, log_header, planted }
import /src/report { Section }
import ./harvests { Day, Jobs, harvest_options, log_lines, rain_lines, with_usual }
import ./scene { printed, with_tool, write_plan }

with scenarios

// The same line, with no position.
fn as_lost(line: Str) -> Text {
  cells = line.split(',').list()
  "{cells[..3].join(",")},,,{cells[5]}"
}

test "varieties change only the skips, and a plan changes no other table" (
  drawn: Jobs,
  rainy: List<Day>,
) {
  files = "rows.csv log.csv --rain rain.csv"
  shown = "--show rows --show drying --show rain --show doubts --show machines --show passes --show history"
  with_tool(() => {
    write_file("log.csv", log_header + log_lines(with_usual(drawn)).join(""))
    write_file("rain.csv", "start,end,mm\n" + rain_lines(rainy).join(""))
    plain = printed("{files} {shown}")

    write_file("rows.csv", planted(block_csv(3), ["A", "B"]))
    write_plan("A,2,3,1\nB,0,9,4")
    expect printed("{files} {shown}") == plain
    expect printed("{files} {shown} --show skipped --plan plan.csv")
      == printed("{files} {shown} --show skipped")
  })
}

test "no shuffling of the lines among the files changes a table" (
  drawn: Jobs,
  rainy: List<Day>,
  seed: Int,
) {
  // Jobs of one step share a machine, so some of its fixes have the same time and disagree.
  var lines = with_usual(drawn).flat_map(job => job.log_lines("M")), rain = rain_lines(rainy)
  var rng = random.new(seed)
  tenths_lost = rng.below(3)
  for edit line in lines {
    if rng.below(10) < tenths_lost { line = as_lost(line) }
  }

  options = harvest_options + Section.all.map(section => " --show {section.name}").join("")
  with_tool(() => {
    write_file("log.csv", log_header + lines.join(""))
    write_file("rain.csv", "start,end,mm\n" + rain.join(""))
    in_order = printed("rows.csv log.csv {options}")

    rng.shuffle(edit lines)
    rng.shuffle(edit rain)
    write_file("a.csv", log_header + lines[..lines.size / 2].join(""))
    write_file("b.csv", log_header + lines[lines.size / 2..].join(""))
    write_file("rain.csv", "start,end,mm\n" + rain.join(""))
    expect printed("rows.csv b.csv a.csv {options}") == in_order
  })
}

test "lost lines that are on leave the harvest as weeding them out would" (drawn: Jobs, seed: Int) {
  var rng = random.new(seed), weeded = log_header + "", lost = log_header + ""
  tenths = 1 + rng.below(9)
  for line in log_lines(with_usual(drawn)) {
    if line.ends_with(",1\n") and rng.below(10) < tenths {
      lost.add(as_lost(line))
    } else {
      weeded.add(line)
    }
  }

  options = harvest_options
    + Section.all
      .filter(section => section != :machines)
      .map(section => " --show {section.name}")
      .join("")
  with_tool(() => {
    write_file("log.csv", weeded)
    write_file("lost.csv", lost)
    write_file("rain.csv", "start,end,mm\n")
    expect printed("rows.csv log.csv lost.csv {options}") == printed("rows.csv log.csv {options}")
  })
}
