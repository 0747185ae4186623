// The table of varieties.
import server/scenarios { write_file }
import /src/orchard { block_csv, planted }
import ./scene { everything, printed, titles, two_varieties, with_tool, write_log }

with scenarios

test "each variety's lengths are totalled, in the layout's order" {
  with_tool(() => {
    write_file("rows.csv", two_varieties(6))
    write_log([(:shake, [1, 3, 5], 7), (:sweep, [1, 3, 5], 177), (:pickup, [1, 3, 5], 250)])
    expect printed("rows.csv log.csv --as-of 2026-08-20T07:00 --show varieties") == """
      Varieties
      variety    rows  length_m  finished_m  partly_m  untouched_m
      Nonpareil     3       120         120         0            0
      Monterey      3       120           0         0          120

      """
    expect printed("rows.csv log.csv --as-of 2026-08-02T07:00 --show varieties --csv").lines()[1..]
      == ["Nonpareil,3,120,0,120,0", "Monterey,3,120,0,0,120"]
  })
}

test "varieties' names match exactly, and a spreadsheet can't take one for a date" {
  with_tool(() => {
    expect printed("{everything} --show varieties --csv").lines()[1..] == ["all,3,300,70,130,100"]
    write_file("rows.csv", planted(block_csv(3), ["Fritz", "fritz", "2-19"]))
    expect printed("{everything} --show varieties --csv").lines()[1..]
      == ["Fritz,1,100,70,30,0", "fritz,1,100,0,100,0", `"'2-19","1","100","0","0","100"`]
  })
}

test "the usual report has the varieties if the layout names any" {
  with_tool(() => {
    expect titles(everything) == "Rows, Drying Skipped Nuts Doubtful Machines"
    write_file("rows.csv", planted(block_csv(3), ["all"]))
    expect titles(everything) == "Rows, Varieties Drying Skipped Nuts Doubtful Machines"
  })
}
