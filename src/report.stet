// The tables that a manager reads.
import zone { Zone }
import ./harvest { Harvest }
import ./history { Lengths }
import ./passes { Pass }
import ./tables { Table, number, words }

pub type Section = rows | doubts | machines | passes

// What's printed unless a table is asked for.
pub const summary: List<Section> = [:rows, :doubts, :machines]

pub data Report { harvest: Harvest, local: Zone }

pub fn Report.table(self, section: Section) -> Table {
  match section {
    :rows => @rows()
    :doubts =>
      @passes("Doubtful passes, counted in the likelier row", pass => pass.is_doubtful_work())
    :machines => @machines()
    :passes => @passes("Passes", _ => true)
  }
}

fn Report.time(self, time: Moment) -> Text { @local.format("%Y-%m-%d %H:%M", time) }

fn Report.row_name(self, row: Size) -> Text { @harvest.layout.rows[row].name }

fn Report.rows(self) -> Table {
  var table = Table {
    title: "Rows",
    columns: [
      words("row"),
      number("length_m"),
      number("finished_m"),
      number("partly_m"),
      number("untouched_m"),
    ],
  }

  rows = @harvest.rows
  for at, row in rows {
    Lengths { finished, partly, untouched } = row.lengths
    table.add([@row_name(at), "{row.length}", "{finished}", "{partly}", "{untouched}"])
  }

  finished = rows.sum(row => row.lengths.finished)
  partly = rows.sum(row => row.lengths.partly)
  untouched = rows.sum(row => row.lengths.untouched)
  table.notes.push(
    "In all: {finished} m finished, {partly} m partly harvested, {untouched} m untouched."
  )
  table
}

fn Report.passes(self, title: Str, is_listed: fn(Pass) -> Bool) -> Table {
  var table = Table {
    title,
    columns: [
      words("machine"),
      words("step"),
      words("start"),
      words("end"),
      words("row"),
      words("direction"),
      number("worked_m"),
      words("settled_by"),
      words("other_row"),
    ],
  }

  for journey in @harvest.journeys {
    for pass in journey.passes {
      if not is_listed(pass) { continue }
      table.add([
        pass.machine.name,
        pass.machine.step.name,
        @time(pass.start),
        @time(pass.end),
        @row_name(pass.row),
        if pass.is_forward { "forward" } else { "back" },
        "{pass.metres_worked()}",
        pass.basis.name,
        if pass.basis != :position and pass.rival_row is some(row) { @row_name(row) } else { "" },
      ])
    }
  }

  table
}

fn Report.machines(self) -> Table {
  var table = Table {
    title: "Machines",
    columns: [
      words("machine"),
      words("step"),
      number("fixes"),
      number("strays"),
      number("gaps"),
      number("passes"),
      number("minutes_on_outside_passes"),
    ],
  }

  for journey in @harvest.journeys {
    table.add([
      journey.machine.name,
      journey.machine.step.name,
      "{journey.fixes}",
      "{journey.strays}",
      "{journey.gaps}",
      "{journey.passes.size}",
      (journey.time_astray.float_seconds() / 60.0).to_fixed(0),
    ])
  }

  table
}
