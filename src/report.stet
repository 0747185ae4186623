// The tables that a manager reads.
import zone { Zone }
import ./harvest { Harvest }
import ./history { Lengths }
import ./passes { Journey, Pass }
import ./plan { Plan }
import ./readiness { EarlyPickup }
import ./skips
import ./stretches { Stretch }
import ./tables { Column, Table, number, words }

pub type Section =
  | rows
  | varieties
  | ready
  | early
  | drying
  | skipped
  | rain
  | doubts
  | machines
  | passes
  | history

pub data Report {
  harvest: Harvest,
  plan: Plan?,
  local: Zone,
  has_rain_log: Bool,
  shortest_listed: Int,  // in metres, for both skips and jobs
}

// What's printed unless a table is asked for.
pub fn Report.summary(self) -> List<Section> {
  var sections: List<Section> = [:rows]
  if @harvest.layout.names_varieties { sections.push(:varieties) }
  if @plan is not none { sections.extend([:ready, :early]) }
  sections + [:drying, :skipped, :rain, :doubts, :machines]
}

pub fn Report.table(self, section: Section) -> Table {
  match section {
    :rows => @rows()
    :varieties => @varieties()
    :ready => @ready()
    :early => @early()
    :drying => @drying()
    :skipped => @skipped()
    :rain => @rained_on()
    :history => @history()
    :doubts =>
      @passes("Doubtful passes, counted in the likelier row", pass => pass.is_doubtful_work())
    :machines => @machines()
    :passes => @passes("Passes", _ => true)
  }
}

fn Report.time(self, time: Moment) -> Text { @local.format("%Y-%m-%d %H:%M", time) }

fn Report.time_if_any(self, time: Moment?) -> Text { time.map(known => @time(known)) else "" }

fn days(span: Duration) -> Text { (span.float_seconds() / 86_400.0).to_fixed(1) }

fn Report.row_name(self, row: Size) -> Text { @harvest.layout.rows[row].name }

fn Report.variety(self, row: Size) -> Text { @harvest.layout.rows[row].variety }

fn Report.rows(self) -> Table {
  var table = Table {
    title: "Rows, as of {@time(@harvest.as_of)}",
    columns: [
      words("row"),
      number("length_m"),
      number("finished_m"),
      number("partly_m"),
      number("untouched_m"),
    ],
  }

  rows = @harvest.rows
  for at, row in rows {
    Lengths { finished, partly, untouched } = row.lengths
    table.add([@row_name(at), "{row.length}", "{finished}", "{partly}", "{untouched}"])
  }

  finished = rows.sum(row => row.lengths.finished)
  partly = rows.sum(row => row.lengths.partly)
  untouched = rows.sum(row => row.lengths.untouched)
  table.notes.push(
    "In all: {finished} m finished, {partly} m partly harvested, {untouched} m untouched."
  )
  table
}

fn Report.varieties(self) -> Table {
  var table = Table {
    title: "Varieties",
    columns: [
      words("variety"),
      number("rows"),
      number("length_m"),
      number("finished_m"),
      number("partly_m"),
      number("untouched_m"),
    ],
  }

  rows = @harvest.rows
  var by_variety = Map<Text, List<Size>>()
  for at in 0..rows.size { by_variety.get_or_insert(@variety(at), []).push(at) }

  for variety, members in by_variety {
    table.add([
      variety,
      "{members.size}",
      "{members.sum(at => Int(rows[at].length))}",
      "{members.sum(at => rows[at].lengths.finished)}",
      "{members.sum(at => rows[at].lengths.partly)}",
      "{members.sum(at => rows[at].lengths.untouched)}",
    ])
  }

  table
}

fn Report.required_plan(self) -> read Plan { @plan else panic("the options require a plan") }

fn Report.ready(self) -> Table {
  var table = Table {
    title: "Work to do",
    columns: [
      words("row"),
      words("variety"),
      words("step"),
      number("length_m"),
      words("ready_at"),
      words("status"),
      words("note"),
    ],
  }

  var left_out = 0
  for job in readiness.jobs(@harvest, @required_plan()) {
    if job.length < @shortest_listed {
      left_out += job.length
      continue
    }

    table.add([
      @row_name(job.row),
      @variety(job.row),
      job.step.name,
      "{job.length}",
      @time(job.ready_at),
      if job.is_ready(@harvest.as_of) { "ready" } else { "drying" },
      note(job.is_doubtful),
    ])
  }

  @note_left_out(edit table, left_out, "jobs")
  @note_missing_rain_log(edit table)
  table
}

fn Report.early(self) -> Table {
  var table = Table {
    title: "Picked up too soon",
    columns: [
      words("row"),
      words("variety"),
      number("length_m"),
      number("hours_early"),
      words("note"),
    ],
  }

  for row, waits in @required_plan().rows {
    early = EarlyPickup.of(@harvest, row, waits) else continue
    table.add([
      @row_name(row),
      @variety(row),
      "{early.length}",
      "{early.worst_shortfall.round_up(1h) / 1h}",
      note(early.is_doubtful),
    ])
  }

  @note_missing_rain_log(edit table)
  table
}

// A table whose lines are about stretches. `columns` go between the place and the mark of doubt.
fn stretch_table(title: Str, columns: List<Column>) -> Table {
  place: List<Column> = [words("row"), number("from_m"), number("to_m")]
  Table { title, columns: place + columns + [words("note")] }
}

fn Report.stretch_line(self, row: Size, stretch: Stretch, cells: List<Text>) -> List<Text> {
  place: List<Text> = [@row_name(row), "{stretch.from}", "{stretch.to}"]
  place + cells + [note(@harvest.rows[row].is_doubtful(stretch.history))]
}

fn note(is_doubtful: Bool) -> Text {
  if is_doubtful { "doubtful" } else { "" }
}

fn Report.drying(self) -> Table {
  var table = stretch_table("Drying times, from shake to pickup or so far", [
    words("shaken"),
    words("swept"),
    words("picked_up"),
    number("least_days"),
    number("most_days"),
  ])
  for at, row in @harvest.rows {
    for stretch in row.stretches {
      for drying in stretch.dryings {
        table.add(@stretch_line(at, stretch, [
          @time(drying.shaken),
          @time_if_any(drying.swept),
          @time_if_any(drying.picked_up),
          days(drying.shortest),
          days(drying.longest),
        ]))
      }
    }
  }

  table
}

fn Report.skipped(self) -> Table {
  var table =
    stretch_table("Skipped stretches", [number("length_m"), words("missed"), words("sign")])
  var left_out = 0
  for skip in skips.find(@harvest) {
    length = skip.to - skip.from
    if length < @shortest_listed {
      left_out += length
      continue
    }

    table.add([
      @row_name(skip.row),
      "{skip.from}",
      "{skip.to}",
      "{length}",
      skip.step.name,
      skip.sign.text,
      note(skip.is_doubtful),
    ])
  }

  @note_left_out(edit table, left_out, "skips")
  table
}

fn Report.note_left_out(self, edit table: Table, metres: Int, kind: Str) {
  if metres > 0 {
    table.notes.push(
      "Not listed: {metres} m in {kind} of under {@shortest_listed} m. --min-skip 1 lists them."
    )
  }
}

fn Report.rained_on(self) -> Table {
  var table = stretch_table("Nuts that lay out in rain", [
    words("first_rain"),
    number("rain_hours"),
    number("rain_mm"),
    words("picked_up"),
  ])
  for at, row in @harvest.rows {
    for stretch in row.stretches {
      for drying in stretch.dryings {
        if not drying.is_rained_on { continue }
        soaking = @harvest.rain_log.soaking(drying.shaken, drying.picked_up else @harvest.as_of)
          else panic("a stretch's times take in those of each of its metres")
        table.add(@stretch_line(at, stretch, [
          @time(soaking.start),
          (soaking.duration.float_seconds() / 3600.0).to_fixed(1),
          soaking.millimetres.to_fixed(1),
          @time_if_any(drying.picked_up),
        ]))
      }
    }
  }

  @note_missing_rain_log(edit table)
  table
}

fn Report.note_missing_rain_log(self, edit table: Table) {
  if not @has_rain_log {
    table.notes.push("No rain log was given. --rain FILE reads one.")
  }
}

fn Report.history(self) -> Table {
  var table = stretch_table("History of each stretch", [
    words("progress"),
    words("step"),
    words("machine"),
    words("time"),
  ])
  for at, row in @harvest.rows {
    for stretch in row.stretches {
      progress = stretch.history.progress.name
      if stretch.history.visits.is_empty() {
        table.add(@stretch_line(at, stretch, [progress, "", "", ""]))
      }

      for visit in stretch.history.visits {
        machine = row.passes[visit.pass].machine
        table.add(@stretch_line(at, stretch, [
          progress,
          visit.step.name,
          machine.name,
          @time(visit.time),
        ]))
      }
    }
  }

  table
}

fn Report.passes(self, title: Str, is_listed: fn(Pass) -> Bool) -> Table {
  var table = Table {
    title,
    columns: [
      words("machine"),
      words("step"),
      words("start"),
      words("end"),
      words("row"),
      words("direction"),
      number("worked_m"),
      words("settled_by"),
      words("other_row"),
    ],
  }

  for journey in @harvest.journeys {
    for pass in journey.passes {
      if not is_listed(pass) { continue }
      table.add([
        pass.machine.name,
        pass.machine.step.name,
        @time(pass.start),
        @time(pass.end),
        @row_name(pass.row),
        if pass.is_forward { "forward" } else { "back" },
        "{pass.metres_worked()}",
        pass.basis.name,
        if pass.basis != :position and pass.rival_row is some(row) { @row_name(row) } else { "" },
      ])
    }
  }

  table
}

fn Report.machines(self) -> Table {
  var table = Table {
    title: "Machines",
    columns: [
      words("machine"),
      words("step"),
      number("fixes"),
      number("strays"),
      number("gaps"),
      number("passes"),
      number("minutes_on_outside_passes"),
    ],
  }

  for journey in @harvest.journeys {
    table.add([
      journey.machine.name,
      journey.machine.step.name,
      "{journey.fixes}",
      "{journey.strays}",
      "{journey.gaps}",
      "{journey.passes.size}",
      (journey.time_astray.float_seconds() / 60.0).to_fixed(0),
    ])
    if journey.lost_lines > 0 { table.notes.push(no_position_note(journey)) }
  }

  table
}

fn no_position_note(journey: Journey) -> Text {
  machine = journey.machine
  noun = if journey.lost_lines == 1 { "line" } else { "lines" }
  "No position: {journey.lost_lines} {noun} from {machine.name} ({machine.step.name})."
}
