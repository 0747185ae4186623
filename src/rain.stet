// The rain log, and what fell between two times.
import zone { Zone }
import ./input { Mistake }

pub data Spell { start: Moment, end: Moment, millimetres: F64 }

// Returns the spells in time order. Lines that record no rain are left out.
pub fn read(text: Str, local: Zone) -> List<Spell> {
  var found = List<(Spell, Int)>()
  input.each_record(text, ["start", "end", "mm"], record => {
    spell = Spell {
      start: record.time("start", local),
      end: record.time("end", local),
      millimetres: record.number("mm", 0.0, 100_000.0),
    }

    if spell.end <= spell.start { fail record.mistake("end must be after start") }
    if spell.millimetres > 0.0 { found.push((spell, record.line())) }
  })

  found.sort_by(((spell, _)) => spell.start)
  for at in 1..found.size {
    (earlier, earlier_line) = found[at - 1]
    (spell, line) = found[at]
    if spell.start < earlier.end {
      fail Mistake { line, message: "this rain overlaps the rain on line {earlier_line}" }
    }
  }

  found.map(((spell, _)) => spell)
}

pub spec fn is_raining(spell: Spell, time: Moment) -> Bool { spell.start <= time < spell.end }

fn Spell.falls_between(self, from: Moment, to: Moment) -> Bool {
  claim result == any time: Moment { from <= time < to and is_raining(self, time) }

  first = max(from, @start)
  first < min(to, @end)
}

pub fn fell_between(spells: [Spell], from: Moment, to: Moment) -> Bool {
  // Nuts were rained on if, and only if, it was raining at some moment while they lay out.
  claim result == any spell in spells {
    any time: Moment { from <= time < to and is_raining(spell, time) }
  }

  spells.any(spell => spell.falls_between(from, to))
}

// The rain between two times.
pub data Soaking { start: Moment, duration: Duration, millimetres: F64 }

// A spell that's only partly between the times is taken to have fallen evenly.
pub fn soaking(spells: [Spell], from: Moment, to: Moment) -> Soaking? {
  during = spells.filter(spell => spell.falls_between(from, to))
  var total = Soaking {
    start: max(from, (try during.first()).start),
    duration: 0s,
    millimetres: 0.0,
  }

  for spell in during {
    overlap = min(to, spell.end) - max(from, spell.start)
    total.duration += overlap
    total.millimetres += spell.millimetres * overlap.float_seconds()
      / (spell.end - spell.start).float_seconds()
  }

  total
}
