// The rain log, and what fell between two times.
import zone { Zone }
import ./input { Mistake }

pub data Spell { start: Moment, end: Moment, millimetres: F64 } where start < end

pub type RainLog { pub readonly spells: List<Spell> }
  claim are_in_order(@spells)

// Each spell ends before the next begins.
spec fn are_in_order(spells: [Spell]) -> Bool {
  every later, spell in spells {
    every earlier in 0..later { spells[earlier].end <= spell.start }
  }
}

pub fn RainLog.dry() -> RainLog { RainLog { spells: [] } }

// Lines that record no rain are left out.
pub fn read(text: Str, local: Zone) -> RainLog {
  var found = List<(Spell, Int)>()
  input.each_record(text, ["start", "end", "mm"], record => {
    (start, end) = (record.time("start", local), record.time("end", local))
    millimetres = record.number("mm", 0.0, 100_000.0)
    if end <= start { fail record.mistake("end must be after start") }
    if millimetres > 0.0 {
      found.push((Spell { start, end, millimetres }, record.line()))
    }
  })

  found.sort_by(((spell, _)) => spell.start)
  spells = found.map(((spell, _)) => spell)
  for at in 1..spells.size {
    if spells[at].start < spells[at - 1].end {
      fail Mistake {
        line: found[at].1,
        message: "this rain overlaps the rain on line {found[at - 1].1}",
      }
    }
  }

  RainLog { spells }
}

pub spec fn is_raining(spell: Spell, time: Moment) -> Bool { spell.start <= time < spell.end }

// The spells that fall between two times, in whole or in part.
fn RainLog.between(self, from: Moment, to: Moment) -> [Spell] {
  claim result.is_empty() == every spell in @spells { min(to, spell.end) <= max(from, spell.start) }

  if to <= from { return [] }
  later = @spells[@spells.partition_point(spell => spell.end <= from)..]
  later[..later.partition_point(spell => spell.start < to)]
}

pub fn RainLog.fell_between(self, from: Moment, to: Moment) -> Bool {
  // Nuts were rained on if, and only if, it was raining at some moment while they lay out.
  claim result == any spell in @spells {
    any time: Moment { from <= time < to and is_raining(spell, time) }
  }

  not @between(from, to).is_empty()
}

pub spec fn falls_between(spell: Spell, from: Moment, to: Moment) -> Bool {
  max(from, spell.start) < min(to, spell.end)
}

// The last spell that falls between two times, with its whole logged length.
pub fn RainLog.last_between(self, from: Moment, to: Moment) -> Spell? {
  claim if result is some(last) {
    any spell in @spells { spell.end == last.end and falls_between(spell, from, to) }
  }

  claim every spell in @spells {
    if falls_between(spell, from, to) { result is some(last) and spell.end <= last.end }
  }

  @between(from, to).last()
}

// The rain between two times.
pub data Soaking { start: Moment, duration: Duration, millimetres: F64 }

// A spell that's only partly between the times is taken to have fallen evenly.
pub fn RainLog.soaking(self, from: Moment, to: Moment) -> Soaking? {
  during = @between(from, to)
  var total = Soaking {
    start: max(from, (try during.first()).start),
    duration: 0s,
    millimetres: 0.0,
  }

  for spell in during {
    overlap = min(to, spell.end) - max(from, spell.start)
    total.duration += overlap
    total.millimetres += spell.millimetres * overlap.float_seconds()
      / (spell.end - spell.start).float_seconds()
  }

  total
}
