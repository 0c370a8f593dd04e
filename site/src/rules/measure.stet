// Turns finished cylinders into measurements, which are all that the diary learns from.
import ./days { Day }
import ./kitchen { Cylinder, Kitchen }
import ./spells { Spell, Tally }

// One cylinder's whole life. No other module can make one, so there's none for a cylinder in use.
pub type Measurement { pub readonly since: Day, pub readonly until: Day, pub readonly days: Tally }

// Oldest first.
pub fn measure(kitchen: Kitchen, diary_spells: [Spell]) -> List<Measurement> {
  claim result.size == kitchen.empty_count
  claim every i, measured in result {
    kitchen.cylinders[i] == Cylinder.empty(measured.since, measured.until)
  }

  claim every measured in result {
    measured.days.counts(diary_spells, measured.since, measured.until)
  }

  var measurements = List<Measurement>()
  for cylinder in kitchen.cylinders {
    :empty(since, until) = cylinder else break
    measurements.push(Measurement { since, until, days: spells.tally(diary_spells, since, until) })
  }

  measurements
}
