// Learns how long a cylinder lasts, and how much more a busy day burns than an ordinary one.
import ./measure { Measurement }
import ./spells { BusyCost, Tally, max_busy_cost, ordinary_cost }

// Habits change, so only this many of the latest cylinders count.
pub const cylinders_remembered = 8

// With fewer cylinders than this, there's no telling which one is odd.
pub const cylinders_to_judge = 3

// A cylinder is short-lived below this percentage of the middle one, and too long above the next.
pub const short_percent = 80
pub const long_percent = 150

// A busy day is taken to cost this until the cylinders say otherwise. The weight holds the guess
// against chance: it counts as much as two cylinders that differ by four busy days.
const guessed_busy_cost = 150
const weight_of_guess = 8

// How much gas a cylinder holds, where an ordinary day burns `ordinary_cost`.
pub data Capacity { low: Int, typical: Int, high: Int }
  where 0 <= low <= typical <= high and typical > 0

pub data Usage {
  capacity: Capacity,
  busy_cost: BusyCost = guessed_busy_cost,
  is_busy_cost_learned: Bool = false,
  cylinders_used: Size = 0,
  // There's one for each measurement, in the same order.
  verdicts: List<Verdict> = [],
}

// One that's `long` probably hides a changeover or a trip that wasn't logged.
pub type Verdict = usual | short | long | never_lit | too_old

pub type GuessedLife = Int where 5 <= it <= 365, "Give a number of days from 5 to 365."

pub fn learn(measurements: [Measurement], guessed_life: GuessedLife) -> Usage {
  claim result.verdicts.size == measurements.size

  // The range never counts on more gas than the last cylinder really gave.
  claim if measurements.last() is some(last) and last.days.days_at_home() > 0 {
    result.capacity.low <= last.days.gas(result.busy_cost)
  }

  oldest = max(0, measurements.size - cylinders_remembered)
  recent = measurements[oldest..].map(it => it.days).filter(days => days.days_at_home() > 0)

  trusted = without_odd_ones(recent)
  busy_cost = fit_busy_cost(trusted)
  kept = usual_ones(recent, busy_cost).map(days => days.gas(busy_cost))
  lives = recent.map(days => days.gas(busy_cost))

  // A short-lived cylinder is left out, but if it's the last one, its leak may still be there.
  var capacity = capacity_of(kept) else guessed_capacity(guessed_life)
  if measurements.last() is some(last) and last.days.days_at_home() > 0 {
    capacity.low = min(capacity.low, last.days.gas(busy_cost))
  }

  Usage {
    capacity,
    busy_cost,
    is_busy_cost_learned: trusted.any(days => days.busy != trusted[0].busy),
    cylinders_used: kept.size,
    verdicts: List.filled_by(measurements.size, i => {
      if i < oldest { :too_old } else { judge(measurements[i].days.gas(busy_cost), lives) }
    }),
  }
}

// Every cylinder holds the same gas, so each extra busy day takes the place of some ordinary ones.
// This finds how many by least squares, drawn toward the guess while there's little to go on.
fn fit_busy_cost(cylinders: [Tally]) -> BusyCost {
  count = cylinders.size
  if count == 0 { return guessed_busy_cost }

  busy = cylinders.sum(days => Int(days.busy))
  ordinary = cylinders.sum(days => Int(days.ordinary))
  spread = count * cylinders.sum(days => Int(days.busy) * days.busy) - busy * busy
  displaced = busy * ordinary - count * cylinders.sum(days => Int(days.busy) * days.ordinary)
  weight = count * weight_of_guess
  cost = (displaced * ordinary_cost + weight * guessed_busy_cost) / (spread + weight)
  cost.clamp(ordinary_cost, max_busy_cost)
}

// An odd cylinder distorts the cost of a busy day, which can make a sound one look odd. A second
// look, with the cost fitted to the rest, lets the sound one back in.
fn without_odd_ones(cylinders: [Tally]) -> List<Tally> {
  at_first_look = usual_ones(cylinders, fit_busy_cost(cylinders))
  usual_ones(cylinders, fit_busy_cost(at_first_look))
}

fn usual_ones(cylinders: [Tally], busy_cost: BusyCost) -> List<Tally> {
  lives = cylinders.map(days => days.gas(busy_cost))
  cylinders.filter(days => judge(days.gas(busy_cost), lives) is :usual)
}

// The median is the yardstick, since the odd cylinder itself hardly moves it.
fn judge(life: Int, lives: [Int]) -> Verdict {
  if life == 0 { return :never_lit }
  if lives.size < cylinders_to_judge { return :usual }

  median = lives.sorted()[(lives.size - 1) / 2]
  if life * 100 < median * short_percent { return :short }
  if life * 100 > median * long_percent { :long } else { :usual }
}

// The range runs from the shortest life to the longest, and a little further each way.
fn capacity_of(lives: [Int]) -> Capacity? {
  shortest = try lives.min()
  longest = try lives.max()
  typical = lives.sum() / lives.size
  margin = typical * margin_percent(lives.size) / 100
  Capacity { low: max(0, shortest - margin), typical, high: longest + margin }
}

fn guessed_capacity(life: GuessedLife) -> Capacity {
  typical = life * ordinary_cost
  margin = typical * margin_percent(0) / 100
  Capacity { low: typical - margin, typical, high: typical + margin }
}

table margin_percent(cylinders: Size) -> Int {
  0    => 25
  1    => 15
  2    => 8
  else => 4
}
