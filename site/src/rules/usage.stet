// Learns how long a cylinder lasts, and how much more a busy day burns than an ordinary one.
import ./measure { Measurement }
import ./spells { BusyCost, Tally, max_busy_cost, ordinary_cost }

// Habits change, so only this many of the latest cylinders count.
pub const cylinders_remembered = 8

// With fewer cylinders than this, there's no telling which one is odd.
pub const cylinders_to_judge = 3

// A cylinder is short-lived below this percentage of the middle one, and too long above the next.
pub const short_percent = 80
pub const long_percent = 150

// A busy day is taken to cost this until the cylinders say otherwise. The weight holds the guess
// against chance: it counts as much as two cylinders that differ by four busy days.
const guessed_busy_cost = 150
const weight_of_guess = 8

// How much gas a cylinder holds, where an ordinary day burns `ordinary_cost`.
pub data Capacity { low: Int, typical: Int, high: Int }
  where 0 <= low <= typical <= high and typical > 0

pub data Usage {
  capacity: Capacity,
  busy_cost: BusyCost = guessed_busy_cost,
  is_busy_cost_learned: Bool = false,
  cylinders_used: Size = 0,
  // There's one for each measurement, in the same order.
  verdicts: List<Verdict> = [],
}

// One that's `long` probably hides a changeover or a trip that wasn't logged.
pub type Verdict = usual | short | long | never_lit | too_old

pub type GuessedLife = Int where 5 <= it <= 365, "Give a number of days from 5 to 365."

pub fn learn(measurements: [Measurement], guessed_life: GuessedLife) -> Usage {
  claim result.verdicts.size == measurements.size

  // The range never counts on more gas than the last cylinder really gave.
  claim if measurements.last() is some(last) and last.days.days_at_home() > 0 {
    result.capacity.low <= last.days.gas(result.busy_cost)
  }

  // Until a cylinder is finished, it's the family's guess give or take a quarter.
  claim if measurements.is_empty() {
    result.capacity.low == guessed_life * 75
      and result.capacity.typical == guessed_life * 100
      and result.capacity.high == guessed_life * 125
  }

  // Each of the last eight is judged against the middle one of those that were lit.
  claim every i, verdict in result.verdicts {
    if i < measurements.size - 8 {
      verdict is :too_old
    } else {
      is_deserved(
        verdict,
        gas_given(measurements[i].days, result.busy_cost),
        recent_lives(measurements, result.busy_cost),
      )
    }
  }

  // The range covers every cylinder that's counted.
  claim every i, verdict in result.verdicts {
    if verdict is :usual {
      result.capacity.low
        <= gas_given(measurements[i].days, result.busy_cost)
        <= result.capacity.high
    }
  }

  oldest = max(0, measurements.size - cylinders_remembered)
  recent = measurements[oldest..].map(it => it.days).filter(days => days.days_at_home() > 0)

  trusted = without_odd_ones(recent)
  busy_cost = fit_busy_cost(trusted)
  kept = usual_ones(recent, busy_cost).map(days => days.gas(busy_cost))
  lives = recent.map(days => days.gas(busy_cost))

  prove every i in oldest..measurements.size {
    days = measurements[i].days
    if judge(days.gas(busy_cost), lives) is :usual { kept.has(days.gas(busy_cost)) }
  } by {
    prove if measurements[i].days.days_at_home() > 0 { recent.has(measurements[i].days) }
  }

  // A short-lived cylinder is left out, but if it's the last one, its leak may still be there.
  var capacity = capacity_of(kept) else guessed_capacity(guessed_life)
  if measurements.last() is some(last) and last.days.days_at_home() > 0 {
    capacity.low = min(capacity.low, last.days.gas(busy_cost))
  }

  Usage {
    capacity,
    busy_cost,
    is_busy_cost_learned: trusted.any(days => days.busy != trusted[0].busy),
    cylinders_used: kept.size,
    verdicts: List.filled_by(measurements.size, i => {
      if i < oldest { :too_old } else { judge(measurements[i].days.gas(busy_cost), lives) }
    }),
  }
}

pub spec fn gas_given(days: Tally, busy_cost: BusyCost) -> Int {
  days.ordinary * 100 + days.busy * busy_cost
}

pub spec fn recent_lives(measurements: [Measurement], busy_cost: BusyCost) -> [Int] {
  measurements[max(0, measurements.size - 8)..]
    .map(it => it.days)
    .filter(days => days.ordinary + days.busy > 0)
    .map(days => gas_given(days, busy_cost))
}

pub spec fn is_deserved(verdict: Verdict, life: Int, lives: [Int]) -> Bool {
  if life == 0 { return verdict is :never_lit }
  if lives.size < 3 { return verdict is :usual }

  middle = lives.sorted()[(lives.size - 1) / 2]
  match verdict {
    :short => 5 * life < 4 * middle
    :long => 2 * life > 3 * middle
    :usual => 4 * middle <= 5 * life and 2 * life <= 3 * middle
    :never_lit | :too_old => false
  }
}

// What the middle one of the other recent cylinders gave, if the latest fell short of it. A leak
// that goes on drags down the middle that the verdicts go by, so this leaves the latest out of it.
pub fn latest_fell_short_of(measurements: [Measurement], busy_cost: BusyCost) -> Int? {
  claim is_the_shortfall(result, measurements, busy_cost)

  // However the middle is found, a cylinder that falls short of most of the others isn't let off.
  claim if measurements.last() is some(last) {
    (gas, before) = (gas_given(last.days, busy_cost), lives_before_latest(measurements, busy_cost))
    if gas > 0 and before.size >= 2 and is_short_of_most(gas, before) { result is not none }
  }

  latest = (try measurements.last()).days.gas(busy_cost)
  others = measurements[max(0, measurements.size - cylinders_remembered)..measurements.size - 1]
    .map(it => it.days)
    .filter(days => days.days_at_home() > 0)
    .map(days => days.gas(busy_cost))
  if latest == 0 or others.size + 1 < cylinders_to_judge { return none }

  proof most_include_the_middle(latest, others)
  middle = middle_of(others)
  if is_short(latest, middle) { middle } else { none }
}

pub spec fn is_the_shortfall(
  found: Int?,
  measurements: [Measurement],
  busy_cost: BusyCost,
) -> Bool {
  latest = measurements.last() else return found is none
  life = gas_given(latest.days, busy_cost)
  others = lives_before_latest(measurements, busy_cost).sorted()
  if life > 0 and others.size >= 2 and 5 * life < 4 * others[(others.size - 1) / 2] {
    found == others[(others.size - 1) / 2]
  } else {
    found is none
  }
}

// The lit ones among the last eight, apart from the latest.
spec fn lives_before_latest(measurements: [Measurement], busy_cost: BusyCost) -> [Int] {
  measurements[max(0, measurements.size - 8)..max(0, measurements.size - 1)]
    .map(it => it.days)
    .filter(days => days.ordinary + days.busy > 0)
    .map(days => gas_given(days, busy_cost))
}

spec fn is_short_of_most(gas: Int, others: [Int]) -> Bool {
  2 * others.count(it => 5 * gas < 4 * it) > others.size
}

proof fn most_include_the_middle(gas: Int, others: [Int]) {
  require others.size <= 7
  claim if is_short_of_most(gas, others) { 5 * gas < 4 * others.sorted()[(others.size - 1) / 2] }

  if others.size > 0 {
    (sorted, half) = (others.sorted(), (others.size + 1) / 2)
    prove others.count(it => 5 * gas < 4 * it) == sorted.count(it => 5 * gas < 4 * it)

    // If the middle one weren't that long, none of the first half would be.
    prove sorted == sorted[..half] + sorted[half..]
  }
}

// Every cylinder holds the same gas, so each extra busy day takes the place of some ordinary ones.
// This finds how many by least squares, drawn toward the guess while there's little to go on.
fn fit_busy_cost(cylinders: [Tally]) -> BusyCost {
  count = cylinders.size
  if count == 0 { return guessed_busy_cost }

  busy = cylinders.sum(days => Int(days.busy))
  ordinary = cylinders.sum(days => Int(days.ordinary))
  spread = count * cylinders.sum(days => Int(days.busy) * days.busy) - busy * busy
  displaced = busy * ordinary - count * cylinders.sum(days => Int(days.busy) * days.ordinary)
  weight = count * weight_of_guess
  cost = (displaced * ordinary_cost + weight * guessed_busy_cost) / (spread + weight)
  cost.clamp(ordinary_cost, max_busy_cost)
}

// A cost that's fitted to an odd cylinder explains it away, so the first look goes by the guess.
// That can make a sound one look odd, and a second look, with the cost fitted to those that passed,
// lets it back in.
fn without_odd_ones(cylinders: [Tally]) -> List<Tally> {
  at_first_look = usual_ones(cylinders, guessed_busy_cost)
  usual_ones(cylinders, fit_busy_cost(at_first_look))
}

fn usual_ones(cylinders: [Tally], busy_cost: BusyCost) -> List<Tally> {
  lives = cylinders.map(days => days.gas(busy_cost))
  cylinders.filter(days => judge(days.gas(busy_cost), lives) is :usual)
}

// The median is the yardstick, since the odd cylinder itself hardly moves it.
fn judge(life: Int, lives: [Int]) -> Verdict {
  if life == 0 { return :never_lit }
  if lives.size < cylinders_to_judge { return :usual }

  median = middle_of(lives)
  if is_short(life, median) { return :short }
  if life * 100 > median * long_percent { :long } else { :usual }
}

// Of two in the middle, the shorter counts.
fn middle_of(lives: [Int]) -> Int { lives.sorted()[(lives.size - 1) / 2] }

fn is_short(life: Int, middle: Int) -> Bool { life * 100 < middle * short_percent }

// The range runs from the shortest life to the longest, and a little further each way.
fn capacity_of(lives: [Int]) -> Capacity? {
  shortest = try lives.min()
  longest = try lives.max()
  typical = lives.sum() / lives.size
  margin = typical * margin_percent(lives.size) / 100
  Capacity { low: max(0, shortest - margin), typical, high: longest + margin }
}

fn guessed_capacity(life: GuessedLife) -> Capacity {
  typical = life * ordinary_cost
  margin = typical * margin_percent(0) / 100
  Capacity { low: typical - margin, typical, high: typical + margin }
}

table margin_percent(cylinders: Size) -> Int {
  0    => 25
  1    => 15
  2    => 8
  else => 4
}
