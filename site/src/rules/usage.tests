import ./fixtures { day, entry, log_of, spell }
import ./kitchen
import ./measure
import ./spells { Spell }

// Learns from a run of cylinders, each given as its ordinary, busy and away days. One more cylinder
// is left connected.
fn learned_from(cylinders: [(Int, Int, Int)]) -> Usage {
  var log = log_of([(:changed, 0)]), diary_spells = List<Spell>(), at = 0
  for (ordinary, busy, away) in cylinders {
    if busy > 0 { diary_spells.push(spell(:guests, at, at + busy - 1)) }
    if away > 0 {
      diary_spells.push(spell(:away, at + busy, at + busy + away - 1))
    }

    at += ordinary + busy + away
    log.add(entry(:changed, at))
  }

  learn(measure.measure(kitchen.replay(log, :not_said), diary_spells), 40)
}

fn plain(lives: [Int]) -> Usage { learned_from(lives.map(life => (life, 0, 0))) }

test "until a cylinder is finished, the family's guess stands" {
  usage = plain([])
  expect usage.capacity == Capacity { low: 3000, typical: 4000, high: 5000 }
  expect usage.cylinders_used == 0 and not usage.is_busy_cost_learned
}

test "the range narrows as cylinders agree" {
  expect plain([30]).capacity == Capacity { low: 2550, typical: 3000, high: 3450 }
  expect plain([30, 30]).capacity == Capacity { low: 2760, typical: 3000, high: 3240 }
  expect plain([30, 28, 32]).capacity == Capacity { low: 2680, typical: 3000, high: 3320 }
}

test "days away don't make a cylinder look longer" {
  expect learned_from([(30, 0, 20)]).capacity.typical == 3000
}

test "the cost of a busy day is learned from cylinders that differ in them" {
  // A busy day really costs two ordinary ones. The spread is 200, and the guess of 150 weighs 8.
  usage = learned_from([(40, 0, 0), (20, 10, 0), (0, 20, 0)])
  expect usage.busy_cost == (200 * 200 + 8 * 150) / 208 and usage.is_busy_cost_learned
  expect usage.verdicts == [:usual, :usual, :usual]
}

test "cylinders with equal numbers of busy days say nothing of their cost" {
  usage = learned_from([(30, 4, 0), (26, 4, 0)])
  expect usage.busy_cost == 150 and not usage.is_busy_cost_learned
}

test "a busy day never costs less than an ordinary one" {
  expect learned_from([(30, 0, 0), (30, 10, 0)]).busy_cost == 100
}

test "a short-lived cylinder is pointed out, and left out of the estimate" {
  usage = plain([30, 23, 30, 24, 30])
  expect usage.verdicts == [:usual, :short, :usual, :usual, :usual]
  expect usage.capacity.typical == 2850 and usage.cylinders_used == 4
}

test "a short-lived cylinder doesn't distort the cost of a busy day" {
  usage = learned_from([(40, 0, 0), (15, 0, 0), (20, 10, 0), (0, 20, 0)])
  expect usage.verdicts == [:usual, :short, :usual, :usual] and usage.busy_cost == 198
}

test "a cylinder that fed a wedding looks short-lived, unless others show what a busy day burns" {
  expect learned_from([(40, 0, 0), (41, 0, 0), (4, 12, 0)]).verdicts == [:usual, :usual, :short]
  expect learned_from([(40, 0, 0), (41, 0, 0), (40, 0, 0), (25, 5, 0), (4, 12, 0)]).verdicts
    == List.filled(5, Verdict.usual)
}

test "if the last cylinder was short-lived, the range allows for another" {
  expect plain([30, 30, 18]).capacity == Capacity { low: 1800, typical: 3000, high: 3240 }
}

test "a changeover that was never logged doesn't stretch the forecast" {
  usage = plain([30, 61, 30, 30])
  expect usage.verdicts[1] is :long and usage.capacity.high == 3120
}

test "where half are short, the forecast goes by the short half" {
  usage = plain([35, 35, 15, 15])
  expect usage.verdicts == [:long, :long, :usual, :usual] and usage.capacity.typical == 1500
}

test "a leak that goes on is pointed out until it's half of the others among the last eight" {
  for short in 1..=5 {
    lives = List.filled(9, 35) + List.filled(short, 15)
    log = log_of(List.filled_by(lives.size + 1, i => (:changed, lives[..i].sum())))
    found = latest_fell_short_of(measure.measure(kitchen.replay(log, :not_said), []), 150)
    expect found == if short <= 4 { some(3500) } else { none }
  }
}

test "two cylinders are too few to call either odd" {
  expect plain([30, 10]).verdicts == [:usual, :usual]
}

test "a cylinder that was never lit teaches nothing" {
  usage = learned_from([(0, 0, 9)])
  expect usage.verdicts == [:never_lit] and usage.capacity.typical == 4000
}

test "only the last eight cylinders count" {
  usage = plain([35] + List.filled(8, 30))
  expect usage.verdicts[..2] == [:too_old, :usual] and usage.capacity.typical == 3000
}

type FewDays = Int where 0 <= it <= 60

// A longer history could run past 2099, where the diary takes no entries.
type History = List<(FewDays, FewDays, FewDays)> where it.size <= 100

test "any history gives a range that's drawn from the cylinders that are called usual" (
  cylinders: History,
) {
  usage = learned_from(cylinders.map(((a, b, c)) => (Int(a), Int(b), Int(c))))
  expect usage.cylinders_used == usage.verdicts.count(verdict => verdict is :usual)
  if usage.verdicts.any(verdict => verdict is :short | :long) { expect usage.cylinders_used > 0 }
}

// Cylinders hold 30 ordinary days, and each visit is two busy days that burn three of them.
type Visits = Int where 0 <= it <= 7
type SoundOnes = List<Visits> where 2 <= it.size <= 7
type OddLife = Int where 1 <= it <= 90

test "whoever came to stay, one odd cylinder is pointed out and teaches nothing" (
  sound: SoundOnes,
  odd_visits: Visits,
  odd_life: OddLife,
) {
  if 24 <= odd_life <= 45 { return }
  place = each(0..=sound.size)
  visits = min(odd_visits, odd_life / 3)
  var cylinders = sound.map(it => (30 - 3 * it, 2 * it, 0))
  cylinders.insert(place, (odd_life - 3 * visits, 2 * visits, 0))

  var verdicts = List.filled(sound.size, Verdict.usual)
  verdicts.insert(place, if odd_life < 30 { :short } else { :long })
  usage = learned_from(cylinders)
  expect usage.verdicts == verdicts
  expect usage.busy_cost == 150 and usage.capacity.typical == 3000
}

test "the range is the counted cylinders', with the margins that the README gives" (
  cylinders: History,
) {
  usage = learned_from(cylinders.map(((a, b, c)) => (Int(a), Int(b), Int(c))))
  var counted = List<Int>(), last = 0
  for i, (ordinary, busy, _) in cylinders.filter(((a, b, c)) => a + b + c > 0) {
    last = ordinary * 100 + busy * usage.busy_cost
    if usage.verdicts[i] is :usual { counted.push(last) }
  }

  lives = counted.sorted()
  typical = if lives.is_empty() { 4000 } else { lives.sum() / lives.size }
  margin = typical * [25, 15, 8, 4][min(lives.size, 3)] / 100
  low = max(0, (lives.first() else typical) - margin)
  expect usage.capacity.typical == typical
  expect usage.capacity.high == (lives.last() else typical) + margin
  expect usage.capacity.low == if last > 0 { min(low, last) } else { low }
}

type Sample = List<(FewDays, FewDays)> where it.size <= 8

// This tries every cost, where the code solves for it. That's rounded down, so it may be one less.
test "no cost of a busy day makes the cylinders agree better than the fitted one" (sample: Sample) {
  cylinders = sample.map(((ordinary, busy)) => Tally { ordinary, busy })
  best = List.filled_by(301, i => 100 + i).min_by(cost => disagreement(cylinders, cost))
  fitted = fit_busy_cost(cylinders)
  expect best == fitted or best == fitted + 1
}

// The squares of how far each cylinder is from their mean, and of how far the cost is from the
// guess.
fn disagreement(cylinders: [Tally], cost: Int) -> Int {
  count = max(1, cylinders.size)
  lives = cylinders.map(days => days.ordinary * 100 + days.busy * cost)
  lives.sum(life => (count * life - lives.sum()).pow(2)) + count * count * 8 * (cost - 150).pow(2)
}
