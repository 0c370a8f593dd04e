// Learns how long the dealer takes from a booking to its delivery.
import ./kitchen { Refill }
import ./settings { FewDays }

pub const refills_remembered = 6

// A quick delivery or two could be luck, so until there are this many the guess counts as well.
pub const refills_to_trust = 3

pub data Delays { quickest: Int, usual: Int, slowest: Int, refills_used: Size }
  where 0 <= quickest <= usual <= slowest

pub fn delay_of(refill: Refill) -> Int { refill.delivered - refill.booked }

pub fn recent(refills: [Refill]) -> [Refill] {
  refills[max(0, refills.size - refills_remembered)..]
}

pub fn learn(refills: [Refill], guess: FewDays) -> Delays {
  claim result.are_learned_from(refills.map(it => it.delivered - it.booked), guess)

  delays = recent(refills).map(delay_of)
  slowest = delays.max()
    else return Delays { quickest: 0, usual: guess, slowest: guess, refills_used: 0 }
  in_order = delays.sorted()
  Delays {
    quickest: in_order[0],
    usual: in_order[delays.size / 2],
    slowest: if delays.size < refills_to_trust { max(slowest, guess) } else { slowest },
    refills_used: delays.size,
  }
}

// The slowest is the longest of the last six, and of the guess too until there are three. The usual
// is the middle one, or the longer of two. The quickest is the least, or 0 if none was timed.
pub spec fn Delays.are_learned_from(self, all: [Int], guess: Int) -> Bool {
  timed = all[max(0, all.size - 6)..]
  counted = if timed.size < 3 { timed + [guess] } else { timed }
  @refills_used == timed.size
    and counted.has(@slowest)
    and (every delay in counted { delay <= @slowest })
    and (if timed.is_empty() { @quickest == 0 } else { timed.has(@quickest) })
    and (every delay in timed { @quickest <= delay })
    and @usual == if timed.is_empty() { guess } else { timed.sorted()[timed.size / 2] }
}
