// Which cylinders are in the house now, out of all that the diary has known.
import ./kitchen { Cylinder, Kitchen }

// A family may own an empty one from before its diary began.
pub type Stocked = numbered(number: Int, state: Cylinder) | undated_empty

pub fn in_the_house(home: Kitchen) -> List<Stocked> {
  // There are as many as the family owns, and only empty ones are left out or made up.
  claim if home.owned.count is some(count) { result.size == count }
  claim result.count(it => it is :numbered(_, :full(_))) == home.full_count()
  claim result.count(it => it is :numbered(_, :connected(_)))
    == if home.connected_since() is none { 0 } else { 1 }

  all = List.filled_by(home.cylinders.size, i => Stocked.numbered(i + 1, home.cylinders[i]))
  count = home.owned.count else return all.filter(it => not was_taken_away(it, home))

  // Each delivery took the oldest empty.
  dated = min(count, all.size)
  List.filled(count - dated, Stocked.undated_empty) + all[all.size - dated..]
}

// With no number to go by, the dealer takes all of the empty ones away with each delivery.
fn was_taken_away(cylinder: Stocked, home: Kitchen) -> Bool {
  :numbered(_, :empty(_, until)) = cylinder else return false
  latest = home.last_delivery else return false
  until <= latest.day
}
