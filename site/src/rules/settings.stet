// What the family tells the diary about its dealer and its kitchen.
import json { Json }
import ./usage { GuessedLife }

pub type WaitingDays = Int where 0 <= it <= 120, "Give a number of days from 0 to 120."
pub type FewDays = Int where 0 <= it <= 30, "Give a number of days from 0 to 30."

// Dealers differ over which day the waiting period starts from.
pub type WaitingFrom = booking | delivery

pub table CylinderSize | label: Str | grams: Int {
  kg_5                 | "5 kg"     | 5_000
  kg_10                | "10 kg"    | 10_000
  kg_14_2              | "14.2 kg"  | 14_200
  kg_19                | "19 kg"    | 19_000
}

// How many cylinders the family owns. The dealer leaves a full one only in exchange for one of
// them.
pub table Owned | label: Str | count: Int? {
  not_said      | "Not said" | none
  one           | "One"      | 1
  two           | "Two"      | 2
}

// The day of the week on which the dealer takes no bookings. Monday is weekday 1.
pub table DayOff | label: Str  | weekday: Int? {
  no_day         | "None"      | none
  monday         | "Monday"    | 1
  tuesday        | "Tuesday"   | 2
  wednesday      | "Wednesday" | 3
  thursday       | "Thursday"  | 4
  friday         | "Friday"    | 5
  saturday       | "Saturday"  | 6
  sunday         | "Sunday"    | 7
}

pub data Settings {
  waiting_days: WaitingDays = 21,
  waiting_from: WaitingFrom = :delivery,
  // How long before the gas could run out the refill should be in the house.
  margin_days: FewDays = 2,
  guessed_life: GuessedLife = 35,
  guessed_delay: FewDays = 4,
  size: CylinderSize = :kg_14_2,
  owned: Owned = :not_said,
  day_off: DayOff = :no_day,
}

pub Settings is Json
