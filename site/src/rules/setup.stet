// Turns the answers on the first screen into a diary.
import ./days { Day }
import ./diary { Diary }
import ./logbook { Entry, Given, Logbook }
import ./settings { Settings }

pub data Answers { connected: Day, spare_arrived: Day?, last_booked: Day?, settings: Settings }

pub fn first_diary(answers: Answers) -> Diary {
  var log = Logbook()
  log.add(Entry { day: answers.connected, event: :changed, given: :cylinder_in_use })
  if answers.spare_arrived is some(day) { log.add(Entry { day, event: :delivered, given: :spare }) }

  // With no spare, a booking from before the changeover was for the cylinder in use, and needs no
  // mark.
  if answers.last_booked is some(day) {
    given: Given? = if answers.spare_arrived is none { none } else { :booking }
    log.add(Entry { day, event: :booked, given })
  }

  Diary { settings: answers.settings, log, spells: [] }
}
