// Turns the answers on the first screen into a diary.
import ./days { Day }
import ./diary { Diary }
import ./logbook { Entry, Logbook }
import ./settings { Settings }

pub data Answers { connected: Day, spare_arrived: Day?, last_booked: Day?, settings: Settings }

pub fn first_diary(answers: Answers) -> Diary {
  var log = Logbook()
  log.add(Entry { day: answers.connected, event: :changed })
  if answers.last_booked is some(day) { log.add(Entry { day, event: :booked }) }
  if answers.spare_arrived is some(day) {
    log.add(Entry { day, event: :delivered })

    // The changeover would use up a spare that came before it, so it needs a delivery of its own.
    // That goes before the last booking too, or it would be timed as the answer to it.
    if day <= answers.connected {
      before = max(days.first_day, min(day, answers.last_booked else day) - 1)
      log.add(Entry { day: before, event: :delivered, note: "Already in the house" })
    }
  }

  Diary { settings: answers.settings, log, spells: [] }
}
