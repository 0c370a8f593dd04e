// Turns the answers on the first screen into a diary.
import ./days { Day }
import ./diary { Diary }
import ./logbook { Entry, Logbook }
import ./settings { Settings }

pub data Answers { connected: Day, spare_arrived: Day?, last_booked: Day?, settings: Settings }

pub fn first_diary(answers: Answers) -> Diary {
  var log = Logbook()
  log.add(Entry { day: answers.connected, event: :changed })
  if answers.last_booked is some(day) { log.add(Entry { day, event: :booked }) }
  if answers.spare_arrived is some(day) {
    log.add(Entry { day, event: :delivered })

    // The changeover would use up a spare that came before it, or close the spare's booking. So it
    // gets a delivery of its own, from before both.
    booked = answers.last_booked else day
    if day <= answers.connected or booked < answers.connected {
      before = max(days.first_day, min(day, booked) - 1)
      log.add(Entry { day: before, event: :delivered, note: "Already in the house" })
    }
  }

  Diary { settings: answers.settings, log, spells: [] }
}
