// A page can't ring when it's closed, so it hands the booking date to the phone's calendar.
import browser
import icons { Icon }
import time
import ../rules/days

// An iCalendar file with one all-day event, whose alarm goes at nine in the morning.
fn calendar_file(day: Int, now: Moment) -> Text {
  date = "{days.to_date(day)}".replace("-", "")
  stamp = time.format_ms(now).replace("-", "").replace(":", "").first_bytes(15)
  [
    "BEGIN:VCALENDAR",
    "VERSION:2.0",
    "PRODID:-//Gas Diary//EN",
    "BEGIN:VEVENT",
    "UID:gas-diary-booking-{date}",
    "DTSTAMP:{stamp}Z",
    "DTSTART;VALUE=DATE:{date}",
    "SUMMARY:Book a gas refill",
    "BEGIN:VALARM",
    "ACTION:DISPLAY",
    "DESCRIPTION:Book a gas refill",
    "TRIGGER:PT9H",
    "END:VALARM",
    "END:VEVENT",
    "END:VCALENDAR",
    "",
  ].join("\r\n")
}

pub view ReminderButton(day: Int) {
  fn download() {
    text = calendar_file(day, Clock.now())
    Files.download(Files.from_bytes("book-gas.ics", "text/calendar", text.bytes))
  }

  <button class="small" on.click={download()}>
    <Icon name={icons.calendar_plus}/>"Add to calendar"
  </button>
}
