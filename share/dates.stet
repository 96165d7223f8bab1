// Comparing dates, and writing them for people to read. Every date is in UTC.
import time

// `start` is none for an edition that starts at once.
pub fn starts_sooner(start: time.Date?, announced: time.Date) -> Bool {
  day = start else return true
  day.start_of_day() < announced.start_of_day()
}

// Gives "1 April 2027", whoever reads it.
pub fn day_text(day: time.Date) -> Text { "{day.day} {time.month_names[day.month - 1]} {day.year}" }

// Gives "1 April 2027, 09:05 UTC".
pub fn moment_text(moment: Moment) -> Text {
  clock = time.time_of_day(moment)
  "{day_text(time.date(moment))}, {clock.hour.zero_pad(2)}:{clock.minute.zero_pad(2)} UTC"
}
