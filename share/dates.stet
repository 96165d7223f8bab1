// The upcoming edition, and the dates that it gives to zippers. Every date is in UTC.
import time
import ./catalog { Catalog }
import ./rows { Combination, times_offered }

pub data Upcoming { number: Int, starts_on: time.Date, catalog: Catalog }

pub type Notice = last_order(time.Date) | available_from(time.Date)

// `is_offered` says whether the edition in force offers the zipper.
pub fn notice_for(zipper: Combination, is_offered: Bool, upcoming: Upcoming?) -> Notice? {
  claim match upcoming {
    none => result is none
    some(next) => match result {
      some(:last_order(day)) => is_offered
        and times_offered(next.catalog.rows, zipper) == 0
        and time.days_between(day, next.starts_on) == 1
      some(:available_from(day)) =>
        not is_offered and times_offered(next.catalog.rows, zipper) > 0 and day == next.starts_on
      none => is_offered == (times_offered(next.catalog.rows, zipper) > 0)
    }
  }

  next = try upcoming
  if next.catalog.offers(zipper) == is_offered { return none }
  if not is_offered { return :available_from(next.starts_on) }
  :last_order(next.starts_on.plus_days(-1) else panic("an edition is announced before its date"))
}

pub fn Notice.words(self) -> Text {
  match self {
    :last_order(day) => "Last order date: {day_text(day)} (UTC)"
    :available_from(day) => "Available from {day_text(day)} (UTC)"
  }
}

// `start` is none for an edition that starts at once.
pub fn starts_sooner(start: time.Date?, announced: time.Date) -> Bool {
  day = start else return true
  day.start_of_day() < announced.start_of_day()
}

// Gives "1 April 2027", whoever reads it.
pub fn day_text(day: time.Date) -> Text { "{day.day} {time.month_names[day.month - 1]} {day.year}" }

// Gives "1 April 2027, 09:05 UTC".
pub fn moment_text(moment: Moment) -> Text {
  clock = time.time_of_day(moment)
  "{day_text(time.date(moment))}, {clock.hour.zero_pad(2)}:{clock.minute.zero_pad(2)} UTC"
}
