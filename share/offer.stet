// What buyers have been promised: the table in force, the upcoming one, and what those mean for one
// zipper. Every date is in UTC.
import time
import ./catalog { Catalog }
import ./dates { day_text }
import ./rows { Combination, times_offered }

pub data Upcoming { number: Int, starts_on: time.Date, catalog: Catalog }

pub data Offer { in_force: Catalog, upcoming: Upcoming? }

// A zipper that's going has its last order date, and one that's coming has its first.
pub type Terms = on_offer | going(time.Date) | coming(time.Date) | unavailable

// `is_offered` says whether the edition in force offers the zipper.
pub fn terms_for(zipper: Combination, is_offered: Bool, upcoming: Upcoming?) -> Terms {
  spec will_be_offered = match upcoming {
    none => is_offered
    some(next) => times_offered(next.catalog.rows, zipper) > 0
  }

  claim match result {
    :on_offer => is_offered and will_be_offered
    :going(day) => is_offered
      and not will_be_offered
      and upcoming is some(next)
      and time.days_between(day, next.starts_on) == 1
    :coming(day) => not is_offered and will_be_offered and upcoming?.starts_on == day
    :unavailable => not is_offered and not will_be_offered
  }

  if upcoming is some(next) and next.catalog.offers(zipper) != is_offered {
    if not is_offered { return :coming(next.starts_on) }
    return :going(
      next.starts_on.plus_days(-1) else panic("an edition is announced before its date")
    )
  }

  if is_offered { :on_offer } else { :unavailable }
}

pub fn Offer.terms(self, zipper: Combination) -> Terms {
  terms_for(zipper, @in_force.offers(zipper), @upcoming)
}

// The date that's shown beside a zipper.
pub type Notice = last_order(time.Date) | available_from(time.Date)

pub fn Terms.notice(self) -> Notice? {
  claim match result {
    some(:last_order(day)) => self == :going(day)
    some(:available_from(day)) => self == :coming(day)
    none => self is :on_offer | :unavailable
  }

  match self {
    :going(day) => :last_order(day)
    :coming(day) => :available_from(day)
    :on_offer | :unavailable => none
  }
}

pub fn Notice.words(self) -> Text {
  match self {
    :last_order(day) => "Last order date: {day_text(day)} (UTC)"
    :available_from(day) => "Available from {day_text(day)} (UTC)"
  }
}
