// The hotel's dates. A night goes by the date of its evening.
import error
import time { Date }
import tzdata

const hotel_zone = tzdata.load("Europe/Istanbul") else panic("tzdata has Turkey's zone")

// The most that one request or one stay may span.
pub const max_nights = 366

pub fn today() -> Date { hotel_zone.to_local(Clock.now()).date }

pub fn check_span(first_night: Date, last_night: Date) {
  error.check(
    0 <= time.days_between(first_night, last_night) < max_nights,
    "first_night to last_night must span 1 to {max_nights} nights",
    code: "bad_dates",
  )
}

pub fn check_stay(arrival: Date, departure: Date) {
  error.check(
    1 <= time.days_between(arrival, departure) <= max_nights,
    "a stay must last 1 to {max_nights} nights",
    code: "bad_dates",
  )
}

// Lists a request's nights, or fails with 400 if there are none or too many.
pub fn nights(first_night: Date, last_night: Date) -> List<Date> {
  check_span(first_night, last_night)
  first_night.through(last_night)
}

// A 409 that names the night at fault. An error's sentence can hold numbers but not a Date, so the
// month and the day are written a digit at a time.
pub fn conflict_on(night: Date, reason: error.Sentence, code: error.Sentence) -> error.Error {
  Date { year, month, day } = night
  error.conflict("{reason} on {year}-{month / 10}{month % 10}-{day / 10}{day % 10}", code)
}
