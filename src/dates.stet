import calls
import time

// For the date of a visit or a sample. The server doesn't know the person's time zone, so it allows
// any day that has begun somewhere.
pub fn check(date: time.Date, now: Moment) {
  if date.year < 1900 { fail calls.invalid("Check the year.", field: "date") }
  if date > time.date(now + 14h) {
    fail calls.invalid("That day hasn't come yet.", field: "date")
  }
}
