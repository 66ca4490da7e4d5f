import calls
import time

// The server doesn't know the person's time zone, so it allows any day that has begun somewhere.
pub fn check_has_come(date: time.Date, now: Moment) {
  if date > time.date(now + 14h) {
    fail calls.invalid("That day hasn't come yet.", field: "date")
  }
}
