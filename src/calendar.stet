// The line between what has happened and what's planned.
import error
import time { Date }

// In UTC.
pub fn today() -> Date { time.date(Clock.now()) }

pub fn check_has_come(date: Date) {
  if date > today() {
    fail error.bad_request("only today and earlier dates can be used here", code: "in_the_future")
  }
}
