// Helpers that the tests share.
import time { TimeOfDay }

// Takes a time in UTC, such as "2027-01-09 17:00".
pub fn at(text: Str) -> Moment {
  time.parse("{text.replace(" ", "T")}:00Z") else panic("the test's time is misspelled")
}

pub fn clock(hour: Int, minute: Int = 0) -> TimeOfDay {
  TimeOfDay.of(hour, minute, 0) else panic("the test's time is on the clock")
}
