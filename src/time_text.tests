import ./helpers { at, clock }

test "free hours are two different times" {
  expect parse_free_hours(" 23:30 - 6:00") == FreeHours { from: clock(23, 30), until: clock(6) }
  expect parse_free_hours("22:00-24:00") == FreeHours { from: clock(22), until: clock(0) }
  expect parse_free_hours(each("", "23:00", "1:00-1:00", "25:00-6:00", "1:0-6:00", "1-6")) is none
}

test "movie night may have a weekday" {
  expect parse_movie_night(" 19:30 ") == MovieNight { at: clock(19, 30) }
  expect parse_movie_night(each("fri 19:30", "Friday  19:30"))
    == MovieNight { weekday: 5, at: clock(19, 30) }
  expect parse_movie_night(each("", "Friday", "T 19:30", "Fry 19:30", "19:60")) is none
}

test "24:00 is the midnight at the end of the day" {
  expect parse_movie_night("Fri 24:00") == MovieNight { weekday: 6, at: clock(0) }
}

test "what a form shows reads back the same" (weekday: calendar.Weekday?, hour: time.Hour) {
  night = MovieNight { weekday, at: clock(hour, 5) }
  hours = FreeHours { from: clock(hour, 5), until: clock(6) }
  expect parse_movie_night(movie_night_text(night)) == night
  expect parse_free_hours(free_hours_text(hours)) == hours
}

test "a time is rounded up, and has its day if that isn't today" {
  day = 86_400
  expect [60, 61, day, 7 * day, 365 * day].map(seconds => {
    when(Zone.new_utc(), at("2027-01-09 17:00"), seconds)
  }) == ["17:01", "17:02", "Sun 17:00", "16 Jan 17:00", "9 Jan 2028"]
}

test "lengths of time are short" {
  expect [59, 60, 5_400, 300_000].map(length_text) == ["59 s", "1 min", "1 h 30 min", "3 days"]
}
