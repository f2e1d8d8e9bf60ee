import ./helpers { at, clock }

test "free hours are two different times" {
  expect parse_free_hours(" 23:30 - 6:00") == FreeHours { from: clock(23, 30), until: clock(6) }
  expect parse_free_hours("22:00-24:00") == FreeHours { from: clock(22), until: clock(0) }
  expect parse_free_hours(each("", "23:00", "1:00-1:00", "25:00-6:00", "1:0-6:00", "1-6")) is none
}

test "movie night may have a weekday" {
  expect parse_movie_night(" 19:30 ") == MovieNight { at: clock(19, 30) }
  expect parse_movie_night(each("fri 19:30", "Friday  19:30"))
    == MovieNight { weekday: 5, at: clock(19, 30) }
  expect parse_movie_night(each("", "Friday", "T 19:30", "Fry 19:30", "19:60")) is none
}

test "24:00 is the midnight at the end of the day" {
  expect parse_movie_night("Fri 24:00") == MovieNight { weekday: 6, at: clock(0) }
}

test "movie night is as far into the week as was typed" {
  day = each(1..=7)
  hour = each(0..=24)
  minute = each(0, 1, 59)
  typed = "{weekdays[day - 1]} {hour}:{minute.zero_pad(2)}"
  expect (parse_movie_night(typed) is none) == (hour == 24 and minute > 0)
  night = parse_movie_night(typed) else return

  start = at("2027-01-11 00:00") + 24h * (day - 1)
  meant = start + 1h * hour + 1m * minute
  expect night.next(Zone.new_utc(), start - 1s) == meant
}

test "what a form shows reads back the same" (weekday: calendar.Weekday?, hour: time.Hour) {
  night = MovieNight { weekday, at: clock(hour, 5) }
  hours = FreeHours { from: clock(hour, 5), until: clock(6) }
  expect parse_movie_night(movie_night_text(night)) == night
  expect parse_free_hours(free_hours_text(hours)) == hours
}

test "a time is rounded up, and has its day if that isn't today" {
  day = 86_400
  expect [60, 61, day, 7 * day, 365 * day].map(seconds => {
    when(Zone.new_utc(), at("2027-01-09 17:00"), seconds)
  }) == ["17:01", "17:02", "Sun 17:00", "16 Jan 17:00", "9 Jan 2028"]
}

test "lengths of time are short" {
  expect [59, 60, 5_400, 300_000].map(length_text) == ["59 s", "1 min", "1 h 30 min", "3 days"]
}
