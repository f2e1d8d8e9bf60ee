// Times as people write and read them.
import time { TimeOfDay }
import zone { Zone }
import ./calendar { FreeHours, MovieNight }

const weekdays = ["Monday", "Tuesday", "Wednesday", "Thursday", "Friday", "Saturday", "Sunday"]

// Reads text such as "23:00-06:00".
pub fn parse_free_hours(text: Str) -> FreeHours? {
  (first, second) = text.cut('-')
  from = try parse_clock(first)
  until = try parse_clock(try second)
  if from == until { none } else { FreeHours { from, until } }
}

pub fn free_hours_text(hours: FreeHours) -> Text {
  "{clock_text(hours.from)}-{clock_text(hours.until)}"
}

// Reads text such as "19:30" or "Fri 19:30".
pub fn parse_movie_night(text: Str) -> MovieNight? {
  (day, some(rest)) = text.trim().cut(' ') else return MovieNight { at: try parse_clock(text) }
  if day.size < 3 { return none }
  index = try weekdays.find_where(name => name.lower_ascii().starts_with(day.lower_ascii()))
  day_index = if is_end_of_day(rest) { (index + 1) % 7 } else { index }
  MovieNight { weekday: day_index + 1, at: try parse_clock(rest) }
}

pub fn movie_night_text(night: MovieNight) -> Text {
  day = night.weekday else return clock_text(night.at)
  "{weekdays[day - 1]} {clock_text(night.at)}"
}

fn parse_clock(text: Str) -> TimeOfDay? {
  (hours, some(minutes)) = text.trim().cut(':') else return none
  if minutes.size != 2 { return none }
  if is_end_of_day(text) { return TimeOfDay.of(0, 0, 0) }
  TimeOfDay.of(try hours.to_int(), try minutes.to_int(), 0)
}

// It's the same as 00:00 on the next day.
fn is_end_of_day(text: Str) -> Bool { text.trim() == "24:00" }

fn clock_text(at: TimeOfDay) -> Text { "{at.hour.zero_pad(2)}:{at.minute.zero_pad(2)}" }

// Says when something that's `seconds` away will have happened, or did, with as much of the
// date as it takes. It rounds up to a minute, so that a download is never shown as on time when
// it's late.
pub fn when(local: Zone, now: Moment, seconds: Int) -> Text {
  moment = Moment.from_seconds((now.seconds() + seconds).round_up(60))
  pattern = match time.days_between(local.to_local(now).date, local.to_local(moment).date) {
    0 => "%H:%M"
    1..=6 => "%a %H:%M"
    -300..=-1 | 7..=300 => "%-d %b %H:%M"
    else => "%-d %b %Y"
  }

  local.format(pattern, moment)
}

pub fn length_text(seconds: Int) -> Text {
  if seconds < 60 { return "{seconds} s" }
  minutes = seconds / 60
  if minutes < 60 { return "{minutes} min" }
  if minutes < 48 * 60 {
    "{minutes / 60} h {minutes % 60} min"
  } else {
    "{minutes / (24 * 60)} days"
  }
}
