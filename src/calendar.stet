// The family's calendar: the free hours, the day that the allowance renews, and movie night. All of
// them follow the clock on the wall, so they move with daylight saving time.
import time { Date, TimeOfDay }
import zone { LocalTime, Zone }
import ./forecast { Period }

// The hours run past midnight if `until` is the earlier time.
pub data FreeHours { from: TimeOfDay, until: TimeOfDay } where from != until

// Monday is 1.
pub type Weekday = Int where 1 <= it <= 7

// With no weekday, it's every day.
pub data MovieNight { weekday: Weekday? = none, at: TimeOfDay }

// In a month that's too short for `renewal_day`, the allowance renews on the last day.
pub data Calendar { zone: Zone, free_hours: FreeHours?, renewal_day: time.Day }

// Returns the start of the allowance's month that `now` is in.
pub fn Calendar.last_renewal(self, now: Moment) -> Moment {
  this_month = @renewal_in(now, 0)
  if this_month <= now { this_month } else { @renewal_in(now, -1) }
}

// Returns the first renewal that's later than `now`.
pub fn Calendar.next_renewal(self, now: Moment) -> Moment {
  claim result > now

  this_month = @renewal_in(now, 0)
  next = if this_month > now { this_month } else { @renewal_in(now, 1) }
  if next <= now { panic("next month hasn't begun") }
  next
}

pub fn Calendar.is_free(self, now: Moment) -> Bool {
  @free_spans(now, now).any(((start, end)) => start <= now < end)
}

// Cuts the time from `start` to `end` wherever the free hours begin or end or the allowance renews.
// The periods count whole seconds, from the one that `start` is in.
pub fn Calendar.periods(self, start: Moment, end: Moment) -> List<Period> {
  claim if start < end { result.last()?.end == end.seconds() - start.seconds() }
  claim every period in result { not period.is_overrun }
  claim if @is_never_free(start, end) {
    every period in result { not period.is_free }
  }

  claim if @is_always_free(start, end) {
    every period in result { period.is_free }
  }

  free_spans = @free_spans(start, end)
  var periods = List<Period>(), now = start, renewal = @next_renewal(start), next_span = 0
  while now < end {
    invariant start <= now <= renewal and next_span <= free_spans.size

    renews = now == renewal
    if renews { renewal = @next_renewal(now) }
    while free_spans[next_span].1 <= now {
      invariant if @is_always_free(start, end) {
        every i in 0..next_span { free_spans[i].1 <= start }
      }

      next_span += 1
    }

    (free_from, free_until) = free_spans[next_span]
    is_free = free_from <= now
    now = min(min(end, renewal), if is_free { free_until } else { free_from })
    periods.push(Period { end: now.seconds() - start.seconds(), is_free, renews })
  }

  periods
}

// Returns how many of the seconds from `start` to `end` are outside the free hours.
pub fn Calendar.metered_seconds(self, start: Moment, end: Moment) -> Int {
  claim if start < end and @is_never_free(start, end) { result == end.seconds() - start.seconds() }
  claim if @is_always_free(start, end) { result == 0 }

  var metered = 0, counted = 0
  for period in @periods(start, end) {
    if not period.is_free { metered += period.end - counted }
    counted = period.end
  }

  metered
}

// No night's free hours fall between the two times.
pub spec fn Calendar.is_never_free(self, start: Moment, end: Moment) -> Bool {
  @free_hours is none or every span in @free_spans(start, end) { span.1 <= start or end <= span.0 }
}

// Both times are within one night's free hours.
pub spec fn Calendar.is_always_free(self, start: Moment, end: Moment) -> Bool {
  @free_spans(start, end).first_where(span => span.1 > start) is some((from, until))
    and from <= start
    and end <= until
}

// Returns the first movie night that's later than `now`.
pub fn MovieNight.next(self, local: Zone, now: Moment) -> Moment {
  today = local.to_local(now).date
  for days in 0..=7 {
    date = days_after(today, days)
    start = moment_of(local, date, @at)
    if start > now and (@weekday is none or @weekday == date.weekday()) { return start }
  }

  panic("every weekday comes again within a week")
}

fn Calendar.renewal_in(self, now: Moment, months_later: Int) -> Moment {
  month = @zone.to_local(now).date.plus_months(months_later) else panic("the year is below 9999")
  @zone.start_of_day(month.with_day(@renewal_day))
}

// Returns each night's free hours in order, from the night before `start` to one after `end`.
fn Calendar.free_spans(self, start: Moment, end: Moment) -> List<(Moment, Moment)> {
  // With no free hours, an empty span after the end stands for "not before then".
  hours = @free_hours else return [(end + 1s, end + 1s)]

  first = days_after(@zone.to_local(start).date, -1)
  last = days_after(@zone.to_local(end).date, 1)
  first.through(last).map(date => {
    last_date = if hours.until < hours.from { days_after(date, 1) } else { date }
    (moment_of(@zone, date, hours.from), moment_of(@zone, last_date, hours.until))
  })
}

fn days_after(date: Date, days: Int) -> Date {
  date.plus_days(days) else panic("the year is below 9999")
}

// A time that the clocks show twice means the first. One that they skip means the moment they jump.
fn moment_of(local: Zone, date: Date, at: TimeOfDay) -> Moment {
  match local.to_moment(LocalTime { date, time: at }) {
    :unique(moment) | :ambiguous(moment, _) => moment
    :skipped(before, _) => local.next_change(before) else panic("the clocks jump after it")
  }
}
