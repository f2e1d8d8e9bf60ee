import ./helpers { at, clock }

const hour = 3_600

fn nights(from: Int, until: Int, renewal_day: time.Day = 1) -> Calendar {
  free_hours = FreeHours { from: clock(from), until: clock(until) }
  Calendar { zone: Zone.new_utc(), free_hours, renewal_day }
}

fn berlin() -> Zone {
  zone.parse_posix("CET-1CEST,M3.5.0,M10.5.0/3") else panic("it's valid")
}

test "free hours run past midnight, and a renewal cuts them in two" {
  expect nights(23, 6).periods(at("2027-01-31 20:00"), at("2027-02-01 08:00")) == [
    Period { end: 3 * hour },
    Period { end: 4 * hour, is_free: true },
    Period { end: 10 * hour, is_free: true, renews: true },
    Period { end: 12 * hour },
  ]
}

test "free hours include their start and not their end" {
  expect nights(23, 6).is_free(at("2027-01-09 23:00"))
  expect nights(23, 6).is_free(at("2027-01-09 05:59"))
  expect not nights(23, 6).is_free(at("2027-01-09 06:00"))
  expect not nights(1, 6).is_free(at("2027-01-09 00:59"))
}

test "with no free hours, only the renewals cut the time" {
  calendar = Calendar { zone: Zone.new_utc(), free_hours: none, renewal_day: 10 }
  expect calendar.periods(at("2027-01-09 20:00"), at("2027-01-12 00:00"))
    == [Period { end: 4 * hour }, Period { end: 52 * hour, renews: true }]
  expect not calendar.is_free(at("2027-01-09 20:00"))
}

test "an allowance that renews on the 31st renews on a short month's last day" {
  calendar = nights(0, 6, renewal_day: 31)
  expect calendar.next_renewal(at("2027-01-31 00:00")) == at("2027-02-28 00:00")
  expect calendar.next_renewal(at("2027-02-28 00:00")) == at("2027-03-31 00:00")
  expect calendar.last_renewal(at("2027-03-30 12:00")) == at("2027-02-28 00:00")
  expect calendar.last_renewal(at("2027-03-31 00:00")) == at("2027-03-31 00:00")
}

test "the night is an hour shorter when the clocks go forward" {
  calendar = Calendar { ..nights(0, 6), zone: berlin() }
  expect calendar.periods(at("2027-03-27 23:00"), at("2027-03-28 05:00"))
    == [Period { end: 5 * hour, is_free: true }, Period { end: 6 * hour }]
}

test "free hours that the clocks skip don't happen" {
  calendar = Calendar { ..nights(2, 3), zone: berlin() }
  expect calendar.periods(at("2027-03-27 23:00"), at("2027-03-28 05:00")).all(p => not p.is_free)
}

test "movie night is the next one that hasn't begun" {
  saturday = at("2027-01-09 19:30")
  daily = MovieNight { at: clock(19, 30) }
  expect daily.next(Zone.new_utc(), saturday - 1s) == saturday
  expect daily.next(Zone.new_utc(), saturday) == saturday + 24h
  expect MovieNight { ..daily, weekday: 5 }.next(Zone.new_utc(), saturday) == at("2027-01-15 19:30")
  expect MovieNight { ..daily, weekday: 6 }.next(Zone.new_utc(), saturday) == at("2027-01-16 19:30")
  expect daily.next(berlin(), at("2027-01-09 12:00")) == at("2027-01-09 18:30")
}

test "the periods agree with the clock on the wall" (
  from: time.Hour,
  until: time.Hour,
  renewal_day: time.Day,
  minutes: u16,
) {
  if from == until { return }
  start = at("2027-01-09 00:00") + 1m * Int(minutes)
  periods = nights(from, until, renewal_day).periods(start, start + 72h)
  for hours in 0..72 {
    period = periods.first_where(each => each.end > hours * hour) else panic("they cover the time")
    shown = time.time_of_day(start + 1h * hours).hour
    expect period.is_free == ((shown - from).floor_mod(24) < (until - from).floor_mod(24))
  }
}

test "a year's periods renew and turn free by the local clock, through both of its changes" {
  renewal_day = each(1, 15, 29, 31)
  calendar = Calendar { ..nights(23, 6, renewal_day), zone: berlin() }
  start = at("2027-01-09 12:00")
  var from = start, renewals = 0
  for period in calendar.periods(start, start + 24h * 365) {
    until = start + 1s * period.end
    for moment in [from, until - 1s] {
      shown = berlin().to_local(moment).time.hour
      expect period.is_free == (shown >= 23 or shown < 6)
        and calendar.is_free(moment) == period.is_free
    }

    local = berlin().to_local(from)
    is_last_day = days_after(local.date, 1).day == 1
    is_renewal_day = local.date.day == renewal_day or (is_last_day and local.date.day < renewal_day)
    expect period.renews == (is_renewal_day and local.time == clock(0))
    expect (calendar.last_renewal(until - 1s) == from) == period.renews
    if period.renews { renewals += 1 }
    from = until
  }

  expect renewals == 12
}
