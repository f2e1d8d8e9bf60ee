// What a look at all the files has to do to the month's usage. Only claims use this.
part of charging

pub spec fn has_looked(before: Board, after: Board, local: Zone, now: Moment) -> Bool {
  any findings: List<Finding> {
    any tallies: List<Tally?> { has_counted(before, after, findings, tallies, local, now) }
  }
}

pub spec fn has_counted(
  before: Board,
  after: Board,
  findings: [Finding],
  tallies: [Tally?],
  local: Zone,
  now: Moment,
) -> Bool {
  tallies.size == findings.size == before.downloads.size
    and files.are_different_files(findings)
    and has_counted_first(before, after, findings, tallies, local, now)
}

// The downloads that have tallies have each been counted once, and the rest haven't been touched.
spec fn has_counted_first(
  before: Board,
  after: Board,
  findings: [Finding],
  tallies: [Tally?],
  local: Zone,
  now: Moment,
) -> Bool {
  require tallies.size <= findings.size and findings.size == before.downloads.size

  charged = after.used - used_this_month(before, local, now)
  after.settings == before.settings
    and after.used_at == max(before.used_at, now)
    and after.downloads.size == before.downloads.size
    and (every i in 0..tallies.size {
      has_seen(
        before.downloads[i],
        after.downloads[i],
        findings[i],
        tallies[i],
        before.settings,
        now,
      )
    })
    and (every i in tallies.size..findings.size { after.downloads[i] == before.downloads[i] })
    and charged >= range_list(0, tallies.size).sum(i => {
      least_charge(
        before.downloads[i].followed,
        files_of(findings[i]),
        tallies[i],
        before.settings,
        local,
        now,
      )
    })
    and charged <= range_list(0, tallies.size).sum(i => {
      most_charge(
        before.downloads[i].followed,
        files_of(findings[i]),
        tallies[i],
        before.settings,
        local,
        now,
      )
    })
}

spec fn has_seen(
  before: Download,
  after: Download,
  finding: Finding,
  counted: Tally?,
  settings: Settings,
  now: Moment,
) -> Bool {
  match finding {
    :found(_) | :missing => counted is some(tally)
      and counting.has_counted_files(
        before,
        after,
        files_of(finding),
        tally,
        now,
        settings.capacity,
      )
    :unreadable(_) => counted is none and after == before
    :repeated(found, _) => counted is none
      and after.listing == before.listing
      and counting.starts_from(after, found, now)
  }
}

// The count, unless it was for a month that has ended.
pub spec fn used_this_month(state: Board, local: Zone, now: Moment) -> Int {
  if state.used_at >= state.settings.calendar(local).last_renewal(now) { state.used } else { 0 }
}

// Bytes that arrived in metered hours are all charged.
spec fn least_charge(
  before: FileRecord,
  found: [FoundFile],
  counted: Tally?,
  settings: Settings,
  local: Zone,
  now: Moment,
) -> Int {
  tally = counted else return 0
  range_list(0, min(found.size, tally.counted.size)).sum(i => {
    arrived = arrival(before, found[i], now, settings.capacity)
    if arrived_metered(settings.calendar(local), arrived, now) { tally.counted[i] } else { 0 }
  })
}

// No byte is charged twice, and none that arrived in the free hours is charged.
spec fn most_charge(
  before: FileRecord,
  found: [FoundFile],
  counted: Tally?,
  settings: Settings,
  local: Zone,
  now: Moment,
) -> Int {
  tally = counted else return 0
  range_list(0, min(found.size, tally.counted.size)).sum(i => {
    arrived = arrival(before, found[i], now, settings.capacity)
    if arrived_free(settings.calendar(local), arrived, now) { 0 } else { tally.counted[i] }
  }) + tally.released
}

// Bytes arrive between the last look and the end of the second in which the file was last written.
// They don't arrive before it was created, unless it filled faster than the line, as a copy does.
spec fn arrival(
  before: FileRecord,
  seen: FoundFile,
  now: Moment,
  capacity: Int,
) -> (Moment, Moment) {
  last = if before.looked_at <= seen.modified <= now { seen.modified } else { now }
  end = Moment.checked_from_seconds(last.seconds() + 1) else last
  if seen.state.created is some(made) and before.looked_at <= made <= last {
    if seen.state.size <= capacity * ((last - made).seconds() + 10) { return (made, end) }
  }

  (min(before.looked_at, now), end)
}

// All of that time was in this month, and outside the free hours.
spec fn arrived_metered(days: Calendar, arrived: (Moment, Moment), now: Moment) -> Bool {
  (start, end) = arrived
  start >= days.last_renewal(now) and days.is_never_free(start, end)
}

// As much of that time as was in this month was free.
spec fn arrived_free(days: Calendar, arrived: (Moment, Moment), now: Moment) -> Bool {
  (start, end) = arrived
  days.is_always_free(max(start, days.last_renewal(now)), end)
}

spec fn files_of(finding: Finding) -> [FoundFile] {
  if finding is :found(found) { found } else { [] }
}
