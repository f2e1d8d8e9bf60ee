// All that the board remembers: the parent's settings and list, what's been used this month, and
// any plan that's being kept.
import json { Json }
import time
import zone { Zone }
import ./calendar { Calendar, FreeHours, MovieNight }
import ./counting { Tally }
import ./file_record { FileRecord, FoundFile }
import ./free_room { FreeRoom }
import ./kept_plan { KeptPlan, Role }
import ./units { Amount, Capacity }

pub data Settings {
  capacity: Capacity,
  // This is none if the line has no monthly limit.
  allowance: Amount? = none,
  renewal_day: time.Day = 1,
  free_hours: FreeHours? = none,
  movie_night: MovieNight,
}

pub fn Settings.calendar(self, local: Zone) -> Calendar {
  Calendar { zone: local, free_hours: @free_hours, renewal_day: @renewal_day }
}

pub type FileSize = Amount where it >= 1

// What the parent says about a download. `file` is a path inside the downloads folder.
pub data Listing { owner: Text, file: Text, expected: FileSize, limit: Capacity? = none }

pub fn Listing.file_name(self) -> Str { @file.cut_last('/').1 else @file }

pub type Download {
  pub listing: Listing,
  // The file that the row follows.
  pub followed: FileRecord,
  // The files under its other names. It's optional only so that older boards open, so the rest of
  // the program asks `records` and `knows_all_its_files`.
  others: List<FileRecord>? = none,
}

pub Download is Json { followed as "progress" }

pub fn Download.new(
  take listing: Listing,
  followed: FileRecord,
  take others: List<FileRecord> = [],
) -> Download {
  Download { listing, followed, others }
}

// An earlier version saved only the row's file, so this is false for one of its downloads until the
// next look.
pub fn Download.knows_all_its_files(self) -> Bool { @others is not none }

// Has a record for each file, the row's first.
pub fn Download.records(self) -> List<FileRecord> {
  claim result == @every_record()

  [@followed] + (@others else [])
}

pub spec fn Download.every_record(self) -> [FileRecord] {
  if @others is some(others) { [@followed] + others } else { [@followed] }
}

// The same, with the times of its looks rounded down.
pub fn Download.with_rough_times(self, step: Duration) -> Download {
  Download {
    listing: @listing,
    followed: with_rough_time(@followed, step),
    others: @others.map(records => records.map(record => with_rough_time(record, step))),
  }
}

fn with_rough_time(record: FileRecord, step: Duration) -> FileRecord {
  FileRecord { ..record, looked_at: record.looked_at.round_down(step) }
}

pub data Board {
  settings: Settings,
  downloads: List<Download> = [],
  // What has counted against the allowance in the month that `used_at` is in.
  used: Size = 0,
  used_at: Moment,
  kept: KeptPlan? = none,
}

pub Board is Json { is_saved = true }

pub fn Board.allowance_left(self) -> Amount? {
  @settings.allowance.map(monthly => max(monthly - @used, 0))
}

// Where the kept plan's download is in the list.
pub fn Board.aimed_at(self) -> Size? {
  aim = try @kept?.aim
  @downloads.find_where(download => download.listing.file == aim.file)
}

pub fn Board.role_of(self, index: Size) -> Role? {
  kept = try @kept
  try kept.roles.get(@downloads[index].listing.file)
}

// The count, unless it was for a month that has ended.
pub spec fn Board.used_this_month(self, local: Zone, now: Moment) -> Int {
  if @used_at >= @settings.calendar(local).last_renewal(now) { @used } else { 0 }
}

// Starts the count again if the allowance has renewed. Call this before `observe`.
pub fn Board.advance(edit self, local: Zone, now: Moment) {
  claim @used == (old self).used_this_month(local, now)
  claim @settings == old @settings and @downloads == old @downloads

  // Whatever the clock does, a renewal that has been seen never clears the count again.
  claim @used_at == max(old @used_at, now)

  if @used_at < @settings.calendar(local).last_renewal(now) { @used = 0 }

  // If this followed a clock that's set back, putting the clock right would look like a renewal.
  @used_at = max(@used_at, now)
}

// Will the count start again on the next renewal day? It won't if the clock has been past that day.
pub fn Board.will_renew(self, local: Zone, now: Moment) -> Bool {
  @used_at < @settings.calendar(local).next_renewal(now)
}

// Takes in a look at a download's files. All the downloads of one look share `room`.
pub fn Board.observe(
  edit self,
  index: Size,
  found: [FoundFile],
  edit room: FreeRoom,
  local: Zone,
  now: Moment,
) -> Tally {
  require index < @downloads.size

  spec before = (old @downloads)[index]
  claim counting.has_counted_files(
    before,
    @downloads[index],
    found,
    result,
    now,
    @settings.capacity,
  )
  claim @used - old @used
    >= least_charge(before.followed, found, result.counted, @settings, local, now)
  claim @used - old @used
    <= most_charge(before.followed, found, result.counted, @settings, local, now) + result.released
  claim @used >= old @used

  // Nothing else changes.
  claim @settings == old @settings and @used_at == old @used_at
  claim @downloads == (old @downloads).with_item_at(index, @downloads[index])

  looked_at = min(@downloads[index].followed.looked_at, now)
  tally = counting.count_files(edit @downloads[index], found, now, @settings.capacity)
  role = @role_of(index)
  for i, seen in found {
    invariant @used - old @used
      >= least_charge(before.followed, found[..i], tally.counted, @settings, local, now)
    invariant @used - old @used
      <= most_charge(before.followed, found[..i], tally.counted, @settings, local, now)

    span = span_of(seen, looked_at, now, @settings.capacity)
    @used += cost(tally.counted[i], span, role, edit room, @settings, local, now)
  }

  since_last_look = Span { looked_at, begun: looked_at, written: now }
  @used += cost(tally.released, since_last_look, role, edit room, @settings, local, now)
  tally
}

// Bytes that arrived in metered hours are all charged. Each file has its bytes in `counted`.
pub spec fn least_charge(
  before: FileRecord,
  found: [FoundFile],
  counted: [Size],
  settings: Settings,
  local: Zone,
  now: Moment,
) -> Int {
  range_list(0, min(found.size, counted.size)).sum(i => {
    arrived = arrival(before, found[i], now, settings.capacity)
    if arrived_metered(settings.calendar(local), arrived, now) { counted[i] } else { 0 }
  })
}

// No byte is charged twice, and none that arrived in the free hours is charged.
pub spec fn most_charge(
  before: FileRecord,
  found: [FoundFile],
  counted: [Size],
  settings: Settings,
  local: Zone,
  now: Moment,
) -> Int {
  range_list(0, min(found.size, counted.size)).sum(i => {
    arrived = arrival(before, found[i], now, settings.capacity)
    if arrived_free(settings.calendar(local), arrived, now) { 0 } else { counted[i] }
  })
}

// Bytes arrive between the last look and the end of the second in which the file was last written.
// They don't arrive before it was created, unless it filled faster than the line, as a copy does.
spec fn arrival(
  before: FileRecord,
  seen: FoundFile,
  now: Moment,
  capacity: Int,
) -> (Moment, Moment) {
  last = if before.looked_at <= seen.modified <= now { seen.modified } else { now }
  end = Moment.checked_from_seconds(last.seconds() + 1) else last
  if seen.state.created is some(made) and before.looked_at <= made <= last {
    if seen.state.size <= capacity * ((last - made).seconds() + 10) { return (made, end) }
  }

  (min(before.looked_at, now), end)
}

// All of that time was in this month, and outside the free hours.
spec fn arrived_metered(days: Calendar, arrived: (Moment, Moment), now: Moment) -> Bool {
  (start, end) = arrived
  start >= days.last_renewal(now) and days.is_never_free(start, end)
}

// As much of that time as was in this month was free.
spec fn arrived_free(days: Calendar, arrived: (Moment, Moment), now: Moment) -> Bool {
  (start, end) = arrived
  days.is_always_free(max(start, days.last_renewal(now)), end)
}

// The time in which some bytes arrived. They began no sooner than the last look.
data Span { looked_at: Moment, begun: Moment, written: Moment }

// A file that filled faster than the line is a copy of what had arrived before, so the date on
// which it was created says nothing about when that was.
fn span_of(seen: FoundFile, looked_at: Moment, now: Moment, capacity: Capacity) -> Span {
  (started, written) = seen.times_since(looked_at, now)
  is_fetched = file_record.could_be_fetched(seen.state.size, written - started, capacity)
  Span { looked_at, begun: if is_fetched { started } else { looked_at }, written }
}

// Returns what the bytes add to the month's usage. Nobody saw when they arrived within the span, so
// they're spread evenly over it. But a download that's trusted to have waited for the free hours
// fills those first, and only the rest is spread, over the metered hours.
fn cost(
  bytes: Size,
  span: Span,
  role: Role?,
  edit room: FreeRoom,
  settings: Settings,
  local: Zone,
  now: Moment,
) -> Size {
  spec arrived =
    (span.begun, Moment.checked_from_seconds(span.written.seconds() + 1) else span.written)
  claim result <= bytes
  claim if span.begun <= span.written and arrived_metered(settings.calendar(local), arrived, now) {
    result == bytes
  }

  claim if arrived_free(settings.calendar(local), arrived, now) { result == 0 }

  if bytes == 0 { return 0 }

  days = settings.calendar(local)
  end = Moment.from_seconds(span.written.seconds() + 1)
  var spread = bytes, seconds = end.seconds() - span.begun.seconds()
  if role is some(kept) and kept.is_trusted(span.written) {
    own = min(i128(bytes), room_between(span.begun, end, days, settings.capacity))
    spread -= room.fit(Size(own), room_between(span.looked_at, end, days, settings.capacity))
    seconds = days.metered_seconds(span.begun, end)
  }

  this_month: Size = days.metered_seconds(max(span.begun, days.last_renewal(now)), end)
  if this_month > seconds { panic("this month's metered seconds are among them") }
  if this_month == 0 { return 0 }
  spread.mul_div(this_month, seconds, :ceiling) else never
}

// What the line could carry in the free hours between the two times.
fn room_between(start: Moment, end: Moment, days: Calendar, capacity: Capacity) -> i128 {
  i128(capacity) * (end.seconds() - start.seconds() - days.metered_seconds(start, end))
}
