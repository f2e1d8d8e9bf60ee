// All that the board remembers: the parent's settings and list, what's been used this month, and
// any plan that's being kept.
import json { Json }
import time
import zone { Zone }
import ./calendar { Calendar, FreeHours, MovieNight }
import ./free_room { FreeRoom }
import ./kept_plan { KeptPlan, Role }
import ./progress { Progress, Sighting }
import ./units { Amount, Capacity }

pub data Settings {
  capacity: Capacity,
  // This is none if the line has no monthly limit.
  allowance: Amount? = none,
  renewal_day: time.Day = 1,
  free_hours: FreeHours? = none,
  movie_night: MovieNight,
}

pub fn Settings.calendar(self, local: Zone) -> Calendar {
  Calendar { zone: local, free_hours: @free_hours, renewal_day: @renewal_day }
}

pub type FileSize = Amount where it >= 1

// What the parent says about a download. `file` is a path inside the downloads folder.
pub data Listing { owner: Text, file: Text, expected: FileSize, limit: Capacity? = none }

pub fn Listing.file_name(self) -> Str { @file.cut_last('/').1 else @file }

pub data Download { listing: Listing, progress: Progress }

pub data Board {
  settings: Settings,
  downloads: List<Download> = [],
  // What has counted against the allowance in the month that `used_at` is in.
  used: Size = 0,
  used_at: Moment,
  kept: KeptPlan? = none,
}

pub Board is Json { is_saved = true }

pub fn Board.allowance_left(self) -> Amount? {
  @settings.allowance.map(monthly => max(monthly - @used, 0))
}

// Where the kept plan's download is in the list.
pub fn Board.aimed_at(self) -> Size? {
  aim = try @kept?.aim
  @downloads.find_where(download => download.listing.file == aim.file)
}

pub fn Board.role_of(self, index: Size) -> Role? {
  kept = try @kept
  try kept.roles.get(@downloads[index].listing.file)
}

// The count, unless it was for a month that has ended.
pub spec fn Board.used_this_month(self, local: Zone, now: Moment) -> Int {
  if @used_at >= @settings.calendar(local).last_renewal(now) { @used } else { 0 }
}

// Starts the count again if the allowance has renewed. Call this before `observe`.
pub fn Board.advance(edit self, local: Zone, now: Moment) {
  claim @used == (old self).used_this_month(local, now)
  claim @settings == old @settings and @downloads == old @downloads

  // Whatever the clock does, a renewal that has been seen never clears the count again.
  claim @used_at == max(old @used_at, now)

  if @used_at < @settings.calendar(local).last_renewal(now) { @used = 0 }

  // If this followed a clock that's set back, putting the clock right would look like a renewal.
  @used_at = max(@used_at, now)
}

// Will the count start again on the next renewal day? It won't if the clock has been past that day.
pub fn Board.will_renew(self, local: Zone, now: Moment) -> Bool {
  @used_at < @settings.calendar(local).next_renewal(now)
}

// Takes in a look at a download's file, which was last written at `modified`. Returns the bytes
// that were fetched since the look before. All the downloads of one look share `room`.
pub fn Board.observe(
  edit self,
  index: Size,
  found: Sighting?,
  modified: Moment,
  edit room: FreeRoom,
  local: Zone,
  now: Moment,
) -> Amount {
  require index < @downloads.size

  spec before = (old @downloads)[index]
  spec days = (old @settings).calendar(local)
  spec arrived = arrival(before.progress, found, modified, now, old @settings.capacity)
  claim result == before.progress.newly_fetched(found, now, @settings.capacity)
  claim @downloads[index].progress.follows(before.progress, found, now, @settings.capacity)
  claim old @used <= @used <= old @used + result
  claim if arrived_metered(days, arrived, now) { @used == old @used + result }
  claim if arrived_free(days, arrived, now) { @used == old @used }

  // Nothing else changes.
  claim @settings == old @settings and @used_at == old @used_at
  claim @downloads == (old @downloads).with_item_at(index, Download {
    ..before,
    progress: @downloads[index].progress,
  })

  looked_at = min(@downloads[index].progress.looked_at, now)

  // Some downloaders give a file the server's date, which says nothing about when it arrived.
  until = if looked_at <= modified <= now { modified } else { now }
  begun = found.map(file => file.begun_between(looked_at, until, @settings.capacity)) else looked_at
  fetched = @downloads[index].progress.update(found, now, @settings.capacity)
  @charge(index, fetched, Span { looked_at, begun, written: until }, edit room, local, now)
  fetched
}

// Bytes arrive between the last look and the end of the second in which the file was last written.
// They don't arrive before it was created, unless it filled faster than the line, as a copy does.
pub spec fn arrival(
  before: Progress,
  found: Sighting?,
  modified: Moment,
  now: Moment,
  capacity: Int,
) -> (Moment, Moment) {
  last = if before.looked_at <= modified <= now { modified } else { now }
  end = Moment.checked_from_seconds(last.seconds() + 1) else last
  if found is some(file) and file.created is some(made) and before.looked_at <= made <= last {
    if file.size <= capacity * ((last - made).seconds() + 10) { return (made, end) }
  }

  (min(before.looked_at, now), end)
}

// All of that time was in this month, and outside the free hours.
pub spec fn arrived_metered(days: Calendar, arrived: (Moment, Moment), now: Moment) -> Bool {
  (start, end) = arrived
  start >= days.last_renewal(now) and days.is_never_free(start, end)
}

// As much of that time as was in this month was free.
pub spec fn arrived_free(days: Calendar, arrived: (Moment, Moment), now: Moment) -> Bool {
  (start, end) = arrived
  days.is_always_free(max(start, days.last_renewal(now)), end)
}

// The time in which some bytes arrived. They began no sooner than the last look.
data Span { looked_at: Moment, begun: Moment, written: Moment }

// Adds what the bytes cost to the month's usage. Nobody saw when they arrived within the span, so
// they're spread evenly over it. But a download that's trusted to have waited for the free hours
// fills those first, and only the rest is spread, over the metered hours.
fn Board.charge(
  edit self,
  index: Size,
  bytes: Amount,
  span: Span,
  edit room: FreeRoom,
  local: Zone,
  now: Moment,
) {
  spec calendar = (old @settings).calendar(local)
  spec arrived =
    (span.begun, Moment.checked_from_seconds(span.written.seconds() + 1) else span.written)
  claim self == Board { ..old self, used: @used }
  claim old @used <= @used <= old @used + bytes
  claim if span.begun <= span.written and arrived_metered(calendar, arrived, now) {
    @used == old @used + bytes
  }

  claim if arrived_free(calendar, arrived, now) { @used == old @used }

  days = @settings.calendar(local)
  end = Moment.from_seconds(span.written.seconds() + 1)
  var spread = bytes, seconds = end.seconds() - span.begun.seconds()
  if @role_of(index) is some(role) and role.is_trusted(span.written) {
    own = min(i128(bytes), @free_room(days, span.begun, end))
    spread -= room.fit(Size(own), @free_room(days, span.looked_at, end))
    seconds = days.metered_seconds(span.begun, end)
  }

  this_month = days.metered_seconds(max(span.begun, days.last_renewal(now)), end)
  if this_month > seconds { panic("this month's metered seconds are among them") }
  if this_month > 0 {
    @used += spread.mul_div(this_month, seconds, :ceiling) else never
  }
}

// What the line could carry in the free hours between the two times.
fn Board.free_room(self, days: Calendar, start: Moment, end: Moment) -> i128 {
  i128(@settings.capacity) * (end.seconds() - start.seconds() - days.metered_seconds(start, end))
}
