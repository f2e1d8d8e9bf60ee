// Adds what was fetched to the month's usage, apart from what arrived in the free hours.
import zone { Zone }
import ./board { Board, Download, Settings }
import ./calendar { Calendar }
import ./counting { Tally }
import ./file_record { FileRecord, FoundFile }
import ./files { Finding }
import ./free_room { FreeRoom }
import ./kept_plan { Role }
import ./units { Capacity }

part charging_rules

// There's a Finding for each download. Returns a Tally for each one that could be counted.
pub fn charge_look(
  edit state: Board,
  findings: [Finding],
  local: Zone,
  now: Moment,
) -> List<Tally?> {
  require findings.size == state.downloads.size
  proved require files.are_different_files(findings)

  claim has_counted(old state, state, findings, result, local, now)

  advance(edit state, local, now)
  var room = FreeRoom.new(), tallies = List<Tally?>()
  for index, finding in findings {
    invariant tallies.size == index
      and has_counted_first(old state, state, findings, tallies, local, now)

    tallies.push(match finding {
      :found(found) => observe(edit state, index, found, edit room, local, now)
      :missing => observe(edit state, index, [], edit room, local, now)
      // The file may well be unchanged, so this mustn't look like a restart.
      :unreadable(_) => none
      :repeated(found, _) => {
        // It keeps up with the file, so that nothing is counted again if the other is dropped.
        state.downloads[index] = counting.first_look(state.downloads[index].listing, found, now)
        none
      }
    })
  }

  tallies
}

// Starts the count again if the allowance has renewed. Call this before `observe`.
pub fn advance(edit state: Board, local: Zone, now: Moment) {
  claim state.used == used_this_month(old state, local, now)
  claim state.settings == old state.settings and state.downloads == old state.downloads

  // Whatever the clock does, a renewal that has been seen never clears the count again.
  claim state.used_at == max(old state.used_at, now)

  if state.used_at < state.settings.calendar(local).last_renewal(now) { state.used = 0 }

  // If this followed a clock that's set back, putting the clock right would look like a renewal.
  state.used_at = max(state.used_at, now)
}

// Counts and charges a look at a download's files. All the downloads of one look share `room`.
fn observe(
  edit state: Board,
  index: Size,
  found: [FoundFile],
  edit room: FreeRoom,
  local: Zone,
  now: Moment,
) -> Tally {
  require index < state.downloads.size

  spec before = (old state.downloads)[index]
  claim counting.has_counted_files(
    before,
    state.downloads[index],
    found,
    result,
    now,
    state.settings.capacity,
  )
  claim state.used - old state.used
    >= least_charge(before.followed, found, result, state.settings, local, now)
  claim state.used - old state.used
    <= most_charge(before.followed, found, result, state.settings, local, now)
  claim state.used >= old state.used

  // Nothing else changes.
  claim state.settings == old state.settings and state.used_at == old state.used_at
  claim state.downloads == (old state.downloads).with_item_at(index, state.downloads[index])

  looked_at = min(state.downloads[index].followed.looked_at, now)
  tally = counting.count_files(edit state.downloads[index], found, now, state.settings.capacity)
  role = state.role_of(index)
  for i, seen in found {
    invariant state.used - old state.used
      >= least_charge(before.followed, found[..i], tally, state.settings, local, now)
    invariant state.used - old state.used
      <= most_charge(before.followed, found[..i], tally, state.settings, local, now)
        - tally.released

    span = span_of(seen, looked_at, now, state.settings.capacity)
    state.used += cost(tally.counted[i], span, role, edit room, state.settings, local, now)
  }

  since_last_look = Span { looked_at, begun: looked_at, written: now }
  state.used += cost(tally.released, since_last_look, role, edit room, state.settings, local, now)
  tally
}

// The time in which some bytes arrived. They began no sooner than the last look.
data Span { looked_at: Moment, begun: Moment, written: Moment }

// A file that filled faster than the line is a copy of what had arrived before, so the date on
// which it was created says nothing about when that was.
fn span_of(seen: FoundFile, looked_at: Moment, now: Moment, capacity: Capacity) -> Span {
  (started, written) = seen.times_since(looked_at, now)
  is_fetched = file_record.could_be_fetched(seen.state.size, written - started, capacity)
  Span { looked_at, begun: if is_fetched { started } else { looked_at }, written }
}

// Returns what the bytes add to the month's usage. Nobody saw when they arrived within the span, so
// they're spread evenly over it. But a download that's trusted to have waited for the free hours
// fills those first, and only the rest is spread, over the metered hours.
fn cost(
  bytes: Size,
  span: Span,
  role: Role?,
  edit room: FreeRoom,
  settings: Settings,
  local: Zone,
  now: Moment,
) -> Size {
  spec arrived =
    (span.begun, Moment.checked_from_seconds(span.written.seconds() + 1) else span.written)
  claim result <= bytes
  claim if span.begun <= span.written and arrived_metered(settings.calendar(local), arrived, now) {
    result == bytes
  }

  claim if arrived_free(settings.calendar(local), arrived, now) { result == 0 }

  if bytes == 0 { return 0 }

  days = settings.calendar(local)
  end = Moment.from_seconds(span.written.seconds() + 1)
  var spread = bytes, seconds = end.seconds() - span.begun.seconds()
  if role is some(kept) and kept.is_trusted(span.written) {
    own = min(i128(bytes), room_between(span.begun, end, days, settings.capacity))
    spread -= room.fit(Size(own), room_between(span.looked_at, end, days, settings.capacity))
    seconds = days.metered_seconds(span.begun, end)
  }

  this_month: Size = days.metered_seconds(max(span.begun, days.last_renewal(now)), end)
  if this_month > seconds { panic("this month's metered seconds are among them") }
  if this_month == 0 { return 0 }
  spread.mul_div(this_month, seconds, :ceiling) else never
}

// What the line could carry in the free hours between the two times.
fn room_between(start: Moment, end: Moment, days: Calendar, capacity: Capacity) -> i128 {
  i128(capacity) * (end.seconds() - start.seconds() - days.metered_seconds(start, end))
}
