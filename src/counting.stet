// A download can have a file under each of its names, as when a retry leaves a .part behind. Each
// file is counted by itself, whatever it's renamed to, and the row follows one of them.
import ./board { Download, Listing }
import ./file_record { Fetched, FileRecord, FoundFile }
import ./positions
import ./units { Capacity }

part counting_rules

// A file is taken to be growing for this long after it last did.
const growing_for = 5s

// What a look at a download's files counted.
pub data Tally {
  // The bytes that were fetched into each file that was found.
  counted: List<Size>,
  // Bytes of files that have gone, which turned out not to be copies.
  released: Size,
  // The file that the row follows, if there's any.
  followed: FoundFile?,
  // It isn't the one that the row followed before.
  is_switched: Bool,
  // What has just arrived in that file, and in the others. These leave out bytes that were held.
  own: Size,
  beside: Size,
}

// What's there at the first look was fetched before the board knew of it, and isn't counted.
pub fn first_look(take listing: Listing, found: [FoundFile], now: Moment) -> Download {
  claim result.listing == listing and starts_from(result, found, now)

  records =
    found.map(seen => FileRecord { ..FileRecord.new(seen.state, now), grew_at: seen.date(now) })
  at = to_follow(records, none, now) else return Download.new(listing, FileRecord.new(none, now))
  following(listing, records, at)
}

// Counts a look that found these files, each of them once.
pub fn count_files(
  edit download: Download,
  found: [FoundFile],
  now: Moment,
  capacity: Capacity,
) -> Tally {
  claim has_counted_files(old download, download, found, result, now, capacity)

  var intakes = List<Intake>()
  for i, seen in found {
    invariant intakes.size == i
    invariant every at in 0..i {
      is_intake_of(intakes[at], download, found[at], found, now, capacity)
    }

    intakes.push(intake_of(download, seen, found, intakes, now, capacity))
  }

  places = intakes.map(intake => intake.place)
  var records = intakes.map(intake => intake.record)
  current = places.find(some(0))
  followed = to_follow(records, current, now)
  gone = add_missing(edit records, download.records(), places, found, now, capacity)

  // With no file there, the first record is still the row's.
  records[followed else 0].discarded += gone.thrown_away
  prove every i, seen in found { is_record_of(records[i], seen, now) }
  download = following(download.listing, records, followed else 0)
  own = followed.map(at => intakes[at].fetched.fresh) else 0
  Tally {
    counted: intakes.map(intake => intake.fetched.bytes),
    released: gone.released,
    followed: followed.map(at => found[at]),
    is_switched: followed != current,
    own,
    beside: intakes.sum(intake => intake.fetched.fresh) - own,
  }
}

// What a look made of one file. `place` is where the record that it carries on was.
data Intake { place: Size?, record: FileRecord, fetched: Fetched }

// `earlier` are those of the files before it in `found`.
fn intake_of(
  download: Download,
  seen: FoundFile,
  found: [FoundFile],
  earlier: [Intake],
  now: Moment,
  capacity: Capacity,
) -> Intake {
  claim if found.size > 1 or (found == [seen] and earlier.is_empty()) {
    is_intake_of(result, download, seen, found, now, capacity)
  }

  var others = download.records()
  place = place_of(seen, others, found)
  var record = if place is some(at) { others.remove(at) } else { new_record(download, seen) }
  others.extend(earlier.map(intake => intake.record))
  fetched = record.count_found(seen, others, now, capacity)
  Intake { place, record, fetched }
}

// What became of the bytes of the files that a look didn't find.
data Gone {
  // They had been held as a copy's, and count after all.
  released: Size = 0,
  // They went with files that are now forgotten.
  thrown_away: Size = 0,
}

// Adds the known files that weren't found, unless another has taken their name.
fn add_missing(
  edit records: List<FileRecord>,
  known: [FileRecord],
  places: [Size?],
  found: [FoundFile],
  now: Moment,
  capacity: Capacity,
) -> Gone {
  claim (old records).is_prefix_of(records)
  claim if known.size == 1 and places.has(some(0)) { records == old records }
  claim result.released == 0 or any record in known { record.filling.held > 0 }
  claim if known.size == 1 and (found.is_empty() or places.has(some(0))) { result.thrown_away == 0 }
  claim if known.size == 1 and found.is_empty() and places.is_empty() {
    records.size == old records.size + 1
      and records[records.size - 1].follows(known[0], none, now, capacity)
      and records[records.size - 1].filling.held <= known[0].filling.held
  }

  var gone = Gone {}
  for at, before in known {
    if places.has(some(at)) { continue }
    var record = copy before
    gone.released += record.count_missing(now, capacity)
    if has_lost_its_name(before, known, places, found) {
      gone.thrown_away += before.discarded + lost_bytes(before, records)
    } else {
      records.push(record)
    }
  }

  gone
}

fn following(take listing: Listing, take records: List<FileRecord>, at: Size) -> Download {
  claim result.listing == listing and result.followed == (old records)[at]
  claim result.every_record().size == old records.size
  claim every record in old records { result.every_record().has(record) }

  followed = records.remove(at)
  Download.new(listing, followed, records)
}

// The bytes that restarts threw away, with those of earlier attempts that have been deleted.
pub fn thrown_away(download: Download) -> Int {
  records = download.records()
  abandoned = records[1..].filter(
    record => record.is_missing and record.growth_order() <= download.followed.growth_order()
  )

  records.sum(record => record.discarded) + abandoned.sum(record => lost_bytes(record, records))
}

// What went with a file, apart from what a copy has of it.
fn lost_bytes(gone: FileRecord, records: [FileRecord]) -> Size {
  max(gone.size() - records.sum(record => record.filling.held + record.filling.copied), 0)
}

// Returns which record the file carries on: its own, or else that of the file it has replaced.
fn place_of(seen: FoundFile, known: [FileRecord], found: [FoundFile]) -> Size? {
  known.find_where(record => record.is_of(seen)) else known.find_where(record => {
    record.had_name_like(seen) and not found.any(other => record.is_of(other))
  })
}

// A file that has gone is remembered, in case it comes back, until another takes its name.
fn has_lost_its_name(
  gone: FileRecord,
  known: [FileRecord],
  places: [Size?],
  found: [FoundFile],
) -> Bool {
  for i, seen in found {
    was_there = places[i] is some(at) and known[at].is_of(seen) and known[at].had_name_like(seen)
    if gone.had_name_like(seen) and not was_there { return true }
  }

  false
}

// If the board doesn't know all of the download's files, one that hasn't changed since the last
// look isn't new.
fn new_record(download: Download, seen: FoundFile) -> FileRecord {
  looked_at = download.followed.looked_at
  was_there = not download.knows_all_its_files() and seen.last_change() <= looked_at
  FileRecord.new(if was_there { some(seen.state) } else { none }, looked_at)
}

// Returns which of the files the row should follow. `current` is the one that it has been.
fn to_follow(records: [FileRecord], current: Size?, now: Moment) -> Size? {
  positions.below(records.size).find_max_by(at => rank_of(records[at], at == current, now))
}

// The row follows the file that ranks highest, by the first field in which they differ.
data Rank {
  // It doesn't turn to a copy that's still being made.
  is_no_new_copy: Bool,
  // A temporary file comes first while it's growing, and the row doesn't go back and forth between
  // two of those.
  is_growing_temporary: Bool,
  is_current_growing_temporary: Bool,
  // Otherwise it's the one that grew last.
  growth_order: Int,
  is_current: Bool,
}

Rank is Ordered

fn rank_of(record: FileRecord, is_current: Bool, now: Moment) -> Rank {
  is_growing = record.grew_at is some(last) and now - last < growing_for
  is_growing_temporary = is_growing and record.last_seen?.is_partial == true
  Rank {
    is_no_new_copy: is_current or not (is_growing and record.filling.held > 0),
    is_growing_temporary,
    is_current_growing_temporary: is_current and is_growing_temporary,
    growth_order: record.growth_order(),
    is_current,
  }
}
