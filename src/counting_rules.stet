// What a look at one download's files has to count. Only claims use this.
part of counting

// The next look starts from what this one found.
pub spec fn starts_from(download: Download, found: [FoundFile], now: Moment) -> Bool {
  every seen in found {
    any record in download.every_record() { is_record_of(record, seen, now) }
  }
}

spec fn is_record_of(record: FileRecord, seen: FoundFile, now: Moment) -> Bool {
  record.last_seen == seen.state and record.looked_at == now and not record.is_missing
}

// What a look at a download's files has to count, as README.md and NOTES.md say.
pub spec fn has_counted_files(
  before: Download,
  after: Download,
  found: [FoundFile],
  tally: Tally,
  now: Moment,
  capacity: Int,
) -> Bool {
  after.listing == before.listing
    and starts_from(after, found, now)
    and tally.counted.size == found.size
    and (every i, seen in found { is_fair_count(before, seen, tally.counted[i], now, capacity) })
    and (tally.released == 0 or any record in before.every_record() { record.filling.held > 0 })
    and if has_one_file(before, found) {
      file = found.first()?.state
      after.followed.follows(before.followed, file, now, capacity)
        and has_one_file(after, [])
        and (found.is_empty()
          or tally.counted[0] == before.followed.newly_fetched(file, now, capacity))
    }
}

spec fn is_intake_of(
  intake: Intake,
  before: Download,
  seen: FoundFile,
  found: [FoundFile],
  now: Moment,
  capacity: Int,
) -> Bool {
  is_record_of(intake.record, seen, now)
    and is_fair_count(before, seen, intake.fetched.bytes, now, capacity)
    and if has_one_file(before, found) {
      intake.place == 0
        and intake.record.filling.held == 0
        and intake.record.follows(before.followed, seen.state, now, capacity)
        and intake.fetched.bytes == before.followed.newly_fetched(seen.state, now, capacity)
    }
}

// A file that the board knows is counted from where it was, under whichever name it has now. Any
// other is new, or has replaced one. But an earlier version didn't save them all.
spec fn is_fair_count(
  before: Download,
  seen: FoundFile,
  counted: Int,
  now: Moment,
  capacity: Int,
) -> Bool {
  records = before.every_record()
  if records.first_where(record => record.is_of(seen)) is some(own) {
    return own.is_fair_count(seen, counted, now, capacity)
  }

  not before.knows_all_its_files()
    or FileRecord.new(none, before.followed.looked_at).is_fair_count(seen, counted, now, capacity)
    or any record in records { record.is_fair_count(seen, counted, now, capacity) }
}

// There's no other file, then or now, that the row's could be a copy of.
spec fn has_one_file(before: Download, found: [FoundFile]) -> Bool {
  before.every_record().size == 1
    and before.followed.filling.held == 0
    and found.size <= 1
    and every seen in found {
      before.followed.is_of(seen) or before.followed.had_name_like(seen)
    }
}
