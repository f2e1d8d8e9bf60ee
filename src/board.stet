// All that the board remembers: the parent's settings and list, what's been used this month, and
// any plan that's being kept.
import json { Json }
import time
import zone { Zone }
import ./calendar { Calendar, FreeHours, MovieNight }
import ./file_record { FileRecord }
import ./kept_plan { KeptPlan, Role }
import ./units { Amount, Capacity }

pub data Settings {
  capacity: Capacity,
  // This is none if the line has no monthly limit.
  allowance: Amount? = none,
  renewal_day: time.Day = 1,
  free_hours: FreeHours? = none,
  movie_night: MovieNight,
}

pub fn Settings.calendar(self, local: Zone) -> Calendar {
  Calendar { zone: local, free_hours: @free_hours, renewal_day: @renewal_day }
}

pub type FileSize = Amount where it >= 1

// What the parent says about a download. `file` is a path inside the downloads folder.
pub data Listing { owner: Text, file: Text, expected: FileSize, limit: Capacity? = none }

pub fn Listing.file_name(self) -> Str { @file.cut_last('/').1 else @file }

pub type Download {
  pub listing: Listing,
  // The file that the row follows.
  pub followed: FileRecord,
  // The files under its other names. It's optional only so that older boards open, so the rest of
  // the program asks `records` and `knows_all_its_files`.
  others: List<FileRecord>? = none,
}

pub Download is Json { followed as "progress" }

pub fn Download.new(
  take listing: Listing,
  followed: FileRecord,
  take others: List<FileRecord> = [],
) -> Download {
  Download { listing, followed, others }
}

// An earlier version saved only the row's file, so this is false for one of its downloads until the
// next look.
pub fn Download.knows_all_its_files(self) -> Bool { @others is not none }

// Has a record for each file, the row's first.
pub fn Download.records(self) -> List<FileRecord> {
  claim result == @every_record()

  [@followed] + (@others else [])
}

pub spec fn Download.every_record(self) -> [FileRecord] {
  if @others is some(others) { [@followed] + others } else { [@followed] }
}

// The same, with the times of its looks rounded down.
pub fn Download.with_rough_times(self, step: Duration) -> Download {
  Download {
    listing: @listing,
    followed: with_rough_time(@followed, step),
    others: @others.map(records => records.map(record => with_rough_time(record, step))),
  }
}

fn with_rough_time(record: FileRecord, step: Duration) -> FileRecord {
  FileRecord { ..record, looked_at: record.looked_at.round_down(step) }
}

pub data Board {
  settings: Settings,
  downloads: List<Download> = [],
  // What has counted against the allowance in the month that `used_at` is in.
  used: Size = 0,
  used_at: Moment,
  kept: KeptPlan? = none,
}

pub Board is Json { is_saved = true }

pub fn Board.allowance_left(self) -> Amount? {
  @settings.allowance.map(monthly => max(monthly - @used, 0))
}

// Where the kept plan's download is in the list.
pub fn Board.aimed_at(self) -> Size? {
  aim = try @kept?.aim
  @downloads.find_where(download => download.listing.file == aim.file)
}

pub fn Board.role_of(self, index: Size) -> Role? {
  kept = try @kept
  try kept.roles.get(@downloads[index].listing.file)
}

// Will the count start again on the next renewal day? It won't if the clock has been past that day.
pub fn Board.will_renew(self, local: Zone, now: Moment) -> Bool {
  @used_at < @settings.calendar(local).next_renewal(now)
}
