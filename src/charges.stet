// What a look at all the files has to do to the month's usage. Only claims use this.
part of app

spec fn has_counted(
  before: Board,
  after: Board,
  findings: [Finding],
  local: Zone,
  now: Moment,
) -> Bool {
  findings.size == before.downloads.size
    and files.are_different_files(findings)
    and has_counted_first(findings.size, before, after, findings, local, now)
}

// The first `count` downloads have each been counted once, and the rest haven't been touched.
spec fn has_counted_first(
  count: Int,
  before: Board,
  after: Board,
  findings: [Finding],
  local: Zone,
  now: Moment,
) -> Bool {
  require 0 <= count <= findings.size and findings.size == before.downloads.size

  charged = after.used - before.used_this_month(local, now)
  after.settings == before.settings
    and after.used_at == max(before.used_at, now)
    and after.downloads.size == before.downloads.size
    and (every i in 0..count {
      has_seen(before.downloads[i], after.downloads[i], findings[i], before.settings, now)
    })
    and (every i in count..findings.size { after.downloads[i] == before.downloads[i] })
    and charged >= range_list(0, count).sum(
      i => least_charge(before.downloads[i].progress, findings[i], before.settings, local, now)
    )
    and charged <= range_list(0, count)
      .sum(i => most_charge(before.downloads[i].progress, findings[i], before.settings, local, now))
}

spec fn has_seen(
  before: Download,
  after: Download,
  finding: Finding,
  settings: Settings,
  now: Moment,
) -> Bool {
  after.listing == before.listing and match finding {
    :found(file, _) => after.progress.follows(before.progress, file, now, settings.capacity)
    :missing => after.progress.follows(before.progress, none, now, settings.capacity)
    :unreadable(_) => after.progress == before.progress
    :repeated(file, _) => after.progress == Progress.new(file, now)
  }
}

// Bytes that arrived in metered hours are all charged.
spec fn least_charge(
  file: Progress,
  finding: Finding,
  settings: Settings,
  local: Zone,
  now: Moment,
) -> Int {
  :found(sighting, modified) = finding else return 0
  arrived = board.arrival(file, sighting, modified, now, settings.capacity)
  if not board.arrived_metered(settings.calendar(local), arrived, now) { return 0 }
  file.newly_fetched(sighting, now, settings.capacity)
}

// No byte is charged twice, and none that arrived in the free hours is charged.
spec fn most_charge(
  file: Progress,
  finding: Finding,
  settings: Settings,
  local: Zone,
  now: Moment,
) -> Int {
  :found(sighting, modified) = finding else return 0
  arrived = board.arrival(file, sighting, modified, now, settings.capacity)
  if board.arrived_free(settings.calendar(local), arrived, now) { return 0 }
  file.newly_fetched(sighting, now, settings.capacity)
}
