// What a look at all the files has to do to the month's usage. Only claims use this.
part of app

spec fn has_looked(before: Board, after: Board, local: Zone, now: Moment) -> Bool {
  any findings: List<Finding> {
    any tallies: List<Tally?> { has_counted(before, after, findings, tallies, local, now) }
  }
}

spec fn has_counted(
  before: Board,
  after: Board,
  findings: [Finding],
  tallies: [Tally?],
  local: Zone,
  now: Moment,
) -> Bool {
  tallies.size == findings.size == before.downloads.size
    and files.are_different_files(findings)
    and has_counted_first(before, after, findings, tallies, local, now)
}

// The downloads that have tallies have each been counted once, and the rest haven't been touched.
spec fn has_counted_first(
  before: Board,
  after: Board,
  findings: [Finding],
  tallies: [Tally?],
  local: Zone,
  now: Moment,
) -> Bool {
  require tallies.size <= findings.size and findings.size == before.downloads.size

  charged = after.used - before.used_this_month(local, now)
  after.settings == before.settings
    and after.used_at == max(before.used_at, now)
    and after.downloads.size == before.downloads.size
    and (every i in 0..tallies.size {
      has_seen(
        before.downloads[i],
        after.downloads[i],
        findings[i],
        tallies[i],
        before.settings,
        now,
      )
    })
    and (every i in tallies.size..findings.size { after.downloads[i] == before.downloads[i] })
    and charged >= range_list(0, tallies.size).sum(i => {
      least_charge(
        before.downloads[i].followed,
        findings[i],
        tallies[i],
        before.settings,
        local,
        now,
      )
    })
    and charged <= range_list(0, tallies.size).sum(i => {
      most_charge(
        before.downloads[i].followed,
        findings[i],
        tallies[i],
        before.settings,
        local,
        now,
      )
    })
}

spec fn has_seen(
  before: Download,
  after: Download,
  finding: Finding,
  counted: Tally?,
  settings: Settings,
  now: Moment,
) -> Bool {
  match finding {
    :found(_) | :missing => counted is some(tally)
      and counting.has_counted_files(
        before,
        after,
        files_of(finding),
        tally,
        now,
        settings.capacity,
      )
    :unreadable(_) => counted is none and after == before
    :repeated(found, _) => counted is none
      and after.listing == before.listing
      and counting.starts_from(after, found, now)
  }
}

spec fn least_charge(
  before: FileRecord,
  finding: Finding,
  counted: Tally?,
  settings: Settings,
  local: Zone,
  now: Moment,
) -> Int {
  tally = counted else return 0
  board.least_charge(before, files_of(finding), tally.counted, settings, local, now)
}

spec fn most_charge(
  before: FileRecord,
  finding: Finding,
  counted: Tally?,
  settings: Settings,
  local: Zone,
  now: Moment,
) -> Int {
  tally = counted else return 0
  board.most_charge(before, files_of(finding), tally.counted, settings, local, now) + tally.released
}

spec fn files_of(finding: Finding) -> [FoundFile] {
  if finding is :found(found) { found } else { [] }
}
