// Taking the finished downloads off the list.
part of app

pub fn App.has_any_to_clear(self) -> Bool { @rows().any(i => @is_done(i)) }

// Returns the titles of the downloads that went. What they fetched still counts against the
// allowance.
pub fn App.clear_done(edit self, now: Moment) -> List<Text> uses nothing {
  require @watches.size == @board.downloads.size == @outlook.diagnosis.statuses.size

  claim @board.used == old @board.used

  // No download is lost that doesn't say "done".
  claim every i, download in old @board.downloads {
    if not (old self).says_done(i) { @board.downloads.has(download) }
  }

  // Just the others stay, and they keep their order, their measurements and their tried pauses.
  spec left = (old self).rows_left_by_clearing()
  claim @board.downloads == left.map(i => (old @board.downloads)[i])
  claim every at, i in left {
    @watches[at].meter == (old @watches)[i].meter
      and @watches[at].is_tried_paused == (old @watches)[i].is_tried_paused
  }

  cleared = @rows().filter(i => @is_done(i))
  staying = @rows().filter(i => not @is_done(i))
  prove staying == left
  titles = cleared.map(i => @title(i))
  if edit @board.kept is some(kept) {
    for i in cleared { kept.leave_out_done(@board.downloads[i].listing.file) }
  }

  for i in cleared { @keep_meter_if_done(i) }
  @board.downloads = staying.map(i => @board.downloads[i])
  @watches = staying.map(i => @watches[i])
  @selected = min(staying.count(i => i < @selected), max(staying.size - 1, 0))
  prove @board.downloads == left.map(i => (old @board.downloads)[i])
  @after_edit(now)

  titles
}

fn App.is_done(self, index: Size) -> Bool { @outlook.diagnosis.statuses[index] is :finished }

spec fn App.says_done(self, index: Int) -> Bool {
  @outlook.diagnosis.statuses[index].label() == "done"
}

spec fn App.rows_left_by_clearing(self) -> [Int] {
  range_list(0, @watches.size).filter(i => not @says_done(i))
}
