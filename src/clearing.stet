// Taking the finished downloads off the list.
part of app

pub fn App.has_any_to_clear(self) -> Bool { @rows().any(i => @can_clear(i)) }

// Returns the titles of the downloads that went. What they fetched still counts against the
// allowance.
pub fn App.clear_done(edit self, now: Moment) -> List<Text> {
  cleared = @rows().filter(i => @can_clear(i))
  staying = @rows().filter(i => not @can_clear(i))
  titles = cleared.map(i => @title(i))
  if edit @board.kept is some(kept) {
    for i in cleared { kept.leave_out_done(@board.downloads[i].listing.file) }
  }

  @board.downloads = staying.map(i => @board.downloads[i])
  @watches = staying.map(i => @watches[i])
  @selected = min(staying.count(i => i < @selected), max(staying.size - 1, 0))
  @after_edit(now)
  titles
}

// A complete file that can't be looked at is finished too, but its row doesn't say "done". One
// that's past its size says so until it's measured, and meanwhile a kept pause still waits for it.
fn App.can_clear(self, index: Size) -> Bool {
  @outlook.diagnosis.statuses[index] is :finished
    and @watches[index].problem is none
    and not @outlook.kept_transfers.any(transfer => transfer.waits_for == index)
}

fn App.rows(self) -> List<Size> { List.filled_by(@watches.size, i => i) }
