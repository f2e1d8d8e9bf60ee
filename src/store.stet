// Keeps the board in board.json. The files' sizes and the month's usage are saved together, so
// after a crash, whatever arrived since the last save is counted at the next start, and only once.
import io
import json
import ./board { Board, Download }
import ./file_record { FileRecord }

// How often progress is saved.
pub const save_interval = 10s

// After a crash, new bytes are spread from the last look that was saved. If that were hours old,
// they could be put in free hours in which the board saw nothing arrive.
const idle_interval = 15m

pub type Store {
  folder: Path,
  // What the file holds.
  pub readonly saved: Board?,
  // As `should_save` last found it. It starts as none, so that what was found on opening is saved
  // at once too.
  urgent: Urgent? = none,
}

// A change to any of this is saved at once: what a parent typed, the kept plan, and a restart or a
// missing file, since the disk would no longer show what that had fetched.
data Urgent { edits: Size, losses: List<List<Loss>> }

// There's one for each file of each download.
data Loss { discarded: Size, is_missing: Bool }

// A damaged file is a failure, since starting afresh would save over it.
pub fn Store.open(folder: Path) -> Store {
  bytes = io.read("{folder}/board.json") catch io.Error { reason: :missing, .. } {
    return Store { folder, saved: none }
  }

  Store { folder, saved: json.decode_saved<Board>(bytes) }
}

pub fn Store.save(edit self, current: Board) {
  io.save("{@folder}/board.json", json.pretty(json.encode(current)))
  @saved = current
}

// `edits` is App's count, and a regular turn comes every `save_interval`. Each urgent change is
// reported once, so a save that fails waits for the next change or turn.
pub fn Store.should_save(edit self, current: Board, edits: Size, is_regular_turn: Bool) -> Bool {
  urgent = Urgent { edits, losses: current.downloads.map(losses_of) }
  is_urgent = @urgent != urgent
  @urgent = urgent
  (is_urgent or is_regular_turn) and @is_behind(current)
}

fn losses_of(download: Download) -> List<Loss> {
  download.records().map(file => Loss { discarded: file.discarded, is_missing: file.is_missing })
}

// Mostly ignores when the files were last looked at, so that an idle board seldom uses the disk.
fn Store.is_behind(self, current: Board) -> Bool {
  // Nothing that a parent typed or that was counted is ever taken to be saved when it isn't.
  claim result or (@saved is some(saved) and has_same_counts(saved, current))

  @saved.map(with_rough_times) != with_rough_times(current)
}

spec fn has_same_counts(saved: Board, current: Board) -> Bool {
  saved.settings == current.settings
    and saved.used == current.used
    and saved.kept == current.kept
    and saved.downloads.size == current.downloads.size
    and every i, download in current.downloads { has_same_files(saved.downloads[i], download) }
}

spec fn has_same_files(saved: Download, current: Download) -> Bool {
  earlier = saved.every_record()
  saved.listing == current.listing
    and saved.knows_all_its_files() == current.knows_all_its_files()
    and earlier.size == current.every_record().size
    and every i, record in current.every_record() { has_same_count(earlier[i], record) }
}

spec fn has_same_count(saved: FileRecord, current: FileRecord) -> Bool {
  current == FileRecord { ..saved, looked_at: current.looked_at }
}

fn with_rough_times(state: Board) -> Board {
  downloads = state.downloads.map(download => download.with_rough_times(idle_interval))
  Board { ..state, downloads, used_at: state.used_at.round_down(idle_interval) }
}
