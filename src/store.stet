// Keeps the board in board.json. The files' sizes and the month's usage are saved together, so
// after a crash, whatever arrived since the last save is counted at the next start, and only once.
import io
import json
import ./board { Board, Download }
import ./progress { Progress }

// After a crash, new bytes are spread from the last look that was saved. If that were hours old,
// they could be put in free hours in which the board saw nothing arrive.
const idle_interval = 15m

pub type Store {
  folder: Path,
  // What the file holds.
  pub readonly saved: Board?,
}

// A damaged file is a failure, since starting afresh would save over it.
pub fn Store.open(folder: Path) -> Store {
  bytes = io.read("{folder}/board.json") catch io.Error { reason: :missing, .. } {
    return Store { folder, saved: none }
  }

  Store { folder, saved: json.decode_saved<Board>(bytes) }
}

pub fn Store.save(edit self, current: Board) {
  io.save("{@folder}/board.json", json.pretty(json.encode(current)))
  @saved = current
}

// Mostly ignores when the files were last looked at, so that an idle board seldom uses the disk.
pub fn Store.is_behind(self, current: Board) -> Bool {
  // Nothing that a parent typed or that was counted is ever taken to be saved when it isn't.
  claim result or (@saved is some(saved) and has_same_counts(saved, current))

  @saved.map(with_rough_times) != with_rough_times(current)
}

spec fn has_same_counts(saved: Board, current: Board) -> Bool {
  saved.settings == current.settings
    and saved.used == current.used
    and saved.kept == current.kept
    and saved.downloads.size == current.downloads.size
    and every i, download in current.downloads {
      saved.downloads[i].listing == download.listing
        and has_same_count(saved.downloads[i].progress, download.progress)
        and have_same_counts(saved.downloads[i].others, download.others)
    }
}

spec fn has_same_count(saved: Progress, current: Progress) -> Bool {
  current == Progress { ..saved, looked_at: current.looked_at }
}

spec fn have_same_counts(saved: List<Progress>?, current: List<Progress>?) -> Bool {
  records = current else return saved is none
  saved is some(earlier)
    and earlier.size == records.size
    and every i, record in records { has_same_count(earlier[i], record) }
}

fn with_rough_times(state: Board) -> Board {
  downloads = state.downloads.map(download => Download {
    ..download,
    progress: with_rough_time(download.progress),
    others: download.others.map(records => records.map(with_rough_time)),
  })

  Board { ..state, downloads, used_at: state.used_at.round_down(idle_interval) }
}

fn with_rough_time(record: Progress) -> Progress {
  Progress { ..record, looked_at: record.looked_at.round_down(idle_interval) }
}
