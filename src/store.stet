// Keeps the board in board.json. The files' sizes and the month's usage are saved together, so
// after a crash, whatever arrived since the last save is counted at the next start, and only once.
import io
import json
import ./board { Board, Download }
import ./progress { Progress }

// After a crash, new bytes are spread from the last look that was saved. If that were hours old,
// they could be put in free hours in which the board saw nothing arrive.
const idle_interval = 15m

pub type Store {
  folder: Path,
  // What the file holds.
  pub readonly saved: Board?,
}

// A damaged file is a failure, since starting afresh would save over it.
pub fn Store.open(folder: Path) -> Store {
  bytes = io.read("{folder}/board.json") catch io.Error { reason: :missing, .. } {
    return Store { folder, saved: none }
  }

  Store { folder, saved: json.decode_saved<Board>(bytes) }
}

pub fn Store.save(edit self, current: Board) {
  io.save("{@folder}/board.json", json.pretty(json.encode(current)))
  @saved = current
}

// Mostly ignores when the files were last looked at, so that an idle board seldom uses the disk.
pub fn Store.is_behind(self, current: Board) -> Bool {
  // Nothing that a parent typed or that was counted is ever taken to be saved when it isn't.
  claim result or (@saved is some(saved) and has_same_counts(saved, current))

  @saved.map(with_rough_times) != with_rough_times(current)
}

spec fn has_same_counts(saved: Board, current: Board) -> Bool {
  saved.settings == current.settings
    and saved.used == current.used
    and saved.kept == current.kept
    and saved.downloads.size == current.downloads.size
    and every i, download in current.downloads {
      saved.downloads[i].listing == download.listing
        and download.progress
          == Progress { ..saved.downloads[i].progress, looked_at: download.progress.looked_at }
    }
}

fn with_rough_times(state: Board) -> Board {
  downloads = state.downloads.map(download => Download {
    ..download,
    progress: Progress {
      ..download.progress,
      looked_at: download.progress.looked_at.round_down(idle_interval),
    },
  })

  Board { ..state, downloads, used_at: state.used_at.round_down(idle_interval) }
}
