// Keeps the board in board.json. The files' sizes and the month's usage are saved together, so
// after a crash, whatever arrived since the last save is counted at the next start, and only once.
import io
import json
import ./board { Board, Download }
import ./progress { Progress }

pub type Store {
  folder: Path,
  // What the file holds.
  pub readonly saved: Board?,
}

// A damaged file is a failure, since starting afresh would save over it.
pub fn Store.open(folder: Path) -> Store {
  bytes = io.read("{folder}/board.json") catch io.Error { reason: :missing, .. } {
    return Store { folder, saved: none }
  }

  Store { folder, saved: json.decode_saved<Board>(bytes) }
}

pub fn Store.save(edit self, current: Board) {
  io.save("{@folder}/board.json", json.pretty(json.encode(current)))
  @saved = current
}

// Ignores when the files were last looked at, so that an idle board leaves the disk alone.
pub fn Store.is_behind(self, current: Board) -> Bool {
  @saved.map(without_times) != without_times(current)
}

fn without_times(state: Board) -> Board {
  downloads = state.downloads.map(download => Download {
    ..download,
    progress: Progress { ..download.progress, looked_at: Moment.epoch() },
  })

  Board { ..state, downloads, used_at: Moment.epoch() }
}
