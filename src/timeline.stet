// A chart of the forecast. Each download has a row, and the height of its bar is its share of the
// line.
import extra/term_ui as ui
import extra/tui { Color, Frame, Style }
import ./app { App }
import ./forecast { Forecast, Time }

const bars = [" ", "▁", "▂", "▃", "▄", "▅", "▆", "▇", "█"]
const name_columns = 8
const hour = 3_600

// There's a heading above the downloads, and an axis below them.
pub fn height(state: App) -> Size { state.watches.size + 2 }

pub fn show(state: App) {
  ui.canvas(height: :fixed(height(state)), (edit frame) => {
    if state.charts_preview and state.preview.forecast() is some(played) {
      draw(edit frame, state, played, "Predicted speeds in the preview")
    } else if state.board.kept is not none {
      draw(edit frame, state, state.outlook.forecast, "Predicted speeds with the kept plan")
    } else {
      draw(edit frame, state, state.outlook.forecast, "Predicted speeds with no pauses")
    }
  })
}

fn draw(edit frame: Frame, state: App, played: Forecast, title: Str) {
  frame.put(0, 0, title, Style { bold: true })

  // The last column is kept for an arrow that says a download goes on beyond the chart.
  width = frame.columns - name_columns - 1
  if width < 1 { return }
  span = span_of(played, state.outlook.movie_night)
  for i, download in state.board.downloads {
    frame.put(0, i + 1, download.listing.owner, Style { bold: i == state.selected })
    frame.put(name_columns - 1, i + 1, " ".repeat(width + 2), Style {})
    if played.stretches.any(stretch => stretch.end > span and stretch.speeds[i] > 0) {
      frame.put(name_columns + width, i + 1, "→", Style {})
    }
  }

  for column in 0..width {
    from = span * column / width
    until = max(span * (column + 1) / width, from + 1)

    // A column shows one stretch, so that its bars never add up to more than the line.
    stretch = played.stretches
        .filter(each => each.start < until and each.end > from)
        .max_by(each => min(each.end, until) - max(each.start, from))
      else continue
    color: Color = if stretch.is_free { :green } else { :cyan }
    for i, speed in stretch.speeds {
      frame.put(
        name_columns + column,
        i + 1,
        bars[(speed * 8).ceil_div(state.board.settings.capacity)],
        Style { color },
      )
    }
  }

  if played.stretches.any(stretch => stretch.is_free and stretch.start < span) {
    frame.put(title.size + 2, 0, "█ free hours", Style { color: :green })
  }

  draw_axis(edit frame, state, span, width)
}

// Returns how many seconds the chart covers. One download that takes weeks doesn't squeeze the
// rest.
fn span_of(played: Forecast, movie_night: Time) -> Time {
  last = min(played.stretches.last()?.end else hour, max(movie_night + 12 * hour, 24 * hour))
  if last <= movie_night <= 2 * last { movie_night + 1 } else { last }
}

fn draw_axis(edit frame: Frame, state: App, span: Time, width: Int) {
  row = frame.rows - 1
  end = state.when(span)
  end_column = name_columns + width - end.size
  frame.put(name_columns - 4, row, "now {"─".repeat(width)}", Style { dim: true })
  frame.put(end_column - 1, row, " {end}", Style { dim: true })
  if state.outlook.movie_night >= span { return }

  // The words go on whichever side of the mark has room.
  column = name_columns + state.outlook.movie_night * width / span
  style = Style { color: :yellow }
  if column + 14 < end_column {
    frame.put(column, row, "▲ movie night ", style)
  } else {
    if column >= end_column - 1 {
      frame.put(end_column - 1, row, " ".repeat(end.size + 1), style)
    }

    frame.put(column - 13, row, " movie night ▲", style)
  }
}
