// The list of downloads, with when each one finishes.
import extra/term_ui as ui
import extra/tui { Color, Style }
import ./advice { making_way_mark, saving_data_mark }
import ./app { App }
import ./diagnosis { Status }
import ./units

fn columns_for(state: App) -> List<ui.TableColumn> {
  longest_status = state.outlook.diagnosis.statuses.map(status => status.label.size).max() else 0
  [
    ui.TableColumn { title: "Who", width: :percent(9) },
    ui.TableColumn { title: "File" },
    ui.TableColumn { title: "Done", width: :fixed(4), align: :right },
    ui.TableColumn { title: "Speed", width: :fixed(9), align: :right },
    ui.TableColumn { title: "Status", width: :fixed(max(longest_status, 12)) },
    ui.TableColumn { title: "Finishes", width: :fixed(12) },
    ui.TableColumn { title: "  Preview", width: :fixed(14) },
  ]
}

// The rows that it takes to show every download.
pub fn height(state: App) -> Size { state.watches.size + 1 }

pub fn show(edit state: App) {
  columns = columns_for(state)
  selected = ui.table_list(
    "downloads",
    columns,
    state.watches.size,
    state.selected,
    (row, column) => {
      (text, color) = cell(state, row, column)
      ui.label(text, style: Style { color }, align: columns[column].align)
    },
  )

  if selected != state.selected { state.select(selected) }
}

fn cell(state: App, row: Size, column: Size) -> (Text, Color) {
  download = state.board.downloads[row]
  status = state.outlook.diagnosis.statuses[row]
  match column {
    0 => (download.listing.owner, :usual)
    1 => (download.listing.file_name(), :usual)
    2 | 3 if status is :being_filled => ("", :usual)
    2 => {
      expected = download.listing.expected
      ("{(expected - state.outlook.transfers[row].remaining) * 100 / expected}%", :usual)
    }
    3 => {
      speed = state.watches[row].meter.speed() else return ("", :usual)
      (if status is :finished | :missing { "" } else { units.speed_text(speed) }, :usual)
    }
    4 => {
      if state.watches[row].problem is not none { return ("can't look", :red) }
      (status.label, color_of(status))
    }
    5 => if status.is_running {
      finish(state, state.outlook.forecast.finishes[row])
    } else {
      ("", :usual)
    }
    else => preview_cell(state, row)
  }
}

// A download that the preview pauses has a mark.
fn preview_cell(state: App, row: Size) -> (Text, Color) {
  played = state.preview.forecast() else return ("", :usual)
  is_running = state.outlook.diagnosis.statuses[row].is_running
  if state.watches[row].is_tried_paused { return ("{making_way_mark} paused", :magenta) }
  if not is_running and (row != state.selected or state.is_trying_pauses()) { return ("", :usual) }

  (text, color) = finish(state, played.finishes[row])
  var marks = ""
  if state.preview is :planned(_, pauses) {
    if pauses[row].makes_way { marks.add(making_way_mark) }
    if pauses[row].saves_data_until > 0 { marks.add(saving_data_mark) }
  }

  (
    "{marks}{" ".repeat(2 - marks.char_count())}{text}",
    if marks.is_empty() { color } else { :magenta },
  )
}

// It's green if it's in time for movie night.
fn finish(state: App, time: Size?) -> (Text, Color) {
  at = time else return ("over a year", :red)
  (state.when(at), if at <= state.outlook.movie_night { :green } else { :usual })
}

table color_of(status: Status) -> Color {
  :finished                                 => :green
  :measuring or :past_size or :being_filled => :usual
  :at_limit or :slow_source                 => :cyan
  :full_line                                => :yellow
  :missing or :stopped or :out_of_data      => :red
}
