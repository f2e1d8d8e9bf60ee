// The list of downloads, with when each one finishes.
import unicode
import extra/term_ui as ui
import extra/tui { Color, Style }
import ./advice { making_way_mark, saving_data_mark }
import ./app { App }
import ./status { Status }
import ./units

table Column | title: Str  | align: ui.Align {
  who        | "Who"       | :left
  file       | "File"      | :left
  done       | "Done"      | :right
  speed      | "Speed"     | :right
  status     | "Status"    | :left
  finishes   | "Finishes"  | :left
  preview    | "  Preview" | :left
}

// From this width up, the screen has every column.
const wide_screen = 80

// A narrower one has room for this many of an owner's characters, and adds no more columns than
// leave this many for the file.
const owner_characters = 6
const file_characters = 8

// The rows that it takes to show every download.
pub fn height(state: App) -> Size { state.watches.size + 1 }

pub fn show(edit state: App, screen_width: Size) {
  shown = columns_for(state, screen_width)
  selected = ui.table_list(
    "downloads",
    shown.map(column => ui.TableColumn {
      title: column.title,
      width: width_of(state, column, screen_width, shown.has(:file)),
      align: column.align,
    }),
    state.watches.size,
    state.selected,
    (row, at) => {
      (text, color) = cell(state, row, shown[at])
      ui.label(text, style: Style { color }, align: shown[at].align)
    },
  )

  if selected != state.selected { state.select(selected) }
}

// A narrow screen drops columns, the least useful first.
fn columns_for(state: App, screen_width: Size) -> List<Column> {
  var shown = copy Column.all[..]
  for spare in [Column.speed, :done, :status, :file] {
    // Each has a gap after it, and the last one's is for the scroll bar.
    needed = shown.sum(column => least_width(state, column) + 1)

    // With nothing else to drop, the file makes do with any room at all.
    slack = if spare is :file { file_characters - 1 } else { 0 }
    if screen_width < min(needed - slack, wide_screen) { shown.retain(column => column != spare) }
  }

  shown
}

fn width_of(state: App, column: Column, screen_width: Size, has_file: Bool) -> ui.Length {
  // Only double-width names crowd out the file, and they need whatever the times can spare.
  if not has_file {
    return if column is :who { :fill } else { :fit }
  }

  match column {
    :who if screen_width >= wide_screen => :percent(9)
    :file => :fill
    else => :fixed(least_width(state, column))
  }
}

fn least_width(state: App, column: Column) -> Size {
  match column {
    :who => state.board.downloads.map(each => owner_width(each.listing.owner)).max() else 0
    :file => file_characters
    :done => 4
    :speed => 9
    :status => status_width(state.outlook.diagnosis.statuses)
    :finishes => 12
    :preview => 14
  }
}

// Only "can't measure" is longer than "at its limit". It keeps its room while the board can't look.
fn status_width(statuses: [Status]) -> Size {
  is_any_filled = statuses.any(status => status.completion() is :being_filled)
  widest: Status = if is_any_filled { :being_filled } else { :at_limit }
  widest.label().size
}

// A longer name needs one more for its "…".
fn owner_width(owner: Str) -> Size {
  start = unicode.first_graphemes(owner, owner_characters)
  max(tui.display_width(start), Column.who.title.size) + if start == owner { 0 } else { 1 }
}

fn cell(state: App, row: Size, column: Column) -> (Text, Color) {
  download = state.board.downloads[row]
  status = state.outlook.diagnosis.statuses[row]
  match column {
    :who => (download.listing.owner, :usual)
    :file => (download.listing.file_name(), :usual)
    :done | :speed if status.completion() is :being_filled => ("", :usual)
    :done => {
      expected = download.listing.expected
      ("{(expected - state.outlook.transfers[row].remaining) * 100 / expected}%", :usual)
    }
    :speed => {
      speed = state.watches[row].meter.speed() else return ("", :usual)
      (
        if status is :finished | :missing | :waiting_for_file {
          ""
        } else {
          units.speed_text(speed)
        },
        :usual,
      )
    }
    :status => (status.label(), color_of(status))
    :finishes => if status.is_in_forecast() {
      finish(state, state.outlook.forecast.finishes[row], state.outlook.has_open_pause(row))
    } else {
      ("", :usual)
    }
    :preview => preview_cell(state, row)
  }
}

// A download that the preview pauses has a mark.
fn preview_cell(state: App, row: Size) -> (Text, Color) {
  played = state.preview.forecast() else return ("", :usual)
  is_in_forecast = state.outlook.diagnosis.statuses[row].is_in_forecast()
  if state.watches[row].is_tried_paused { return ("{making_way_mark} paused", :magenta) }
  if not is_in_forecast and (row != state.selected or state.is_trying_pauses()) {
    return ("", :usual)
  }

  (text, color) = finish(state, played.finishes[row], state.outlook.has_open_pause(row))
  var marks = ""
  if state.preview is :planned(_, pauses) {
    if pauses[row].makes_way { marks.add(making_way_mark) }
    if pauses[row].saves_data_until > 0 { marks.add(saving_data_mark) }
  }

  (
    "{marks}{" ".repeat(2 - marks.char_count())}{text}",
    if marks.is_empty() { color } else { :magenta },
  )
}

// It's green if it's in time for movie night.
fn finish(state: App, time: Size?, has_open_pause: Bool) -> (Text, Color) {
  at = time else return (if has_open_pause { "not known" } else { "over a year" }, :red)
  (state.when(at), if at <= state.outlook.movie_night { :green } else { :usual })
}

table color_of(status: Status) -> Color {
  :finished                            => :green
  :measuring or :maybe_finished        => :usual
  :past_size or :being_filled          => :usual
  :running_on_a_pause                  => :usual
  :running_before_a_start              => :usual
  :running_on_belief                   => :usual
  :at_limit or :slow_source            => :cyan
  :full_line                           => :yellow
  :paused                              => :magenta
  :missing or :stopped or :out_of_data => :red
  :waiting or :waiting_for_file        => :red
  :cant_look(_, _)                     => :red
}
