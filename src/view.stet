// What the screen shows, and what each key does.
import zone { Zone }
import extra/term_ui as ui
import extra/tui { Style }
import ./advice
import ./app { App }
import ./board { Board }
import ./download_table
import ./files { Finding }
import ./form_view
import ./forms { Form }
import ./plan_notice
import ./summary
import ./timeline

const look_interval = 1s

// The rows, and the columns, that a panel's border takes.
const border = 2

type Dialog = closed | settings(Form) | adding(Form) | editing(Form) | removing

// What the board says of the last key, until the next one.
type Reply =
  | nothing
  | no_plan_to_keep
  // It has the titles of the downloads that went.
  | cleared(List<Text>)

pub type Screen {
  zone: Zone,
  // This is none until a parent has described the line.
  pub app: App?,
  pub warning: Text? = none,
  dialog: Dialog,
  reply: Reply = :nothing,
}

pub fn Screen.new(take local: Zone, take opened: App?) -> Screen {
  dialog: Dialog = if opened is none { :settings(forms.for_settings(none)) } else { :closed }
  Screen { zone: local, app: opened, dialog }
}

// This runs again after every key or timer, so it changes the state only inside handlers.
pub fn show(edit screen: Screen, now: Moment, look: fn(Str) -> Finding) {
  ui.row(() => {
    ui.label("Whose download finishes when", style: Style { bold: true }, width: :fill)
    ui.label(screen.zone.format("%a %-d %b %H:%M", now))
  })

  if screen.warning is some(warning) { ui.label(warning, style: Style { color: :red, bold: true }) }

  is_time_to_look = ui.every("look", look_interval)
  if edit screen.app is some(current) {
    if is_time_to_look { current.measure(now, look) }
    show_board(edit current, edit screen.dialog, edit screen.reply, now)
    board_dialog(edit current, edit screen.dialog, now, look)
  } else {
    first_settings(edit screen, now, look)
  }
}

fn first_settings(edit screen: Screen, now: Moment, look: fn(Str) -> Finding) {
  :settings(form) = edit screen.dialog else return
  is_finished = form_view.show("First, describe your connection", edit form, typed => {
    (settings, used) = forms.read_settings(typed) catch mistake { return mistake }
    screen.app =
      App.new(Board { settings, used: used else 0, used_at: now }, screen.zone, now, look)
    none
  })

  if is_finished { screen.dialog = :closed }
  if is_finished and screen.app is none { ui.quit() }
}

fn show_board(edit state: App, edit dialog: Dialog, edit reply: Reply, now: Moment) {
  summary.show(state)
  for sentence in plan_notice.sentences(state) { ui.text(sentence.text, style: sentence.style) }
  if state.watches.is_empty() {
    ui.text("Nothing is listed yet. Press a to add a download.")
    ui.spacer()
  } else {
    ui.with_size((columns, rows) => {
      table_and_chart(edit state)

      // What's said of a kept plan mustn't push the list off a small screen.
      for_table = if state.board.kept is none {
        0
      } else {
        min(download_table.height(state), (rows + 1) / 2)
      }

      advice_panel(state, columns, most_rows: rows - for_table)
    })
  }

  show_reply(state, edit reply)
  plan_keys(edit state, edit reply, now)
  if ui.is_pressed(:char('a'), help: "add") { dialog = :adding(forms.for_listing(none)) }
  if state.board.downloads.get(state.selected) is some(download) {
    if ui.is_pressed(:char('e'), help: "edit") {
      dialog = :editing(forms.for_listing(download.listing))
    }

    if ui.is_pressed(:char('d'), help: "drop") { dialog = :removing }
    if state.has_any_to_clear() and ui.is_pressed(:char('c'), help: "clear done") {
      reply = :cleared(state.clear_done(now))
    }

    if ui.is_pressed(:char(' '), help: "try pause") { state.toggle_pause() }
  }

  if state.is_trying_pauses() and ui.is_pressed(:escape, help: "undo") { state.clear_pauses() }

  if ui.is_pressed(:char('s'), help: "settings") {
    dialog = :settings(forms.for_settings(state.board.settings))
  }

  if ui.is_pressed(:char('q'), help: "quit") { ui.quit() }
  ui.key_help()
}

fn table_and_chart(edit state: App) {
  ui.with_size((columns, rows) => {
    table_rows = download_table.height(state)
    spare = rows - table_rows - timeline.height(state)
    ui.column(height: :fixed(if spare < 0 { rows } else { table_rows + min(spare, 1) }), () => {
      download_table.show(edit state, columns)
    })

    if spare < 0 { return }
    timeline.show(state)
    if ui.is_pressed(:char('p'), help: "chart") { state.toggle_chart() }
  })
}

fn show_reply(state: App, edit reply: Reply) {
  ui.intercept_keys(_ => {
    reply = :nothing
    false
  })

  match reply {
    :nothing => {}
    :no_plan_to_keep => if state.refusal_to_keep() is some(refusal) {
      ui.text(refusal.text, style: Style { color: :red, bold: true })
    }
    :cleared([title]) => ui.text("Cleared {title}.")
    :cleared(titles) => ui.text("Cleared {titles.size} downloads.")
  }
}

fn plan_keys(edit state: App, edit reply: Reply, now: Moment) {
  if ui.is_pressed(:char('k'), help: "keep plan") {
    if state.refusal_to_keep() is not none { reply = :no_plan_to_keep }
    state.keep_plan()
  }

  if state.board.kept is not none and ui.is_pressed(:char('x'), help: "forget") {
    state.forget_plan(now)
  }
}

fn advice_panel(state: App, columns: Size, most_rows: Size) {
  var sentences = advice.sentences(state)

  // Beside a kept plan there's less room, and the preview is what k would replace it with.
  if state.board.kept is not none and state.preview is not :nothing {
    rows = sentences.sum(sentence => tui.wrap([sentence], max(columns - border, 1)).size)
    if rows + border > most_rows { sentences = advice.preview_lines(state) }
  }

  title =
    "{state.title(state.selected)}, for movie night at {state.when(state.outlook.movie_night)}"
  ui.panel(title, height: :at_most(most_rows), () => {
    for sentence in sentences { ui.text(sentence.text, style: sentence.style) }
  })
}

fn board_dialog(edit state: App, edit dialog: Dialog, now: Moment, look: fn(Str) -> Finding) {
  is_finished = match edit dialog {
    :closed => false
    :settings(form) => form_view.show("Settings", edit form, typed => {
      (settings, used) = forms.read_settings(typed) catch mistake { return mistake }
      state.change_settings(settings, used, now)
      none
    })
    :adding(form) => form_view.show("Add a download", edit form, typed => {
      listing = forms.read_listing(typed) catch mistake { return mistake }
      state.add(listing, now, look) catch e { return forms.file_mistake(e.reason) }
      none
    })
    :editing(form) => form_view.show("Edit the download", edit form, typed => {
      listing = forms.read_listing(typed) catch mistake { return mistake }
      state.change_selected(listing, now, look) catch e { return forms.file_mistake(e.reason) }
      none
    })
    :removing => removal_dialog(edit state, now)
  }

  if is_finished { dialog = :closed }
}

// Returns true once it's answered.
fn removal_dialog(edit state: App, now: Moment) -> Bool {
  var is_confirmed = false, is_canceled = false
  ui.dialog("remove", "Drop it from the board?", () => {
    ui.text("{state.title(state.selected)} stays on the disk, but is no longer measured.")
    is_confirmed = ui.is_pressed(:char('y'), help: "drop it")
    is_canceled = ui.is_pressed(:escape, help: "keep it")
    ui.key_help()
  })

  if is_confirmed { state.remove_selected(now) }
  is_confirmed or is_canceled
}
