// What the screen shows, and what each key does.
import zone { Zone }
import extra/term_ui as ui
import extra/tui { Style }
import ./app { App }
import ./board { Board }
import ./files { Finding }
import ./form_view
import ./forms { Form }
import ./summary

const look_interval = 1s

type Dialog = closed | settings(Form)

pub type Screen {
  zone: Zone,
  // This is none until a parent has described the line.
  pub app: App?,
  dialog: Dialog,
}

pub fn Screen.new(take local: Zone, take opened: App?) -> Screen {
  dialog: Dialog = if opened is none { :settings(forms.for_settings(none)) } else { :closed }
  Screen { zone: local, app: opened, dialog }
}

// This runs again after every key or timer, so it changes the state only inside handlers.
pub fn show(edit screen: Screen, now: Moment, look: fn(Str) -> Finding) {
  ui.row(() => {
    ui.label("Whose download finishes when", style: Style { bold: true }, width: :fill)
    ui.label(screen.zone.format("%a %-d %b %H:%M", now))
  })

  is_time_to_look = ui.every("look", look_interval)
  if edit screen.app is some(current) {
    if is_time_to_look { current.measure(now, look) }
    show_board(edit current, edit screen.dialog)
    board_dialog(edit current, edit screen.dialog, now)
  } else {
    first_settings(edit screen, now, look)
  }
}

fn first_settings(edit screen: Screen, now: Moment, look: fn(Str) -> Finding) {
  :settings(form) = edit screen.dialog else return
  is_finished = form_view.show("First, describe your connection", edit form, typed => {
    (settings, used) = forms.read_settings(typed) catch mistake { return mistake }
    screen.app =
      App.new(Board { settings, used: used else 0, used_at: now }, screen.zone, now, look)
    none
  })

  if is_finished { screen.dialog = :closed }
  if is_finished and screen.app is none { ui.quit() }
}

fn show_board(edit state: App, edit dialog: Dialog) {
  summary.show(state)
  ui.column(height: :fill, padding: (0, 1), () => ui.text("Nothing is listed yet."))

  if ui.is_pressed(:char('s'), help: "settings") {
    dialog = :settings(forms.for_settings(state.board.settings))
  }

  if ui.is_pressed(:char('q'), help: "quit") { ui.quit() }
  ui.key_help()
}

fn board_dialog(edit state: App, edit dialog: Dialog, now: Moment) {
  is_finished = match edit dialog {
    :closed => false
    :settings(form) => form_view.show("Settings", edit form, typed => {
      (settings, used) = forms.read_settings(typed) catch mistake { return mistake }
      state.change_settings(settings, used, now)
      none
    })
  }

  if is_finished { dialog = :closed }
}
