// What the screen shows, and what each key does.
import extra/term_ui as ui
import extra/tui { Style }

pub fn show() {
  ui.label("Whose download finishes when", style: Style { bold: true })
  ui.panel("Downloads", height: :fill, () => ui.text("Nothing is listed yet."))
  if ui.is_pressed(:char('q'), help: "quit") { ui.quit() }
  ui.key_help()
}
