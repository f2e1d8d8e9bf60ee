// Draws a form in a dialog. Tab and the arrows move between its fields.
import extra/term_ui as ui
import extra/tui { Style }
import ./forms { Form, Mistake }

// Calls `submit` at Enter, and shows any mistake that it returns. Returns true once the form is
// finished with, because it was accepted or canceled.
pub fn show(title: Str, edit form: Form, submit: fn(Form) -> Mistake?) -> Bool {
  var is_finished = false
  ui.dialog("form", title, width: :fixed(64), () => {
    var is_submitted = false
    for edit field in form.fields {
      ui.row(() => {
        ui.label(field.label, style: Style { bold: ui.has_focus(field.label) }, width: :fixed(15))
        if ui.text_input(field.label, edit field.value, placeholder: field.hint) {
          is_submitted = true
        }
      })
    }

    ui.text(form.mistake?.message else " ", style: Style { color: :red })
    ui.label("Tab next field  Enter save  Esc cancel", style: Style { dim: true })
    if ui.is_pressed(:escape) { is_finished = true }
    if is_submitted {
      form.mistake = submit(form)
      if form.mistake is some(mistake) { ui.focus(form.fields[mistake.field].label) }
      is_finished = form.mistake is none
    }
  })

  is_finished
}
