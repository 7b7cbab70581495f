// What the screens share: drawing a report, and moving through a form.
import extra/term_ui as ui
import extra/tui { Style }
import ./blocks { Block, Tone }

pub const bold = Style { bold: true }
pub const dim = Style { dim: true }

pub table style_of(tone: Tone) -> Style {
  :plain   => Style {}
  :good    => Style { color: :green, bold: true }
  :caution => Style { color: :yellow }
  :bad     => Style { color: :red, bold: true }
}

pub fn report(report_blocks: [Block]) {
  ui.column(gap: 1, () => {
    for block in report_blocks {
      match block {
        :heading(title) => ui.text(title, style: Style { color: :cyan, bold: true })
        :paragraph(words, tone) => ui.text(words, style: style_of(tone))
        :checklist(checks) => ui.column(() => {
          for check in checks {
            ui.text(check.line(), style: style_of(if check.is_met { :plain } else { :caution }))
          }
        })
        :grid(rows) => ui.column(() => {
          // A row wraps on a narrow screen, since cutting it would hide digits.
          for index, line in blocks.align(rows).lines() {
            ui.text(line, style: Style { bold: index == 0 })
          }
        })
      }
    }
  })
}

pub type FormOutcome = editing | submitted | canceled

pub const input_width: ui.Length = :fixed(21)
const save_button = "save"

// One of a form's inputs, whose names are `order`. Enter goes to the next, and at last to Save.
pub fn input(order: [Text], index: Int, edit value: Text, placeholder: Str = "") {
  ui.row(width: input_width, style: Style { underline: true }, () => {
    if ui.text_input(order[index], edit value, placeholder: placeholder) {
      focus_after(order, index)
    }
  })
}

fn focus_after(order: [Text], index: Int) {
  if index + 1 < order.size { ui.focus(order[index + 1]) } else { ui.focus(save_button) }
}

pub fn field_label(words: Str, is_focused: Bool, width: ui.Length = :fixed(22)) {
  style = if is_focused { ui.theme().focus } else { Style {} }
  ui.label(words, style: style, width: width)
}

// The Save button that ends a form, and the form's keys.
pub fn form_controls(order: [Text], title: Str, escape_help: Str) -> FormOutcome {
  var outcome = FormOutcome.editing
  ui.row(() => {
    if ui.button(save_button, title) { outcome = :submitted }
  })

  focused = order.find_where(name => ui.has_focus(name)) else order.size
  if ui.is_pressed(:down, help: "next") { focus_after(order, focused) }
  if ui.is_pressed(:up, help: "previous") and focused > 0 { ui.focus(order[focused - 1]) }
  if ui.is_pressed(:char('s'), mods: :ctrl, help: "save") { outcome = :submitted }
  if ui.is_pressed(:escape, help: escape_help) { outcome = :canceled }
  outcome
}
