// The questions that appear over the message.
import extra/term_ui as ui
import extra/tui { Style }
import ./app { AfterSave, App, Files }
import ./required

pub fn show(edit app: App, files: Files) {
  match app.dialog {
    none => {}
    some(:unsaved_changes) => unsaved_changes(edit app, files)
    some(:empty_blanks(after)) => empty_blanks(edit app, files, after)
  }
}

fn dialog(edit app: App, title: Str, children: fn(edit App)) {
  ui.dialog(title, title, width: :fixed(64), () => {
    ui.column(gap: 1, padding: (1, 0), () => children(edit app))

    // Ctrl-C is taken too, or it would end the program with the message unsaved.
    if ui.is_pressed(:escape) or ui.is_pressed(:char('c'), mods: :ctrl) { app.dialog = none }
  })
}

// The answers are buttons and not letters, so that someone who types on can't discard their work.
fn unsaved_changes(edit app: App, files: Files) {
  dialog(edit app, "Save before quitting?", (edit current) => {
    ui.text("The message has changed since it was last saved.")
    ui.row(gap: 1, () => {
      if ui.button("save", "Save") { current.save(files, :quit) }
      if ui.button("discard", "Discard") { current.quit_without_saving() }
      if ui.button("cancel", "Cancel") { current.dialog = none }
    })
  })
}

fn empty_blanks(edit app: App, files: Files, after: AfterSave) {
  draft = app.editor.draft
  names = Set.of(required.empty_blanks(draft).map(blank => copy draft.blanks[blank.id].prompt.name))
  dialog(edit app, "Required blanks are still empty", (edit current) => {
    ui.text(names.keys().join(", "), style: Style { color: :yellow, bold: true })
    ui.row(gap: 1, () => {
      if ui.button("fill", "Fill them in") { current.go_to_empty_blank() }
      if ui.button("save", "Save anyway") { current.save(files, after) }
    })
  })
}
