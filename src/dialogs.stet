// The questions that appear over the message.
import unicode
import extra/term_ui as ui
import extra/tui { Event, Style }
import ./app { AfterSave, App, Files, NewSnippet, Picker }
import ./required

pub fn show(edit app: App, files: Files) {
  match app.dialog {
    none => {}
    some(:unsaved_changes) => unsaved_changes(edit app, files)
    some(:blanks_warning(warning)) => blanks_warning(edit app, files, warning.after)
    some(:changed_file(conflict)) => changed_file(edit app, files, conflict.after)
    some(:new_snippet(form)) => snippet_form(edit app, files, form)
    some(:picker(picker)) => snippet_list(edit app, picker)
  }
}

fn dialog(edit app: App, title: Str, children: fn(edit App)) {
  ui.dialog(title, title, width: :fixed(64), () => {
    ui.column(gap: 1, padding: (1, 0), () => children(edit app))

    // Ctrl-C is taken too, or it would end the program with the message unsaved.
    if ui.is_pressed(:escape) or ui.is_pressed(:char('c'), mods: :ctrl) { app.dialog = none }

    // Users know Ctrl-Z as undo, so it mustn't suspend the program.
    _ = ui.is_pressed(:char('z'), mods: :ctrl)
  })
}

// A dialog whose answer can discard the message or write its file. Someone who hasn't seen it may
// type on, so only Enter presses a button, and any text puts the focus back on the first.
fn question(edit app: App, title: Str, first_button: Str, children: fn(edit App)) {
  dialog(edit app, title, (edit current) => {
    ui.intercept_keys(event => {
      if is_typed_or_pasted(event) { ui.focus(first_button) }
      is_typed_or_pasted(event)
    })

    children(edit current)
  })
}

fn is_typed_or_pasted(event: Event) -> Bool {
  match event {
    :key(:char(' '), _) | :paste(_) => true
    :key(:char(_), mods) => not mods.has_ctrl
    else => false
  }
}

fn unsaved_changes(edit app: App, files: Files) {
  question(edit app, "Save before quitting?", "save", (edit current) => {
    ui.text("The message has changed since it was last saved.")
    ui.row(gap: 1, () => {
      if ui.button("save", "Save") { current.save(files, :quit) }
      if ui.button("discard", "Discard") { current.quit_without_saving() }
      if ui.button("cancel", "Cancel") { current.dialog = none }
    })
  })
}

fn blanks_warning(edit app: App, files: Files, after: AfterSave) {
  draft = app.editor.draft
  names = Set.of(required.empty_blanks(draft).map(blank => copy draft.blanks[blank.id].prompt.name))
  question(edit app, "Required blanks are still empty", "fill", (edit current) => {
    ui.text(names.keys().join(", "), style: Style { color: :yellow, bold: true })
    ui.row(gap: 1, () => {
      if ui.button("fill", "Fill them in") { current.go_to_empty_blank() }
      if ui.button("save", "Save anyway") { current.save(files, after) }
    })
  })
}

fn changed_file(edit app: App, files: Files, after: AfterSave) {
  question(edit app, "The file has changed", "cancel", (edit current) => {
    ui.text("Another program has changed or removed it since you last opened or saved it.")
    ui.row(gap: 1, () => {
      if ui.button("cancel", "Cancel") { current.dialog = none }
      if ui.button("replace", "Replace it with mine") { current.save(files, after) }
    })
  })
}

fn snippet_form(edit app: App, files: Files, take form: NewSnippet) {
  dialog(edit app, "New snippet from the selection", (edit current) => {
    var is_submitted = false
    ui.column(() => {
      if field("Trigger", edit form.trigger, "one word") { is_submitted = true }
      if field("Description", edit form.description, "optional") { is_submitted = true }
    })

    if form.template.has_plain_braces() {
      ui.checkbox("braces", `Turn {braces} into blanks`, edit form.are_braces_blanks)
    }

    if form.problem is some(problem) { ui.text(problem, style: Style { color: :red }) }
    ui.label("Enter adds it, and Esc cancels.", style: Style { dim: true })
    current.dialog = :new_snippet(form)
    if is_submitted or ui.is_pressed(:enter) { current.add_snippet(files, form) }
  })
}

// Returns true when Enter is pressed in it.
fn field(title: Str, edit value: Text, placeholder: Str) -> Bool {
  var is_submitted = false
  ui.row(() => {
    ui.label(title, width: :fixed(13))
    is_submitted = ui.text_input(title, edit value, placeholder: placeholder)
  })

  is_submitted
}

fn snippet_list(edit app: App, take picker: Picker) {
  dialog(edit app, "Snippets", (edit current) => {
    is_submitted = ui.text_input("search", edit picker.query, placeholder: "type to search")
    if ui.has_changed("query", picker.query) { picker.selected = 0 }

    found = current.library.search(picker.query)
    picker.selected = ui.list(
      "found",
      found.size,
      picker.selected,
      takes_focus: false,
      height: :fixed(7),
      at => {
        snippet = found[at]
        ui.label("{unicode.pad_end(snippet.trigger, 12)} {snippet.description}")
      },
    )

    current.dialog = :picker(picker)
    snippet = found.get(picker.selected)
      else return ui.label("None found. Ctrl-N makes one from a selection.")
    ui.label(unicode.words(snippet.template.source()).join(" "), style: Style { dim: true })
    if is_submitted {
      current.editor.insert_snippet(snippet)
      current.dialog = none
    }
  })
}
