// What the screen shows.
import extra/term_ui as ui
import extra/tui { Run, Style }
import ./app { App, Files }
import ./backlog { Backlog }
import ./dialogs
import ./editor { Page }
import ./keys
import ./required
import ./sheet

const shortcuts = [
  ("Tab", "next blank"),
  ("^O", "snippets"),
  ("^N", "new snippet"),
  ("^S", "save"),
  ("^Z", "undo"),
  ("^Q", "quit"),
]

// This runs several times for each key, so the message may change only inside a handler.
pub fn show(edit app: App, files: Files) {
  title = if app.is_modified() { "{app.file_name} (not saved)" } else { app.file_name }
  ui.panel(title, height: :fill, padding: (1, 0), () => ui.with_size((columns, rows) => {
    if app.dialog is none {
      ui.intercept_keys(event => {
        page = Page { columns, rows }
        is_taken = keys.handle(edit app, event, files, page)

        // If this key began a long text, the backlog has kept the rest from term_ui, which would
        // have copied the app and drawn the view for each of them.
        keys.handle_text(edit app, Backlog.take_text(), files, page)
        is_taken
      })
    }

    ui.canvas((edit frame) => {
      sheet.draw(edit frame, app.editor, edit app.top)
      if app.dialog is not none { frame.cursor = none }
    })
  }))

  status_line(app)
  shortcut_line()
  dialogs.show(edit app, files)
  if app.has_quit { ui.quit() }
}

fn status_line(app: App) {
  match app.notice {
    some(:success(text)) => ui.label(" {text}", style: Style { color: :green })
    some(:problem(text)) => ui.text(" {text}", style: Style { color: :red, bold: true })
    none => ui.row(gap: 2, padding: (1, 0), () => {
      ui.label(hint(app), width: :fill)
      count = required.empty_blanks(app.editor.draft).size
      if count > 0 {
        ui.label("{count.with_noun("blank", "blanks")} to fill", style: Style { color: :yellow })
      }
    })
  }
}

fn hint(app: App) -> Text {
  if app.library.snippets.is_empty() {
    return "No snippets were found. Select some text and press Ctrl-N to make one."
  }

  if app.editor.triggered(app.library) is some(snippet) {
    return "Tab or Space expands \"{snippet.trigger}\"  {snippet.description}"
  }

  prompt = app.editor.current_blank().prompt
  if prompt.name.is_empty() { return "" }
  if not app.editor.choices().is_empty() {
    return "Choose {prompt.name} with ↑ and ↓, or type your own"
  }

  "Filling in {prompt.name} ({if prompt.is_required { "required" } else { "optional" }})"
}

fn shortcut_line() {
  var runs = List<Run>()
  for (key, action) in shortcuts {
    runs.push(Run { text: " {key} ", style: Style { bold: true } })
    runs.push(Run { text: "{action} ", style: Style { dim: true } })
  }

  ui.styled_text(runs, wraps: false)
}
