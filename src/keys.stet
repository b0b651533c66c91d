// What each key does while no dialog is open.
import tasks
import extra/tui { Event, Key }
import ./app { App, Files, Picker }
import ./editor { Motion, Page }
import ./selection { Selection }
import ./text_keys { TextKey }

table motion_for(key: Key, has_ctrl: Bool) -> Motion? {
  :left      | false => :left
  :left      | true  => :word_left
  :right     | false => :right
  :right     | true  => :word_right
  :up        | _     => :up
  :down      | _     => :down
  :page_up   | _     => :page_up
  :page_down | _     => :page_down
  :home      | false => :row_start
  :home      | true  => :top
  :end       | false => :row_end
  :end       | true  => :bottom
  _          | _     => none
}

// Returns false for an event that means nothing here.
pub fn handle(edit app: App, event: Event, files: Files, page: Page) -> Bool {
  app.notice = none
  is_choosing = not app.editor.choices().is_empty()
  match event {
    :key(:up, :plain) if is_choosing => app.editor.choose(false)
    :key(:down, :plain) if is_choosing => app.editor.choose(true)
    :key(:enter, _) if is_choosing => app.editor.tab(app.library)
    :key(:escape, _) => app.editor.select(Selection.at(app.editor.selection.cursor))
    :key(:char(' '), _) => app.editor.end_word(' ', app.library)
    :key(:char(char), :plain) => app.editor.type_char(char)
    :key(:enter, _) | :key(:char('j'), :ctrl) => app.editor.end_word('\n', app.library)
    :key(:tab, :plain) => app.editor.tab(app.library)
    :key(:tab, :shift) => app.editor.tab_back()
    :key(:backspace, _) | :key(:char('h'), :ctrl) => app.editor.erase(false, page)
    :key(:delete, _) => app.editor.erase(true, page)
    :paste(text) => app.editor.insert(text.replace("\r\n", "\n").replace("\r", "\n"))
    :key(:char('a'), :ctrl) => app.editor.select_all()
    :key(:char('c'), :ctrl) if not app.editor.selection.is_empty() => app.copy_selection()
    :key(:char('x'), :ctrl) => app.cut_selection()
    :key(:char('v'), :ctrl) => app.editor.paste()
    :key(:char('z'), :ctrl) => app.editor.undo()
    :key(:char('y'), :ctrl) => app.editor.redo()
    :key(:char('o'), :ctrl) => app.dialog = :picker(Picker {})
    :key(:char('n'), :ctrl) => app.start_snippet()
    :key(:char('s'), :ctrl) => app.save(files, :stay)
    :key(:char('q' | 'c'), :ctrl) => app.quit()
    :key(key, mods) => {
      motion = motion_for(key, mods.has_ctrl) else return false
      app.editor.move(motion, mods.has_shift, page)
    }
    else => return false
  }

  true
}

// Does just what `handle` would for each of these keys in turn, unless the program is stopped.
pub fn handle_text(edit app: App, text: [TextKey], files: Files, page: Page) {
  var at = 0
  while at < text.size and tasks.yield_now() {
    _ = handle(edit app, text[at].event, files, page)
    at += 1
    at += app.editor.type_ahead(text[at..], app.library)
  }
}
