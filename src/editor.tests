const page = Page { columns: 20, rows: 2 }

fn Editor.type_text(edit self, text: Str) {
  for char in text.chars { @type_char(char) }
}

fn Editor.go(edit self, motions: [Motion], is_selecting: Bool = false) {
  for motion in motions { @move(motion, is_selecting, page) }
}

test "typing replaces the selection" {
  var editor = Editor.new("one two")
  editor.go([:word_right], is_selecting: true)
  editor.type_text("1")
  editor.go([:bottom, :left])
  editor.type_text("-")
  expect editor.draft.text() == "1 tw-o"
}

test "undo and redo go a word at a time, and typing ends what can be redone" {
  var editor = Editor.new("")
  editor.type_text("one two")
  editor.undo()
  expect editor.draft.text() == "one " and editor.selection == Selection.at([4])
  editor.redo()
  expect editor.draft.text() == "one two" and editor.selection == Selection.at([7])
  editor.undo()
  editor.type_text("2")
  editor.redo()
  expect editor.draft.text() == "one 2"
}

test "undo brings back what was typed over, and selects it" {
  var editor = Editor.new("old")
  editor.select_all()
  editor.type_text("newer")
  editor.undo()
  expect editor.selected_text() == "old"
}

test "erasing takes a whole grapheme, and nothing at either end" {
  var editor = Editor.new("ae\u{301}")
  editor.erase(false, page)
  editor.go([:bottom])
  editor.erase(true, page)
  expect editor.edit_count == 0
  editor.erase(false, page)
  expect editor.draft.text() == "a"
}

test "the cursor keeps its column past a short line" {
  var editor = Editor.new("12345\n1\n12345\n\n\n")
  editor.go([:row_end, :left, :down, :down])
  expect editor.selection == Selection.at([12])
  editor.go([:page_up, :row_start])
  expect editor.selection == Selection.at([0])
}
