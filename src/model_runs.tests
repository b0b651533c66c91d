// Presses generated keys in both the program and the plain model, and compares them after each.
import io
import system { FakeDisk }
import unicode
import extra/term_ui as ui
import extra/tui
import ./app { App, NewSnippet }
import ./driver {
  Driver, all_cells, backspace, blanks_warning, copy_key, ctrl_end, ctrl_home, ctrl_left,
  ctrl_right, ctrl_shift_left, cut, delete, down, drawn_text, events_in, files, handle, left,
  new_app, paste, redo, right, save, saved_message, shift_left, shift_right, shift_tab, shift_up,
  small_page, undo, up,
}
import ./draft { Draft, Piece, Place, body }
import ./keys
import ./library { Library }
import ./model { Model, Sheet, Token, has_unfilled, snippets, stays_blank, text_of }
import ./required { empty_blanks }
import ./selection { Selection }
import ./text_keys { leading_keys }
import ./unsaved { marked_text }

with Fs, Disk, FileInfo, FileControl = FakeDisk.new()

// A trigger that comes with no space before it often lands inside a word.
table Stroke     | bytes: Str {
  word           | "xY"
  sharp_s        | "ß"
  sigma          | "Σ"
  apostrophe     | "'"
  brace          | "\{"
  semicolon      | ";"
  accent         | "\u{301}"
  space          | " "
  enter          | "\r"
  one            | "1\t"
  two            | "2 "
  three          | "3\r"
  bare_three     | "3"
  stopped_one    | " 1;"
  plain_one      | " 1 {undo}"
  spaced_two     | " 2\t"
  spaced_three   | " 3\t"
  spaced_four    | " 4\t"
  spaced_five    | " 5 "
  tab            | "\t"
  two_tabs       | "\t\t"
  shift_tab      | shift_tab
  backspace      | backspace
  two_backspaces | "{backspace}{backspace}"
  delete         | delete
  left           | left
  right          | right
  up             | up
  down           | down
  into_last_copy | "{ctrl_end}{left}{left}"
  word_left      | ctrl_left
  word_right     | ctrl_right
  shift_left     | shift_left
  shift_right    | shift_right
  shift_up       | shift_up
  cut            | cut
  copy_key       | copy_key
  paste          | paste
  move_to_top    | "{cut}{ctrl_home}{paste}"
  move_to_end    | "{cut}{ctrl_end}{paste}"
  select_back    | ctrl_shift_left
  undo           | undo
  two_undos      | "{undo}{undo}"
  redo           | redo
}

type Run { app: App, model: Model = Model.new() }

fn Run.new() -> Run { Run { app: new_app(snippets) } }

fn Run.press(edit self, bytes: Str) {
  for event in events_in(bytes) {
    // With nothing selected, Ctrl-C would quit.
    if event is :key(:char('c'), :ctrl) and @app.editor.selection.is_empty() { continue }
    handle(edit @app, event)
    @press_in_model(event)
    @compare()
  }
}

fn Run.press_in_model(edit self, event: tui.Event) {
  :key(key, mods) = event else panic("only keys are pressed")
  is_choosing = not @model.choices().is_empty()
  match key {
    :up | :down if is_choosing and not mods.has_shift => @model.choose(key is :down)
    :enter if is_choosing => @model.tab()
    :enter => @model.type_char('\n')
    :char('x') if mods.has_ctrl => @model.cut()
    :char('c') if mods.has_ctrl => @model.copy_selection()
    :char('v') if mods.has_ctrl => @model.paste()
    :char('z') if mods.has_ctrl => @model.undo()
    :char('y') if mods.has_ctrl => @model.redo()
    :char(char) => @model.type_char(char)
    :tab if mods.has_shift => @model.tab_back()
    :tab => @model.tab()
    :backspace | :delete => @model.erase(key is :delete)
    :left | :right if not mods.has_ctrl => @model.step(key is :right, mods.has_shift)

    // The model has no rows or words to move by, so it follows the program's cursor.
    else => {
      cursor = position_of(@app.editor.selection.cursor, @app.editor.draft)
      anchor = if mods.has_shift { @model.sheet.anchor } else { cursor }
      @model.select(anchor, cursor, has_changed_row: key is :up | :down)
    }
  }
}

// Returns the number of letters and marks that show before a place, which mustn't be hidden.
fn position_of(place: Place, draft: Draft) -> Int {
  var at = -1
  for depth, index in place {
    passed = draft.blanks[draft.blank_around(place[..depth + 1])].pieces[..index]
    expect passed.last_items(1).all(piece => draft.shows(piece))
    at += 1 + token_count(passed, draft)
  }

  at
}

fn token_count(pieces: [Piece], draft: Draft) -> Int {
  pieces.filter(piece => draft.shows(piece)).sum(piece => if piece.content is :blank(id, _) {
    2 + token_count(draft.blanks[id].pieces, draft)
  } else {
    1
  })
}

fn Run.compare(self) {
  editor = @app.editor
  sheet = @model.sheet
  expect editor.draft.text() == @model.text()
  expect drawn_text(editor.draft) == @model.screen()
  expect marked_text(editor.draft) == @model.marked_text()
  expect empty_blanks(editor.draft).size == @model.blanks_to_fill()
  expect editor.triggered(@app.library)?.trigger == @model.trigger()
  expect position_of(editor.selection.anchor, editor.draft) == sheet.anchor
  expect position_of(editor.selection.cursor, editor.draft) == sheet.cursor
}

// Each snippet may double the text around it, so a run stops once the message is this long.
// Hidden wording counts, since one key can show all of it.
const max_tokens = 300

type Strokes = List<Stroke> where it.size <= 60

fn run_of(strokes: Strokes) -> Run {
  var run = Run.new()
  run.press(each("2\t", "5\t4\t"))
  for stroke in strokes {
    if run.model.full_size() <= max_tokens { run.press(stroke.bytes) }
  }

  run
}

test "each key does what it does in a plain model, and so does each undo and redo" (
  strokes: Strokes,
) {
  set_time_limit(120s)
  var run = run_of(strokes)

  while run.model.can_undo() { run.press(undo) }
  run.press(undo)
  expect run.app.editor.draft.text() == ""
  while run.model.can_redo() { run.press(redo) }
  run.press(redo)
}

table Scrap | text: Str {
  word      | "xY"
  choice    | "q"
  accent    | "\u{301}"
  semicolon | ";"
  space     | " "
  other_gap | "\u{a0}"
  enter     | "\r"
  tab       | "\t"
  two_words | " a b"
  one       | "1"
  three     | "3"
  five      | " 5"
}

type Scraps = List<Scrap> where it.size <= 16
type FewStrokes = List<Stroke> where it.size <= 6

test "text that's handled at once does what its keys do in the model, and is undone the same way" (
  strokes: FewStrokes,
  scraps: Scraps,
  last: Stroke,
) {
  set_time_limit(120s)
  var run = run_of(strokes), text = ""
  for scrap in scraps {
    if run.model.full_size() > max_tokens { break }
    text.add(scrap.text)
    for event in events_in(scrap.text) { run.press_in_model(event) }
  }

  keys.handle_text(edit run.app, leading_keys(text), files(), small_page)
  run.compare()
  run.press(last.bytes)
  while run.model.can_undo() { run.press(undo) }
  while run.model.can_redo() { run.press(redo) }
}

// Plain keys seldom get a copy out of a blank, so these runs cut and paste at any place.
type Action =
  | press(Stroke)
  | open_snippet
  | cut(from: u8, size: u8)
  | paste(at: u8)
  | walk(at: u8, is_forward: Bool)
  | edit_at(at: u8, is_typing: Bool)
  | cut_and_paste_back(from: u8)

type Actions = List<Action> where it.size <= 16

// Selects some cells, counted round and round the message.
fn Run.select(edit self, from: u8, size: Int) {
  cells = all_cells(@app.editor.draft)
  first = from % cells.size
  (anchor, cursor) = (cells[first].place, cells[min(first + size, cells.size - 1)].place)
  @app.editor.select(Selection { anchor, cursor })
  @model.select(position_of(anchor, @app.editor.draft), position_of(cursor, @app.editor.draft))
}

test "wherever text is moved, its copies, Tab and undo do what they do in the model" (
  actions: Actions,
) {
  set_time_limit(120s)
  var run = Run.new()

  // Two blanks of an inner snippet are cut, and pasted both back there and outside it.
  run.press("2\t3\t{left}{shift_right.repeat(4)}{cut}{paste}")
  run.press("{each(ctrl_home, ctrl_end)}{paste}")
  run.act(actions, :spaced_three)
}

test "wherever text is edited or moved, sections do what they do in the model" (actions: Actions) {
  set_time_limit(120s)
  var run = Run.new()

  // In the second, the only copies of `b` and `a` are inside the sections that follow them.
  erase_copy = backspace.repeat(2)
  run.press(each("4\t5\t\tx\t", "5\t\tx{ctrl_end}{erase_copy}{backspace}{erase_copy}"))
  run.act(actions, each(Stroke.spaced_four, Stroke.spaced_five))
}

// Takes the actions, and then undoes them.
fn Run.act(edit self, actions: Actions, snippet: Stroke) {
  for action in actions {
    if @model.full_size() > max_tokens { break }
    match action {
      :press(stroke) => @press(stroke.bytes)
      :open_snippet => @press(snippet.bytes)
      :cut(from, size) => {
        @select(from, 1 + size % 12)
        @press(cut)
      }
      :paste(at) => {
        @select(at, 0)
        @press(paste)
      }
      :walk(at, is_forward) => {
        @select(at, 0)
        @press((if is_forward { "\t" } else { shift_tab }).repeat(6))
      }
      :edit_at(at, is_typing) => {
        @select(at, 0)
        @press(if is_typing { Stroke.word.bytes } else { backspace })
      }
      :cut_and_paste_back(from) => {
        @select(from, 1)
        @press("{cut}{paste}")
      }
    }
  }

  while @model.can_undo() { @press(undo) }
}

// A terminal puts an accent on whatever is before it, so those are left out along with the spaces.
fn ink(text: Str) -> Text {
  unicode.words(text.replace("│", "").replace("\u{301}", "")).join("")
}

test "the message that's drawn is saved, after a warning if the model has an empty blank" (
  strokes: Strokes,
) {
  set_time_limit(120s)
  Run { app, model } = take run_of(strokes)
  rows = model.screen().count("\n") + model.screen().size / 20 + 16  // It all fits on these.
  var driver = Driver { app, session: ui.Session.new((60, rows)) }
  driver.press(ctrl_home)
  expect ink(driver.frame().text()).contains("╮{ink(model.screen())}╰")

  driver.press(save)
  expect driver.shows(blanks_warning) == model.has_empty_required_blank()
  if model.has_empty_required_blank() {
    expect saved_message() is none
    driver.press("\t\r")
  }

  expect saved_message() == model.text()
}

// Returns a selection whose ends are counted in cells from the two ends of the message.
fn selection_in(app: App, from: u8, to: u8) -> Selection {
  cells = all_cells(app.editor.draft)
  Selection {
    anchor: cells[from % cells.size].place,
    cursor: cells[cells.size - 1 - to % cells.size].place,
  }
}

test "cutting any selection and pasting it back leaves the message as it was" (
  strokes: Strokes,
  from: u8,
  to: u8,
) {
  set_time_limit(120s)
  var run = run_of(strokes)
  selection = selection_in(run.app, from, to)
  if selection.is_empty() { return }

  // The blanks hold all of the text, the links, the choices and the passages.
  before = copy run.app.editor.draft.blanks
  run.app.editor.select(selection)
  run.app.cut_selection()
  run.app.editor.paste()
  expect run.app.editor.draft.blanks == before
  expect run.app.editor.draft.text() == run.model.text()
  expect empty_blanks(run.app.editor.draft).is_empty() != run.model.has_empty_required_blank()
}

test "whatever is copied is pasted as the text that was highlighted" (
  strokes: FewStrokes,
  from: u8,
  size: u8,
) {
  set_time_limit(120s)
  var run = run_of(strokes)
  run.select(from, 1 + size % 4)
  if run.app.editor.selection.is_empty() { return }
  expected = run.model.text() + text_of(run.model.sheet.highlighted())
  run.press("{copy_key}{ctrl_end}{paste}")
  expect run.app.editor.draft.text() == expected
}

// A character, or a copy of an empty blank. Linked copies have the same number, counted from 0.
type Shown = char(Char) | blank(number: Int, is_required: Bool)

fn shown_in_model(tokens: [Token]) -> List<Shown> {
  var shown = List<Shown>(), numbers = Map<Int, Int>()
  for at, token in tokens {
    if token.mark is :letter(char) { shown.push(:char(char)) }
    if token.mark is :opening(field) and stays_blank(tokens, at) {
      shown.push(:blank(numbers.get_or_insert(field.link, numbers.size), field.is_required))
    }
  }

  shown
}

test "any selection becomes a snippet with its text and its empty blanks" (
  strokes: Strokes,
  from: u8,
  to: u8,
) {
  set_time_limit(120s)
  io.save("snippets.txt", snippets)
  Run { app: first_app, model } = take run_of(strokes)
  var app = first_app
  Selection { anchor, cursor } = take selection_in(app, from, to)
  if anchor == cursor { return }

  app.editor.select(Selection { anchor, cursor })
  app.start_snippet()
  some(:new_snippet(form)) = app.dialog else panic("the form didn't open")
  app.add_snippet(files(), NewSnippet { ..form, trigger: "new" })
  library = Library.load("snippets.txt")
  expect library.snippets.values()[..library.snippets.size - 1]
    == Library.read(snippets).snippets.values()

  var next_day = App.new("reply.txt", library)
  for char in "new".chars { next_day.editor.type_char(char) }
  next_day.editor.tab(next_day.library)
  blanks = next_day.editor.draft.blanks
  shown = blanks[body].pieces.map(piece => match piece.content {
    :char(char) => Shown.char(char)
    :blank(id, _) => :blank(id - 1, blanks[id].prompt.is_required)
    :opening | :closing => panic("a new snippet has no sections")
  })

  draft = app.editor.draft
  sheet = Sheet {
    ..model.sheet,
    anchor: position_of(anchor, draft),
    cursor: position_of(cursor, draft),
  }

  expect empty_blanks(next_day.editor.draft).is_empty() != has_unfilled(sheet.highlighted())
  expect shown == shown_in_model(sheet.highlighted())
  expect blanks[1..].all(blank => blank.pieces.is_empty())
}
