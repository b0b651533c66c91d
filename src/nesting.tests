// Snippets inside snippets, on generated runs of keys: their copies agree on the screen, undo and
// redo retrace the edits, and Tab returns to the outer one.
import system { FakeDisk }
import ./app { App }
import ./driver {
  all_cells, backspace, ctrl_left, ctrl_right, cut, delete, down, end, events_in, handle, left,
  new_app, paste, redo, right, shift_left, shift_right, shift_tab, shift_up, undo, up,
}
import ./layout { Cell }

with Fs, Disk, FileInfo, FileControl = FakeDisk.new()

fn App.press(edit self, bytes: Str) {
  for event in events_in(bytes) { handle(edit self, event) }
}

table Stroke  | bytes: Str {
  letter      | "x"
  accent      | "\u{301}"
  space       | " "
  enter       | "\r"
  hi          | "hi\t"
  ord         | "ord "
  pair        | "pair\t"
  by_post     | "by\r"
  tab         | "\t"
  shift_tab   | shift_tab
  backspace   | backspace
  delete      | delete
  left        | left
  right       | right
  up          | up
  down        | down
  end         | end
  word_left   | ctrl_left
  word_right  | ctrl_right
  shift_left  | shift_left
  shift_right | shift_right
  shift_up    | shift_up
  cut         | cut
  paste       | paste
  undo        | undo
  redo        | redo
}

fn visible_text(cells: [Cell]) -> Text {
  cells.filter(cell => cell.role is :text).map(cell => copy cell.text).join("")
}

// Reads the copies off the screen's cells, from each opening mark to its closing one.
fn expect_agreement(app: App) {
  cells = all_cells(app.editor.draft)
  var openings = List<Size>(), texts = Map<Size, Text>()
  for at, cell in cells {
    if cell.role is :opening { openings.push(at) }
    if cell.role is :closing | :empty {
      text = visible_text(cells[(openings.pop() else panic("it wasn't opened"))..at]).lower_ascii()
      first_text = copy texts.get_or_insert(cell.blank, text)
      expect text == first_text
    }
  }

  expect visible_text(cells) == app.editor.draft.text()
}

// Comparing the copies after every key takes time with the cube of their depth, and each snippet
// may double the text around it. So a run is short, and stops once the message is this long.
type Strokes = List<Stroke> where it.size <= 80

const max_message_size = 2000

test "copies agree after every key, and undo and redo retrace the edits" (strokes: Strokes) {
  set_time_limit(120s)
  var app = new_app()
  app.press("hi\t")
  for stroke in strokes {
    if app.editor.draft.text().size > max_message_size { break }
    app.press(stroke.bytes)
    expect_agreement(app)
  }

  var later_texts = List<Text>()
  loop {
    (text, edit_count) = (app.editor.draft.text(), app.editor.edit_count)
    app.press(undo)
    if app.editor.edit_count == edit_count { break }
    expect_agreement(app)
    later_texts.push(text)
  }

  expect app.editor.draft.blanks[0].pieces.is_empty()
  for text in reverse later_texts {
    app.press(redo)
    expect app.editor.draft.text() == text
  }
}

test "snippets can be nested hundreds deep, and undone" {
  var app = new_app()
  app.press("hi\t{Stroke.ord.bytes.repeat(254)}")
  expect_agreement(app)
  expect app.editor.draft.text().count("Order") == 254
  app.press(undo.repeat(2 * 255))
  expect app.editor.draft.text() == ""
}

// A plain model of filling in snippets: a stack of the open ones, each with its blanks' texts.
table Form | source: Str                    | pattern: Str    | defaults: [Str] {
  one      | `({a})`                        | "(0)"           | [""]
  two      | `{a=p} / {b} / {a:upper}`      | "0 / 1 / ^"     | ["p", ""]
  three    | `{a} / {b=q|r} / {a} / {c?=s}` | "0 / 1 / 0 / 2" | ["", "q", "s"]
}

type OpenForm { form: Form, texts: List<Text>, current: Size = 0, is_selected: Bool = true }
type Model { finished: Text = "", stack: List<OpenForm> = [] }
type Action = write | tab | open(Form)

fn OpenForm.text(self) -> Text {
  @form.pattern
    .replace("0", @texts[0])
    .replace("^", @texts[0].upper_ascii())
    .replace("1", @texts.get(1) else "")
    .replace("2", @texts.get(2) else "")
}

fn Model.write(edit self, text: Str) {
  edit top = @stack.last() else return @finished.add(text)
  if top.is_selected { top.texts[top.current].clear() }
  top.texts[top.current].add(text)
  top.is_selected = false
}

fn Model.close(edit self) {
  if @stack.pop() is some(top) { @write(top.text()) }
}

fn Model.tab(edit self) {
  while @stack.last() is some(top) and top.current == top.texts.size - 1 { @close() }
  if edit @stack.last() is some(top) { (top.current, top.is_selected) = (top.current + 1, true) }
}

fn Model.text(take self) -> Text {
  while not @stack.is_empty() { @close() }
  @finished
}

// Each snippet may double the text around it, so a run is kept short.
type Actions = List<Action> where it.size <= 16

test "nested snippets fill in as a stack of forms would" (actions: Actions) {
  set_time_limit(120s)
  snippets = Form.all.map(form => "=== {form.name}\n{form.source}").join("\n")
  var app = new_app(snippets), model = Model {}
  for action in actions {
    match action {
      :write => {
        app.press("x")
        model.write("x")
      }
      :tab => {
        app.press("\t")
        model.tab()
      }
      :open(form) => {
        app.press(" {form.name}\t")
        model.write(" ")
        model.stack.push(OpenForm { form, texts: form.defaults.map(text => copy text) })
      }
    }

    expect app.editor.draft.text() == model.text()
  }
}
