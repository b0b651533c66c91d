// The helpers that the tests share. A Driver runs the view with no terminal.
import io
import extra/term_ui as ui
import extra/tui { Event, Frame, InputParser }
import ./editor { Page }
import ./keys
import ./app { App, Files }
import ./draft { Draft }
import ./layout { Cell, Layout }
import ./library { Library }
import ./message_file
import ./view

pub const up = "\x1b[A"
pub const down = "\x1b[B"
pub const right = "\x1b[C"
pub const left = "\x1b[D"
pub const home = "\x1b[H"
pub const end = "\x1b[F"
pub const page_up = "\x1b[5~"
pub const page_down = "\x1b[6~"
pub const shift_up = "\x1b[1;2A"
pub const shift_left = "\x1b[1;2D"
pub const shift_right = "\x1b[1;2C"
pub const ctrl_left = "\x1b[1;5D"
pub const ctrl_right = "\x1b[1;5C"
pub const ctrl_shift_left = "\x1b[1;6D"
pub const ctrl_home = "\x1b[1;5H"
pub const ctrl_end = "\x1b[1;5F"
pub const shift_home = "\x1b[1;2H"
pub const shift_tab = "\x1b[Z"
pub const escape = "\x1b"
pub const backspace = "\x7f"
pub const delete = "\x1b[3~"
pub const select_all = "\x01"
pub const copy_key = "\x03"
pub const ctrl_h = "\x08"
pub const ctrl_j = "\n"
pub const new_snippet = "\x0e"
pub const list_snippets = "\x0f"
pub const quit = "\x11"
pub const save = "\x13"
pub const paste = "\x16"
pub const cut = "\x18"
pub const redo = "\x19"
pub const undo = "\x1a"

// What a terminal that marks its pastes sends.
pub fn pasted(text: Str) -> Text { "\x1b[200~{text}\x1b[201~" }

pub fn events_in(bytes: Str) -> List<Event> {
  var parser = InputParser.new(100), events = List<Event>()
  parser.push(bytes)
  while parser.next() is some(event) { events.push(event) }
  events
}

pub const basic_snippets = `
  === hi A greeting
  Dear {name:title}, about {topic=your order}: {name:upper} {ps?}Bye
  === ord
  order {number} of {date}
  === ty
  thank you
  === pair
  {one}{two}
  === mc
  Mc{rest} {same=ty}
  === by
  by {means=post|e-mail|phone} ({means:upper})
  `

const samples: [u8] = embed "../examples/snippets.txt"

pub fn sample_snippets() -> Str { samples.utf8() else panic("it's text") }

pub const blanks_warning = "Required blanks are still empty"

pub fn files() -> Files { Files { message: "reply.txt", snippets: "snippets.txt" } }

pub fn new_app(snippets: Str = basic_snippets) -> App {
  App.new("reply.txt", Library.read(snippets))
}

// It's small enough that a short message wraps and scrolls.
pub const small_page = Page { columns: 12, rows: 3 }

// Handles a key without drawing anything, which is much quicker than a Driver.
pub fn handle(edit app: App, event: Event) { _ = keys.handle(edit app, event, files(), small_page) }

pub data Driver { app: App, session: ui.Session }

// Starts a new message without reading any file.
pub fn Driver.new(snippets: Str = basic_snippets, size: (Int, Int) = (80, 16)) -> Driver {
  Driver { app: new_app(snippets), session: ui.Session.new(size) }
}

// Writes the file of snippets, and then opens it and the message's file as main does.
pub fn Driver.open(snippets: Str) -> Driver {
  io.save(files().snippets, snippets)
  app = App.new("reply.txt", Library.load(files().snippets), message_file.load(files().message))
  Driver { app, session: ui.Session.new((80, 24)) }
}

// Returns a driver for a new message, into which these keys have been typed.
pub fn after(typed: Str, snippets: Str = basic_snippets) -> Driver {
  var driver = Driver.new(snippets)
  driver.press(typed)
  driver
}

// Opens the message's file, types these keys and Ctrl-S, and returns what the file then holds.
pub fn saved_after(typed: Str, snippets: Str = basic_snippets) -> Text? {
  var driver = Driver.open(snippets)
  driver.press("{typed}{save}")
  saved_message()
}

pub fn Driver.frame(edit self) -> Frame {
  @session.render((edit provider) => with ui.View = edit provider { view.show(edit @app, files()) })
}

pub fn Driver.press(edit self, typed: Str) {
  @session.send_keys(typed)
  _ = @frame()
}

pub fn Driver.shows(edit self, text: Str) -> Bool { @frame().text().contains(text) }

pub fn Driver.text(self) -> Text { @app.editor.draft.text() }

pub fn Driver.drawn(self) -> Text { drawn_text(@app.editor.draft) }

pub fn Driver.selected(self) -> Text { @app.editor.selected_text() }

pub fn saved_message() -> Text? {
  io.read_text(files().message) catch io.Error { reason: :missing, .. } { return none }
}

// Lays out all of a message, and not only the lines near the cursor.
pub fn all_cells(draft: Draft) -> List<Cell> { Layout.new(draft, [0], 1000, 80).cells }

// Returns the whole message as it's drawn, with its marks.
pub fn drawn_text(draft: Draft) -> Text { all_cells(draft).map(cell => copy cell.text).join("") }
