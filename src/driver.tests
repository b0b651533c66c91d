// Runs the view with no terminal, for the tests of what keys do.
import io
import extra/term_ui as ui
import extra/tui { Frame }
import ./app { App, Files }
import ./layout { Layout }
import ./library { Library }
import ./message_file
import ./view

pub const up = "\x1b[A"
pub const down = "\x1b[B"
pub const right = "\x1b[C"
pub const left = "\x1b[D"
pub const home = "\x1b[H"
pub const end = "\x1b[F"
pub const shift_left = "\x1b[1;2D"
pub const shift_right = "\x1b[1;2C"
pub const ctrl_home = "\x1b[1;5H"
pub const ctrl_end = "\x1b[1;5F"
pub const shift_home = "\x1b[1;2H"
pub const shift_tab = "\x1b[Z"
pub const escape = "\x1b"
pub const backspace = "\x7f"
pub const delete = "\x1b[3~"
pub const select_all = "\x01"
pub const copy_key = "\x03"
pub const new_snippet = "\x0e"
pub const list_snippets = "\x0f"
pub const quit = "\x11"
pub const save = "\x13"
pub const paste = "\x16"
pub const cut = "\x18"
pub const redo = "\x19"
pub const undo = "\x1a"

// What a terminal that marks its pastes sends.
pub fn pasted(text: Str) -> Text { "\x1b[200~{text}\x1b[201~" }

pub const snippets = `
  === hi A greeting
  Dear {name:title}, about {topic=your order}: {name:upper} {ps?}Bye
  === ord
  order {number} of {date}
  === ty
  thank you
  === pair
  {one}{two}
  === mc
  Mc{rest} {same=ty}
  === by
  by {means=post|e-mail|phone} ({means:upper})
  `

const samples: [u8] = embed "../examples/snippets.txt"

pub fn sample_library() -> Library { Library.read(samples.utf8() else panic("it's text")) }

pub data Driver { app: App, session: ui.Session }

pub fn Driver.new(size: (Int, Int) = (80, 16)) -> Driver {
  Driver { app: App.new("reply.txt", Library.read(snippets)), session: ui.Session.new(size) }
}

// Returns a driver for a new message, into which these keys have been typed.
pub fn after(keys: Str) -> Driver {
  var driver = Driver.new()
  driver.press(keys)
  driver
}

// Opens the message's file as main does, with the sample snippets.
pub fn with_samples() -> Driver {
  app = App.new("reply.txt", sample_library(), message_file.load("reply.txt"))
  Driver { app, session: ui.Session.new((80, 24)) }
}

pub fn Driver.frame(edit self) -> Frame {
  files = Files { message: "reply.txt", snippets: "snippets.txt" }
  @session.render((edit provider) => with ui.View = edit provider { view.show(edit @app, files) })
}

pub fn Driver.press(edit self, keys: Str) {
  @session.send_keys(keys)
  _ = @frame()
}

pub fn Driver.shows(edit self, text: Str) -> Bool { @frame().text().contains(text) }

pub fn Driver.text(self) -> Text { @app.editor.draft.text() }

// Returns the whole message as it's drawn, with its marks.
pub fn Driver.drawn(self) -> Text {
  Layout.new(@app.editor.draft, [0], 1000, 80).cells.map(cell => copy cell.text).join("")
}

pub fn Driver.selected(self) -> Text { @app.editor.selected_text() }

pub fn saved_message() -> Text? {
  io.read_text("reply.txt") catch io.Error { reason: :missing, .. } { return none }
}
