// reply MESSAGE [--snippets FILE]
//
// Edits a message on the terminal, with snippets that have linked blanks.
import cli
import io
import screen_io { ScreenIo }
import sockets
import system
import tasks
import terminal
import unix { SignalKind }
import extra/term_ui as ui
import ./app { App, Files }
import ./library { BadLine, Library, add_to_file }
import ./message_file
import ./unsaved
import ./view

// Edits the text in MESSAGE, which needn't exist yet.
data Options {
  message: cli.File,
  snippets: cli.File?,  // the file of snippets, if it isn't snippets.txt
}

Options is cli.Cli { message as "MESSAGE", snippets as "--snippets" }

// The message is only written by the command that warns of empty blanks. The only other writes are
// of a new snippet, and of an entry in unsaved.txt.
claim never uses message_file.save except [App.save]
claim never uses files except [files.read, message_file.save, add_to_file, unsaved.keep]

// How long the program has to finish after a signal such as SIGTERM.
const time_to_stop = 5s

// Whether a signal would end the program at once, since `full_screen` doesn't catch it.
fn is_abrupt(signal: SignalKind) -> Bool {
  signal.can_be_received
    and signal is not :term | :int | :hup | :quit | :winch | :chld | :cont | :tstp
}

fn run_on_screen(edit app: App, files: Files) -> ui.Ending {
  ((ending, abrupt), received) = terminal.full_screen(time_to_stop, screen => {
    sockets.receive_signals(SignalKind.all.filter(is_abrupt), signals => {
      tasks.race(() => run_view(edit app, files, screen), () => signals.next())
    })
  })

  // If a signal stopped the program, it exits by that signal once main has returned.
  if (received else abrupt) is some(signal) { Signals.exit_with_signal(signal) }
  ending
}

// The mouse is left to the terminal, so that its own way of copying text still works.
fn run_view(edit app: App, files: Files, screen: terminal.Screen) -> ui.Ending {
  options = ui.Options { uses_mouse: false }
  with ScreenIo = screen.io() {
    ui.run(edit app, options, (edit draft, edit provider) => with ui.View = edit provider {
      view.show(edit draft, files)
    })
  }
}

fn main() -> u8 {
  options = cli.read<Options>("reply") catch e { return cli.report(e) }
  files = Files {
    message: options.message.path(),
    snippets: if options.snippets is some(file) { file.path() } else { "snippets.txt" },
  }

  library = Library.load(files.snippets) catch e {
    reason: LogLine = match e {
      BadLine(line) => system.unquoted_line(line.message())
      io.Error(error) => "{error}"
    }

    return io.report(1, "reply: can't read the snippets: {reason}")
  }

  opened = message_file.load(files.message) catch e {
    return io.report(1, "reply: can't read the message: {e}")
  }

  var app = App.new(options.message.text(), library, opened)
  if unsaved.has_text() {
    app.notice = :problem("unsaved.txt holds text that wasn't saved.")
  }

  ending = run_on_screen(edit app, files) catch e {
    Log.line("reply: can't use the terminal: {e}")
    ui.Ending.interrupted
  }

  if ending is :quit { return 0 }
  if app.has_quit or not app.is_modified() { return 1 }

  // Nobody can be asked whether to save, so the message's file is left alone. The text is printed
  // last, since that may wait forever, and it's printed whether or not it could be kept.
  unsaved.keep(app.file_name, app.editor.draft, [files.message, files.snippets]) catch _ {}
  io.print_error(app.editor.draft.text())
  io.report(1, "reply: stopped before the message was saved, so it's printed above")
}
