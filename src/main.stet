// reply MESSAGE [--snippets FILE]
//
// Edits a message on the terminal, with snippets that have linked blanks.
import cli
import io
import screen_io { ScreenIo }
import sockets
import system
import tasks
import terminal
import unix { SignalKind }
import extra/term_ui as ui
import ./app { App, Files }
import ./backlog { PacedInput }
import ./held_output { HeldOutput }
import ./library { BadLine, Library, add_to_file }
import ./message_file
import ./unsaved
import ./view

// Edits the text in MESSAGE, which needn't exist yet.
data Options {
  message: cli.File,
  snippets: cli.File?,  // the file of snippets, if it isn't snippets.txt
}

Options is cli.Cli { message as "MESSAGE", snippets as "--snippets" }

// The message is only written by the command that warns of empty blanks. The only other writes are
// of a new snippet, and of an entry in unsaved.txt.
claim never uses message_file.save except [App.save]
claim never uses files except [files.read, message_file.save, add_to_file, unsaved.keep]

// How long the program has to finish after a signal. For SIGTERM and SIGHUP, that only starts once
// the text has been kept, since one key in a huge message can take longer.
const time_to_stop = 5s

// Whether it's a signal to stop that the program catches. It leaves SIGINT and SIGQUIT to
// `full_screen`, so those can still end a program that's stuck.
fn is_caught(signal: SignalKind) -> Bool {
  signal.can_be_received and signal is not :int | :quit | :winch | :chld | :cont | :tstp
}

// Takes over the terminal, and puts it back afterwards.
fn run_on_screen(edit app: App, files: Files) -> ui.Ending {
  (ending, signal) =
    terminal.full_screen(time_to_stop, screen => run_catching_signals(edit app, files, screen))
  arrange_exit(signal)
  ending
}

fn run_catching_signals(edit app: App, files: Files, screen: terminal.Screen) -> ui.Ending {
  // `full_screen` mustn't see these two, or the time to stop would start before the text is kept.
  (ending, signal) = sockets.ignore_signals(
    [:term, :hup],
    () => sockets.receive_signals(
      SignalKind.all.filter(is_caught),
      signals => run_and_keep_text(edit app, files, screen, signals),
    ),
  )

  // Only with that time running is it safe to wait for the terminal, which may never take output
  // again.
  arrange_exit(signal)
  held_output.finish()
  ending
}

// Runs the view until it ends or a signal comes. Returns any that came before the text was kept.
fn run_and_keep_text(
  edit app: App,
  files: Files,
  screen: terminal.Screen,
  signals: sockets.SignalQueue,
) -> (ui.Ending, SignalKind?) {
  (ending, signal) = tasks.race(() => run_view(edit app, files, screen), () => signals.next())
  keep_unsaved(app, files)
  (ending, signal else signals.next(wait: 0s))
}

// The program exits by the signal once main has returned, or else when its time runs out.
fn arrange_exit(signal: SignalKind?) {
  if signal is some(kind) { Signals.exit_with_signal(kind) }
}

// Nobody can be asked whether to save, so the message's file is left alone.
fn keep_unsaved(app: App, files: Files) {
  if not app.has_unsaved_text() { return }
  tasks.uncanceled(forever, () => {
    unsaved.keep(app.file_name, app.editor.draft, [files.message, files.snippets])
  }) catch _ {}
}

// The mouse is left to the terminal, so that its own way of copying text still works.
fn run_view(edit app: App, files: Files, screen: terminal.Screen) -> ui.Ending {
  options = ui.Options { uses_mouse: false }
  with Stdout = HeldOutput {} {
    with ScreenIo = screen.io() {
      with ScreenIo = PacedInput {} {
        ui.run(edit app, options, (edit current, edit provider) => with ui.View = edit provider {
          // A signal is only noticed at a wait. After one, the keys that are left do nothing.
          if tasks.yield_now() { view.show(edit current, files) }
        })
      }
    }
  }
}

fn main() -> u8 {
  options = cli.read<Options>("reply") catch e { return cli.report(e) }
  files = Files {
    message: options.message.path(),
    snippets: if options.snippets is some(file) { file.path() } else { "snippets.txt" },
  }

  library = Library.load(files.snippets) catch e {
    reason: LogLine = match e {
      BadLine(line) => system.unquoted_line(line.message())
      io.Error(error) => "{error}"
    }

    return io.report(1, "reply: can't read the snippets: {reason}")
  }

  opened = message_file.load(files.message) catch e {
    return io.report(1, "reply: can't read the message: {e}")
  }

  var app = App.new(options.message.text(), library, opened)
  if unsaved.has_text() {
    app.notice = :problem("unsaved.txt holds text that wasn't saved.")
  }

  ending = run_on_screen(edit app, files) catch e {
    Log.line("reply: can't use the terminal: {e}")
    ui.Ending.interrupted
  }

  if ending is :quit { return 0 }
  if not app.has_unsaved_text() { return 1 }

  // It's printed whether or not it could be kept.
  io.print_error(app.editor.draft.text())
  io.report(1, "reply: stopped before the message was saved, so it's printed above")
}
