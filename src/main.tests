// These tests run the real main on a fake terminal. Time is simulated, so waiting takes no time.
// Most call `run_as_written`, since the program would rightly keep running if their keys were lost.
import file_details
import sim
import sockets { FakeSignals }
import system { FakeDisk, FakeEnv, FakeLog, FakeStdin, FakeStdout }
import unix { FakeStderr, FakeTerminal, SignalKind }
import extra/tui
import ./driver {
  after, backspace, basic_snippets, copy_key, ctrl_left, escape, list_snippets, new_snippet, pasted,
  quit, save, saved_message, select_all, undo,
}

with Env = FakeEnv { vars: Map(), arguments: ["reply.txt"] },
  Fs, Disk, FileInfo, FileControl = FakeDisk.new(),
  Log = FakeLog.new(),
  Signals = FakeSignals.new(),
  Stderr = FakeStderr.new(),
  Stdin = FakeStdin { input: [], stays_open: true },
  Stdout, Console = FakeStdout.new(),
  Terminal = FakeTerminal.new()

fn has_logged(text: Str) -> Bool { Log.lines.any(line => line.contains(text)) }

test "a message keeps its line endings, and the terminal is put back" {
  run_as_written()
  ending = each("\n", "\r\n")
  io.save("reply.txt", "Old{ending}")
  Stdin.after(1s, "New\r{save}{quit}")
  expect main() == 0 and Terminal.mode is :normal
  expect saved_message() == "New{ending}Old{ending}"
}

test "a byte-order mark stays at the start of the file" {
  run_as_written()
  io.save("reply.txt", "\u{feff}Old\r\n")
  Stdin.after(1s, "New\r{save}{quit}")
  expect main() == 0 and io.read("reply.txt") == "\u{feff}New\r\nOld\r\n".bytes
}

// Scraps of text that affect how a message's file is read.
table Scrap | text: Str {
  mark      | "\u{feff}"
  line_feed | "\n"
  carriage  | "\r"
  both      | "\r\n"
  word      | "é"
}

test "typing at the top of any file changes nothing else about it" (scraps: List<Scrap>) {
  run_as_written()
  contents = scraps.map(scrap => scrap.text).join("")
  io.save("reply.txt", contents)
  Stdin.after(1s, "x{save}{quit}")
  expect main() == 0

  start = if scraps.first() is some(:mark) { Scrap.mark.text.size } else { 0 }
  expect io.read("reply.txt") == concat([contents.bytes[..start], "x", contents.bytes[start..]])
}

test "after SIGTERM, unsaved text is printed and not saved" {
  run_as_written()
  Stdin.after(1s, "Half a reply")
  Signals.after(2s, :term)
  _ = main()
  expect Terminal.mode is :normal and Signals.exit_signal == :term
  expect Stderr.bytes.contains("Half a reply") and saved_message() is none
}

test "a file that isn't text is refused" {
  run_as_written()
  Fs.files["reply.txt"] = [0xff]
  expect main() == 1 and has_logged("can't read the message")
}

test "it says so if there's no terminal" {
  run_as_written()
  Terminal.attached = false
  expect main() == 1 and has_logged("can't use the terminal")
}

test "snippets come from the file that's named" {
  run_as_written()
  Env.arguments = ["reply.txt", "--snippets", "mine.txt"]
  io.save("mine.txt", "=== ty\nThank you")
  Stdin.after(1s, "ty\t{save}{quit}")
  expect main() == 0 and saved_message() == "Thank you"
}

test "a mistake in the snippets is reported with its line" {
  run_as_written()
  io.save("snippets.txt", "=== hi\nDear \{name")
  expect main() == 1 and has_logged("can't read the snippets: line 2: a \{ isn't closed")
}

test "a mistake's line counts the notes above it" {
  run_as_written()
  (source, expected) = each(
    ("=== x\n# one\n# two\n\{a\n", "line 4: a \{ isn't closed"),
    ("=== x\n# one\n\{a?}\{#if a}\n# \{#end}\nyes\n", `line 3: an {#if} has no {#end}`),
  )

  io.save("snippets.txt", source)
  expect main() == 1 and has_logged("can't read the snippets: {expected}")
}

test "a mistake in a section stops the program from starting" {
  run_as_written()
  line = each(
    `{a?}{#if a}x`,
    `{a?}x{#end}`,
    `{a?}{#if a}x{#else}y{#else}z{#end}`,
    `{a=x|y}{#if a=z}x{#end}`,
    `{#if a}{a?}{#end}`,
  )

  io.save("snippets.txt", "=== x\n{line}\n")
  expect main() == 1 and has_logged("can't read the snippets: line 2: ")
}

test "a snippet isn't added to the file that's being edited" {
  run_as_written()
  Env.arguments = ["snippets.txt"]
  Stdin.after(1s, "x{select_all}{new_snippet}a\r")
  Stdin.after(2s, escape)
  Stdin.after(3s, "{quit}\t\r")
  expect main() == 0 and Stdout.out.contains("Not added") and not io.exists("snippets.txt")
}

test "a save doesn't wipe out a new snippet, if the two names turn out to be one file" {
  run_as_written()
  Env.arguments = ["./snippets.txt"]
  Stdin.after(1s, "x{select_all}{new_snippet}a\r{save}")
  Signals.after(2s, :term)
  _ = main()
  expect io.read_text("snippets.txt") == "=== a\nx\n"
}

// Whether the shell shows again before a signal ends the program.
fn leaves_the_screen(keys: Str) -> Bool {
  io.save("snippets.txt", basic_snippets)
  Stdin.after(1s, keys)
  Signals.after(2s, :term)
  _ = main()
  Signals.exit_signal is none or Stdout.out.utf8_lossy().count("\x1b[?1049l") > 1
}

test "Ctrl-Z in the form for a new snippet doesn't suspend the program" {
  run_as_written()
  expect not leaves_the_screen("x{select_all}{new_snippet}a{each("", undo)}")
}

test "no control key leaves the screen while the message is unsaved, whatever dialog is open" {
  run_as_written()
  opening = each("", quit, save, list_snippets, "{select_all}{new_snippet}")
  expect not leaves_the_screen("ord\t{opening}{Char(u8(each(0..32)))}")
}

table Burst      | keys: Str {
  sentence       | "A sentence that's long enough, with an é and a 語 in it. "
  lines          | "Two lines,\rwhich end with each kind of break, and a trigger\nty\r"
  snippet        | " ord\tThe first blank has a lot of text in it\t"
  letter         | "x"
  erase          | backspace
  word_left      | ctrl_left
  take_back      | undo
  marked_paste   | pasted("A paste with ty in it, which is long enough for text")
  typed_question | "x{quit}\tThis goes to the question, and not to the message{copy_key}"
  search         | "{list_snippets}A greeting{" ".repeat(40)}{backspace.repeat(40)}\r"
}

type Bursts = List<Burst> where it.size <= 4

test "keys do the same however they're bunched on their way in" (bursts: Bursts, bunch: u8) {
  run_as_written()
  sim.set_max_delay(0ms)  // Otherwise the front of an arrow key could be taken for Esc.
  set_time_limit(120s)
  io.save("snippets.txt", basic_snippets)
  keys = bursts.map(burst => burst.keys).join("") + "!"
  for at, bytes in keys.bytes.chunks(each(keys.size, 1 + Int(bunch))).list() {
    Stdin.after(1s + 1ms * at, bytes)
  }

  Signals.after(1m, :term)
  _ = main()
  expect unsaved_text() == "=== reply.txt\n{unsaved.marked_text(after(keys).app.editor.draft)}\n"
}

const greeting = "=== hi\nDear \{name:title},\nRe \{name:upper}, by \{how=post|fax}."
const reminder = "unsaved.txt holds text that wasn't saved."

fn unsaved_text() -> Text? {
  io.read_text("unsaved.txt") catch io.Error { reason: :missing, .. } { return none }
}

// Runs the program, which gets the keys and then the signal. With none, its input just ends.
fn run_until_stopped(keys: Str, signal: SignalKind? = :hup) {
  Stdin.stays_open = signal is not none
  Stdin.after(1s, keys)
  if signal is some(kind) { Signals.after(2s, kind) }
  _ = main()
}

test "closing the terminal adds the message to unsaved.txt" {
  run_as_written()
  io.save("snippets.txt", greeting)
  run_until_stopped("hi\tann")
  expect saved_message() is none
  expect unsaved_text() == "=== reply.txt\nDear Ann,\nRe ANN, by post.\n"
}

test "an entry has LF endings, unless the message's were mixed" {
  run_as_written()
  (contents, kept) = each(("a\r\nb\n", "xa\r\nb\n"), ("a\r\nb\r\n", "xa\nb\n"))
  io.save("reply.txt", contents)
  run_until_stopped("x")
  expect unsaved_text() == "=== reply.txt\n{kept}\n" and saved_message() == contents
}

test "the next run tells of the unsaved text, and adds its own with the empty blanks marked" {
  run_as_written()
  io.save("snippets.txt", greeting)
  earlier = "=== reply.txt\nDear Ann,\nRe ANN, by post.\n"
  io.save("unsaved.txt", earlier)
  run_until_stopped("hi\t", :term)
  expect Stdout.out.contains(reminder)
  expect unsaved_text() == "{earlier}=== reply.txt\nDear ‹name…›,\nRe ‹name…›, by post.\n"
}

test "hidden wording isn't kept in unsaved.txt or printed" {
  run_as_written()
  io.save(
    "snippets.txt",
    `
      === fix
      Dear {name:title},
      We offer a {remedy=refund|swap}.
      {#if remedy=refund}
      We'll pay {sum} to {name:upper}.
      {#else}
      It ships on {day=Friday}.
      {#end}
      Bye
      `,
  )

  run_until_stopped("fix\t\tvoucher{select_all}{new_snippet}vch\r", :term)
  expect unsaved_text()
    == "=== reply.txt\nDear ‹name…›,\nWe offer a voucher.\nIt ships on Friday.\nBye\n"
  expect Stderr.bytes.contains("Dear ,\nWe offer a voucher.\nIt ships on Friday.\nBye")
}

test "nothing is added after a save, or after choosing not to save" {
  run_as_written()
  run_until_stopped("x{save}")
  Stdin.after(1s, "y{quit}\t\r")
  expect main() == 0 and saved_message() == "x" and unsaved_text() is none
}

table Deed     | keys: Str {
  type_letter  | "x"
  save_message | save
  ask_and_stay | "{quit}{copy_key}"
}

table Stop     | signal: SignalKind? {
  hang_up      | :hup
  terminate    | :term
  interrupt    | :int
  abort        | :quit
  user_signal  | :usr1
  cpu_limit    | :xcpu
  end_of_input | none
}

test "however the program is stopped, all that was typed is saved or in a new entry" (
  deeds: List<Deed>,
  earlier: List<Scrap>,
  stop: Stop,
) {
  run_as_written()
  sim.set_max_delay(0ms)  // So every save is over before the signal. The next test has that race.
  var contents = earlier.map(scrap => scrap.text).join("")
  io.save("unsaved.txt", contents)
  io.save("reply.txt", "Old")

  var keys = "", text = "Old", saved = "Old"
  for deed in deeds {
    if deed is :ask_and_stay and text == saved { continue }
    keys.add(deed.keys)
    if deed is :type_letter { text.insert(0, "x") }
    if deed is :save_message { saved = text }
  }

  dialog = each("", list_snippets, "{select_all}{new_snippet}", quit)
  run_until_stopped("{keys}{dialog}", stop.signal)
  if text != saved {
    if not contents.is_empty() and not contents.ends_with("\n") { contents.add("\n") }
    contents.add("=== reply.txt\n{text}\n")
  }

  expect unsaved_text() == contents and saved_message() == saved
}

test "a signal in the middle of a save loses nothing" {
  run_as_written()
  io.save("reply.txt", "Old")
  Stdin.after(1s, "x{save}")
  Signals.after(1s + 1ms * each(1..40), :hup)
  _ = main()
  expect saved_message() == "xOld"
    or (saved_message() == "Old" and unsaved_text() == "=== reply.txt\nxOld\n")
}

test "a new unsaved.txt is private, and a saved message is as it was" {
  run_as_written()
  run_until_stopped("x{save}y")
  expect file_details.metadata("unsaved.txt", true)?.mode == 0o600
  expect file_details.metadata("reply.txt", true)?.mode == 0o644
}

test "if unsaved.txt can't be written, the text is only printed" {
  run_as_written()
  io.save("unsaved.txt", "Earlier\n")
  if each(true, false) { Fs.free_bytes = 5 } else { file_details.chmod("unsaved.txt", 0o400) }
  run_until_stopped("Half a reply")
  expect Stderr.bytes.contains("Half a reply") and unsaved_text() == "Earlier\n"
}

test "if unsaved.txt stays locked, the text is printed before the program is killed" {
  run_as_written()
  _lock = io.lock("unsaved.txt")
  started = Clock.monotonic()
  run_until_stopped("Half a reply")
  expect Stderr.bytes.contains("Half a reply") and Clock.monotonic() - started < 2s + time_to_stop
}

test "if unsaved.txt is the message or the snippets, by any name, the text is only printed" {
  run_as_written()
  contents: Text? = each(none, "# A note\n")
  if contents is some(text) { io.save("unsaved.txt", text) }
  file_details.make_symlink("unsaved.txt", "link.txt")
  name = each("unsaved.txt", "./unsaved.txt", "/here/unsaved.txt", "link.txt")
  Env.arguments = if each(true, false) { [name] } else { ["reply.txt", "--snippets", name] }
  run_until_stopped("Half a reply")
  expect Stderr.bytes.contains("Half a reply") and unsaved_text() == contents
}

test "if unsaved.txt is a link to the message's file, that's left alone" {
  run_as_written()
  contents: Text? = each(none, "Old")
  if contents is some(text) { io.save("reply.txt", text) }
  file_details.make_symlink("reply.txt", "unsaved.txt")
  run_until_stopped("Half a reply")
  expect saved_message() == contents
}

test "a message that only looks like unsaved.txt is kept, under the name that was given" {
  run_as_written()
  io.make_folders("old")
  file_details.make_symlink("gone.txt", "link.txt")
  name = each("old/unsaved.txt", "./link.txt", "gone/reply.txt")
  Env.arguments = [name]
  run_until_stopped("x")
  expect unsaved_text() == "=== {name}\nx\n"
}

test "there's no reminder unless unsaved.txt has something in it" {
  run_as_written()
  match each(0..3) {
    0 => {}
    1 => io.save("unsaved.txt", "")
    else => io.make_folders("unsaved.txt")
  }

  run_until_stopped("")
  expect not Stdout.out.contains(reminder)
}

test "the reminder stays until the first key" {
  run_as_written()
  io.save("unsaved.txt", "x")
  Terminal.after(500ms, 70, 20)
  Signals.after(500ms, :winch)
  keys = each("", escape, "x")
  run_until_stopped(keys)

  // This plays all that was drawn, up to where the program left the screen.
  var screen = tui.Pane.new(70, 20, 0)
  _ = screen.push(Stdout.out.cut_bytes("\x1b[?1049l").0)
  expect screen.frame(0).text().contains(reminder) == keys.is_empty()
}
