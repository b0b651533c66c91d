import sim
import system { FakeDisk }
import tasks
import ./template { Mention }

with Fs, Disk, FileInfo, FileControl = FakeDisk.new()

fn plain(trigger: Str, description: Str, text: Str) -> Snippet {
  Snippet { trigger, description, template: Template { parts: [:text(text)] } }
}

test "a snippet runs from its heading to the next, without the blank lines around it" {
  source = "# A note\n\n=== a  The first one \n\nOne\n\n#Two\n=====\n \n===;b\nThree"
  expect Library.read(source).snippets.values()
    == [plain("a", "The first one", "One\n\n#Two\n====="), plain(";b", "", "Three")]
}

test "a file from Windows reads the same" {
  expect Library.read("\u{feff}=== a\r\nOne\r\n\{b}\r\n").snippets.get("a")?.template.parts
    == [:text("One\n"), :mention(Mention { name: "b" })]
}

test "an empty file has no snippets" { expect Library.read("").snippets.is_empty() }

test "a mistake is reported with its line" {
  expect Library.read("\n== a\nOne") fails BadLine { number: 2, problem: :stray_text }
  expect Library.read(each("===", "=== ?!")) fails BadLine { number: 1, problem: :bad_trigger }
  expect Library.read("=== a\nOne\n=== a") fails BadLine { number: 3, problem: :trigger_taken("a") }
  expect Library.read("=== a\n\nOne\n\{b") fails BadLine {
    number: 4,
    problem: :in_template(:unclosed),
  }
}

test "no file causes a panic" (body: Text) {
  _ = Library.read("=== a\n{body}") catch _ {}
}

// Scraps of text that mean something in the file.
table Scrap | text: Str {
  open      | `{`
  close     | `}`
  equals    | "==="
  hash      | "#"
  note      | "\n# "
  line_feed | "\n"
  carriage  | "\r"
  space     | " "
  word      | "a"
}

test "any text reads back as a new snippet, and the others are unchanged" (
  scraps: List<Scrap>,
  rest: Text,
) {
  text = scraps.map(scrap => scrap.text).join("") + each("", rest)
  var template = Template.new()
  template.add_text(text)
  source = each("", "# A note", "=== a\nOne", "=== a\r\nOne\r\n")

  updated = with_snippet(source, "new", "Two\nlines", template.source())
  added = Snippet { trigger: "new", description: "Two lines", template }
  expect updated.starts_with(source)
  expect Library.read(updated).snippets.values() == Library.read(source).snippets.values() + [added]
}

test "adding a snippet to any file changes no other" (
  scraps: List<Scrap>,
  trigger: Text,
  description: Text,
) {
  source = "=== a\n{scraps.map(scrap => scrap.text).join("")}"
  before = Library.read(source) catch _ { return }
  added = each("new", trigger)
  updated = with_snippet(source, added, description, "x") catch _ {
    expect added != "new"
    return
  }

  after = Library.read(updated).snippets
  expect after.keys() == before.snippets.keys() + [added]
  expect after.values()[..after.size - 1] == before.snippets.values()
}

test "a carriage return at the end of the file stays in its snippet" {
  expect Library.read(with_snippet("=== a\nOne\r", "b", "", "Two")).snippets.values()
    == [plain("a", "", "One\r"), plain("b", "", "Two")]
}

test "a snippet that would spoil the file is refused" {
  expect with_snippet("=== a", "a", "", "x") fails Problem.trigger_taken("a")
  expect with_snippet("", each("", "a b", "a\nb"), "", "x") fails Problem.bad_trigger
  expect with_snippet("", "a", "", `{x`) fails Problem.in_template(:unclosed)
  expect with_snippet("stray", "a", "", "x") fails BadLine { number: 1, .. }
}

test "snippets that are added at the same time are all kept" {
  _ = tasks.map(["a", "b", "c"], trigger => add_to_file("snippets.txt", trigger, "", "x"))
  expect Library.load("snippets.txt").snippets.keys().sorted() == ["a", "b", "c"]
}

test "a crash or a failing disk never damages the file" {
  old_source = "=== a\nOne\n"
  Fs.files["snippets.txt"] = copy old_source.bytes
  simulate(() => sim.with_crashes(() => {
    _ = add_to_file("snippets.txt", "b", "", "Two") catch _ {}
  }))

  source = io.read_text("snippets.txt")
  expect source == old_source or source == "{old_source}\n=== b\nTwo\n"
}

// Lines that mean something in the file, and some that only look like notes.
table Line  | text: Str {
  heading_a | "=== a"
  heading_b | "=== b"
  blank     | ""
  word      | "a"
  number    | "#1"
  indented  | " # a"
  mention   | `{a?}`
  if_mark   | `{#if a}`
  end_mark  | `{#end}`
  unclosed  | `{a`
}

// A note may hold any such line, and any scraps but a line break.
type Entry = line(Line) | bare_note | note(Line, List<Scrap>)

// Returns a file, the same without its notes, and each other line's number in the first.
fn with_and_without_notes(entries: [Entry], ending: Str) -> (Text, Text, List<Int>) {
  var noted = "", bare = "", numbers = List<Int>()
  for at, entry in entries {
    noted.add(match entry {
      :line(line) => "{line.text}{ending}"
      :bare_note => "#{ending}"
      :note(line, scraps) =>
        "# {line.text}{scraps.map(scrap => scrap.text).join("").replace("\n", "")}{ending}"
    })

    if entry is :line(line) {
      bare.add("{line.text}{ending}")
      numbers.push(at + 1)
    }
  }

  (noted, bare, numbers)
}

test "any file reads as it would without its notes, but for a mistake's line" (
  entries: List<Entry>,
) {
  start: List<Entry> = each([], [:bare_note, :line(:heading_a), :line(:mention)])
  (noted, bare, numbers) = with_and_without_notes(start + entries, each("\n", "\r\n"))
  expected = Library.read(bare) catch bad_line {
    _ = Library.read(noted) catch found {
      expect found == BadLine { ..bad_line, number: numbers[bad_line.number - 1] }
      return
    }

    panic("the notes hid a mistake")
  }

  expect Library.read(noted).snippets.values() == expected.snippets.values()
}
