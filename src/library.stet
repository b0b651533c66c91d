// The file of snippets. Each begins with a heading, and runs until the next:
//
//     === trigger What it's for
//     # A note, which can go anywhere.
//     Dear {name},
import io
import unicode
import ./characters { has_word_char }
import ./outline
import ./template { Mistake, Template, is_lone_mark }

const heading_mark = "==="

pub data Snippet { trigger: Text, description: Text, template: Template }

pub type Library { pub readonly snippets: Map<Text, Snippet> = Map() }
  claim every trigger, snippet in @snippets { snippet.trigger == trigger }

pub type Problem = stray_text | bad_trigger | trigger_taken(Text) | in_template(Mistake)

pub data BadLine { number: Int, problem: Problem }

pub fn Problem.message(self) -> Text {
  match self {
    :stray_text => "expected \"{heading_mark} trigger\", or a note that begins with #"
    :bad_trigger => "a trigger is one word, with a letter or a digit in it"
    :trigger_taken(trigger) => "there's already a snippet called \"{trigger}\""
    :in_template(mistake) => mistake.message()
  }
}

pub fn BadLine.message(self) -> Text { "line {@number}: {@problem.message()}" }

// A missing file has no snippets yet.
pub fn Library.load(path: Path) -> Library {
  Library.read(io.read_text(path) catch io.Error { reason: :missing, .. } { "" })
}

pub fn Library.read(source: Str) -> Library {
  // Only the other lines are read, so a note can't add to a snippet, change it or be a mistake.
  spec others = without_notes(source.trim_prefix("\u{feff}").lines())
  claim before Library.from_lines(given) { given == others }
  claim Library.from_lines called and succeeds == (Library.from_lines returned _)
  claim if succeeds { identical(result, Library.from_lines(others)) }

  lines = source.trim_prefix("\u{feff}").lines()
  Library.from_lines(lines.filter(line => not is_note(line))) catch bad_line {
    fail BadLine { ..bad_line, number: number_counting_notes(lines, bad_line.number) }
  }
}

// Takes a line's number among those that aren't notes, and returns its number among them all.
fn number_counting_notes(lines: [Str], number: Int) -> Int {
  require number >= 1
  claim 1 <= result <= lines.size and not is_written_as_note(lines[result - 1])
  claim without_notes(lines[..result]).size == number

  var count = 0
  for at, line in lines {
    invariant count == without_notes(lines[..at]).size and count < number

    if not is_note(line) { count += 1 }
    if count == number { return at + 1 }
  }

  panic("a mistake is on one of the file's lines")
}

// Reads the lines that are left without the notes. Above the first snippet, any # begins a note.
fn Library.from_lines(lines: [Str]) -> Library {
  var library = Library {}, at = next_heading(lines, 0)
  if lines[..at].find_where(line => not line.is_blank() and not line.starts_with("#"))
      is some(stray) {
    fail BadLine { number: stray + 1, problem: :stray_text }
  }

  while at < lines.size {
    heading = unicode.trim(lines[at].trim_prefix(heading_mark))
    (trigger, description) = unicode.split_prefix_where(heading, char => not char.is_space())
    if library.objection_to(trigger) is some(problem) { fail BadLine { number: at + 1, problem } }

    end = next_heading(lines, at + 1)
    template = read_body(lines, at + 1, end)
    library.snippets[trigger] = Snippet {
      trigger,
      description: unicode.trim(description),
      template,
    }

    at = end
  }

  library
}

// Returns the snippets whose trigger or description has the words, with an exact trigger first.
pub fn Library.search(self, query: Str) -> List<Snippet> {
  words = unicode.words(query).map(word => unicode.lower(word))
  var found = List<Snippet>()
  for trigger, snippet in @snippets {
    heading = unicode.lower("{trigger} {snippet.description}")
    if words.all(word => heading.contains(word)) { found.push(snippet) }
  }

  found.sorted_by(snippet => snippet.trigger != query)
}

// Adds a snippet at the end of the file, and returns all that the file then holds. It reads the
// file afresh, since colleagues may share it.
pub fn add_to_file(path: Path, trigger: Str, description: Str, body: Str) -> Library {
  io.update(path, contents => {
    source = (contents else "".bytes).utf8() else fail io.error(path, :not_utf8)
    with_snippet(source, trigger, description, body).into_bytes()
  })

  Library.load(path)
}

fn with_snippet(source: Str, trigger: Str, description: Str, body: Str) -> Text {
  if Library.read(source).objection_to(trigger) is some(problem) { fail problem }
  lines = body_lines(body)
  _ = read_body(lines.map(line => line[..]), 0, lines.size) catch bad_line { fail bad_line.problem }

  line_break = if source.contains("\r\n") { "\r\n" } else { "\n" }
  var updated = copy source

  // A carriage return that ends the last snippet mustn't become part of a line break.
  if source.ends_with("\r") { updated.add("\r\n") }
  if not source.is_empty() {
    updated.add(line_break.repeat(if updated.ends_with("\n") { 1 } else { 2 }))
  }

  heading = "{heading_mark} {trigger} {unicode.words(description).join(" ")}"
  for line in [copy heading.trim_end()] + lines { updated.add("{line}{line_break}") }
  updated
}

// Splits a snippet's text into lines that read back as they are. Empty braces shield a line that
// would otherwise be trimmed, or taken for a heading or a note.
fn body_lines(body: Str) -> List<Text> {
  // None of the user's text is lost as a note.
  claim every line in result { not is_written_as_note(line) }

  var lines = body.split('\n').map(line => copy line)
  last = lines.size - 1
  for at, edit line in lines {
    is_trimmed = line.is_blank() and (at == 0 or at == last)
    if is_trimmed or is_heading(line) or is_note(line) { line.insert(0, `{}`) }
    if line.ends_with("\r") { line.add(`{}`) }
  }

  lines
}

// Returns the reason why a new snippet can't have this trigger, if there is one.
fn Library.objection_to(self, trigger: Str) -> Problem? {
  is_one_word = trigger.chars.all(char => not char.is_space() and not char.is_unsafe_to_print())
  if not is_one_word or not has_word_char(trigger) { return :bad_trigger }
  if @snippets.has(trigger) { return :trigger_taken(trigger) }
  none
}

// A longer run of equals signs is an ordinary line, as people underline with those.
fn is_heading(line: Str) -> Bool {
  line.strip_prefix(heading_mark) is some(rest) and not rest.starts_with("=")
}

// Any other # is text, as in "#4471" or "## Terms".
fn is_note(line: Str) -> Bool {
  claim result == is_written_as_note(line)

  line == "#" or line.starts_with("# ")
}

spec fn is_written_as_note(line: Str) -> Bool {
  line.size >= 1 and line[0] == '#' and (line.size == 1 or line[1] == ' ')
}

spec fn without_notes(lines: [Str]) -> [Str] { lines.filter(line => not is_written_as_note(line)) }

fn next_heading(lines: [Str], from: Size) -> Size {
  if lines[from..].find_where(line => is_heading(line)) is some(at) {
    from + at
  } else {
    lines.size
  }
}

// Reads lines[from..to], without the blank lines at either end.
fn read_body(lines: [Str], from: Size, to: Size) -> Template {
  var template = Template.new(), first = from, end = to
  while first < end and lines[first].is_blank() { first += 1 }
  while first < end and lines[end - 1].is_blank() { end -= 1 }

  var part_counts = List<Size>()  // How many parts there are by the end of each line.
  for at in first..end {
    {
      template.read_line(lines[at])
      if at + 1 < end and not is_lone_mark(lines[at]) { template.add_text("\n") }
    } catch mistake {
      fail BadLine { number: at + 1, problem: :in_template(mistake) }
    }

    part_counts.push(template.parts.size)
  }

  outline.check(template) catch bad_mark {
    at = first + part_counts.partition_point(count => count <= bad_mark.part)
    fail BadLine { number: at + 1, problem: :in_template(bad_mark.mistake) }
  }

  template
}
