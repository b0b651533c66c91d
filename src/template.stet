// The text of a snippet, in which braces mark the blanks:
//
//     Dear {name}, thanks for your {contact=e-mail|letter}. {extra?} Ref: {name:upper}
//
// They also mark sections, whose wording depends on a blank:
//
//     {#if contact=letter}I've written back.{#else}I've replied.{#end}
import unicode
import ./characters { is_word_char }
import ./letter_case { LetterCase }

// One `{…}`. All the mentions of a name in a snippet are copies of one blank.
pub data Mention {
  name: Text,
  is_optional: Bool = false,
  letter_case: LetterCase = :as_typed,
  values: List<Text> = [],  // One is a default, and several are choices.
}

// One `{#if …}`. With no values, it asks whether the blank holds anything visible.
pub data Condition { name: Text, values: List<Text> = [] }

pub type Mark = if_mark(Condition) | else_mark | end_mark

pub type Part = text(Text) | mention(Mention) | mark(Mark)

// What a snippet's mentions say about one blank.
pub data Prompt { name: Text, is_required: Bool, values: List<Text> }

pub data Template { parts: List<Part> }

pub type Mistake =
  | unclosed
  | bad_name(Text)
  | bad_case(Text)
  | two_defaults(Text)
  | no_end
  | stray_else
  | stray_end
  | second_else
  | not_a_choice(name: Text, value: Text)
  | no_copy(Text)

pub fn Mistake.message(self) -> Text {
  match self {
    :unclosed => "a \{ isn't closed on its line (write \{\{ for a plain brace)"
    :bad_name(name) => "\"{name}\" can't be the name of a blank (write \{\{ for a plain brace)"
    :bad_case(word) => "\"{word}\" isn't upper, lower, title or capital"
    :two_defaults(name) => "\"{name}\" is given two different defaults"
    :no_end => `an {#if} has no {#end}`
    :stray_else => `an {#else} has no {#if}`
    :stray_end => `an {#end} has no {#if}`
    :second_else => `an {#if} has a second {#else}`
    :not_a_choice(name, value) => "\"{value}\" isn't one of the choices of \"{name}\""
    :no_copy(name) => "\"{name}\" needs a copy beside its \{#if}, or further out"
  }
}

pub fn Template.new() -> Template { Template { parts: [] } }

// Returns the blanks in the order of their first mentions.
pub fn Template.prompts(self) -> Map<Text, Prompt> {
  var prompts = Map<Text, Prompt>()
  for part in @parts {
    :mention(mention) = part else continue
    name = mention.name
    edit prompt = prompts.get_or_insert(name, Prompt { name, is_required: true, values: [] })
    if mention.is_optional { prompt.is_required = false }
    if not mention.values.is_empty() { prompt.values = mention.values }
  }

  prompts
}

pub fn Template.add_text(edit self, text: Str) {
  if text.is_empty() { return }
  if edit @parts.last() is some(:text(last)) { last.add(text) } else { @parts.push(:text(text)) }
}

// Reads one line, with no line break, onto the end of the template.
pub fn Template.read_line(edit self, line: Str) {
  var rest = line
  loop {
    (plain, after_brace) = rest.cut('{')
    @add_text(plain.replace("}}", "}"))
    inside = after_brace else return
    if inside.strip_prefix("\{") is some(after) {
      @add_text("\{")
      rest = after
    } else {
      (source, some(after)) = inside.cut('}') else fail Mistake.unclosed
      if source.has('{') { fail Mistake.unclosed }

      if read_mark(source) is some(mark) {
        @parts.push(:mark(mark))
      } else if not source.is_empty() {  // An empty pair of braces stands for nothing.
        @add_mention(read_mention(source))
      }

      rest = after
    }
  }
}

fn Template.add_mention(edit self, take mention: Mention) {
  if not mention.values.is_empty() and @parts.any(part => disagrees(part, mention)) {
    fail Mistake.two_defaults(mention.name)
  }

  @parts.push(:mention(mention))
}

fn disagrees(part: Part, mention: Mention) -> Bool {
  :mention(other) = part else return false
  other.name == mention.name and not other.values.is_empty() and other.values != mention.values
}

// Reads `name?:case=one|two`, in which all but the name may be left out.
fn read_mention(source: Str) -> Mention {
  (head, values) = source.cut('=')
  (marked_name, case_word) = head.cut(':')
  name = read_name(marked_name.trim().trim_suffix("?"))
  word = case_word?.trim() else "as_typed"
  Mention {
    name,
    is_optional: marked_name.trim().ends_with("?"),
    letter_case: LetterCase.from_name(word) else fail Mistake.bad_case(word),
    values: read_values(values),
  }
}

fn read_name(source: Str) -> Text {
  name = unicode.trim(source)
  if name.is_empty() or not name.chars.all(char => is_word_char(char) or char is ' ' | '_' | '-') {
    fail Mistake.bad_name(name)
  }

  name
}

// A repeated choice would stop the arrow keys from getting past it.
fn read_values(source: Str?) -> List<Text> {
  var values = List<Text>()
  if source is some(list) {
    for value in list.split('|') { values.push_unique(value) }
  }

  values
}

// Reads `#if name`, `#if name=one|two`, `#else` or `#end`.
fn read_mark(source: Str) -> Mark? {
  if source.trim() == "#else" { return :else_mark }
  if source.trim() == "#end" { return :end_mark }
  (name, values) = (try source.trim_start().strip_prefix("#if ")).cut('=')
  :if_mark(Condition { name: read_name(name), values: read_values(values) })
}

// Whether a line is one of a section's marks and nothing else.
pub fn is_lone_mark(line: Str) -> Bool {
  source = line.strip_prefix("\{")?.strip_suffix("}") else return false
  not source.has('}') and read_mark(source) is not none
}

// Reads the braces in its plain text as blanks.
pub fn Template.with_braces_read(self) -> Template {
  var template = Template.new()
  for part in @parts {
    match part {
      :text(text) => for at, line in text.split('\n').list() {
        if at > 0 { template.add_text("\n") }
        template.read_line(line)
      }
      :mention(mention) => template.add_mention(mention)
      :mark(_) => template.parts.push(part)
    }
  }

  template
}

// Returns the text that `read_line` reads as this template.
pub fn Template.source(self) -> Text {
  var source = ""
  for part in @parts {
    source.add(match part {
      :text(text) => text.replace("\{", "\{\{").replace("}", "}}")
      :mention(mention) => mention.source()
      :mark(:if_mark(condition)) => "\{#if {condition.name}{source_of_values(condition.values)}}"
      :mark(:else_mark) => `{#else}`
      :mark(:end_mark) => `{#end}`
    })
  }

  source
}

fn Mention.source(self) -> Text {
  var inside = copy @name
  if @is_optional { inside.add("?") }
  if @letter_case is not :as_typed { inside.add(":{@letter_case.name}") }
  "\{{inside}{source_of_values(@values)}}"
}

fn source_of_values(values: [Text]) -> Text {
  if values.is_empty() { "" } else { "={values.join("|")}" }
}

pub fn Template.has_plain_braces(self) -> Bool {
  @parts.any(part => part is :text(text) and text.has('{'))
}
