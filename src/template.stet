// The text of a snippet, in which braces mark the blanks:
//
//     Dear {name}, thanks for your {contact=e-mail|letter}. {extra?} Ref: {name:upper}
import unicode
import ./letter_case { LetterCase, is_word_char }

// One `{…}`. All the mentions of a name in a snippet are copies of one blank.
pub data Mention {
  name: Text,
  is_optional: Bool = false,
  letter_case: LetterCase = :as_typed,
  values: List<Text> = [],  // One is a default, and several are choices.
}

pub type Part = text(Text) | mention(Mention)

// What a snippet's mentions say about one blank.
pub data Prompt { name: Text, is_required: Bool, values: List<Text> }

pub data Template { parts: List<Part> }

pub type Mistake = unclosed | bad_name(Text) | bad_case(Text) | two_defaults(Text)

pub fn Mistake.message(self) -> Text {
  match self {
    :unclosed => "a \{ isn't closed on its line (write \{\{ for a plain brace)"
    :bad_name(name) => "\"{name}\" can't be the name of a blank (write \{\{ for a plain brace)"
    :bad_case(word) => "\"{word}\" isn't upper, lower, title or capital"
    :two_defaults(name) => "\"{name}\" is given two different defaults"
  }
}

pub fn Template.new() -> Template { Template { parts: [] } }

// Returns the blanks in the order of their first mentions.
pub fn Template.prompts(self) -> Map<Text, Prompt> {
  var prompts = Map<Text, Prompt>()
  for part in @parts {
    :mention(mention) = part else continue
    name = mention.name
    edit prompt = prompts.get_or_insert(name, Prompt { name, is_required: true, values: [] })
    if mention.is_optional { prompt.is_required = false }
    if not mention.values.is_empty() { prompt.values = mention.values }
  }

  prompts
}

pub fn Template.add_text(edit self, text: Str) {
  if text.is_empty() { return }
  if edit @parts.last() is some(:text(last)) { last.add(text) } else { @parts.push(:text(text)) }
}

// Reads one line, with no line break, onto the end of the template.
pub fn Template.read_line(edit self, line: Str) {
  var rest = line
  loop {
    (plain, after_brace) = rest.cut('{')
    @add_text(plain.replace("}}", "}"))
    inside = after_brace else return
    if inside.strip_prefix("\{") is some(after) {
      @add_text("\{")
      rest = after
    } else {
      (source, some(after)) = inside.cut('}') else fail Mistake.unclosed
      if source.has('{') { fail Mistake.unclosed }

      // An empty pair of braces stands for nothing.
      if not source.is_empty() { @add_mention(read_mention(source)) }
      rest = after
    }
  }
}

fn Template.add_mention(edit self, take mention: Mention) {
  if not mention.values.is_empty() and @parts.any(part => disagrees(part, mention)) {
    fail Mistake.two_defaults(mention.name)
  }

  @parts.push(:mention(mention))
}

fn disagrees(part: Part, mention: Mention) -> Bool {
  :mention(other) = part else return false
  other.name == mention.name and not other.values.is_empty() and other.values != mention.values
}

// Reads `name?:case=one|two`, in which all but the name may be left out.
fn read_mention(source: Str) -> Mention {
  (head, values) = source.cut('=')
  (marked_name, case_word) = head.cut(':')
  name = unicode.trim(marked_name.trim().trim_suffix("?"))
  if name.is_empty() or not name.chars.all(char => is_word_char(char) or char is ' ' | '_' | '-') {
    fail Mistake.bad_name(name)
  }

  word = case_word?.trim() else "as_typed"

  // A repeated choice would stop the arrow keys from getting past it.
  var distinct_values = List<Text>()
  if values is some(list) {
    for value in list.split('|') { distinct_values.push_unique(value) }
  }

  Mention {
    name,
    is_optional: marked_name.trim().ends_with("?"),
    letter_case: LetterCase.from_name(word) else fail Mistake.bad_case(word),
    values: distinct_values,
  }
}

// Reads the braces in its plain text as blanks.
pub fn Template.with_braces_read(self) -> Template {
  var template = Template.new()
  for part in @parts {
    match part {
      :text(text) => for at, line in text.split('\n').list() {
        if at > 0 { template.add_text("\n") }
        template.read_line(line)
      }
      :mention(mention) => template.add_mention(mention)
    }
  }

  template
}

// Returns the text that `read_line` reads as this template.
pub fn Template.source(self) -> Text {
  var source = ""
  for part in @parts {
    source.add(match part {
      :text(text) => text.replace("\{", "\{\{").replace("}", "}}")
      :mention(mention) => mention.source()
    })
  }

  source
}

fn Mention.source(self) -> Text {
  var inside = copy @name
  if @is_optional { inside.add("?") }
  if @letter_case is not :as_typed { inside.add(":{@letter_case.name}") }
  if not @values.is_empty() { inside.add("={@values.join("|")}") }
  "\{{inside}}"
}

pub fn Template.has_plain_braces(self) -> Bool {
  @parts.any(part => part is :text(text) and text.has('{'))
}
