import ./template { Mention }

fn plain(trigger: Str, description: Str, text: Str) -> Snippet {
  Snippet { trigger, description, template: Template { parts: [:text(text)] } }
}

test "a snippet runs from its heading to the next, without the blank lines around it" {
  source = "# A note\n\n=== a  The first one \n\nOne\n\n# Two\n=====\n \n===;b\nThree"
  expect Library.read(source).snippets.values()
    == [plain("a", "The first one", "One\n\n# Two\n====="), plain(";b", "", "Three")]
}

test "a file from Windows reads the same" {
  expect Library.read("\u{feff}=== a\r\nOne\r\n\{b}\r\n").snippets.get("a")?.template.parts
    == [:text("One\n"), :mention(Mention { name: "b" })]
}

test "an empty file has no snippets" { expect Library.read("").snippets.is_empty() }

test "a mistake is reported with its line" {
  expect Library.read("\n== a\nOne") fails BadLine { number: 2, problem: :stray_text }
  expect Library.read(each("===", "=== ?!")) fails BadLine { number: 1, problem: :bad_trigger }
  expect Library.read("=== a\nOne\n=== a") fails BadLine { number: 3, problem: :trigger_taken("a") }
  expect Library.read("=== a\n\nOne\n\{b") fails BadLine {
    number: 4,
    problem: :in_template(:unclosed),
  }
}

test "no file causes a panic" (body: Text) {
  _ = Library.read("=== a\n{body}") catch _ {}
}
