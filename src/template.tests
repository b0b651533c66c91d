fn read(line: Str) -> Template {
  var template = Template.new()
  template.read_line(line)
  template
}

test "braces mark blanks, with their cases, defaults and choices" {
  expect read(`Hi {first name}{a?:upper=x|y z}!`).parts == [
    :text("Hi "),
    :mention(Mention { name: "first name" }),
    :mention(Mention { name: "a", is_optional: true, letter_case: :upper, values: ["x", "y z"] }),
    :text("!"),
  ]
}

test "a default may hold the marks that come before it" {
  expect read(`{time=9:30? a=b}`).prompts().values()
    == [Prompt { name: "time", is_required: true, values: ["9:30? a=b"] }]
}

test "any mention can give a blank its default or make it optional" {
  expect read(`{b} {a} {b?} {a=1} {a=1}`).prompts().values() == [
    Prompt { name: "b", is_required: false, values: [] },
    Prompt { name: "a", is_required: true, values: ["1"] },
  ]
}

test "doubled braces are plain, and empty ones are nothing" {
  expect read(`{{a}} }{}.`).parts == [:text(`{a} }.`)]
}

test "mistakes are refused" {
  expect read(each(`{name`, `{a {b}`)) fails Mistake.unclosed
  expect read(`{a.b}`) fails Mistake.bad_name("a.b")
  expect read(`{=x}`) fails Mistake.bad_name("")
  expect read(`{a:loud}`) fails Mistake.bad_case("loud")
  expect read(`{a=1} {a=2}`) fails Mistake.two_defaults("a")
}

test "no line causes a panic" (line: Text) {
  _ = read(line) catch _ {}
}

test "a repeated choice is listed once" {
  expect read(`{a=x|x||y|x}`).prompts().get("a")?.values == ["x", "", "y"]
}

test "a template is written as it's read" {
  line = `{{a}} {{{b?:upper=x|y}}} {b}`
  expect read(line).source() == line
}

test "braces mark sections too" {
  line = `{#if first name}a{#else}{#if b=x| y}{#end}{#end}{{#end}}`
  expect read(line).parts == [
    :mark(:if_mark(Condition { name: "first name" })),
    :text("a"),
    :mark(:else_mark),
    :mark(:if_mark(Condition { name: "b", values: ["x", " y"] })),
    :mark(:end_mark),
    :mark(:end_mark),
    :text(`{#end}`),
  ]

  expect read(line).source() == line
}

test "a mark that's misspelled is refused" {
  expect read(
    each(`{#if}`, `{#if }`, `{#ifa}`, `{#if a?}`, `{#else a}`, `{#endif}`)
  ) fails Mistake.bad_name(_)
}
