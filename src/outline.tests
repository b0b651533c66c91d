import ./library { BadLine, Library }

fn source_of(body: Str) -> Text {
  (Library.read("=== x\n{body}").snippets.get("x") else panic("it was read")).template.source()
}

// Returns the mistake, and its line in the file.
fn mistake_in(body: Str) -> (Int, Mistake)? {
  _ = source_of(body) catch bad_line {
    :in_template(mistake) = bad_line.problem else panic("it's in the snippet")
    return (bad_line.number, mistake)
  }

  none
}

test "a mark that's alone on a line takes that line's break" {
  expect source_of("\{a}\n\{#if a}\nx\n\{#else}\r\n\ny\n\{#end}\nz")
    == "\{a}\n\{#if a}x\n\{#else}\ny\n\{#end}z"
  expect source_of("\{#if a}\n\{a}\n\{#end}\n\{a}") == "\{#if a}\{a}\n\{#end}\{a}"
}

test "a mark with anything else on its line leaves the break" {
  line = each(`{#if a}{#end}`, `{#if a}x{#end}`, `{#if a} {#end}`, `{{#if a}}`, `{b=#end}`)
  expect source_of("{line}\n\{a}") == "{line}\n\{a}"
  expect source_of("\{#if a} \n \{#end}\n\{a}") == "\{#if a} \n \{#end}\n\{a}"
}

test "a section that isn't whole is a mistake" {
  expect mistake_in(`{a?}{#if a}x`) == (2, :no_end)
  expect mistake_in(`{a?}x{#end}`) == (2, :stray_end)
  expect mistake_in(`{a?}x{#else}`) == (2, :stray_else)
  expect mistake_in(`{a?}{#if a}x{#else}y{#else}z{#end}`) == (2, :second_else)
}

test "a value has to be one of the blank's choices, if it has any" {
  expect mistake_in(`{a=x|y}{#if a=z}x{#end}`) == (2, :not_a_choice("a", "z"))
  expect mistake_in("\{#if a=x|z}x\{#end}\n\{a=x|y}") == (2, :not_a_choice("a", "z"))
  expect mistake_in(each(`{a=É |y}{#if a= é}{#end}`, `{a=x}{#if a=z}{#end}`)) is none
}

test "a section's blank needs a copy beside it or further out" {
  expect mistake_in(
    each(
      `{#if a}{#end}`,
      `{#if a}{a?}{#end}`,
      `{b}{#if b}{a}{#else}{#if a}{#end}{#end}`,
      `{b}{#if b}{#if a}{#end}{#else}{a}{#end}`,
      `{b}{#if b}{a}{#else}{a}{#end}{#if a}{#end}`,
    )
  ) == (2, :no_copy("a"))

  expect mistake_in(
    each(
      `{#if a}{#end}{a}`,
      `{b}{#if b}{#if a}{#end}{a}{#end}`,
      `{b}{#if b}{#else}{#if b}{#if a}{#end}{#end}{#end}{a}`,
    )
  ) is none
}

test "a mistake is reported on the line of its mark" {
  expect mistake_in("\n\{a}\n\{#if a}\nx\n\{#if a}\n\{#end}\ny") == (4, :no_end)
  expect mistake_in("\{a}\n\{#if a}\n\{#else}\n\n\{#else}\n\{#end}") == (6, :second_else)
  expect mistake_in("x\ny\nz \{#if a}\n\{#end}") == (4, :no_copy("a"))
  expect mistake_in("\{a}\{#if a}\n=== y\n\{#end}") == (2, :no_end)
}
