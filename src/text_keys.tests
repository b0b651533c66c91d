import ./driver { backspace, events_in, left, save }

test "each key of text is the one that term_ui would have read" (text: Text) {
  bytes = "a é\r\n\t語{text}".bytes
  leading = bytes[..leading_size(bytes)].utf8() else panic("it ends between characters")
  expect leading.starts_with("a é\r\n\t語")
  expect leading_keys(bytes).map(key => copy key.event) == events_in(leading)
}

test "text ends at any other key, or at a character that has only partly come" {
  rest = each(backspace.bytes, left.bytes, save.bytes, "é".bytes[..1])
  expect leading_size(concat(["ab", rest])) == 2
}
