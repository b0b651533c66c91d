// The file that holds the message, as ordinary text.
import io

const byte_order_mark = "\u{feff}"

pub type LineEnding = lf | crlf

// How a file stores its text. A message is saved in the format that it was opened in.
pub data Format { has_mark: Bool = false, line_ending: LineEnding = :lf }

// Returns the text with plain line breaks and no byte-order mark. A missing file is empty. One that
// mixes the kinds of line break keeps them.
pub fn load(path: Path) -> (Text, Format) {
  contents = io.read_text(path) catch io.Error { reason: :missing, .. } { "" }
  has_mark = contents.starts_with(byte_order_mark)
  text = contents.trim_prefix(byte_order_mark)
  if text.has('\n') and text.count("\r\n") == text.count("\n") {
    return (text.replace("\r\n", "\n"), Format { has_mark, line_ending: :crlf })
  }

  (text, Format { has_mark })
}

fn Format.contents_for(self, text: Str) -> Text {
  lines: Text = if @line_ending is :crlf { text.replace("\n", "\r\n") } else { text }
  if @has_mark { byte_order_mark + lines } else { lines }
}

pub fn save(path: Path, text: Str, format: Format) {
  claim before io.save(to, bytes, _) {
    mark = if format.has_mark { byte_order_mark } else { "" }
    to == path
      and bytes
        == mark + if format.line_ending is :crlf { text.replace("\n", "\r\n") } else { text }
  }

  claim if succeeds { io.save returned _ }

  io.save(path, format.contents_for(text))
}
