// The file that holds the message, as ordinary text.
import io

pub type LineEnding = lf | crlf

// Returns the text with plain line breaks, and the kind to save it with. A missing file is empty.
// One that mixes the kinds is left as it is.
pub fn load(path: Path) -> (Text, LineEnding) {
  text = io.read_text(path) catch io.Error { reason: :missing, .. } { "" }
  if text.has('\n') and text.count("\r\n") == text.count("\n") {
    return (text.replace("\r\n", "\n"), :crlf)
  }

  (text, :lf)
}

pub fn save(path: Path, text: Str, line_ending: LineEnding) {
  claim before io.save(to, bytes, _) {
    to == path and bytes == if line_ending is :crlf { text.replace("\n", "\r\n") } else { text }
  }

  claim if succeeds { io.save returned _ }

  match line_ending {
    :lf => io.save(path, text)
    :crlf => io.save(path, text.replace("\n", "\r\n"))
  }
}
