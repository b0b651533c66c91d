// The file that holds the message, as ordinary text.
import file_changes { Snapshot }
import io

const byte_order_mark = "\u{feff}"

pub type LineEnding = lf | crlf

// How a file stores its text. A message is saved in the format that it was opened in.
pub data Format { has_mark: Bool = false, line_ending: LineEnding = :lf }

// What the file held at some time. It's shared, since the program's state is copied for each key.
pub type Version = Frozen<Snapshot>

// `text` has no byte-order mark. Its line breaks are plain, unless the file mixes the kinds.
pub data Opened {
  text: Text = "",
  format: Format = Format {},
  version: Version = Frozen.of(Snapshot { bytes: none }),
}

// A missing file is empty.
pub fn load(path: Path) -> Opened {
  version = current_version(path)
  bytes = version.bytes else return Opened {}
  contents = bytes.utf8() else fail io.error(path, :not_utf8)
  has_mark = contents.starts_with(byte_order_mark)
  text = contents.trim_prefix(byte_order_mark)
  if text.has('\n') and text.count("\r\n") == text.count("\n") {
    format = Format { has_mark, line_ending: :crlf }
    return Opened { text: text.replace("\r\n", "\n"), format, version }
  }

  Opened { text, format: Format { has_mark }, version }
}

pub fn current_version(path: Path) -> Version { Frozen.of(file_changes.snapshot(path)) }

fn Format.contents_for(self, text: Str) -> Text {
  lines: Text = if @line_ending is :crlf { text.replace("\n", "\r\n") } else { text }
  if @has_mark { byte_order_mark + lines } else { lines }
}

// Fails with `changed` unless the file is still the version that it's to replace.
pub fn save(path: Path, text: Str, format: Format, replaced: Version) -> Version {
  claim before Snapshot.replace_if_unchanged(expected, to, bytes, _) {
    mark = if format.has_mark { byte_order_mark } else { "" }
    lines = if format.line_ending is :crlf { text.replace("\n", "\r\n") } else { text }
    expected.bytes == replaced.bytes and to == path and bytes == mark + lines
  }

  claim if succeeds { Snapshot.replace_if_unchanged returned _ }
  claim never uses files except [Snapshot.replace_if_unchanged]

  bytes = format.contents_for(text).into_bytes()
  replaced.replace_if_unchanged(path, bytes)
  Frozen.of(Snapshot { bytes })
}
