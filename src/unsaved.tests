import sim
import system { FakeDisk }
import tasks
import ./driver { after }

with Fs, Disk, FileInfo, FileControl = FakeDisk.new()

fn marked_after(keys: Str) -> Text { marked_text(after(keys).app.editor.draft) }

test "only a required blank that's yet to be filled is marked, in place of what it holds" {
  expect marked_after("hi\t{each("", " \r")}") == "Dear ‹name…›, about your order: ‹name…› Bye"
}

test "a mark inside another blank keeps its own case" {
  expect marked_after("hi\tord\t7")
    == "Dear Order 7 Of ‹date…›, about your order: ORDER 7 OF ‹date…› Bye"
}

test "a marked blank's mark stands for the blanks inside it too" {
  expect marked_after("ord\tpair\t") == "order ‹number…› of ‹date…›"
}

test "windows that close at once each add a whole entry" {
  earlier = each("", "=== old\nEarlier\n")
  if not earlier.is_empty() { io.save(path, earlier) }
  _ = tasks.map(["a", "b", "c"], name => keep(name, Draft.new("From {name}"), []))
  added =
    io.read_text(path).strip_prefix(earlier).map(rest => copy rest) else panic("it was harmed")
  expect added.split_text("=== ").map(entry => copy entry).sorted()
    == ["", "a\nFrom a\n", "b\nFrom b\n", "c\nFrom c\n"]
}

test "a crash or a failing disk never harms an earlier entry" {
  earlier = "=== old\nEarlier\n"
  io.save(path, earlier)
  simulate(() => sim.with_crashes(() => {
    _ = tasks.map(["a", "b"], name => keep(name, Draft.new("Text"), []) catch _ {})
  }))

  Disk.restart(Sim.below(9))
  expect io.read(path).starts_with(earlier)
}
