import system { FakeDisk }
import tasks
import ./driver { after, files, new_app, save, saved_message }
import ./template { Mention }

with Fs, Disk, FileInfo, FileControl = FakeDisk.new()

test "of the editors that save at the same time, just one is told that it has saved" {
  drivers = tasks.map(["a", "b", "c"], text => after("{text}{save}"))
  [winner] = drivers.filter(driver => not driver.app.is_modified()) else panic("it wasn't just one")
  expect saved_message() == winner.text()
}

table Scrap | text: Str {
  open      | `{`
  close     | `}`
  blank     | `{typed}`
  default   | `{a=`
  word      | "a"
  line_feed | "\n"
}

test "turning braces into blanks keeps the blanks that were there" (
  before: List<Scrap>,
  behind: List<Scrap>,
) {
  var template = Template.new(), app = new_app("")
  for scrap in before { template.add_text(scrap.text) }
  template.parts.push(:mention(Mention { name: "kept" }))
  for scrap in behind { template.add_text(scrap.text) }
  app.add_snippet(files(), NewSnippet { template, trigger: "new", are_braces_blanks: true })

  scraps = before + behind
  are_closed = not scraps.any(scrap => scrap is :open | :default)
  added = app.library.snippets.get("new") else {
    expect not are_closed
    return
  }

  expect added.template.prompts().has("kept")
  if are_closed {
    expect added.template.prompts().has("typed") == scraps.has(:blank)
  }
}
