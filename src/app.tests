import system { FakeDisk }
import tasks
import ./driver { Driver, after, files, new_app, quit, save, saved_message }
import ./template { Mention }

with Fs, Disk, FileInfo, FileControl = FakeDisk.new()

const question = "The file has changed"

type Turn = other_program(Text) | save(is_first: Bool, would_replace: Bool)
type Turns = List<Turn> where it.size <= 12

test "a save asks just when the file isn't as its editor left it, and obeys the answer" (
  turns: Turns,
) {
  var drivers: List<Driver> = [after("a"), after("b")], left: List<Text?> = [none, none]
  for turn in turns {
    match turn {
      :other_program(text) => io.save("reply.txt", "Theirs {text}")
      :save(is_first, would_replace) => {
        at = if is_first { 0 } else { 1 }
        before = saved_message()
        is_changed = before != left[at]
        drivers[at].press("x{save}")
        expect drivers[at].shows(question) == is_changed
        if is_changed {
          expect saved_message() == before
          drivers[at].press(if would_replace { "\t\r" } else { "\r" })
        }

        is_saved = would_replace or not is_changed
        if is_saved { left[at] = drivers[at].text() }
        expect saved_message() == if is_saved { left[at] } else { before }
        expect drivers[at].app.is_modified() != is_saved
      }
    }
  }
}

test "of the editors that save at the same time, just one is told that it has saved" {
  drivers = tasks.map(["a", "b", "c"], text => after("{text}{save}"))
  [winner] = drivers.filter(driver => not driver.app.is_modified()) else panic("it wasn't just one")
  expect saved_message() == winner.text()
}

test "a save on the way out passes both warnings, and asks again after another change" {
  var driver = after("ord\t")
  io.save("reply.txt", "One")
  driver.press("{quit}\r")
  expect driver.shows("Required blanks are still empty")
  driver.press("\t\r")
  expect driver.shows(question) and not driver.session.has_quit()

  io.save("reply.txt", "Two")
  driver.press("\t\r")
  expect driver.shows(question) and saved_message() == "Two"
  driver.press("\r")
  expect driver.session.has_quit() and saved_message() == "order  of "
}

table Scrap | text: Str {
  open      | `{`
  close     | `}`
  blank     | `{typed}`
  default   | `{a=`
  word      | "a"
  line_feed | "\n"
}

test "turning braces into blanks keeps the blanks that were there" (
  before: List<Scrap>,
  behind: List<Scrap>,
) {
  var template = Template.new(), app = new_app("")
  for scrap in before { template.add_text(scrap.text) }
  template.parts.push(:mention(Mention { name: "kept" }))
  for scrap in behind { template.add_text(scrap.text) }
  app.add_snippet(files(), NewSnippet { template, trigger: "new", are_braces_blanks: true })

  scraps = before + behind
  are_closed = not scraps.any(scrap => scrap is :open | :default)
  added = app.library.snippets.get("new") else {
    expect not are_closed
    return
  }

  expect added.template.prompts().has("kept")
  if are_closed {
    expect added.template.prompts().has("typed") == scraps.has(:blank)
  }
}
