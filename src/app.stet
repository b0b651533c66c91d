// The program's state around the editor, and the commands that use files.
import io
import ./draft { Place, body, message }
import ./editor { Editor }
import ./excerpt
import ./library { BadLine, Library, Problem, add_to_file }
import ./message_file { Format, Opened, Version }
import ./required { empty_blanks, is_complete }
import ./selection { Span }
import ./template { Mistake, Template }

const copied_notice = "Copied. Ctrl-V pastes it."

pub data Files { message: Path, snippets: Path }

// If so, saving the message would wipe out a snippet that had been added to the file.
fn Files.are_the_same(self) -> Bool {
  @message.display() == @snippets.display() or io.is_same_file(@message, @snippets)
}

type SameFile {}

pub type AfterSave = stay | quit

// An open warning lets a save through, so only this module can make one.
pub type Warning { pub readonly after: AfterSave }

// The question of whether to replace what someone else has written. It comes after any warning.
pub type Conflict { pub readonly after: AfterSave, found: Version }

// The form that makes a snippet from the selection.
pub data NewSnippet {
  template: Template,
  trigger: Text = "",
  description: Text = "",
  are_braces_blanks: Bool = false,
  problem: Text? = none,
}

// The list from which a snippet can be inserted without its trigger.
pub data Picker { query: Text = "", selected: Size = 0 }

pub type Dialog =
  | unsaved_changes
  | blanks_warning(Warning)
  | changed_file(Conflict)
  | new_snippet(NewSnippet)
  | picker(Picker)

pub type Notice = success(Text) | problem(Text)

pub type App {
  pub readonly file_name: Text,
  pub editor: Editor,
  pub readonly library: Frozen<Library>,
  pub top: Place = [0],  // How far the message is scrolled.
  pub dialog: Dialog? = none,
  pub notice: Notice? = none,  // It's shown until the next key.
  pub readonly has_quit: Bool = false,
  format: Format,
  version: Version,  // The file as this program last read or wrote it.
  saved_edit_count: Int = 0,
}

pub fn App.new(file_name: Str, take library: Library, opened: Opened = Opened {}) -> App {
  App {
    file_name,
    editor: Editor.new(opened.text),
    library: Frozen.of(library),
    format: opened.format,
    version: opened.version,
  }
}

pub fn App.is_modified(self) -> Bool { @editor.edit_count != @saved_edit_count }

// Whether stopping now would lose edits that the user hasn't chosen to discard.
pub fn App.has_unsaved_text(self) -> Bool { @is_modified() and not @has_quit }

// Saves the message, or else warns of its empty blanks, or of someone else's change to the file. A
// save from one of those warnings gets past it.
pub fn App.save(edit self, files: Files, after: AfterSave) {
  spec may_save = is_complete(old @editor.draft, body)
    or (old @dialog) is some(:blanks_warning(_) | :changed_file(_))
  claim if may_save {
    message_file.save called and (@dialog is none or @dialog is some(:changed_file(_)))
  } else {
    message_file.save never called
      and @dialog is some(:blanks_warning(warning))
      and warning.after == after
  }

  // What's written is the message, and saving doesn't change it.
  claim before message_file.save(path, text, format, _) {
    path == files.message and text == message(old @editor.draft) and format == old @format
  }

  claim identical(@editor, old @editor)

  // It only replaces a version of its own, or the one that the user has just been asked about.
  claim before message_file.save(_, _, _, replaced) {
    replaced.bytes == (old @version).bytes
      or ((old @dialog) is some(:changed_file(conflict)) and replaced.bytes == conflict.found.bytes)
  }

  // Unless the write succeeded, the message doesn't count as saved, and the program doesn't quit.
  claim if message_file.save returned _ {
    @saved_edit_count == @editor.edit_count and @has_quit == (after is :quit) and @dialog is none
  } else {
    @saved_edit_count == old @saved_edit_count
      and @has_quit == old @has_quit
      and @version.bytes == (old @version).bytes
  }

  is_warned = @dialog is some(:blanks_warning(_) | :changed_file(_))
  if not is_warned and not empty_blanks(@editor.draft).is_empty() {
    @dialog = :blanks_warning(Warning { after })
    return
  }

  replaced = if @dialog is some(:changed_file(conflict)) { conflict.found } else { @version }
  @dialog = none
  @version = message_file.save(files.message, @editor.draft.text(), @format, replaced) catch e {
    return @report_failed_save(files, after, e)
  }

  @saved_edit_count = @editor.edit_count
  @notice = :success("Saved.")
  @has_quit = after is :quit
}

fn App.report_failed_save(edit self, files: Files, after: AfterSave, error: io.Error) {
  @notice = :problem("Not saved: {error}")
  if error.reason is not :changed { return }
  found = message_file.current_version(files.message) catch e {
    @notice = :problem("Not saved: {e}")
    return
  }

  @dialog = :changed_file(Conflict { after, found })
}

pub fn App.go_to_empty_blank(edit self) {
  @dialog = none
  first = empty_blanks(@editor.draft).first() else return
  @editor.select(Span.of_blank(@editor.draft, first.id, first.path).selected())
}

pub fn App.copy_selection(edit self) {
  if @editor.selection.is_empty() { return }
  @editor.copy_selection()
  @notice = :success(copied_notice)
}

pub fn App.cut_selection(edit self) {
  if @editor.selection.is_empty() { return }
  @editor.cut()
  @notice = :success(copied_notice)
}

pub fn App.start_snippet(edit self) {
  if @editor.selection.is_empty() {
    @notice = :problem("Select some text first, with Shift and the arrows.")
    return
  }

  template = excerpt.template_of(@editor.draft, @editor.span())
  @dialog = :new_snippet(NewSnippet { template })
}

// If the snippet can't be added, the form stays open and says why.
pub fn App.add_snippet(edit self, files: Files, form: NewSnippet) {
  trigger = form.trigger.trim()
  library = {
    if files.are_the_same() { fail SameFile {} }
    template = if form.are_braces_blanks { form.template.with_braces_read() } else { form.template }
    add_to_file(files.snippets, trigger, form.description, template.source())
  } catch e {
    reason = match e {
      SameFile(_) => "this message is the file of snippets itself"
      Mistake(mistake) => mistake.message()
      Problem(problem) => problem.message()
      BadLine(line) => "the file of snippets has a mistake on {line.message()}"
      io.Error(error) => "{error}"
    }

    @dialog = :new_snippet(NewSnippet { ..form, problem: "Not added: {reason}" })
    return
  }

  @library = Frozen.of(library)
  @dialog = none
  @notice = :success("Added the snippet \"{trigger}\".")
}

pub fn App.quit(edit self) {
  // Any edit since the last save is asked about first.
  claim if @editor.edit_count == @saved_edit_count {
    @has_quit
  } else {
    @dialog is some(:unsaved_changes) and @has_quit == old @has_quit
  }

  claim identical(@editor, old @editor) and @saved_edit_count == old @saved_edit_count

  if @is_modified() { @dialog = :unsaved_changes } else { @has_quit = true }
}

pub fn App.quit_without_saving(edit self) { @has_quit = true }
