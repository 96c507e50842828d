// Connects the interface to the comic's folder.
import csv
import io
import extra/term_ui as ui
import ./app { App }
import ./export
import ./font { Font }
import ./sheet
import ./store
import ./truetype
import ./wording { Scope }

const save_interval = 300ms

// `saved_revision` is the one that the folder holds.
pub data Workspace { state: App, saved_revision: Int }

pub fn Workspace.new(take state: App) -> Workspace {
  Workspace { saved_revision: state.revision, state }
}

fn Workspace.has_unsaved_changes(self) -> Bool { @state.revision != @saved_revision }

pub fn Workspace.save(edit self, folder: Path) {
  if not @has_unsaved_changes() { return }
  store.save(folder, @state.book) catch e {
    @state.save_failure = "{e}"
    fail e
  }

  (@saved_revision, @state.save_failure) = (@state.revision, none)
}

fn Workspace.import_sheet(edit self, folder: Path, scope: Scope) {
  @state.import_sheet(io.read_text("{folder}/script.csv"), scope) catch e {
    reason: Text = match e {
      io.Error(problem) if problem.reason is :not_utf8 => "save it as “CSV UTF-8”"
      io.Error(problem) => "{problem}"
      csv.ParseError(problem) => "{problem}"
      sheet.Defect(defect) => defect.message
    }

    @state.say("Can't import script.csv: {reason}.")
  }
}

// The folder may hold gigabytes of artwork, so a file is only read whole if it begins as a font.
fn read_font(path: Path, name: Str) -> Font {
  file = io.open(path)
  if file.stat().kind is not :file { fail truetype.Defect.not_a_font }
  truetype.check_signature(file.read_exact(0, truetype.signature_size) else [])
  truetype.read(name, file.read_all())
}

fn Workspace.choose_font(edit self, folder: Path, name: Str) {
  // A file that's refused changes nothing.
  claim if read_font failed _ { @state.book == old @state.book }

  house = read_font("{folder}/{name}", name) catch e {
    reason: Text = match e {
      io.Error(problem) if problem.reason is :invalid => "that isn't a name in the comic's folder"
      io.Error(problem) => "{problem}"
      truetype.Defect(defect) => defect.message
    }

    return @state.say("Can't use {name}: {reason}.")
  }

  @state.set_font(Frozen.of(house))
  @state.say("Read the widths of {name}.")
}

fn export_path(folder: Path, name: Str) -> Path { "{folder}/export/{name}" }

// `io.remove` would also take an empty folder, which no export made.
fn remove_file(path: Path) {
  if io.stat(path)?.kind is some(:folder) { fail io.error(path, :is_folder) }
  io.remove(path)
}

fn Workspace.export(edit self, folder: Path) {
  // An export that's said to be complete has saved each of its files, under its own name.
  claim if succeeds {
    every file in export.all_languages(old @state.book).files {
      any io.save(path, contents, _) returned _ {
        path == export_path(folder, file.name) and contents == file.contents
      }
    }
  }

  // It deletes nothing but a removed language's two files.
  claim never uses files except [files.read, io.make_folders, io.save, io.remove]
  claim before io.remove(path, _) {
    any code in (old @state.book).removed {
      path == export_path(folder, export.placements_name(code))
        or path == export_path(folder, export.budgets_name(code))
    }
  }

  exported = export.all_languages(@state.book)
  io.make_folders("{folder}/export")
  for file in exported.files {
    io.save(export_path(folder, file.name), file.contents)
    if file.name == export.script_name { @state.note_export() }  // A later file may fail.
  }

  for code in @state.book.removed {
    remove_file(export_path(folder, export.placements_name(code)))
    remove_file(export_path(folder, export.budgets_name(code)))
  }

  @state.say("Exported to the folder export. {exported.summary()}")
}

fn Workspace.quit(edit self, folder: Path) {
  @save(folder) catch _ {
    return @state.say("Ctrl-C leaves anyway, and prints the comic.")
  }

  ui.quit()
}

// Call this after the view, in each pass. A save that fails is tried again, and work can go on.
pub fn Workspace.serve(edit self, folder: Path) {
  if @has_unsaved_changes() and ui.every("save", save_interval) {
    @save(folder) catch _ {}  // The screen shows `save_failure`.
  }

  match @state.request.take() {
    none => {}
    some(:import_sheet(scope)) => @import_sheet(folder, scope)
    some(:read_font(name)) => @choose_font(folder, name)
    some(:export) => @export(folder) catch e { @state.say("The export isn't complete: {e}.") }
    some(:quit) => @quit(folder)
  }
}
