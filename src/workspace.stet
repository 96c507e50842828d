// Connects the interface to the comic's folder.
import extra/term_ui as ui
import ./app { App }
import ./store

const save_interval = 300ms

// `saved_revision` is the one that the folder holds.
pub data Workspace { state: App, saved_revision: Int }

pub fn Workspace.new(take state: App) -> Workspace {
  Workspace { saved_revision: state.revision, state }
}

fn Workspace.has_unsaved_changes(self) -> Bool { @state.revision != @saved_revision }

pub fn Workspace.save(edit self, folder: Path) {
  if not @has_unsaved_changes() { return }
  store.save(folder, @state.book) catch e {
    @state.save_failure = "{e}"
    fail e
  }

  (@saved_revision, @state.save_failure) = (@state.revision, none)
}

fn Workspace.quit(edit self, folder: Path) {
  @save(folder) catch _ {
    return @state.say("Ctrl-C leaves anyway, and prints the comic.")
  }

  ui.quit()
}

// Call this after the view, in each pass. A save that fails is tried again, and work can go on.
pub fn Workspace.serve(edit self, folder: Path) {
  if @has_unsaved_changes() and ui.every("save", save_interval) {
    @save(folder) catch _ {}  // The screen shows `save_failure`.
  }

  match @state.request.take() {
    none => {}
    some(:quit) => @quit(folder)
  }
}
