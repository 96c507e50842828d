// refit FOLDER
//
// Fits translations into a comic's speech balloons. The work is saved in FOLDER as it changes.
import cli
import io
import json
import screen_io { ScreenIo }
import terminal
import extra/term_ui as ui
import ./app { App }
import ./comic { Code, Comic }
import ./store
import ./view
import ./workspace { Workspace }

// Fits translations into the speech balloons of the comic in FOLDER, or starts a new one there.
data Options {
  folder: cli.File,
  original: Text = "en",  // the language that a new comic was written in
}

Options is cli.Cli { folder as "FOLDER", original as "--original CODE" }

// How long the program has to finish after a signal such as SIGTERM.
const time_to_stop = 5s

type Failure { message: LogLine }

// Nothing is saved until this copy has taken the lock, and has read the comic or found none.
claim before store.save(_, _) { claim_folder returned _ and store.load returned _ }
claim never uses files except [files.read, claim_folder, store.save, workspace.Workspace.export]

// Each copy saves the whole comic, so a second one would erase the first one's work.
fn claim_folder(folder: Path) -> io.Lock {
  claim if succeeds { io.lock returned _ }

  {
    io.make_folders(folder)
    io.lock("{folder}/", 0s)
  } catch e {
    if e.reason is :busy {
      fail Failure { message: "that comic is open in another window" }
    }

    fail Failure { message: "can't use the folder: {e}" }
  }
}

fn load(folder: Path) -> Comic? {
  store.load(folder) catch e {
    reason: LogLine = match e {
      io.Error(problem) => "{problem}"
      json.Error(problem) => "{problem}"
      store.Defect(defect) => defect.message
    }

    fail Failure { message: "can't read comic.json: {reason}" }
  }
}

fn run(folder: Path, original: Code) -> ui.Ending {
  _lock = claim_folder(folder)
  var work = Workspace(App(load(folder) else Comic(original)))
  (ending, received) = terminal.full_screen(time_to_stop, screen => with ScreenIo = screen.io() {
    ui.run(edit work, (edit draft, edit provider) => with ui.View = edit provider {
      view.show(edit draft.state)
      draft.serve(folder)
    })
  }) catch e {
    fail Failure { message: "can't use the terminal: {e}" }
  }

  // If a signal stopped the program, it exits by that signal once main has returned.
  if received is some(signal) { Signals.exit_with_signal(signal) }

  work.save(folder) catch e {
    Console.print(store.encode(work.state.book))
    fail Failure { message: "can't save the comic, so it's printed above: {e}" }
  }

  ending
}

fn main() -> u8 {
  options = cli.read<Options>("refit") catch e { return cli.report(e) }
  original = comic.parse_code(options.original)
    else return cli.report(cli.invalid("refit", "--original takes a code such as en or pt-br"))
  ending = run(options.folder.path(), original) catch failure {
    return io.report(1, "refit: {failure.message}")
  }

  match ending {
    :quit => 0
    :interrupted => 130  // as a shell reports Ctrl-C
  }
}
