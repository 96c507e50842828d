// These tests run the real main on a simulated machine, where waiting takes no time.
import tasks
import extra/tui
import server/scenarios {
  HostProcess, becomes_true, main_host, read_file, run_command, start_command, write_file,
}
import ./samples { comic_saying, two_languages }

fn with_comic(scene: fn()) {
  scenarios.run(
    main,
    autostart: false,
    files: [("book/comic.json", store.encode(two_languages()))],
    scene,
  )
}

fn screen(window: HostProcess) -> Text {
  var pane = tui.Pane.new(80, 24, 0)
  _ = pane.push(window.terminal_output().bytes)
  pane.frame(0).text()
}

// Types the keys, and waits for the screen to show the text.
fn press(window: HostProcess, typed: Str, expected: Str) {
  window.type_text(typed)
  _ = becomes_true(2s, () => screen(window).contains(expected))
  expect screen(window).contains(expected)
}

fn open(arguments: Str = "book") -> HostProcess {
  window = start_command(arguments, has_terminal: true)
  press(window, "", "Page 1 of")
  window
}

fn quit(window: HostProcess) {
  window.type_text("q")
  expect window.wait_for_exit(2s) == 0
}

fn saved(path: Str = "book/comic.json") -> Comic {
  store.decode(read_file(path) else panic("it's missing"))
}

test "a new comic is saved on quitting, and opens as it was left" with scenarios {
  with_comic(() => {
    first = open("new --original fr")
    first.type_text("pb\rAllô ?\r")
    quit(first)
    expect saved("new/comic.json").pages[0].panels[0].balloons[0].text_in("fr") == "Allô ?"
    second = open("new")
    press(second, "", "Allô ?")
    quit(second)
  })
}

test "a change survives a kill a moment later" with scenarios {
  with_comic(() => {
    window = open()
    press(window, "P", "Page 2 of 2")
    _ = tasks.sleep(1s)
    window.signal(:kill)
    expect saved().pages.size == 2
  })
}

test "Ctrl-C or a signal saves the latest change" with scenarios {
  with_comic(() => {
    window = open()
    press(window, "P", "Page 2 of 2")
    match each(0..3) {
      0 => window.type_text("\x03")
      1 => window.signal(:term)
      else => window.signal(:hup)
    }

    expect window.wait_for_exit(10s) != 0 and saved().pages.size == 2
  })
}

test "type stops at 4 points with no step to undo, and Ctrl-C exits with 130" with scenarios {
  with_comic(() => {
    write_file("book/comic.json", store.encode(comic_saying([["Hi"]])))
    window = open()
    press(window, "------", " 4.0 pt")
    press(window, "-", "Type goes from 4 to 72 points.")
    press(window, "u", " 4.5 pt")
    window.type_text("\x03")
    expect window.wait_for_exit(2s) == 130
  })
}

test "a second copy can't open the same comic" with scenarios {
  with_comic(() => {
    first = open()
    second = start_command("book", has_terminal: true)
    press(second, "PP", "open in another window")
    expect second.wait_for_exit(2s) == 1
    first.type_text("P")
    quit(first)
    expect saved().pages.size == 2
  })
}

test "a file that isn't a comic is left alone" with scenarios {
  with_comic(() => {
    write_file("book/comic.json", "shopping list")
    outcome = run_command("book")
    expect outcome.exit_code == 1 and outcome.stderr.contains("can't read comic.json")
    expect read_file("book/comic.json") == "shopping list"
  })
}

test "on a full disk q doesn't quit, and the save is tried again" with scenarios {
  with_comic(() => {
    window = open()
    main_host().edit_disk(disk => disk.free_bytes = 0)
    press(window, "P", "Not saved")
    press(window, "q", "Ctrl-C leaves anyway")
    expect saved() == two_languages()

    main_host().edit_disk(disk => disk.free_bytes = 1 << 30)
    _ = tasks.sleep(1s)
    expect saved().pages.size == 2 and not screen(window).contains("Not saved")
    quit(window)
  })
}

test "a comic that can't be saved is printed at the end" with scenarios {
  with_comic(() => {
    window = open()
    main_host().edit_disk(disk => disk.free_bytes = 0)
    window.type_text("P\x03")
    expect window.wait_for_exit(2s) == 1 and window.terminal_output().contains(`"panels": []`)
  })
}

test "a sheet is imported, reported on and undone" with scenarios {
  with_comic(() => {
    window = open()
    press(window, "i", "no such file")
    write_file("book/script.csv", concat(["page,panel,balloon,fr\n1,1,1,D", [0xe9], "j"]))
    press(window, "i", "CSV UTF-8")
    write_file("book/script.csv", "page,panel,balloon,fr\n1,1,1,Déjà midi\n1,1,3,Fin\n")
    press(window, "i", "Row 3 is left out")
    press(window, "\rL", "Déjà midi")
    window.type_text("u")
    quit(window)
    expect saved() == two_languages()
  })
}

// Returns the first balloon's German and French, once the latest change has been saved.
fn saved_translations() -> List<Text> {
  _ = tasks.sleep(1s)
  balloon = saved().pages[0].panels[0].balloons[0]
  ["de", "fr"].map(code => copy balloon.text_in(code))
}

test "a sheet that was imported with its columns swapped is put right later" with scenarios {
  with_comic(() => {
    right = "page,panel,balloon,en,de,fr\n1,1,1,Yes.,Ja.,Oui.\n"
    write_file("book/comic.json", store.encode(comic_saying([["Yes."]])))
    write_file("book/script.csv", right)
    first = open()
    press(first, "i", "languages: en de fr")
    write_file("book/script.csv", right.replace("de,fr", "fr,de"))
    first.type_text("i")
    quit(first)

    write_file("book/script.csv", right)
    second = open()
    press(second, "i", "earlier wording in de")
    report = screen(second)
    expect saved_translations() == ["Oui.", "Ja."]
    press(second, "\rlI", "1 text has changed.")
    expect saved_translations() == ["Ja.", "Ja."] and report.contains("press I")
    second.type_text("u")
    expect saved_translations() == ["Oui.", "Ja."]

    before = saved()
    press(second, "LI", "This is the original.")
    quit(second)
    expect saved() == before
  })
}

test "an export is written, or is said to have failed" with scenarios {
  with_comic(() => {
    window = open()
    main_host().edit_disk(disk => disk.free_bytes = 0)
    press(window, "e", "The export isn't complete")
    main_host().edit_disk(disk => disk.free_bytes = 1 << 30)
    press(window, "e", "Still flagged: 1 in de.")
    expect (read_file("book/export/de.budgets.csv") else "").contains("1,1,2,150,91,")
    expect (read_file("book/export/de.placements.json") else "").contains(`"budget": 91`)
    quit(window)
  })
}

test "it says what's wrong with how it was started" with scenarios {
  with_comic(() => {
    expect run_command("").exit_code == 2
    expect run_command("book --original English").exit_code == 2
    outcome = run_command("book")
    expect outcome.exit_code == 1 and outcome.stderr.contains("can't use the terminal")
  })
}
