import ./comic { Version }
import ./samples { long_german, short_german, two_languages, version_saying }
import ./shapes { oval, point, rect }
import ./white_space

fn contents(book: Comic, name: Str) -> Text {
  (all_languages(book).files.first_where(file => file.name == name)
    else panic("it's missing")).contents
}

fn exported_panel(book: Comic, code: Str) -> PanelPlacement {
  json.decode<Placements>(contents(book, "{code}.placements.json")).pages[0].panels[0]
}

fn with_second_balloon(version: Version) -> Comic {
  var book = two_languages()
  book.pages[0].edit_value(page => page.panels[0].balloons[1].set_version("de", version))
  book
}

test "each language has its placements and its budgets" {
  export = all_languages(two_languages())
  expect export.files.map(file => file.name) == [
    "script.csv", "en.placements.json", "en.budgets.csv", "de.placements.json", "de.budgets.csv",
  ]
  expect export.summary() == "Still flagged: 1 in de."
}

test "placements have the grown ovals, and every word" {
  [first, second] = exported_panel(two_languages(), "de").balloons else panic("there are two")
  expect first == BalloonPlacement {
    balloon: 1,
    oval: rect(13, 11, 25, 14),
    tail: Tail { root: point(25, 18), tip: point(25, 31), width: 3.0 },
    type_size: 7,
    lines: ["Wenn", "wir nicht bis Mittag", "oben sind, ist alles", "vorbei."],
    fits: true,
    characters: short_german.size,
    budget: none,
    too_wide_word: none,
    flags: [],
    missing: [],
  }

  expect second.lines.join(" ") == long_german and not second.fits and second.budget == 91
}

fn expect_exported_whole(text: Str) {
  var rest = white_space.plain(text).words().map(word => Text("{word} ")).join("")
  for line in exported_panel(with_second_balloon(version_saying(text)), "de").balloons[1].lines {
    is_divided = line.ends_with("-") and not rest.starts_with(line)
    as_stored: Text = if is_divided { "{line.trim_suffix("-")}\u{ad}" } else { "{line} " }
    expect rest.starts_with(as_stored)
    rest = rest[as_stored.size..]
  }

  expect rest.is_empty()
}

test "any text is exported whole" (text: Text) {
  expect_exported_whole(text)
  expect_exported_whole("Donaudampf\u{ad}schifffahrts\u{ad}kapitän" + text)
}

test "flags are exported" {
  book = with_second_balloon(Version { ..version_saying("Los!"), oval: oval(60, 7, 20, 12) })
  panel = exported_panel(book, "de")
  expect panel.out_of_order and panel.balloons[1].flags == [:leaves_panel]
  expect not exported_panel(book, "en").out_of_order
  expect all_languages(book).summary() == "Still flagged: 2 in de."
}

test "only the lines that need shortening get a budget" {
  expect contents(two_languages(), "en.budgets.csv")
    == "\u{feff}page,panel,balloon,characters,budget,too wide,en\r\n"
  expect contents(two_languages(), "de.budgets.csv").lines()[1..]
    == ["1,1,2,150,91,,Then get going!,\"{long_german}\""]

  word = "Donaudampfschifffahrtskapitän"
  book = with_second_balloon(Version { ..version_saying(word), may_grow: false })
  expect contents(book, "de.budgets.csv").lines()[1] == "1,1,2,29,13,{word},Then get going!,{word}"
}

test "a budget sheet can be imported once its lines are shortened" {
  returned = contents(two_languages(), "de.budgets.csv").replace(long_german, "Dann los!")
  expect all_languages(sheet.merge(two_languages(), returned, :new_wordings, "en").book).summary()
    == "Nothing is flagged."
}
