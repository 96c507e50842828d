import sim
import system { FakeDisk }
import ./comic { Language, Page, Version }
import ./font
import ./samples { conversation, two_languages }
import ./shapes { oval, point }
import ./typography { Typography }
import ./wording { Wording }

test "a comic reads back as it was saved" (version: Version, size: font.TypeSize) {
  var page = Page { ..conversation(), width: 1000, height: 1000 }
  page.panels[0].balloons[1].set_version("de", version)
  book = Comic { languages: [Language { code: "de", type_size: size }], pages: [Frozen.of(page)] }
  expect decode(encode(book)) == book
}

fn edited(from: Str, to: Str) -> Comic { decode(encode(two_languages()).replace(from, to)) }

test "a file that makes no sense is refused" {
  expect decode(`{"languages":[],"pages":[]}`) fails Defect.no_language
  expect decode(`{"languages":[{"code":"en"}],"pages":[]}`) fails Defect.no_page
  expect edited(`"code": "de"`, `"code": "en"`) fails Defect.repeated_language
  expect edited(`"width": 170`, `"width": 70`) fails Defect.off_page
  expect edited(`"code": "de"`, `"code": "../de"`) fails json.Error { .. }
  expect edited(`"width": 22`, `"width": 0`) fails json.Error { .. }
  expect edited(`"removed": []`, `"removed": ["de"]`) fails json.Error { .. }
  expect edited(`"removed": []`, `"removed": ["../de"]`) fails json.Error { .. }
  expect edited(`"faces"`, `"hands"`) fails json.Error { .. }
}

test "a comic that was saved with no list of removed languages opens" {
  expect decode(`{"languages":[{"code":"en"}],"pages":[{"width":170,"height":260}]}`) == Comic("en")
}

test "a comic from before the lettering settings has Helvetica as typed, at 1.2 and 100%" {
  balloon = `{"oval":{"box":{"left":1,"top":1,"width":9,"height":9}},"speaker":{"x":5,"y":20},"versions":{"en":{"text":"Hi."}}}`
  panel = `{"frame":{"left":0,"top":0,"width":50,"height":50},"balloons":[` + balloon + "]}"
  book = decode(
    `{"languages":[{"code":"en","type_size":7.5}],"pages":[{"width":170,"height":260,"panels":[`
      + panel
      + "]}]}"
  )
  expect book.languages[0].typography()
    == Typography { house_font: none, casing: :as_typed, line_spacing: 1.2 }
  expect book.pages[0].panels[0].balloons[0].type_size(book.languages[0]) == 7.5
}

test "a balloon's wording and placing are saved side by side, each field under its own name" {
  saved = `{"text":"a","imported":"b","is_typed":true,"earlier":["c"],"undone":["d"],`
    + `"oval":{"box":{"left":1,"top":2,"width":3,"height":4}},"speaker":{"x":5,"y":6},`
    + `"type_percent":70,"may_grow":false}`
  version = Version {
    wording: Wording { text: "a", imported: "b", is_typed: true, earlier: ["c"], undone: ["d"] },
    oval: oval(1, 2, 3, 4),
    speaker: point(5, 6),
    type_percent: 70,
    may_grow: false,
  }

  var book = two_languages()
  book.edit_balloons(balloon => balloon.set_version("de", version))
  expect json.encode(book).contains(`"de":` + saved) and decode(json.encode(book)) == book
}

test "lettering that makes no sense is refused" {
  expect edited(`"line_spacing": 1.20`, `"line_spacing": 0`) fails json.Error { .. }
  expect edited(`"type_percent": 100`, `"type_percent": 0`) fails json.Error { .. }
  for (units_per_em, char) in [(0, " "), (1000, "A")] {
    house = `"house_font": {"name": "a.ttf", "units_per_em": `
      + "{units_per_em}, \"widths\": \{\"{char}\": 500}}, "
    expect edited(`"capitals"`, house + `"capitals"`) fails json.Error { .. }
  }
}

with Fs, Disk, FileInfo, FileControl = FakeDisk.new()

test "whatever fails during a save, the folder holds the old comic or the new one" {
  io.make_folders("book")
  save("book", Comic("en"))
  simulate(() => sim.with_crashes(() => {
    save("book", two_languages()) catch _ {}
  }))

  Disk.restart(Sim.below(9))
  held = load("book")
  expect held == Comic("en") or held == two_languages()
}
