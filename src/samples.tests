// A small comic for tests to start from.
import ./comic { Balloon, Comic, Language, Page, Panel, Version }
import ./geometry { Oval, Point }
import ./shapes { oval, point, rect }
import ./wording { Wording }

pub const short_german = "Wenn wir nicht bis Mittag oben sind, ist alles vorbei."
pub const long_german = "Dann sollten wir vielleicht endlich aufhören zu reden und uns auf den Weg machen, bevor es dunkel wird und uns die Wölfe holen, findest du nicht auch?"
pub const rowing = "Dann sollten wir jetzt besser anfangen zu rudern."
pub const demo_german = "Ich habe vor vielen Jahren einmal ein ganz ausgezeichnetes Buch darüber gelesen, in dem sogar mehrere farbige Abbildungen von Ruderbooten und ihren Besatzungen waren."

// This is as an older comic.json has a typed text, with no `is_typed`.
pub fn version_saying(text: Str) -> Version { Version { wording: Wording { text } } }

pub fn saying(shape: Oval, speaker: Point, english: Str, german: Str) -> Balloon {
  versions =
    Map.of_pairs([(Text("en"), version_saying(english)), (Text("de"), version_saying(german))])
  Balloon { oval: shape, speaker, versions }
}

// Two people talk in a low panel. In German the first balloon can grow enough, and the second
// can't.
pub fn conversation() -> Page {
  balloons = [
    saying(oval(14, 12, 22, 12), point(25, 40), "Up by noon, or never.", short_german),
    saying(oval(50, 14, 20, 12), point(62, 40), "Then get going!", long_german),
  ]
  Page {
    width: 170,
    height: 260,
    panels: [Panel { frame: rect(10, 10, 65, 40), balloons }],
    faces: [rect(15, 32, 20, 16), rect(50, 30, 24, 18)],
  }
}

// One wide panel, with no faces.
pub fn strip(balloons: [Balloon]) -> Page {
  Page { width: 170, height: 260, panels: [Panel { frame: rect(10, 10, 150, 80), balloons }] }
}

pub fn in_english(text: Str) -> Balloon {
  versions = Map.of_pairs([(Text("en"), version_saying(text))])
  Balloon { oval: oval(20, 20, 24, 12), speaker: point(32, 70), versions }
}

// A comic in English alone. Each page is a strip whose balloons have these texts.
pub fn comic_saying(pages: [List<Text>]) -> Comic {
  Comic {
    languages: [Language { code: "en" }],
    pages: pages.map(texts => Frozen.of(strip(texts.map(text => in_english(text))))),
  }
}

// One balloon in a strip, which may not grow in German.
pub fn one_balloon(german: Str) -> Comic {
  var balloon = saying(oval(40, 30, 24, 12), point(52, 70), "Give me the oars.", german)
  balloon.set_version("de", Version { ..version_saying(german), may_grow: false })
  Comic { ..two_languages(), pages: [Frozen.of(strip([balloon]))] }
}

pub fn two_languages() -> Comic {
  Comic {
    languages: [Language { code: "en" }, Language { code: "de" }],
    pages: [Frozen.of(conversation())],
  }
}

// Returns one language's side of each balloon in the first panel.
pub fn versions(book: Comic, code: Str) -> List<Version> {
  book.pages[0].panels[0].balloons.map(balloon => balloon.version(code))
}

pub fn texts(book: Comic, code: Str) -> List<Text> {
  versions(book, code).map(version => version.wording.text)
}
