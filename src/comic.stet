// A comic as the assistant has laid it out. Nothing automatic is kept here: growth and line breaks
// are worked out afresh from it, so they can never drift from what she placed.
import json { Json }
import ./font { Font, Percent, TypeSize }
import ./geometry { Extent, Oval, Point, Rect }
import ./typography { LineSpacing, Typography }
import ./wording { Wording }

// A code such as de or pt-br. It's part of the names of exported files.
pub type Code = Text where is_code(it)

fn is_code(text: Str) -> Bool {
  (language, _) = text.cut('-')
  2 <= language.size <= 3
    and language.bytes.all(byte => byte is 'a'..='z')
    and text.bytes.all(byte => byte is 'a'..='z' | '0'..='9' | '-')
    and not text.ends_with("-")
}

// Reads a code as a person might write it, such as pt_BR.
pub fn parse_code(typed: Str) -> Code? { Code.of(typed.trim().lower_ascii().replace("_", "-")) }

pub data Language {
  code: Code,
  type_size: TypeSize = 7,
  // This is none for Helvetica. The versions that undo keeps share it.
  house_font: Frozen<Font>? = none,
  capitals: Bool = false,
  line_spacing: LineSpacing = 1.2,
}

// The language in which a balloon is being changed.
pub data Edition { code: Text, is_original: Bool }

// One language's side of a balloon.
pub data Version {
  wording: Wording = Wording {},
  // Each of these three is none until it's adjusted in this language.
  oval: Oval? = none,
  speaker: Point? = none,
  type_percent: Percent? = none,
  may_grow: Bool = true,
}

// comic.json has the wording's fields beside the others. `format.Flat` would write the same, but
// takes twice as long to read.
data SavedVersion {
  text: Text = "",
  imported: Text = "",
  is_typed: Bool = false,
  earlier: List<Text> = [],
  undone: List<Text> = [],
  oval: Oval? = none,
  speaker: Point? = none,
  type_percent: Percent? = none,
  may_grow: Bool = true,
}

pub Version is StandIn {
  fn stand_in(self) -> SavedVersion {
    Version { wording, oval, speaker, type_percent, may_grow } = self
    Wording { text, imported, is_typed, earlier, undone } = wording
    SavedVersion {
      text,
      imported,
      is_typed,
      earlier,
      undone,
      oval,
      speaker,
      type_percent,
      may_grow,
    }
  }

  fn from_stand_in(take saved: SavedVersion) -> Version? {
    SavedVersion {
      text,
      imported,
      is_typed,
      earlier,
      undone,
      oval,
      speaker,
      type_percent,
      may_grow,
    } = take saved

    wording = Wording { text, imported, is_typed, earlier, undone }
    Version { wording, oval, speaker, type_percent, may_grow }
  }
}

// The first three are the original's, each of which a translation uses until it's adjusted there.
pub data Balloon {
  oval: Oval,
  speaker: Point,
  type_percent: Percent = 100,
  versions: Map<Text, Version> = Map(),
  // Tells it from the others while the program runs, wherever it's moved in the script.
  id: Int = 0,
}

pub Balloon is Json { skip id }

// The balloons are in the order of the script.
pub data Panel { frame: Rect, balloons: List<Balloon> = [] }

// Faces belong to the page, since a head can break out of its panel into the next.
pub data Page { width: Extent, height: Extent, panels: List<Panel> = [], faces: List<Rect> = [] }

// The first language is the original. Pages are shared between the versions that undo keeps.
pub data Comic {
  languages: List<Language>,
  pages: List<Frozen<Page>>,
  // The languages that the assistant has removed. An import leaves them out, and an export deletes
  // their files.
  removed: List<Code> = [],
}
  where languages.all(language => not removed.has(language.code)),
    "a language is both in use and removed"

pub Comic is Json { is_saved = true }

pub fn Language.typography(self) -> Typography {
  claim identical(result.house_font, @house_font) and result.line_spacing == @line_spacing
  claim (result.casing is not :as_typed) == @capitals

  Typography {
    house_font: @house_font,
    casing: if @capitals { typography.capitals_in(@code) } else { :as_typed },
    line_spacing: @line_spacing,
  }
}

pub fn Balloon.version(self, code: Str) -> Version { @versions.get(code) else Version {} }

pub fn Balloon.text_in(self, code: Str) -> Str { @versions.get(code)?.wording.text else "" }

// Returns the oval as it was placed by hand for this language.
pub fn Balloon.placed(self, code: Str) -> Oval { @versions.get(code)?.oval else @oval }

// Returns the point that the tail is aimed at in this language.
pub fn Balloon.aimed_at(self, code: Str) -> Point { @versions.get(code)?.speaker else @speaker }

pub fn Balloon.percent_in(self, code: Str) -> Percent {
  @versions.get(code)?.type_percent else @type_percent
}

pub fn Balloon.type_size(self, language: Language) -> TypeSize {
  font.scaled(language.type_size, @percent_in(language.code))
}

spec fn changes_only(before: Balloon, after: Balloon, code: Str) -> Bool {
  after.oval == before.oval
    and after.speaker == before.speaker
    and after.type_percent == before.type_percent
    and every other: Text {
      other == code or after.versions.get(other) == before.versions.get(other)
    }
}

// The two have the same languages, pages, panels and balloons, and differ in no other language.
pub spec fn differs_only_in(before: Comic, after: Comic, code: Str) -> Bool {
  after.languages == before.languages
    and after.pages.size == before.pages.size
    and every at, page in before.pages {
      page_differs_only_in(page.value, after.pages[at].value, code)
    }
}

spec fn page_differs_only_in(before: Page, after: Page, code: Str) -> Bool {
  (after.width, after.height) == (before.width, before.height)
    and after.faces == before.faces
    and after.panels.size == before.panels.size
    and every index, panel in before.panels {
      after.panels[index].frame == panel.frame
        and after.panels[index].balloons.size == panel.balloons.size
        and every at, balloon in panel.balloons {
          changes_only(balloon, after.panels[index].balloons[at], code)
        }
    }
}

pub fn Balloon.set_version(edit self, code: Str, take version: Version) {
  claim changes_only(old self, self, code)

  @versions[code] = version
}

// Remembers each wording that the balloon was exported with, and no longer has.
pub fn Balloon.note_undone(edit self, exported: Balloon) {
  for code, sent in exported.versions {
    if sent.wording.text.is_blank() { continue }
    edit version = @versions.get_or_insert(code, Version {})
    version.wording.note_undone(sent.wording.text)
  }
}

// A change to the original goes in `shared`, and so reaches each translation that still follows it.
// A change to a translation goes in its `own`, and from then on it no longer follows.
fn Edition.adjust<T>(self, edit shared: T, edit own: T?, take value: T) {
  if @is_original { (shared, own) = (value, none) } else { own = value }
}

pub fn Balloon.place(edit self, edition: Edition, oval: Oval) {
  claim @placed(edition.code) == oval
  claim if not edition.is_original { changes_only(old self, self, edition.code) }

  edit version = @versions.get_or_insert(edition.code, Version {})
  edition.adjust(edit @oval, edit version.oval, oval)
}

pub fn Balloon.aim(edit self, edition: Edition, speaker: Point) {
  claim @aimed_at(edition.code) == speaker
  claim if not edition.is_original { changes_only(old self, self, edition.code) }

  edit version = @versions.get_or_insert(edition.code, Version {})
  edition.adjust(edit @speaker, edit version.speaker, speaker)
}

pub fn Balloon.scale_type(edit self, edition: Edition, percent: Percent) {
  claim @percent_in(edition.code) == percent
  claim if not edition.is_original { changes_only(old self, self, edition.code) }

  // No wording changes, and every language goes on following the place that it did.
  claim @oval == old @oval and @speaker == old @speaker
  claim every code: Text {
    (now, was) = (@version(code), (old self).version(code))
    now.wording == was.wording and now.oval == was.oval and now.speaker == was.speaker
  }

  edit version = @versions.get_or_insert(edition.code, Version {})
  edition.adjust(edit @type_percent, edit version.type_percent, percent)
}

pub fn Page.bounds(self) -> Rect { Rect { left: 0, top: 0, width: @width, height: @height } }

fn Balloon.is_within(self, bounds: Rect) -> Bool {
  bounds.contains(@oval.box)
    and bounds.has(@speaker)
    and @versions.all(
      (code, _) => bounds.contains(@placed(code).box) and bounds.has(@aimed_at(code))
    )
}

pub fn Page.holds_everything(self) -> Bool {
  bounds = @bounds()
  @faces.all(face => bounds.contains(face))
    and @panels.all(panel => bounds.contains(panel.frame))
    and @panels.all(panel => panel.balloons.all(balloon => balloon.is_within(bounds)))
}

// Starts with one blank page, the size of an American comic book.
pub fn Comic.new(original: Code) -> Comic {
  Comic {
    languages: [Language { code: original }],
    pages: [Frozen.of(Page { width: 170, height: 260 })],
  }
}

// A page that this leaves as it was is still shared with the versions that undo keeps.
pub fn Comic.edit_balloons(edit self, change: fn(edit Balloon)) {
  for edit shared in @pages {
    var page = copy shared.value
    for edit panel in page.panels {
      for edit balloon in panel.balloons { change(edit balloon) }
    }

    if page != shared.value { shared = Frozen.of(page) }
  }
}

// Saves memory, where a page is the same in both.
pub fn Comic.share_pages(edit self, other: Comic) {
  for at, edit page in @pages {
    if other.pages.get(at) is some(same) and same == page { page = same }
  }
}

pub fn Comic.find_language(self, code: Str) -> Size? {
  @languages.find_where(language => language.code == code)
}

// Returns the language's position, after adding it with the original's lettering if it's new.
// allow(slow-guard): a comic has few languages.
pub fn Comic.add_language(edit self, code: Code) -> Size {
  if @find_language(code) is some(index) { return index }
  @removed.retain(other => other != code)
  @languages.push(Language { ..@languages[0], code })
  @languages.size - 1
}

// allow(slow-guard): a comic has few languages.
pub fn Comic.remove_translation(edit self, index: Size) {
  require 0 < index < @languages.size

  code = @languages[index].code
  @languages.remove(index)
  @removed.push(code)
  @edit_balloons(balloon => balloon.versions.retain((other, _) => other != code))
}
