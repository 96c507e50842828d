import random
import unicode
import ./fitting {
  cuts_within, expect_budgets_hold, first_panel, german, one_panel, place, retype, stop_growth,
  text_of,
}
import ./font { Font }
import ./hyphens
import ./samples { conversation, demo_german, long_german, saying, short_german, strip }
import ./shapes { any_point_in, is_in_ellipse, oval, point, rect }
import ./speech { Word, sentence }

test "the original fits as it was placed" {
  panel = fit_page(conversation(), Language { code: "en" })[0]
  expect panel.balloons.map(balloon => balloon.oval) == [oval(14, 12, 22, 12), oval(50, 14, 20, 12)]
  expect not panel.is_out_of_order and not panel.balloons.any(balloon => balloon.needs_attention())
}

test "one translation grows to fit, and the other is kept whole and given a budget" {
  [first, second] = first_panel(conversation()).balloons else panic("there are two")
  expect first.oval != oval(14, 12, 22, 12) and not first.needs_attention()
  expect text_of(second) == long_german and second.characters == 150
  expect second.overflow == Overflow { budget: 91, too_wide_word: none }
  expect first.oval.box.top == 11 and second.oval.box.top == 10  // They're still on one row.
}

test "a balloon that may not grow gets the budget of its own oval" {
  var page = conversation()
  stop_growth(edit page, 0)
  fitted = first_panel(page).balloons[0]
  expect fitted.oval == oval(14, 12, 22, 12) and fitted.overflow?.budget == 37
}

test "a panel is flagged only in the language whose balloons are out of order" {
  var page = conversation()
  retype(edit page, 1, "Los!")
  place(edit page, 1, oval(50, 7, 20, 12))
  expect first_panel(page).is_out_of_order
  expect not fit_page(page, Language { code: "en" })[0].is_out_of_order
}

// Takes each balloon's left and top, in the order of the script.
fn fit_strip(corners: [(Int, Int)], text: Str = "Hi.") -> PanelFit {
  balloons =
    corners.map(((left, top)) => saying(oval(left, top, 24, 12), point(left + 12, 70), "", text))
  first_panel(strip(balloons))
}

test "balloons whose tops are less than 4 mm apart are read from the left" {
  expect fit_strip([(80, 20), (20, each(21, 23))]).is_out_of_order
  expect not fit_strip([(20, 21), (80, 20)]).is_out_of_order
  expect not fit_strip([(80, 20), (20, 24)]).is_out_of_order
  expect fit_strip([(20, 24), (80, 20)]).is_out_of_order
}

// Each is read before the next, but the third is read before the first.
test "three balloons that climb to the right are flagged in any order of the script" {
  var corners: List<(Int, Int)> = [(20, 26), (60, 23), (100, 20)]
  corners.swap(0, each(0..3))
  corners.swap(1, each(1..3))
  expect fit_strip(corners).is_out_of_order
}

test "two balloons on one row grow, and are still read from the left" {
  text = "Der Leuchtturm ist erloschen, und um neun Uhr soll die Fähre hier ankommen."
  panel = fit_strip([(20, 21), (80, 20)], text)
  [first, second] = panel.balloons else panic("there are two")
  expect first.oval != oval(20, 21, 24, 12) and second.oval != oval(80, 20, 24, 12)
  expect first.overflow is none and second.overflow is none
  expect not panel.is_out_of_order and second.oval.box.top >= first.oval.box.top - 3
}

fn flags_when_placed(shape: Oval, text: Str = "Ja.") -> List<Flag> {
  var page = conversation()
  retype(edit page, 0, text)
  place(edit page, 0, shape)
  first_panel(page).balloons[0].flags
}

test "a badly placed balloon is flagged" {
  expect flags_when_placed(oval(14, 12, 22, 12), " ") == [:no_text]
  expect flags_when_placed(oval(30, 23, 18, 14)) == [:covers_face, :tail_hidden]
  expect flags_when_placed(oval(9, 12, 22, 12)) == [:leaves_panel]
  expect flags_when_placed(oval(32, 12, 22, 12)) == [:overlaps_balloon]
  expect flags_when_placed(oval(14, 20, 22, 12)) == [:tail_hidden]
  expect flags_when_placed(oval(80, 35, 22, 12)) == [:leaves_panel, :tail_crosses_face]
}

fn lone_balloon(text: Str) -> Page {
  strip([saying(oval(20, 20, 24, 12), point(32, 70), "", text)])
}

test "a balloon that's placed over an inset's border has no flag" {
  var page = lone_balloon("Hi")
  page.panels.push(Panel { frame: rect(30, 15, 40, 40) })
  expect not first_panel(page).balloons[0].needs_attention()
}

test "a lone soft hyphen is a text, and a lone zero-width space isn't" {
  expect first_panel(lone_balloon("\u{ad}")).balloons[0].flags == []
  expect first_panel(lone_balloon("\u{200b}")).balloons[0].flags == [:no_text]
}

// Word processors put these where a line was broken with Shift-Enter.
test "a pasted line break counts as a space" {
  var page = conversation()
  retype(edit page, 0, short_german.replace(", ", each(",\u{b}", ",\u{2028}")))
  expect first_panel(page) == first_panel(conversation())
}

test "a balloon with nothing but a no-break space has no text" {
  expect flags_when_placed(oval(14, 12, 22, 12), "\u{a0}") == [:no_text]
}

// All of Unicode's white space is in its first plane.
fn chars_where(passes: fn(Char) -> Bool) -> List<Char> {
  List.filled_by(0x1_0000, code => u32(code)).filter_map(code => Char.of(code)).filter(passes)
}

test "every kind of white space parts two words, apart from no-break and thin spaces" {
  var page = conversation()
  for space in chars_where(char => char.is_space()) {
    retype(edit page, 0, "{space}Na{space}gut{space}")
    words = first_panel(page).balloons[0].lines.flat_map(line => line.words)
    if "\u{a0}\u{2007}\u{202f}\u{2009}\u{200a}".contains("{space}") {
      expect words == ["{space}Na{space}gut{space}"]
    } else {
      expect words == ["Na", "gut"]
    }
  }
}

test "every text that's blank is flagged" {
  for blank in chars_where(char => "{char}".is_blank()) {
    expect flags_when_placed(oval(14, 12, 22, 12), "{blank} {blank}") == [:no_text]
    expect flags_when_placed(oval(14, 12, 22, 12), "{blank} ! {blank}") == []
  }
}

const rowing = "Dann sollten wir jetzt besser anfangen zu rudern."

test "a balloon doesn't grow over its own tail, however short that is" {
  balloons = [saying(oval(30, 20, 20, 10), point(48, 29), "", rowing)]
  fitted = first_panel(one_panel(rect(10, 10, 73, 77), balloons)).balloons[0]
  expect fitted.overflow is none and fitted.flags == []
}

test "a balloon doesn't grow over another's tail that passes just beside it" {
  balloons = [
    saying(oval(9, 1, 4, 15), point(0, 0), "", "déjà"),
    saying(oval(32, 1, 12, 12), point(0, 0), "", "Ja."),
  ]
  [first, second] =
    first_panel(one_panel(rect(1, 1, 70, 60), balloons)).balloons else panic("there are two")
  expect second.tail.path().all(point => balloons[0].oval.has(point) or not first.oval.has(point))
}

// Growing away from the face in its corner would lay bare the part of the tail that crosses it.
test "a balloon doesn't uncover a face that its tail runs across" {
  balloons = [saying(oval(30, 20, 20, 10), point(60, 40), "", rowing)]
  page = one_panel(rect(10, 0, 73, 77), balloons, [rect(44, 29, 1, 1)])
  expect not first_panel(page).balloons[0].flags.has(:tail_crosses_face)
}

test "a budget stops short of a word at which the line would still be too long" {
  text = "Das ist selbstverständlich ausgeschlossen, Herr Kapitän."
  var page =
    one_panel(rect(10, 10, 73, 77), [saying(oval(20, 20, 22, 17), point(30, 60), "", text)])
  stop_growth(edit page, 0)
  expect first_panel(page).balloons[0].overflow?.budget == 25
  expect_budgets_hold(page, german)
}

test "a budget ends on a soft hyphen only if the | that's left in the editor fits" {
  var page = strip([saying(oval(40, 30, 24, 5), point(52, 70), "", "")]), kept = 0, left_out = 0
  stop_growth(edit page, 0)
  for count in 1..40 {
    draft = "{"i".repeat(count)}|{"W".repeat(20)}"
    retype(edit page, 0, hyphens.from_editor(draft))
    budget = first_panel(page).balloons[0].overflow?.budget else panic("it's too long")
    if budget == count + 1 { kept += 1 }
    if budget == count { left_out += 1 }
    for length in [budget, budget + 1] {
      retype(edit page, 0, hyphens.from_editor(draft[..length]))
      expect (first_panel(page).balloons[0].overflow is none) == (length == budget)
    }
  }

  expect kept > 0 and left_out > 0
}

test "cutting a line at any word within its budget leaves its neighbor fitting" {
  text = "Der Leuchtturm ist erloschen, und um neun Uhr soll die Fähre hier ankommen, wenn das Wetter es zulässt."
  page = one_panel(rect(10, 10, 44, 23), [
    saying(oval(12, 12, 20, 10), point(22, 33), "", text),
    saying(oval(38, 14, 16, 10), point(46, 33), "", rowing),
  ])
  [first, second] = first_panel(page).balloons else panic("there are two")
  expect first.overflow?.budget == 71 and second.overflow is none
  expect cuts_within(text, 71).any(cut => cut.ends_with("Fähre hier"))
  expect_budgets_hold(page, german)
}

test "a lone balloon's budget isn't a character lower than it has to be" (
  words: [Word; 20],
  height: Side,
) {
  var page = one_panel(rect(0, 0, 30, height), [
    saying(oval(2, 0, 12, 4), point(8, 60), "", sentence(words)),
  ])
  budget = first_panel(page).balloons[0].overflow?.budget else return
  retype(edit page, 0, unicode.first_graphemes(sentence(words), budget + 1))
  expect first_panel(page).balloons[0].overflow is not none
}

test "a balloon grows less, and has a larger budget, for a word that may be divided" {
  var page = strip([saying(oval(40, 30, 24, 12), point(52, 70), "", "")])
  draft = "Donau|dampf|schiff|fahrts|gesell|schafts|kapitän"
  retype(edit page, 0, draft.replace("|", ""))
  expect first_panel(page).balloons[0].oval.box.width > 48
  retype(edit page, 0, hyphens.from_editor(draft))
  expect first_panel(page).balloons[0].oval.box.width < 28

  page.panels[0].frame = rect(40, 30, 24, 12)
  expect first_panel(page).balloons[0].overflow?.budget is some(budget) and budget > 28
  retype(edit page, 0, draft.replace("|", ""))
  expect first_panel(page).balloons[0].overflow?.budget == 17
}

test "a balloon takes more than its share where that lets every line fit" {
  page = one_panel(rect(10, 10, 56, 14), [
    saying(oval(10, 10, 20, 10), point(10, 40), "", "Der Donaudampfschifffahrtskapitän"),
    saying(oval(54, 12, 12, 10), point(60, 40), "", "Ja, ganz genau der!"),
  ])
  [first, second] = first_panel(page).balloons else panic("there are two")
  expect first.overflow is none and second.overflow is none
  expect first.oval.box.right() > 42 and second.oval != oval(54, 12, 12, 10)
}

test "an answer on the left stays well below the balloon that it answers" {
  balloons = [
    saying(oval(60, 10, 20, 10), point(70, 50), "", "Ja?"),
    saying(oval(15, 16, 20, 10), point(5, 21), "", long_german),
  ]
  page = Page { width: 90, height: 90, panels: [Panel { frame: rect(0, 0, 90, 60), balloons }] }
  fitted = first_panel(page).balloons[1]
  expect fitted.overflow is none and fitted.oval.box.top == 14
}

test "a balloon doesn't grow over an inset panel" {
  balloons = [saying(oval(20, 20, 20, 10), point(30, 58), "", long_german)]
  inset = Panel { frame: rect(41, 0, 40, 60) }
  page = Page {
    width: 90,
    height: 90,
    panels: [Panel { frame: rect(0, 0, 90, 60), balloons }, inset],
  }

  fitted = first_panel(page).balloons[0]
  expect fitted.overflow is none and fitted.oval.box.right() <= 41
}

test "a balloon in a corner stops growing early, and fits once it's moved further in" {
  cornered = first_panel(strip([saying(oval(10, 10, 20, 10), point(30, 85), "", demo_german)]))
  expect cornered.balloons[0].oval == oval(10, 10, 36, 25)
  expect cornered.balloons[0].overflow?.budget == 156

  moved = first_panel(strip([saying(oval(11, 11, 20, 10), point(30, 85), "", demo_german)]))
  expect moved.balloons[0].oval == oval(10, 10, 46, 23) and moved.balloons[0].overflow is none
}

// The first balloon was placed across the inset's border, so the two compete for room.
test "cutting a line to its budget leaves an inset's balloon fitting" {
  text = "Geschwindigkeit, Kapitän, mehr Geschwindigkeit, sonst kommen wir vielleicht erst nach der Fähre beim Leuchtturm an!"
  inset = Panel {
    frame: rect(44, 15, 33, 29),
    balloons: [
      saying(
        oval(46, 30, 22, 10),
        point(64, 44),
        "",
        "Ist die Geschwindigkeit denn wirklich so wichtig?",
      ),
    ],
  }

  var page = one_panel(rect(10, 10, 80, 46), [saying(oval(69, 29, 13, 9), point(51, 56), "", text)])
  page.panels.push(inset)
  before = fit_page(page, german)
  expect before[0].balloons[0].overflow is not none and before[1].balloons[0].overflow is none
  expect_budgets_hold(page, german)
}

// A generated panel is 70 by 60 mm. It's crowded, and some things stick out of it.
type Place = Int where 0 <= it <= 60
type Side = Int where 4 <= it <= 24
type Height = Int where 1 <= it <= 24
data Outline { left: Place, top: Place, width: Side, height: Height }
data Speech { outline: Outline, x: Place, y: Place, words: List<Word> }
data Scene { faces: [Outline?; 3], speeches: [Speech; 3] }

fn Outline.rect(self) -> Rect { rect(@left, @top, @width, @height) }

fn Scene.page(self) -> Page {
  balloons = @speeches.map(
    speech => saying(
      Oval { box: speech.outline.rect() },
      point(speech.x, speech.y),
      "",
      sentence(speech.words),
    )
  )
  faces = @faces.filter_map(face => face.map(outline => outline.rect()))
  Page { width: 90, height: 90, panels: [Panel { frame: rect(1, 1, 70, 60), balloons }], faces }
}

fn expect_harmless_growth(scene: Scene) {
  page = scene.page()
  fitted = first_panel(page).balloons
  for index, balloon in fitted {
    expect text_of(balloon) == sentence(scene.speeches[index].words)
    if balloon.oval.box == scene.speeches[index].outline.rect() { continue }

    box = balloon.oval.box
    expect box.left >= 1 and box.top >= 1 and box.right() <= 71 and box.bottom() <= 61
    expect not page.faces.any(
      face => any_point_in(face, (x, y) => is_in_ellipse(balloon.oval, x, y))
    )
    for at, other in fitted {
      expect at == index
        or not any_point_in(
          box,
          (x, y) => is_in_ellipse(balloon.oval, x, y) and is_in_ellipse(other.oval, x, y),
        )
    }
  }
}

// The panel is flagged just when its balloons were out of order before they grew.
fn expect_true_order_flag(scene: Scene) {
  is_in_order = [(0, 1), (1, 2), (0, 2)].all(((earlier, later)) => {
    (a, b) = (scene.speeches[earlier].outline, scene.speeches[later].outline)
    if (a.top - b.top).abs() < 4 { (a.left, a.top) < (b.left, b.top) } else { a.top < b.top }
  })

  expect first_panel(scene.page()).is_out_of_order == not is_in_order
}

// Each flag would be there with growth off too, and growth hides no part of another's tail.
fn expect_no_flag_from_growth(scene: Scene) {
  var page = scene.page()
  grown = first_panel(page).balloons
  for at in 0..grown.size { stop_growth(edit page, at) }
  for index, placed in first_panel(page).balloons {
    expect grown[index].flags.all(flag => placed.flags.has(flag))
    for at, other in grown {
      expect at == index
        or other.tail.path()
          .all(point => placed.oval.has(point) or not grown[index].oval.has(point))
    }
  }
}

fn expect_rules_hold(scene: Scene) {
  expect_harmless_growth(scene)
  expect_no_flag_from_growth(scene)
  expect_true_order_flag(scene)
  expect_budgets_hold(scene.page(), german)
}

test "the rules hold in any panel" (scene: Scene) { expect_rules_hold(scene) }

fn random_outline(edit rng: random.Rng) -> Outline {
  Outline {
    left: rng.below(56),
    top: rng.below(48),
    width: 8 + rng.below(12),
    height: 6 + rng.below(8),
  }
}

fn random_speech(edit rng: random.Rng) -> Speech {
  words = List.filled_by(rng.below(20), _ => Word.all[rng.below(Word.all.size)])
  Speech { outline: random_outline(edit rng), x: rng.below(61), y: rng.below(61), words }
}

// Generated scenes mostly pile everything into one corner, where nothing can grow.
test "the rules hold in panels where many balloons grow" {
  set_time_limit(120s)
  var rng = random.new(1), grown_to_fit = 0, grown_in_vain = 0
  for _ in 0..300 {
    scene = Scene {
      faces: [random_outline(edit rng), random_outline(edit rng), none],
      speeches: [random_speech(edit rng), random_speech(edit rng), random_speech(edit rng)],
    }

    expect_rules_hold(scene)
    for index, balloon in first_panel(scene.page()).balloons {
      if balloon.oval.box == scene.speeches[index].outline.rect() { continue }
      if balloon.overflow is none { grown_to_fit += 1 } else { grown_in_vain += 1 }
    }
  }

  expect grown_to_fit > 100 and grown_in_vain > 100
}

// Balloons in a row or a stack compete for room far more than scattered ones do.
test "the rules hold where balloons are close together" (seed: Size) {
  var rng = random.new(seed)
  (across, down) = if rng.below(2) == 0 { (17, 2) } else { (rng.below(17), 10) }
  speeches = List.filled_by(3, place => Speech {
    ..random_speech(edit rng),
    outline: Outline {
      left: 2 + across * place + rng.below(6),
      top: 2 + down * place + rng.below(4),
      width: 10 + rng.below(8),
      height: 6 + rng.below(5),
    },
    y: 60,
  })

  floor = Outline { left: rng.below(40), top: 20 + 2 * down, width: 24, height: 10 }
  expect_rules_hold(Scene {
    faces: [floor, none, none],
    speeches: [speeches[0], speeches[1], speeches[2]],
  })
}

// Most of these balloons lie where the two panels overlap.
fn page_with_inset(edit rng: random.Rng) -> Page {
  frames = [rect(0, 0, 70, 44), rect(14 + rng.below(16), rng.below(12), 44, 30)]
  var panels = List<Panel>()
  for frame in frames {
    balloons = List.filled_by(1 + rng.below(2), _ => {
      (width, height) = (8 + rng.below(10), 6 + rng.below(5))
      left = frame.left + rng.below(frame.width - width)
      top = frame.top + rng.below(frame.height - height)
      speaker = point(left + width / 2, top + height + 4)
      saying(oval(left, top, width, height), speaker, "", sentence(random_speech(edit rng).words))
    })

    panels.push(Panel { frame, balloons })
  }

  Page { width: 90, height: 90, panels }
}

test "budgets hold across panels that overlap" (seed: Size) {
  set_time_limit(120s)
  var rng = random.new(seed)
  for _ in 0..10 {
    expect_budgets_hold(page_with_inset(edit rng), german, rng.below(1000))
  }
}

// With a balloon that's under 4 mm high, one that's wholly above or below it can be on its row.
test "budgets hold where balloons were placed thin" {
  set_time_limit(120s)
  var rng = random.new(1)
  for _ in 0..1000 {
    balloons = List.filled_by(2, _ => {
      speech = random_speech(edit rng)
      shape = oval(4 + rng.below(12), 4 + rng.below(6), 6 + rng.below(10), 1 + rng.below(3))
      saying(shape, point(speech.x, speech.y), "", sentence(speech.words))
    })

    expect_budgets_hold(one_panel(rect(0, 0, 40, 24), balloons), german, rng.below(1000))
  }
}

// Capitals make some of these longer, and the others have characters that are special to a font.
const awkward_words: List<Text> = [
  "Füße",
  "ﬁn",
  "iyi",
  "ǰ",
  "de\u{301}ja\u{300}",
  "Ru\u{ad}der",
  "\u{200b}",
  "M.\u{a0}Roux",
  "oui\u{202f}!",
  "!",
  "y",
  "Wiosła",
  "Geschwindigkeit",
  "Ge\u{ad}schwin\u{ad}dig\u{ad}keit",
  "Füße\u{301}\u{ad}wiosła\u{ad}y\u{ad}",
]

// It lacks some characters, and has others that take no room. Its space may take none.
fn random_font(edit rng: random.Rng) -> Font {
  units_per_em = [16, 1000, 2048][rng.below(3)]
  var widths = Map.of_pairs([(Text(" "), u16(rng.below(3) * units_per_em / 3))])
  letters = awkward_words.join("")
  for char in unicode.nfc(letters + unicode.upper(letters) + "İ-").chars {
    if rng.below(10) == 0 { continue }
    widths["{char}"] = u16(if rng.below(10) == 0 { 0 } else { rng.below(units_per_em * 5 / 4) })
  }

  Font { name: "drawn.ttf", units_per_em, widths }
}

// Returns a character's width in the font, or none if it's missing, with none of the program's
// code.
fn ems_wide(char: Char, house: Font) -> F64? {
  if char is '\u{ad}' | '\u{200b}' { return 0.0 }
  stand_in: Text = if char is '\u{a0}' | '\u{202f}' { " " } else { "{char}" }
  F64(try (house.widths.get("{char}") else house.widths.get(stand_in))) / F64(house.units_per_em)
}

fn expect_true_lettering(fitted: BalloonFit, typed: Str, language: Language, house: Font) {
  dotted: Text = if language.code == "tr" { typed.replace("i", "İ") } else { typed }
  expect text_of(fitted) == if language.capitals { unicode.upper(dotted) } else { typed }
  expect fitted.characters == unicode.grapheme_count(typed)

  var missing = List<Char>()
  for char in unicode.nfc(fitted.lines.map(line => line.text()).join(" ")).chars {
    if ems_wide(char, house) is none { missing.push_unique(char) }
  }

  expect fitted.missing == missing and fitted.flags.has(:missing_characters) != missing.is_empty()
  if fitted.overflow is not none { return }

  (box, em) = (fitted.oval.box, F64(fitted.type_size.units) / 10.0 * 25.4 / 72.0)
  for at, line in fitted.lines {
    var ems = 0.0
    for char in unicode.nfc(line.text()).chars { ems += ems_wide(char, house) else 1.0 }
    for edge in [at, at + 1] {
      y = (F64(edge) - F64(fitted.lines.size) / 2.0) * F64(language.line_spacing.units) / 100.0 * em
      x = ems * em / 2.0

      // The margin of a quarter of the type size mustn't go on rounding either.
      (a, b) = (F64(box.width) / 2.0 - em / 4.0, F64(box.height) / 2.0 - em / 4.0)
      expect (x / a).powi(2) + (y / b).powi(2) <= 1.0
    }
  }
}

fn random_language(house: Font, edit rng: random.Rng) -> Language {
  Language {
    code: if rng.below(2) == 0 { "de" } else { "tr" },
    house_font: Frozen.of(house),
    capitals: rng.below(2) == 0,
    line_spacing: typography.Multiple.units(100 + 5 * rng.below(21)),
  }
}

// Three blank balloons side by side, each with its own size of type.
fn random_row(edit rng: random.Rng) -> Page {
  balloons = List.filled_by(3, at => Balloon {
    oval: oval(2 + 22 * at + rng.below(6), 2 + rng.below(8), 10 + rng.below(8), 6 + rng.below(6)),
    speaker: point(10 + 22 * at, 60),
    type_percent: 50 + 10 * rng.below(if rng.below(4) == 0 { 26 } else { 8 }),
  })

  one_panel(rect(0, 0, 70, 30), balloons)
}

fn awkward_text(edit rng: random.Rng) -> Text {
  List.filled_by(rng.below(14), _ => awkward_words[rng.below(awkward_words.size)]).join(" ")
}

test "in any lettering, words are kept, lines fit, flags are true and budgets hold" {
  set_time_limit(120s)
  var rng = random.new(1), fitting = 0, too_long = 0, complete = 0, divided = 0
  for _ in 0..300 {
    house = random_font(edit rng)
    language = random_language(house, edit rng)
    var page = random_row(edit rng)
    texts = List.filled_by(3, _ => awkward_text(edit rng))
    for at, text in texts { retype(edit page, at, text, language.code) }
    var fixed = copy page
    for at in 0..texts.size { stop_growth(edit fixed, at, language.code) }

    ungrown = fit_page(fixed, language)[0].balloons
    for at, fitted in fit_page(page, language)[0].balloons {
      expect_true_lettering(fitted, texts[at], language, house)
      if fitted.overflow is none { fitting += 1 } else { too_long += 1 }
      if fitted.missing.is_empty() { complete += 1 }
      if fitted.lines.any(line => line.is_divided) { divided += 1 }
      expect fitted.flags.all(flag => ungrown[at].flags.has(flag))
    }

    expect_budgets_hold(page, language, rng.below(1000))
  }

  expect fitting > 200 and too_long > 200 and 100 < complete < 800 and divided > 50
}

// Its first two words need a larger oval than all five do, and no smaller one gets past the faces.
fn believing() -> Page {
  text = "glaube selbstverständlich darüber nicht ist"
  balloons = [saying(oval(87, 167, 17, 10), point(112, 180), "", text)]
  Page {
    width: 170,
    height: 260,
    panels: [Panel { frame: rect(87, 155, 77, 31), balloons }],
    faces: [rect(104, 177, 10, 8), rect(101, 178, 10, 8)],
  }
}

test "a line that fits the oval that was grown for its start has no budget" {
  fitted = first_panel(believing()).balloons[0]
  expect fitted.oval == oval(87, 157, 22, 20)
  expect fitted.overflow is none and fitted.flags == []
}

// The first text only fits in the oval of one of its starts, and the other two are too long.
fn with_neighbor_at(left: Int, top: Int) -> Page {
  too_long = "Ja " + "W".repeat(40)
  balloons = [
    saying(oval(2, 6, 17, 9), point(24, 15), "", "glaube Geschwindigkeit ist darüber"),
    saying(oval(left, top, 12, 6), point(left + 14, top + 3), "", too_long),
    saying(oval(36, 50, 12, 6), point(50, 53), "", too_long),
  ]
  one_panel(rect(0, 0, 53, 58), balloons, [rect(19, 11, 10, 8)])
}

test "a balloon doesn't grow into a fit that cutting its neighbors would take away" {
  fitted = first_panel(with_neighbor_at(18, 38)).balloons[0]
  expect fitted.oval == oval(2, 6, 17, 9) and fitted.overflow is not none
}

test "budgets hold, and are needed, beside a line that fits in the oval of one of its starts" {
  var rng = random.new(1), fitting = 0
  for left in 0..40 by 4 {
    for top in 26..50 by 4 {
      var lasting = believing()
      lasting.panels[0].frame = rect(87, 155, 77, 80)
      lasting.panels[0].balloons.push(
        saying(oval(87 + left, 175 + top, 12, 6), point(160, 230), "", "Ja " + "W".repeat(40))
      )
      for page in [with_neighbor_at(left, top), lasting] {
        expect_budgets_hold(page, german, rng.below(1000))
        fitted = first_panel(page).balloons[0]
        expect (fitted.overflow is none)
          == Passage(text_of(fitted)).fits(fitted.oval.box.width, fitted.oval.box.height, 7)
        if fitted.overflow is none { fitting += 1 }
      }
    }
  }

  expect fitting >= 60
}
