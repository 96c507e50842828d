// The rules of a fit in generated fonts, capitals, spacings and sizes.
import random
import unicode
import ./comic { Balloon, Language, Page }
import ./fit { BalloonFit, fit_page }
import ./fitting { expect_budgets_hold, one_panel, retype, stop_growth, text_of }
import ./font { Font }
import ./shapes { oval, point, rect }
import ./typography

// Capitals make some of these longer, and the others have characters that are special to a font.
const awkward_words: List<Text> = [
  "Füße",
  "ﬁn",
  "iyi",
  "ǰ",
  "de\u{301}ja\u{300}",
  "Ru\u{ad}der",
  "\u{200b}",
  "M.\u{a0}Roux",
  "oui\u{202f}!",
  "!",
  "y",
  "Wiosła",
  "Geschwindigkeit",
  "Ge\u{ad}schwin\u{ad}dig\u{ad}keit",
  "Füße\u{301}\u{ad}wiosła\u{ad}y\u{ad}",
]

// It lacks some characters, and has others that take no room. Its space may take none.
fn random_font(edit rng: random.Rng) -> Font {
  units_per_em = [16, 1000, 2048][rng.below(3)]
  var widths = Map.of_pairs([(Text(" "), u16(rng.below(3) * units_per_em / 3))])
  letters = awkward_words.join("")
  for char in unicode.nfc(letters + unicode.upper(letters) + "İ-").chars {
    if rng.below(10) == 0 { continue }
    widths["{char}"] = u16(if rng.below(10) == 0 { 0 } else { rng.below(units_per_em * 5 / 4) })
  }

  Font { name: "drawn.ttf", units_per_em, widths }
}

// Returns a character's width in the font, or none if it's missing, with none of the program's
// code.
fn ems_wide(char: Char, house: Font) -> F64? {
  if char is '\u{ad}' | '\u{200b}' { return 0.0 }
  stand_in: Text = if char is '\u{a0}' | '\u{202f}' { " " } else { "{char}" }
  F64(try (house.widths.get("{char}") else house.widths.get(stand_in))) / F64(house.units_per_em)
}

fn expect_true_lettering(fitted: BalloonFit, typed: Str, language: Language, house: Font) {
  dotted: Text = if language.code == "tr" { typed.replace("i", "İ") } else { typed }
  expect text_of(fitted) == if language.capitals { unicode.upper(dotted) } else { typed }
  expect fitted.characters == unicode.grapheme_count(typed)

  var missing = List<Char>()
  for char in unicode.nfc(fitted.lines.map(line => line.text()).join(" ")).chars {
    if ems_wide(char, house) is none { missing.push_unique(char) }
  }

  expect fitted.missing == missing and fitted.flags.has(:missing_characters) != missing.is_empty()
  if fitted.overflow is not none { return }

  (box, em) = (fitted.oval.box, F64(fitted.type_size.units) / 10.0 * 25.4 / 72.0)
  for at, line in fitted.lines {
    var ems = 0.0
    for char in unicode.nfc(line.text()).chars { ems += ems_wide(char, house) else 1.0 }
    for edge in [at, at + 1] {
      y = (F64(edge) - F64(fitted.lines.size) / 2.0) * F64(language.line_spacing.units) / 100.0 * em
      x = ems * em / 2.0

      // The margin of a quarter of the type size mustn't go on rounding either.
      (a, b) = (F64(box.width) / 2.0 - em / 4.0, F64(box.height) / 2.0 - em / 4.0)
      expect (x / a).powi(2) + (y / b).powi(2) <= 1.0
    }
  }
}

fn random_language(house: Font, edit rng: random.Rng) -> Language {
  Language {
    code: if rng.below(2) == 0 { "de" } else { "tr" },
    house_font: Frozen.of(house),
    capitals: rng.below(2) == 0,
    line_spacing: typography.Multiple.units(100 + 5 * rng.below(21)),
  }
}

// Three blank balloons side by side, each with its own size of type.
fn random_row(edit rng: random.Rng) -> Page {
  balloons = List.filled_by(3, at => Balloon {
    oval: oval(2 + 22 * at + rng.below(6), 2 + rng.below(8), 10 + rng.below(8), 6 + rng.below(6)),
    speaker: point(10 + 22 * at, 60),
    type_percent: 50 + 10 * rng.below(if rng.below(4) == 0 { 26 } else { 8 }),
  })

  one_panel(rect(0, 0, 70, 30), balloons)
}

fn awkward_text(edit rng: random.Rng) -> Text {
  List.filled_by(rng.below(14), _ => awkward_words[rng.below(awkward_words.size)]).join(" ")
}

test "in any lettering, words are kept, lines fit, flags are true and budgets hold" {
  set_time_limit(120s)
  var rng = random.new(1), fitting = 0, too_long = 0, complete = 0, divided = 0
  for _ in 0..300 {
    house = random_font(edit rng)
    language = random_language(house, edit rng)
    var page = random_row(edit rng)
    texts = List.filled_by(3, _ => awkward_text(edit rng))
    for at, text in texts { retype(edit page, at, text, language.code) }
    var fixed = copy page
    for at in 0..texts.size { stop_growth(edit fixed, at, language.code) }

    ungrown = fit_page(fixed, language)[0].balloons
    for at, fitted in fit_page(page, language)[0].balloons {
      expect_true_lettering(fitted, texts[at], language, house)
      if fitted.overflow is none { fitting += 1 } else { too_long += 1 }
      if fitted.missing.is_empty() { complete += 1 }
      if fitted.lines.any(line => line.is_divided) { divided += 1 }
      expect fitted.flags.all(flag => ungrown[at].flags.has(flag))
    }

    expect_budgets_hold(page, language, rng.below(1000))
  }

  expect fitting > 200 and too_long > 200 and 100 < complete < 800 and divided > 50
}
