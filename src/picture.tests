import ./foundry { CharacterMap }
import ./samples { conversation, one_balloon }
import ./truetype

fn drawn(zoom: Zoom, columns: Int, rows: Int) -> Text {
  var frame = Frame.new((columns, rows))
  language = Language { code: "de" }
  draw(
    edit frame,
    conversation(),
    language,
    fit.fit_page(conversation(), language),
    :balloon(0, 0),
    zoom,
  )
  frame.text()
}

test "a close-up shows the lines in their balloon" {
  expect drawn(:lettering, 46, 20).contains("wir nicht bis Mittag")
}

test "a balloon that's too small for all of its lines shows none of them" {
  picture = drawn(:page, 90, 50)
  expect not picture.contains("Wenn") and picture.contains("2")
}

test "a screen of any size can be drawn" (zoom: Zoom, columns: u8, rows: u8) {
  _ = drawn(zoom, Int(columns), Int(rows))
}

// Returns the rows of a close-up of one balloon, whose text fits.
fn close_up(text: Str, language: Language, percent: font.Percent = 100) -> List<Text> {
  var page = copy one_balloon(text).pages[0].value, frame = Frame.new((45, 21))
  page.panels[0].balloons[0].type_percent = percent
  fits = fit.fit_page(page, language)
  expect fits[0].balloons[0].overflow is none
  draw(edit frame, page, language, fits, :balloon(0, 0), :lettering)
  frame.text().lines().map(row => Text(row))
}

fn row_of(rows: [Text], text: Str) -> Int {
  rows.find_where(row => row.contains(text)) else panic("{text} isn't drawn")
}

test "a close-up has the language's capitals and spacing" {
  (line_spacing, rows_apart) =
    each((typography.Multiple.units(100), 1), (typography.Multiple.units(200), 2))
  rows = close_up("besonders ankommen", Language {
    code: "de",
    type_size: 6,
    capitals: true,
    line_spacing,
  })

  expect row_of(rows, "ANKOMMEN") - row_of(rows, "BESONDERS") == rows_apart
}

test "a close-up of a whisper is as close as its type needs" {
  text = "Gib mir jetzt sofort die Ruder, sonst kommen wir nie an."
  expect close_up(text, Language { code: "de", type_size: 10 }, percent: 50)
    == close_up(text, Language { code: "de", type_size: 5 })
}

test "a close-up has room for a narrow font's lines" {
  maps = [CharacterMap { bytes: foundry.segments([' ', 'I']) }]
  narrow = truetype.read("narrow.ttf", foundry.font_file(1000, [0, 280, 280], maps))
  word = "I".repeat(30)
  rows = close_up(word, Language { code: "de", house_font: Frozen.of(narrow) })
  expect rows.any(row => row.contains(word))
}
