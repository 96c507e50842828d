import ./samples { conversation }

fn drawn(zoom: Zoom, columns: Int, rows: Int) -> Text {
  var frame = Frame.new((columns, rows))
  language = Language { code: "de" }
  draw(
    edit frame,
    conversation(),
    language,
    fit.fit_page(conversation(), language),
    :balloon(0, 0),
    zoom,
  )
  frame.text()
}

test "a close-up shows the lines in their balloon" {
  expect drawn(:lettering, 46, 20).contains("wir nicht bis Mittag")
}

test "a balloon that's too small for all of its lines shows none of them" {
  picture = drawn(:page, 90, 50)
  expect not picture.contains("Wenn") and picture.contains("2")
}

test "a screen of any size can be drawn" (zoom: Zoom, columns: u8, rows: u8) {
  _ = drawn(zoom, Int(columns), Int(rows))
}
