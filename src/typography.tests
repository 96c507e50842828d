fn in_capitals(word: Str, code: Str) -> Text {
  Typography { casing: capitals_in(code) }.lettered(word)
}

test "only Turkish and Azerbaijani keep the dot on a capital i" {
  expect in_capitals("iyiışİ", each("tr", "tr-cy", "az", "az-latn-az")) == "İYİIŞİ"
  expect in_capitals("iyiışİ", each("de", "trv", "azb", "de-tr")) == "IYIIŞİ"
}

test "an accented i has one capital, however it was typed" {
  expect unicode.nfc(in_capitals(each("millî", "milli\u{302}"), "tr")) == "MİLLÎ"
}
