import ./samples { conversation, two_languages }
import ./shapes { oval }

test "a language code is tidied, and can't be a path or a column's name" {
  expect parse_code(" pt_BR ") == "pt-br" and parse_code("es-419") == "es-419"
  expect parse_code(each("", "d", "../de", "de.x", "de-", "page", "notes", "dé")) is none
}

test "a translation follows the original's oval until it's adjusted" {
  var balloon = copy conversation().panels[0].balloons[0]
  balloon.set_version("fr", Version { oval: oval(1, 2, 30, 20) })
  balloon.oval = oval(5, 5, 20, 10)
  expect balloon.placed("fr") == oval(1, 2, 30, 20)
  expect balloon.placed(each("en", "de", "it")) == oval(5, 5, 20, 10)
}

test "a page has to hold every language's ovals" {
  var page = conversation()
  expect page.holds_everything()
  page.panels[0].balloons[0].set_version("fr", Version { oval: oval(160, 0, 11, 10) })
  expect not page.holds_everything()
}

test "a language is added once" {
  var book = two_languages()
  expect book.add_language("de") == 1 and book.add_language("fr") == 2
  expect book.languages.map(language => language.code) == ["en", "de", "fr"]
}

test "a removed translation leaves nothing behind" {
  var book = two_languages()
  book.remove_translation(1)
  expect book.languages.size == 1
  expect book.pages[0].panels[0].balloons.all(balloon => balloon.versions.keys() == ["en"])
}
