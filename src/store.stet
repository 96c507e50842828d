// Keeps the comic in its folder's comic.json.
import io
import json
import ./comic { Comic }

// The file may have been edited by hand, so these are looked for as it's read.
pub table Defect    | message: LogLine {
  no_language       | "it has no language"
  repeated_language | "it lists a language twice"
  no_page           | "it has no page"
  off_page          | "something in it lies outside its page"
}

pub fn encode(book: Comic) -> Text { json.pretty(json.encode(book)) + "\n" }

pub fn decode(bytes: [u8]) -> Comic {
  book = json.decode_saved<Comic>(bytes)
  codes = Set.of(book.languages.map(language => language.code))
  if codes.is_empty() { fail Defect.no_language }
  if codes.size != book.languages.size { fail Defect.repeated_language }
  if book.pages.is_empty() { fail Defect.no_page }
  if not book.pages.all(page => page.value.holds_everything()) { fail Defect.off_page }
  book
}

// Returns none if the folder has no comic yet.
pub fn load(folder: Path) -> Comic? {
  // Only a file that's missing is taken for no comic.
  claim if succeeds and result is none { io.read failed io.Error { reason: :missing, .. } }

  bytes = io.read("{folder}/comic.json") catch io.Error { reason: :missing, .. } { return none }
  decode(bytes)
}

pub fn save(folder: Path, book: Comic) { io.save("{folder}/comic.json", encode(book)) }
