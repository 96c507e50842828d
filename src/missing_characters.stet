// The characters that a house font lacks. Helvetica is taken to lack none.
import unicode
import ./rules
import ./typography { Typography }

// Returns each character that the lettering needs and its font lacks, in the order of the text.
pub fn find(lettered: [Text], setting: Typography) -> List<Char> {
  claim every char: Char {
    result.has(char) == rules.is_missing(char, lettered, setting)
  }

  house = setting.house_font else return []
  needed = unicode.nfc(lettered.join(" ")).char_list()
  Set.of(needed.filter(char => house.value.lacks(char))).keys()
}

// Returns whether the font has all that these words need, unless one is divided.
pub fn is_only_hyphen_lacking(words: [Text], setting: Typography) -> Bool {
  claim result == rules.lacks_only_hyphen(words, setting)

  house = setting.house_font else return false
  if house.value.has('-') { return false }
  missing = find(words, setting)
  prove missing.is_empty() or rules.is_missing(missing[0], words, setting)
  missing.is_empty()
}
