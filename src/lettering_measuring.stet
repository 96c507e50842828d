// Measures a text, and finds each place where a line of it may end.
part of lettering

// A place where one line may end and the next begin: before a word, or at the soft hyphen that's
// `cut` bytes into it. With the text all on one line, the first would reach as far as `reach`, and
// the next would begin at `offset`.
data Stop { word: Size, cut: Size, reach: Int, offset: Int }

fn Stop.divides(self) -> Bool { @cut > 0 }

// Where in its word the next line begins.
fn Stop.rest(self) -> Int {
  if @divides() { @cut + hyphens.soft.size } else { 0 }
}

// A text that's been measured. `words` has each typed word as it will be printed, and the last stop
// is just past them.
pub type Passage {
  pub readonly setting: Typography,
  pub readonly typed: List<Text>,
  pub readonly words: List<Text>,
  space_width: Size,
  hyphen_width: Size,
  stops: List<Stop>,
  // How many of the stops divide a word.
  cut_count: Size,
  // Whether dividing a word would get the balloon flagged, since the font lacks only the hyphen.
  pub readonly lacks_only_hyphen: Bool,
}
  claim @space_width == rules.space_of(@setting) and @hyphen_width == rules.width_of("-", @setting)
  claim @stops.size > 0 and @stops[0].word == 0 and @stops[0].cut == 0
  claim @stops[@stops.size - 1].word == @words.size
  claim every stop in @stops { stop.is_measured_in(@words, @setting) }
  claim are_in_order(@stops)

// French sets these marks apart from their word with a space, but a line mustn't end between them.
fn is_closing_mark(word: Str) -> Bool {
  word.chars.all(char => char is '!' | '?' | ';' | ':' | '»' | '›' | '.' | ',')
}

fn is_opening_mark(word: Str) -> Bool { word is "«" | "‹" }

// Widths are rounded up, so each part of a divided word is measured by itself.
fn measure_part(word: Str, from: Int, to: Int, setting: Typography) -> Int {
  claim result == part_width(word, from, to, setting)

  setting.width_of(word[from..to])
}

pub fn Passage.new(text: Str, setting: Typography = Typography {}) -> Passage {
  claim identical(result.setting, setting)
  claim is_lettering_of(result.words, text, setting)
  claim result.typed == white_space.plain(text).words().list()
  claim result.lacks_only_hyphen == rules.lacks_only_hyphen(result.words, setting)

  typed: List<Text> = white_space.plain(text).words().map(word => Text(word))
  words = typed.map(word => setting.lettered(word))
  (space_width, hyphen_width) = (setting.width_of(" "), setting.width_of("-"))
  var stops = List<Stop>(), offset = 0
  for index, word in words {
    invariant offset == rules.advance_of(words[..index], setting)

    invariant every stop in stops { stop.word < index and stop.is_measured_in(words, setting) }
    invariant are_in_order(stops)

    if index == 0 or not (is_closing_mark(word) or is_opening_mark(words[index - 1])) {
      stops.push(Stop { word: index, cut: 0, reach: offset - space_width, offset })
    }

    word_end = offset + setting.width_of(word)
    cuts = hyphens.cuts_in(word)
    for at, cut in cuts {
      invariant stops.size > 0 and stops[0].word == 0 and stops[0].cut == 0
      invariant every stop in stops { stop.is_measured_in(words, setting) }
      invariant every stop in stops {
        stop.word < index or (stop.word == index and stop.cut <= start_of(cuts, at))
      }

      stops.push(Stop {
        word: index,
        cut,
        reach: offset + measure_part(word, 0, cut, setting) + hyphen_width,
        offset: word_end - measure_part(word, cut + hyphens.soft.size, word.size, setting),
      })
    }

    offset = word_end + space_width
  }

  stops.push(Stop { word: words.size, cut: 0, reach: offset - space_width, offset })
  cut_count = stops.count(stop => stop.divides())
  lacks_only_hyphen = missing_characters.is_only_hyphen_lacking(words, setting)
  Passage { setting, typed, words, space_width, hyphen_width, stops, cut_count, lacks_only_hyphen }
}

// Counts and budgets go by the text as it was typed, which this returns.
pub fn Passage.text(self) -> Text { @typed.join(" ") }

pub fn Passage.first_words(self, count: Size) -> Passage {
  Passage(@typed[..count].join(" "), @setting)
}

pub fn Passage.first_characters(self, count: Size) -> Passage {
  Passage(unicode.first_graphemes(@text(), count), @setting)
}

// Returns the text's length as a person would count it, with one space between words.
pub fn Passage.characters(self) -> Size { unicode.grapheme_count(@text()) }

// The width of a line from one stop to another.
fn Passage.span(self, start: Size, end: Size) -> Int {
  claim result == @length_of(start, end)

  (from, to) = (@stops[start], @stops[end])
  if from.divides() and from.word == to.word {
    measure_part(@words[to.word], from.rest(), to.cut, @setting) + @hyphen_width
  } else {
    to.reach - from.offset
  }
}
