// Breaks a text into centered lines that follow an oval. Lengths are in the font's units.
import unicode
import ./font { TypeSize, line_height, space_width }

// The white space that's kept between the lettering and each end of the oval's two axes.
const margin = 250

pub data Line { words: List<Text> }

pub fn Line.text(self) -> Text { @words.join(" ") }

// A place where a line may begin: the index of a word, and its distance from the start of the text
// if that were all on one line.
data Stop { word: Size, offset: Int }

// A text that's been measured. Its last stop is just past its last word.
pub type Passage { pub readonly words: List<Text>, stops: List<Stop> }

// The ellipse that the lines have to stay in.
data Space { width: Int, height: Int }

// French sets these marks apart from their word with a space, but a line mustn't end between them.
fn is_closing_mark(word: Str) -> Bool {
  word.chars.all(char => char is '!' | '?' | ';' | ':' | '»' | '›' | '.' | ',')
}

fn is_opening_mark(word: Str) -> Bool { word is "«" | "‹" }

pub fn Passage.new(text: Str) -> Passage {
  claim result.words == text.words().list()

  words: List<Text> = text.words().map(word => Text(word))
  var stops = List<Stop>(), offset = 0
  for index, word in words {
    if index == 0 or not (is_closing_mark(word) or is_opening_mark(words[index - 1])) {
      stops.push(Stop { word: index, offset })
    }

    offset += font.width_of(word) + space_width
  }

  stops.push(Stop { word: words.size, offset })
  Passage { words, stops }
}

pub fn Passage.text(self) -> Text { @words.join(" ") }

// Returns the text's length as a person would count it, with one space between words.
pub fn Passage.characters(self) -> Size { unicode.grapheme_count(@text()) }

// The width of a line from one stop to another.
fn Passage.span(self, start: Size, end: Size) -> Int {
  @stops[end].offset - @stops[start].offset - space_width
}

fn space_in(width: Int, height: Int, size: TypeSize) -> Space {
  Space {
    width: font.units_in(width, size) - 2 * margin,
    height: font.units_in(height, size) - 2 * margin,
  }
}

fn Space.scaled(self, percent: Int) -> Space {
  Space { width: @width * percent / 100, height: @height * percent / 100 }
}

// Returns how wide each line of a centered block may be, if all its corners are to be inside.
fn Space.line_widths(self, count: Size) -> List<Int> {
  require 0 < count * line_height <= @height

  List.filled_by(count, line => {
    reach = ((2 * line + 1 - count).abs() + 1) * line_height
    squared =
      (@width * @width).mul_div(@height * @height - reach * reach, @height * @height, :floor)
    (squared else panic("a chord is no longer than the axis")).isqrt()
  })
}

// The best way found to end a line at some stop: the stop where that line begins, and the cost of
// all the lines so far.
data Ending { start: Size, cost: Int }

// Returns the stop at which each line ends, or none if the text can't fill just these lines. Spare
// room costs its square, so the lines come out in proportion to their room and follow the oval.
fn Passage.break_at_widths(self, widths: [Int]) -> List<Size>? {
  last = @stops.size - 1
  var room_left = widths.sum(width => width + space_width)
  if @stops[last].offset > room_left { return none }

  var endings: List<Map<Size, Ending>> = [Map.of_pairs([(Size(0), Ending { start: 0, cost: 0 })])]
  for line, width in widths {
    room_left -= width + space_width
    var next = Map<Size, Ending>()
    for start, before in endings[line] {
      for end in start + 1..=last {
        spare = width - @span(start, end)
        if spare < 0 { break }
        if @stops[last].offset - @stops[end].offset > room_left { continue }
        ending = Ending { start, cost: before.cost + spare * spare / (width + 1) }
        edit best = next.get_or_insert(end, ending)
        if ending.cost < best.cost { best = ending }
      }
    }

    if next.is_empty() { return none }
    endings.push(next)
  }

  var ends = List<Size>(), end: Size = last
  for line in reverse 1..endings.size {
    ends.push(end)
    end = (endings[line].get(end) else panic("the last line leaves no text over")).start
  }

  ends.reversed()
}

// Returns the stop at which each line ends, using as few lines as will do.
fn Passage.break_in(self, space: Space) -> List<Size>? {
  if @words.is_empty() { return some([]) }
  if space.width <= 0 { return none }
  for count in 1..=min(space.height / line_height, @stops.size - 1) {
    // This saves working out the widths, which are all less than the axis.
    if @span(0, @stops.size - 1) > count * (space.width + space_width) { continue }
    if @break_at_widths(space.line_widths(count)) is some(ends) { return ends }
  }

  none
}

// Returns whether the text fits in an oval of this many millimetres.
pub fn Passage.fits(self, width: Int, height: Int, size: TypeSize) -> Bool {
  @break_in(space_in(width, height, size)) is not none
}

// Breaks the text for the smallest oval of the same shape, so that a short line in a large balloon
// is still rounded, with an even margin.
fn Passage.break_snugly(self, space: Space) -> List<Size>? {
  var ends = try @break_in(space), too_small = 0, enough = 100
  while enough - too_small > 1 {
    percent = (too_small + enough) / 2
    if @break_in(space.scaled(percent)) is some(found) {
      (ends, enough) = (found, percent)
    } else {
      too_small = percent
    }
  }

  ends
}

// Fills lines of one width, however many that takes. A wider word gets a line to itself.
fn Passage.wrap(self, width: Int) -> List<Size> {
  var ends = List<Size>(), start: Size = 0
  for end in 1..@stops.size {
    if end == @stops.size - 1 or @span(start, end + 1) > width {
      ends.push(end)
      start = end
    }
  }

  ends
}

// Starts a new line at each of these words. No list of starts can lose a word.
fn into_lines(words: [Text], starts: [Size]) -> List<Line> {
  claim result.flat_map(line => line.words) == words

  var lines = List<Line>(), start: Size = 0
  for end in starts {
    lines.push(Line { words: copy words[start..end] })
    start = end
  }

  if start < words.size { lines.push(Line { words: copy words[start..] }) }
  lines
}

// Returns the lines for an oval of this many millimetres. If the text doesn't fit, they spill over.
pub fn Passage.lines(self, width: Int, height: Int, size: TypeSize) -> List<Line> {
  claim result.flat_map(line => line.words) == @words

  space = space_in(width, height, size)
  ends = @break_snugly(space) else @wrap(space.width)
  into_lines(@words, ends.map(end => @stops[end].word))
}

// Returns the widest word that no line of the oval has room for. It needs a hyphen or another word,
// however short the rest of the text is made.
pub fn Passage.too_wide_word(self, width: Int, height: Int, size: TypeSize) -> Text? {
  widest = try @words.max_by(word => font.width_of(word))
  if Passage(widest).fits(width, height, size) { none } else { widest }
}
