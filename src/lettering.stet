// Breaks a text into centered lines that follow an oval. Lengths are in the font's units.
part lettering_proofs

import unicode
import ./ellipses
import ./font { TypeSize }
import ./hyphens
import ./rules
import ./white_space
import ./typography { Typography }

// The white space that's kept between the lettering and each end of the oval's two axes.
const margin = 250

// If a line is divided, the last of its words goes on in the next line, and neither of them has the
// soft hyphen that was between.
pub data Line { words: List<Text>, is_divided: Bool }

pub fn Line.text(self) -> Text {
  @words.join(" ") + if @is_divided { "-" } else { "" }
}

// Returns the lettering on one line, with each divided word joined again.
pub fn run_on(lines: [Line]) -> Text {
  var text = ""
  for at, line in lines {
    if at > 0 {
      text += if lines[at - 1].is_divided { hyphens.soft } else { " " }
    }

    text += line.words.join(" ")
  }

  text
}

// The words of these lines, once each divided one is joined again by a soft hyphen.
pub spec fn rejoined(lines: [Line]) -> [[u8]] {
  last = lines.last() else return []
  before = rejoined(lines[..lines.size - 1])
  if lines.size > 1 and lines[lines.size - 2].is_divided {
    glued(before, last.words)
  } else {
    before + last.words
  }
}

spec fn glued(before: [[u8]], after: [[u8]]) -> [[u8]] {
  if before.size == 0 or after.size == 0 { return [] }
  before[..before.size - 1] + [before[before.size - 1] + hyphens.soft + after[0]] + after[1..]
}

pub spec fn are_whole(lines: [Line]) -> Bool {
  every line in lines { not line.is_divided }
}

// No line is empty, and the last isn't divided, so each hyphen has a word that goes on after it.
pub spec fn are_complete(lines: [Line]) -> Bool {
  every at, line in lines {
    line.words.size > 0 and not (line.is_divided and at == lines.size - 1)
  }
}

// These are all of the text's words, whole and in order, in capitals if the setting has them.
pub spec fn is_lettering_of(words: [[u8]], text: Str, setting: Typography) -> Bool {
  typed = white_space.plain(text).words().list()
  words.size == typed.size and every at, word in typed { words[at] == setting.lettered(word) }
}

pub spec fn are_inside(
  lines: [Line],
  width: Int,
  height: Int,
  size: TypeSize,
  setting: Typography,
) -> Bool {
  every at, line in lines {
    rules.is_line_inside(line.words, line.is_divided, at, lines.size, width, height, size, setting)
  }
}

// A place where one line may end and the next begin: before a word, or at the soft hyphen that's
// `cut` bytes into it. With the text all on one line, the first would reach as far as `reach`, and
// the next would begin at `offset`.
data Stop { word: Size, cut: Size, reach: Int, offset: Int }

fn Stop.divides(self) -> Bool { @cut > 0 }

// Where in its word the next line begins.
fn Stop.rest(self) -> Int {
  if @divides() { @cut + hyphens.soft.size } else { 0 }
}

// A text that's been measured. `words` has each typed word as it will be printed, and the last stop
// is just past them.
pub type Passage {
  pub readonly setting: Typography,
  pub readonly typed: List<Text>,
  pub readonly words: List<Text>,
  space_width: Size,
  hyphen_width: Size,
  stops: List<Stop>,
  // How many of the stops divide a word.
  cut_count: Size,
  // Whether dividing a word would get the balloon flagged, since the font lacks only the hyphen.
  pub readonly lacks_only_hyphen: Bool,
}
  claim @space_width == rules.space_of(@setting) and @hyphen_width == rules.width_of("-", @setting)
  claim @stops.size > 0 and @stops[0].word == 0 and @stops[0].cut == 0
  claim @stops[@stops.size - 1].word == @words.size
  claim every stop in @stops { stop.is_measured_in(@words, @setting) }
  claim are_in_order(@stops)

// The ellipse that the lines have to stay in.
data Space { width: Int, height: Int }

// French sets these marks apart from their word with a space, but a line mustn't end between them.
fn is_closing_mark(word: Str) -> Bool {
  word.chars.all(char => char is '!' | '?' | ';' | ':' | '»' | '›' | '.' | ',')
}

fn is_opening_mark(word: Str) -> Bool { word is "«" | "‹" }

// Widths are rounded up, so each part of a divided word is measured by itself.
fn measure_part(word: Str, from: Int, to: Int, setting: Typography) -> Int {
  claim result == part_width(word, from, to, setting)

  setting.width_of(word[from..to])
}

pub fn Passage.new(text: Str, setting: Typography = Typography {}) -> Passage {
  claim identical(result.setting, setting)
  claim is_lettering_of(result.words, text, setting)
  claim result.typed == white_space.plain(text).words().list()
  claim result.lacks_only_hyphen == rules.lacks_only_hyphen(result.words, setting)

  typed: List<Text> = white_space.plain(text).words().map(word => Text(word))
  words = typed.map(word => setting.lettered(word))
  (space_width, hyphen_width) = (setting.width_of(" "), setting.width_of("-"))
  var stops = List<Stop>(), offset = 0
  for index, word in words {
    invariant offset == rules.advance_of(words[..index], setting)

    invariant every stop in stops { stop.word < index and stop.is_measured_in(words, setting) }
    invariant are_in_order(stops)

    if index == 0 or not (is_closing_mark(word) or is_opening_mark(words[index - 1])) {
      stops.push(Stop { word: index, cut: 0, reach: offset - space_width, offset })
    }

    word_end = offset + setting.width_of(word)
    cuts = hyphens.cuts_in(word)
    for at, cut in cuts {
      invariant stops.size > 0 and stops[0].word == 0 and stops[0].cut == 0
      invariant every stop in stops { stop.is_measured_in(words, setting) }
      invariant every stop in stops {
        stop.word < index or (stop.word == index and stop.cut <= start_of(cuts, at))
      }

      invariant are_in_order(stops)

      stops.push(Stop {
        word: index,
        cut,
        reach: offset + measure_part(word, 0, cut, setting) + hyphen_width,
        offset: word_end - measure_part(word, cut + hyphens.soft.size, word.size, setting),
      })
    }

    offset = word_end + space_width
  }

  stops.push(Stop { word: words.size, cut: 0, reach: offset - space_width, offset })
  cut_count = stops.count(stop => stop.divides())
  lacks_only_hyphen = is_only_hyphen_lacking(words, setting)
  Passage { setting, typed, words, space_width, hyphen_width, stops, cut_count, lacks_only_hyphen }
}

// Counts and budgets go by the text as it was typed, which this returns.
pub fn Passage.text(self) -> Text { @typed.join(" ") }

pub fn Passage.first_words(self, count: Size) -> Passage {
  Passage(@typed[..count].join(" "), @setting)
}

pub fn Passage.first_characters(self, count: Size) -> Passage {
  Passage(unicode.first_graphemes(@text(), count), @setting)
}

// Returns the text's length as a person would count it, with one space between words.
pub fn Passage.characters(self) -> Size { unicode.grapheme_count(@text()) }

// Returns each character that the lettering needs and its font lacks, in the order of the text.
pub fn missing_in(lettered: [Text], setting: Typography) -> List<Char> {
  claim every char: Char {
    result.has(char) == rules.is_missing(char, lettered, setting)
  }

  house = setting.house_font else return []
  needed = unicode.nfc(lettered.join(" ")).char_list()
  Set.of(needed.filter(char => house.value.lacks(char))).keys()
}

fn is_only_hyphen_lacking(words: [Text], setting: Typography) -> Bool {
  claim result == rules.lacks_only_hyphen(words, setting)

  house = setting.house_font else return false
  if house.value.has('-') { return false }
  missing = missing_in(words, setting)
  prove missing.is_empty() or rules.is_missing(missing[0], words, setting)
  missing.is_empty()
}

// The width of a line from one stop to another.
fn Passage.span(self, start: Size, end: Size) -> Int {
  claim result == @length_of(start, end)

  (from, to) = (@stops[start], @stops[end])
  if from.divides() and from.word == to.word {
    measure_part(@words[to.word], from.rest(), to.cut, @setting) + @hyphen_width
  } else {
    to.reach - from.offset
  }
}

fn Passage.line(self, start: Size, end: Size) -> Line {
  proved require start < end < @stops.size
  claim @is_line(result, start, end)
  claim @words_before(end)
    == if @stops[start].divides() {
      glued(@words_before(start), result.words)
    } else {
      @words_before(start) + result.words
    }

  proof length_is_of_words(self, start, end)
  (from, to) = (@stops[start], @stops[end])
  if from.word == to.word {
    return Line { words: [@words[to.word][from.rest()..to.cut]], is_divided: true }
  }

  var words: List<Text> = [@words[from.word][from.rest()..]]
  words.extend(@words[from.word + 1..to.word])
  prove rules.advance_of(words, @setting)
    == part_width(@words[from.word], from.rest(), @words[from.word].size, @setting)
      + @space_width
      + rules.advance_of(@words[from.word + 1..to.word], @setting)
  if to.divides() { words.push(@words[to.word][..to.cut]) }
  Line { words, is_divided: to.divides() }
}

fn space_in(width: Int, height: Int, size: TypeSize) -> Space {
  Space {
    width: font.units_in(width, size) - 2 * margin,
    height: font.units_in(height, size) - 2 * margin,
  }
}

fn Space.scaled(self, percent: Int) -> Space {
  Space { width: @width * percent / 100, height: @height * percent / 100 }
}

// Returns how wide each line of a centered block may be, if all its corners are to be inside.
fn Space.line_widths(self, count: Size, line_height: Int) -> List<Int> {
  require line_height > 0 and 0 < count * line_height <= @height and @width > 0
  claim result.size == count
  claim every line, width in result {
    rules.is_in_ellipse(width, reach_of(line, count, line_height), @width, @height)
  }

  List.filled_by(count, line => @chord(((2 * line + 1 - count).abs() + 1) * line_height))
}

// Returns the ellipse's width at half of `reach` from its center.
fn Space.chord(self, reach: Int) -> Int {
  require 0 < reach <= @height and @width > 0
  claim rules.is_in_ellipse(result, reach, @width, @height)

  squared = (@width * @width).mul_div(@height * @height - reach * reach, @height * @height, :floor)
  (squared else panic("a chord is no longer than the axis")).isqrt()
}

// The best way found to end a line at some stop: the stop where that line begins, and the divisions
// and the cost of all the lines so far.
data Ending { start: Size, divisions: Size = 0, cost: Int = 0 }

// Returns the stop at which each line ends, or none if the text can't fill just these lines. Fewer
// divisions come first. Then spare room costs its square, so the lines come out in proportion to
// their room and follow the oval.
fn Passage.break_at_widths(self, widths: [Int], max_divisions: Int) -> List<Size>? {
  claim if result is some(ends) {
    ends.size == widths.size
      and @is_broken_at(ends)
      and every line, end in ends { @length_of(start_of(ends, line), end) <= widths[line] }
  }

  claim if result is some(ends) and max_divisions == 0 { @keeps_words_whole(ends) }

  last = @stops.size - 1
  var room_left = widths.sum(width => width + @space_width), first_end: Size = 0
  if @stops[last].offset > room_left { return none }

  var endings: List<Map<Size, Ending>> = [Map.of_pairs([(Size(0), Ending { start: 0 })])]
  for line, width in widths {
    invariant endings.size == line + 1
    invariant every end, _ in endings[0] { end == 0 }
    invariant every done in 0..line {
      @are_endings(endings[done + 1], endings[done], widths[done], max_divisions)
    }

    // This line has to take what the later ones have no room for.
    room_left -= width + @space_width
    while @stops[last].offset - @stops[first_end].offset > room_left { first_end += 1 }

    var next = Map<Size, Ending>()
    for start, before in endings[line] {
      invariant @are_endings(next, endings[line], width, max_divisions)

      for end in max(start + 1, first_end)..last + 1 {
        invariant @are_endings(next, endings[line], width, max_divisions)

        stop = @stops[end]
        divisions = before.divisions + if stop.divides() { 1 } else { 0 }
        if divisions > max_divisions { continue }
        spare = width - @span(start, end)
        if spare < 0 {
          // The rest of a word may be narrower than a hyphen.
          if stop.divides() and spare + @hyphen_width >= 0 { continue }
          break
        }

        ending = Ending { start, divisions, cost: before.cost + spare * spare / (width + 1) }
        edit best = next.get_or_insert(end, ending)
        if (ending.divisions, ending.cost) < (best.divisions, best.cost) { best = ending }
      }
    }

    if next.is_empty() { return none }
    endings.push(next)
  }

  if not endings[widths.size].has(last) { panic("the last line leaves no text over") }
  var ends = List.filled<Size>(widths.size, 0), end: Size = last
  for line in reverse 0..widths.size {
    invariant ends.size == widths.size and endings[line].has(end)
    invariant if line == widths.size { end == last } else { ends[widths.size - 1] == last }
    invariant every done in line..widths.size {
      start = if done == line { end } else { ends[done - 1] }
      start < ends[done] < @stops.size
        and @length_of(start, ends[done]) <= widths[done]
        and (max_divisions > 0 or not @stops[ends[done]].divides())
    }

    ends[line] = end
    end = endings[line + 1][end].start
  }

  ends
}

// Returns the stop at which each line ends, using as few lines as will do.
fn Passage.break_in(self, space: Space, max_divisions: Int) -> List<Size>? {
  claim if result is some(ends) { @is_held(ends, space) }
  claim if result is some(ends) and max_divisions == 0 { @keeps_words_whole(ends) }

  if @words.is_empty() { return some([]) }
  if space.width <= 0 { return none }
  line_height = @setting.line_height()
  for count in 1..=min(space.height / line_height, @stops.size - 1) {
    // This saves working out the widths, which are all less than the axis.
    if @span(0, @stops.size - 1) > count * (space.width + @space_width) { continue }
    widths = space.line_widths(count, line_height)
    if @break_at_widths(widths, max_divisions) is some(ends) {
      prove every line, end in ends {
        rules.is_in_ellipse(
          @length_of(start_of(ends, line), end),
          reach_of(line, count, line_height),
          space.width,
          space.height,
        )
      } by {
        length_is_of_words(self, start_of(ends, line), end)
        ellipses.nearer_is_inside(
          widths[line],
          reach_of(line, count, line_height),
          space.width,
          space.height,
          @length_of(start_of(ends, line), end),
          reach_of(line, count, line_height),
        )
      }

      return ends
    }
  }

  none
}

// Returns whether the text fits in an oval of this many millimetres, divided if need be.
pub fn Passage.fits(self, width: Int, height: Int, size: TypeSize) -> Bool {
  @break_in(space_in(width, height, size), @cut_count) is not none
}

pub fn Passage.fits_whole(self, width: Int, height: Int, size: TypeSize) -> Bool {
  @break_in(space_in(width, height, size), 0) is not none
}

// This is `fits`, unless a divided word's hyphen would be the balloon's only missing character.
// Then the words have to fit whole. Growth goes by this, since it may cause no flag.
pub fn Passage.fits_without_new_flag(self, width: Int, height: Int, size: TypeSize) -> Bool {
  if @lacks_only_hyphen { @fits_whole(width, height, size) } else { @fits(width, height, size) }
}

// Returns how few divisions will make the text fit, which is 0 if nothing will.
fn Passage.fewest_divisions(self, space: Space) -> Int {
  claim if @break_in(space, 0) is not none { result == 0 }
  claim if @break_in(space, @cut_count) is not none { @break_in(space, result) is not none }

  if @cut_count == 0 or @break_in(space, 0) is not none { return 0 }
  var fewest = 0, limit: Int = @cut_count
  while limit > 0 and @break_in(space, limit) is some(ends) {
    invariant limit == @cut_count or @break_in(space, fewest) is not none

    fewest = limit
    limit = min(ends.count(end => @stops[end].divides()), limit - 1)
  }

  fewest
}

// Breaks the text for the smallest oval of the same shape, so that a short line in a large balloon
// is still rounded, with an even margin.
fn Passage.break_snugly(self, space: Space, max_divisions: Int) -> List<Size>? {
  claim if result is some(ends) { @is_held(ends, space) }
  claim if result is some(ends) and max_divisions == 0 { @keeps_words_whole(ends) }
  claim (result is none) == (@break_in(space, max_divisions) is none)

  var ends = try @break_in(space, max_divisions), too_small = 0, enough = 100
  while enough - too_small > 1 {
    invariant 0 <= too_small < enough <= 100 and @is_held(ends, space)

    percent = (too_small + enough) / 2
    if @break_in(space.scaled(percent), max_divisions) is some(found) {
      proof held_in_larger(self, found, space.scaled(percent), space)
      (ends, enough) = (found, percent)
    } else {
      too_small = percent
    }
  }

  ends
}

// Fills lines of one width with whole words, however many that takes. A wider word gets a line to
// itself.
fn Passage.wrap(self, width: Int) -> List<Size> {
  claim @is_broken_at(result) and @keeps_words_whole(result)

  var ends = List<Size>(), start: Size = 0, end: Size = 0
  for next in 1..@stops.size {
    invariant start == start_of(ends, ends.size) and start <= end < next
    invariant @keeps_words_whole(ends) and not @stops[end].divides()
    invariant end == next - 1 or @stops[next - 1].divides()

    if @stops[next].divides() { continue }
    if start < end and @span(start, next) > width {
      ends.push(end)
      start = end
    }

    end = next
  }

  if start < end { ends.push(end) }
  ends
}

fn Passage.lines_to(self, ends: [Size]) -> List<Line> {
  proved require @is_broken_at(ends)
  claim rejoined(result) == @words and are_complete(result)
  claim result.size == ends.size
  claim every at, line in result { @is_line(line, start_of(ends, at), ends[at]) }

  var lines = List<Line>(), start: Size = 0
  for at, end in ends {
    invariant lines.size == at and start == start_of(ends, at) and start < @stops.size
    invariant rejoined(lines) == @words_before(start)
    invariant every done, line in lines { @is_line(line, start_of(ends, done), ends[done]) }

    lines.push(@line(start, end))
    start = end
  }

  lines
}

// Returns the lines for an oval of this many millimetres. If the text doesn't fit, they spill over.
pub fn Passage.lines(
  self,
  width: Int,
  height: Int,
  size: TypeSize,
  may_divide: Bool = true,
) -> List<Line> {
  spec is_fitting = @fits_whole(width, height, size) or (may_divide and @fits(width, height, size))
  claim rejoined(result) == @words and are_complete(result)
  claim if is_fitting { are_inside(result, width, height, size, @setting) }
  claim if @fits_whole(width, height, size) or not may_divide { are_whole(result) }

  space = space_in(width, height, size)
  divisions = if may_divide { @fewest_divisions(space) } else { 0 }
  ends = @break_snugly(space, divisions) else @wrap(space.width)
  lines = @lines_to(ends)
  prove every at, line in lines {
    if is_fitting {
      rules.is_line_inside(
        line.words, line.is_divided, at, lines.size, width, height, size, @setting,
      )
    }
  } by {
    length_is_of_words(self, start_of(ends, at), ends[at])
    inside_in_millimetres(line, at, lines.size, space, width, height, size, @setting)
  }

  lines
}

// Returns the widest word that doesn't fit the oval alone, even when divided, as it was typed. It
// needs another soft hyphen or another word, however short the rest of the text is made.
pub fn Passage.too_wide_word(self, width: Int, height: Int, size: TypeSize) -> Text? {
  widths = @words.map(word => @setting.width_of(word))
  widest_first = List.filled_by(widths.size, at => at).sorted_by(at => -widths[at])
  for at in widest_first {
    alone = Passage(@typed[at], @setting)
    if not alone.fits(width, height, size) { return @typed[at] }
    if alone.cut_count == 0 { break }  // It fits whole, so the narrower ones do too.
  }

  none
}
