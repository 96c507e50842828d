// Chooses where a measured text's lines end, so that they follow an oval.
part of lettering

// The white space that's kept between the lettering and each end of the oval's two axes.
const margin = 250

// The ellipse that the lines have to stay in.
data Space { width: Int, height: Int }

fn space_in(width: Int, height: Int, size: TypeSize) -> Space {
  Space {
    width: font.units_in(width, size) - 2 * margin,
    height: font.units_in(height, size) - 2 * margin,
  }
}

fn Space.scaled(self, percent: Int) -> Space {
  Space { width: @width * percent / 100, height: @height * percent / 100 }
}

// Returns how wide each line of a centered block may be, if all its corners are to be inside.
fn Space.line_widths(self, count: Size, line_height: Int) -> List<Int> {
  require line_height > 0 and 0 < count * line_height <= @height and @width > 0
  claim result.size == count
  claim every line, width in result {
    rules.is_in_ellipse(width, reach_of(line, count, line_height), @width, @height)
  }

  List.filled_by(count, line => @chord(((2 * line + 1 - count).abs() + 1) * line_height))
}

// Returns the ellipse's width at half of `reach` from its center.
fn Space.chord(self, reach: Int) -> Int {
  require 0 < reach <= @height and @width > 0
  claim rules.is_in_ellipse(result, reach, @width, @height)

  squared = (@width * @width).mul_div(@height * @height - reach * reach, @height * @height, :floor)
  (squared else panic("a chord is no longer than the axis")).isqrt()
}

// The best way found to end a line at some stop: the stop where that line begins, and the divisions
// and the cost of all the lines so far.
data Ending { start: Size, divisions: Size = 0, cost: Int = 0 }

// Returns the stop at which each line ends, or none if the text can't fill just these lines. Fewer
// divisions come first. Then spare room costs its square, so the lines come out in proportion to
// their room and follow the oval.
fn Passage.break_at_widths(self, widths: [Int], max_divisions: Int) -> List<Size>? {
  claim if result is some(ends) {
    ends.size == widths.size
      and @is_broken_at(ends)
      and every line, end in ends { @length_of(start_of(ends, line), end) <= widths[line] }
  }

  claim if result is some(ends) and max_divisions == 0 { @keeps_words_whole(ends) }

  last = @stops.size - 1
  var room_left = widths.sum(width => width + @space_width), first_end: Size = 0
  if @stops[last].offset > room_left { return none }

  var endings: List<Map<Size, Ending>> = [Map.of_pairs([(Size(0), Ending { start: 0 })])]
  for line, width in widths {
    invariant endings.size == line + 1
    invariant every end, _ in endings[0] { end == 0 }
    invariant every done in 0..line {
      @are_endings(endings[done + 1], endings[done], widths[done], max_divisions)
    }

    // This line has to take what the later ones have no room for.
    room_left -= width + @space_width
    while @stops[last].offset - @stops[first_end].offset > room_left { first_end += 1 }

    var next = Map<Size, Ending>()
    for start, before in endings[line] {
      invariant @are_endings(next, endings[line], width, max_divisions)

      for end in max(start + 1, first_end)..last + 1 {
        invariant @are_endings(next, endings[line], width, max_divisions)

        stop = @stops[end]
        divisions = before.divisions + if stop.divides() { 1 } else { 0 }
        if divisions > max_divisions { continue }
        spare = width - @span(start, end)
        if spare < 0 {
          // The rest of a word may be narrower than a hyphen.
          if stop.divides() and spare + @hyphen_width >= 0 { continue }
          break
        }

        ending = Ending { start, divisions, cost: before.cost + spare * spare / (width + 1) }
        edit best = next.get_or_insert(end, ending)
        if (ending.divisions, ending.cost) < (best.divisions, best.cost) { best = ending }
      }
    }

    if next.is_empty() { return none }
    endings.push(next)
  }

  if not endings[widths.size].has(last) { panic("the last line leaves no text over") }
  var ends = List.filled<Size>(widths.size, 0), end: Size = last
  for line in reverse 0..widths.size {
    invariant ends.size == widths.size and endings[line].has(end)
    invariant if line == widths.size { end == last } else { ends[widths.size - 1] == last }
    invariant every done in line..widths.size {
      start = if done == line { end } else { ends[done - 1] }
      start < ends[done] < @stops.size
        and @length_of(start, ends[done]) <= widths[done]
        and (max_divisions > 0 or not @stops[ends[done]].divides())
    }

    ends[line] = end
    end = endings[line + 1][end].start
  }

  ends
}

// Returns the stop at which each line ends, using as few lines as will do.
fn Passage.break_in(self, space: Space, max_divisions: Int) -> List<Size>? {
  claim if result is some(ends) { @is_held(ends, space) }
  claim if result is some(ends) and max_divisions == 0 { @keeps_words_whole(ends) }

  if @words.is_empty() { return some([]) }
  if space.width <= 0 { return none }
  line_height = @setting.line_height()
  for count in 1..=min(space.height / line_height, @stops.size - 1) {
    // This saves working out the widths, which are all less than the axis.
    if @span(0, @stops.size - 1) > count * (space.width + @space_width) { continue }
    widths = space.line_widths(count, line_height)
    if @break_at_widths(widths, max_divisions) is some(ends) {
      prove every line, end in ends {
        rules.is_in_ellipse(
          @length_of(start_of(ends, line), end),
          reach_of(line, count, line_height),
          space.width,
          space.height,
        )
      } by {
        length_is_of_words(self, start_of(ends, line), end)
        ellipses.nearer_is_inside(
          widths[line],
          reach_of(line, count, line_height),
          space.width,
          space.height,
          @length_of(start_of(ends, line), end),
          reach_of(line, count, line_height),
        )
      }

      return ends
    }
  }

  none
}

// Returns how few divisions will make the text fit, which is 0 if nothing will.
fn Passage.fewest_divisions(self, space: Space) -> Int {
  claim if @break_in(space, 0) is not none { result == 0 }
  claim if @break_in(space, @cut_count) is not none { @break_in(space, result) is not none }

  if @cut_count == 0 or @break_in(space, 0) is not none { return 0 }
  var fewest = 0, limit: Int = @cut_count
  while limit > 0 and @break_in(space, limit) is some(ends) {
    invariant limit == @cut_count or @break_in(space, fewest) is not none

    fewest = limit
    limit = min(ends.count(end => @stops[end].divides()), limit - 1)
  }

  fewest
}

// Breaks the text for the smallest oval of the same shape, so that a short line in a large balloon
// is still rounded, with an even margin.
fn Passage.break_snugly(self, space: Space, max_divisions: Int) -> List<Size>? {
  claim if result is some(ends) { @is_held(ends, space) }
  claim if result is some(ends) and max_divisions == 0 { @keeps_words_whole(ends) }
  claim (result is none) == (@break_in(space, max_divisions) is none)

  var ends = try @break_in(space, max_divisions), too_small = 0, enough = 100
  while enough - too_small > 1 {
    invariant 0 <= too_small < enough <= 100 and @is_held(ends, space)

    percent = (too_small + enough) / 2
    if @break_in(space.scaled(percent), max_divisions) is some(found) {
      proof held_in_larger(self, found, space.scaled(percent), space)
      (ends, enough) = (found, percent)
    } else {
      too_small = percent
    }
  }

  ends
}

// Fills lines of one width with whole words, however many that takes. A wider word gets a line to
// itself.
fn Passage.wrap(self, width: Int) -> List<Size> {
  claim @is_broken_at(result) and @keeps_words_whole(result)

  var ends = List<Size>(), start: Size = 0, end: Size = 0
  for next in 1..@stops.size {
    invariant start == start_of(ends, ends.size) and start <= end < next
    invariant @keeps_words_whole(ends) and not @stops[end].divides()
    invariant end == next - 1 or @stops[next - 1].divides()

    if @stops[next].divides() { continue }
    if start < end and @span(start, next) > width {
      ends.push(end)
      start = end
    }

    end = next
  }

  if start < end { ends.push(end) }
  ends
}

fn Passage.line(self, start: Size, end: Size) -> Line {
  proved require start < end < @stops.size
  claim @is_line(result, start, end)
  claim @words_before(end)
    == if @stops[start].divides() {
      glued(@words_before(start), result.words)
    } else {
      @words_before(start) + result.words
    }

  proof length_is_of_words(self, start, end)
  (from, to) = (@stops[start], @stops[end])
  if from.word == to.word {
    return Line { words: [@words[to.word][from.rest()..to.cut]], is_divided: true }
  }

  var words: List<Text> = [@words[from.word][from.rest()..]]
  words.extend(@words[from.word + 1..to.word])
  prove rules.advance_of(words, @setting)
    == part_width(@words[from.word], from.rest(), @words[from.word].size, @setting)
      + @space_width
      + rules.advance_of(@words[from.word + 1..to.word], @setting)
  if to.divides() { words.push(@words[to.word][..to.cut]) }
  Line { words, is_divided: to.divides() }
}

fn Passage.lines_to(self, ends: [Size]) -> List<Line> {
  proved require @is_broken_at(ends)
  claim rejoined(result) == @words and are_complete(result)
  claim result.size == ends.size
  claim every at, line in result { @is_line(line, start_of(ends, at), ends[at]) }

  var lines = List<Line>(), start: Size = 0
  for at, end in ends {
    invariant lines.size == at and start == start_of(ends, at) and start < @stops.size
    invariant rejoined(lines) == @words_before(start)
    invariant every done, line in lines { @is_line(line, start_of(ends, done), ends[done]) }

    lines.push(@line(start, end))
    start = end
  }

  lines
}
