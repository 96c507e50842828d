// The terms and lemmas by which lines are proved to have every word, and to be inside their oval.
part of lettering

// Twice the distance from the middle of a block to the further edge of one of its lines.
spec fn reach_of(line: Int, count: Int, line_height: Int) -> Int {
  ((2 * line + 1 - count).abs() + 1) * line_height
}

// The line at `line` runs from the stop at which the one before it ends, to its own.
spec fn start_of(ends: [Size], line: Int) -> Int {
  if line == 0 { 0 } else { ends[line - 1] }
}

// The width of the part of a word that's between two byte positions.
spec fn part_width(word: Str, from: Int, to: Int, setting: Typography) -> Int {
  claim result >= 0

  if 0 <= from <= to <= word.size and word.slice(from, to) is some(part) {
    rules.width_of(part, setting)
  } else {
    0
  }
}

spec fn Stop.is_measured_in(self, words: [Text], setting: Typography) -> Bool {
  if @word > words.size { return false }
  before = rules.advance_of(words[..@word], setting)
  if not @divides() {
    return @offset == before and @reach == before - rules.space_of(setting)
  }

  word = words.get(@word) else return false
  appears_at(word, hyphens.soft, @cut)
    and @reach == before + part_width(word, 0, @cut, setting) + rules.width_of("-", setting)
    and @offset
      == before + rules.width_of(word, setting) - part_width(word, @rest(), word.size, setting)
}

spec fn are_in_order(stops: [Stop]) -> Bool {
  every later in 0..stops.size {
    every at in 0..later {
      stops[at].word < stops[later].word
        or (stops[at].word == stops[later].word and stops[at].cut < stops[later].cut)
    }
  }
}

spec fn Passage.length_of(self, start: Int, end: Int) -> Int {
  (from, to) = (@stops[start], @stops[end])
  if from.divides() and from.word == to.word {
    part_width(@words[to.word], from.rest(), to.cut, @setting) + @hyphen_width
  } else {
    to.reach - from.offset
  }
}

// If the stop divides a word, the last of these is that word's start.
spec fn Passage.words_before(self, at: Int) -> [[u8]] {
  stop = @stops[at]
  if stop.divides() {
    @words[..stop.word] + [@words[stop.word].bytes[..stop.cut]]
  } else {
    @words[..stop.word]
  }
}

spec fn Passage.is_line(self, line: Line, start: Int, end: Int) -> Bool {
  line.words.size > 0
    and line.is_divided == @stops[end].divides()
    and rules.length_of(line.words, line.is_divided, @setting) == @length_of(start, end)
}

spec fn Passage.keeps_words_whole(self, ends: [Size]) -> Bool {
  every end in ends { end < @stops.size and not @stops[end].divides() }
}

// Lines that end at these stops hold the whole text, and none is empty.
spec fn Passage.is_broken_at(self, ends: [Size]) -> Bool {
  start_of(ends, ends.size) == @stops.size - 1
    and every line, end in ends { start_of(ends, line) < end < @stops.size }
}

spec fn Passage.is_held(self, ends: [Size], space: Space) -> Bool {
  @is_broken_at(ends) and every line, end in ends {
    rules.is_in_ellipse(
      @length_of(start_of(ends, line), end),
      reach_of(line, ends.size, @setting.line_height()),
      space.width,
      space.height,
    )
  }
}

// Each of these lines is narrow enough, and begins where one of the earlier ones ends.
spec fn Passage.are_endings(
  self,
  found: Map<Size, Ending>,
  earlier: Map<Size, Ending>,
  width: Int,
  max_divisions: Int,
) -> Bool {
  every end, ending in found {
    earlier.has(ending.start)
      and ending.start < end < @stops.size
      and @length_of(ending.start, end) <= width
      and (max_divisions > 0 or not @stops[end].divides())
  }
}

proof fn length_is_of_words(passage: Passage, start: Int, end: Int) {
  require 0 <= start < end < passage.stops.size

  spec (from, to, setting) = (passage.stops[start], passage.stops[end], passage.setting)
  spec first = passage.words[from.word]
  claim passage.length_of(start, end)
    == if from.word == to.word {
      part_width(first, from.rest(), to.cut, setting) + passage.hyphen_width
    } else {
      part_width(first, from.rest(), first.size, setting)
        + rules.advance_of(passage.words[from.word + 1..to.word], setting)
        + if to.divides() {
          passage.space_width
            + part_width(passage.words[to.word], 0, to.cut, setting)
            + passage.hyphen_width
        } else {
          0
        }
    }

  claim passage.length_of(start, end) >= 0
}

proof fn held_in_larger(passage: Passage, ends: [Size], small: Space, large: Space) {
  require passage.is_held(ends, small)
  require if small.width > 0 and small.height > 0 {
    small.width <= large.width and small.height <= large.height
  }

  claim passage.is_held(ends, large)

  prove every line, end in ends {
    rules.is_in_ellipse(
      passage.length_of(start_of(ends, line), end),
      reach_of(line, ends.size, passage.setting.line_height()),
      large.width,
      large.height,
    )
  } by {
    ellipses.larger_holds_it(
      passage.length_of(start_of(ends, line), end),
      reach_of(line, ends.size, passage.setting.line_height()),
      small.width,
      small.height,
      large.width,
      large.height,
    )
  }
}

proof fn inside_in_millimetres(
  line: Line,
  at: Int,
  count: Int,
  space: Space,
  width: Int,
  height: Int,
  size: TypeSize,
  setting: Typography,
) {
  spec pitch = setting.line_height()
  spec (across, reach, unit) = (
    rules.length_of(line.words, line.is_divided, setting),
    reach_of(at, count, pitch),
    254 * size.units,
  )

  require across >= 0, rules.is_in_ellipse(across, reach, space.width, space.height)
  require space.width * unit <= width * 7_200_000, space.height * unit <= height * 7_200_000

  claim rules.is_line_inside(line.words, line.is_divided, at, count, width, height, size, setting)

  spec (a, b) = (width * 7_200_000, height * 7_200_000)
  ellipses.holds_in_any_unit(across, reach, space.width, space.height, unit)
  ellipses.larger_holds_it(
    across * unit,
    reach * unit,
    space.width * unit,
    space.height * unit,
    a,
    b,
  )

  // Neither the line's top nor its bottom is further from the center than its reach.
  ellipses.nearer_is_inside(
    across * unit,
    reach * unit,
    a,
    b,
    across * unit,
    (2 * at - count) * pitch * unit,
  )
  ellipses.nearer_is_inside(
    across * unit,
    reach * unit,
    a,
    b,
    across * unit,
    (2 * at + 2 - count) * pitch * unit,
  )
}
