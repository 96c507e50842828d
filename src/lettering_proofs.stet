// The terms and lemmas by which lines that fit are proved to be inside their oval.
part of lettering

// Twice the distance from the middle of a block to the further edge of one of its lines.
spec fn reach_of(line: Int, count: Int, line_height: Int) -> Int {
  ((2 * line + 1 - count).abs() + 1) * line_height
}

// The line at `line` runs from the stop at which the one before it ends, to its own.
spec fn start_of(ends: [Size], line: Int) -> Int {
  if line == 0 { 0 } else { ends[line - 1] }
}

spec fn Passage.length_of(self, start: Int, end: Int) -> Int {
  @stops[end].offset - @stops[start].offset - @space_width
}

// Lines that end at these stops hold the whole text, and none is empty.
spec fn Passage.is_broken_at(self, ends: [Size]) -> Bool {
  start_of(ends, ends.size) == @stops.size - 1
    and every line, end in ends { start_of(ends, line) < end < @stops.size }
}

spec fn Passage.is_held(self, ends: [Size], space: Space) -> Bool {
  @is_broken_at(ends) and every line, end in ends {
    rules.is_in_ellipse(
      @length_of(start_of(ends, line), end),
      reach_of(line, ends.size, @setting.line_height()),
      space.width,
      space.height,
    )
  }
}

// Each of these lines is narrow enough, and begins where one of the earlier ones ends.
spec fn Passage.are_endings(
  self,
  found: Map<Size, Ending>,
  earlier: Map<Size, Ending>,
  width: Int,
) -> Bool {
  every end, ending in found {
    earlier.has(ending.start)
      and ending.start < end < @stops.size
      and @length_of(ending.start, end) <= width
  }
}

proof fn length_is_of_words(passage: Passage, start: Int, end: Int) {
  require 0 <= start < end < passage.stops.size

  spec words = passage.words[passage.stops[start].word..passage.stops[end].word]
  claim passage.length_of(start, end)
    == rules.advance_of(words, passage.setting) - passage.space_width
  claim passage.length_of(start, end) >= 0
}

proof fn held_in_larger(passage: Passage, ends: [Size], small: Space, large: Space) {
  require passage.is_held(ends, small)
  require if small.width > 0 and small.height > 0 {
    small.width <= large.width and small.height <= large.height
  }

  claim passage.is_held(ends, large)

  prove every line, end in ends {
    rules.is_in_ellipse(
      passage.length_of(start_of(ends, line), end),
      reach_of(line, ends.size, passage.setting.line_height()),
      large.width,
      large.height,
    )
  } by {
    ellipses.larger_holds_it(
      passage.length_of(start_of(ends, line), end),
      reach_of(line, ends.size, passage.setting.line_height()),
      small.width,
      small.height,
      large.width,
      large.height,
    )
  }
}

proof fn inside_in_millimetres(
  words: [Text],
  at: Int,
  count: Int,
  space: Space,
  width: Int,
  height: Int,
  size: TypeSize,
  setting: Typography,
) {
  spec pitch = setting.line_height()
  spec (across, reach, unit) = (
    rules.advance_of(words, setting) - rules.space_of(setting),
    reach_of(at, count, pitch),
    254 * size.units,
  )

  require across >= 0, rules.is_in_ellipse(across, reach, space.width, space.height)
  require space.width * unit <= width * 7_200_000, space.height * unit <= height * 7_200_000

  claim rules.is_line_inside(words, at, count, width, height, size, setting)

  spec (a, b) = (width * 7_200_000, height * 7_200_000)
  ellipses.holds_in_any_unit(across, reach, space.width, space.height, unit)
  ellipses.larger_holds_it(
    across * unit,
    reach * unit,
    space.width * unit,
    space.height * unit,
    a,
    b,
  )

  // Neither the line's top nor its bottom is further from the center than its reach.
  ellipses.nearer_is_inside(
    across * unit,
    reach * unit,
    a,
    b,
    across * unit,
    (2 * at - count) * pitch * unit,
  )
  ellipses.nearer_is_inside(
    across * unit,
    reach * unit,
    a,
    b,
    across * unit,
    (2 * at + 2 - count) * pitch * unit,
  )
}
