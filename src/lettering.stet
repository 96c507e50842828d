// A text's centered lines in an oval, and whether they fit. Its parts do the measuring and the
// breaking, in the font's units.
part lettering_measuring, lettering_breaking, lettering_proofs

import unicode
import ./ellipses
import ./font { TypeSize }
import ./hyphens
import ./missing_characters
import ./rules
import ./typography { Typography }
import ./white_space

// If a line is divided, the last of its words goes on in the next line, and neither of them has the
// soft hyphen that was between.
pub data Line { words: List<Text>, is_divided: Bool }

pub fn Line.text(self) -> Text {
  @words.join(" ") + if @is_divided { "-" } else { "" }
}

// Returns the lettering on one line, with each divided word joined again.
pub fn run_on(lines: [Line]) -> Text {
  var text = ""
  for at, line in lines {
    if at > 0 {
      text += if lines[at - 1].is_divided { hyphens.soft } else { " " }
    }

    text += line.words.join(" ")
  }

  text
}

// The words of these lines, once each divided one is joined again by a soft hyphen.
pub spec fn rejoined(lines: [Line]) -> [[u8]] {
  last = lines.last() else return []
  before = rejoined(lines[..lines.size - 1])
  if lines.size > 1 and lines[lines.size - 2].is_divided {
    glued(before, last.words)
  } else {
    before + last.words
  }
}

spec fn glued(before: [[u8]], after: [[u8]]) -> [[u8]] {
  if before.size == 0 or after.size == 0 { return [] }
  before[..before.size - 1] + [before[before.size - 1] + hyphens.soft + after[0]] + after[1..]
}

pub spec fn are_whole(lines: [Line]) -> Bool {
  every line in lines { not line.is_divided }
}

// No line is empty, and the last isn't divided, so each hyphen has a word that goes on after it.
pub spec fn are_complete(lines: [Line]) -> Bool {
  every at, line in lines {
    line.words.size > 0 and not (line.is_divided and at == lines.size - 1)
  }
}

// These are all of the text's words, whole and in order, in capitals if the setting has them.
pub spec fn is_lettering_of(words: [[u8]], text: Str, setting: Typography) -> Bool {
  typed = white_space.plain(text).words().list()
  words.size == typed.size and every at, word in typed { words[at] == setting.lettered(word) }
}

pub spec fn are_inside(
  lines: [Line],
  width: Int,
  height: Int,
  size: TypeSize,
  setting: Typography,
) -> Bool {
  every at, line in lines {
    rules.is_line_inside(line.words, line.is_divided, at, lines.size, width, height, size, setting)
  }
}

// Returns whether the text fits in an oval of this many millimetres, divided if need be.
pub fn Passage.fits(self, width: Int, height: Int, size: TypeSize) -> Bool {
  @break_in(space_in(width, height, size), @cut_count) is not none
}

pub fn Passage.fits_whole(self, width: Int, height: Int, size: TypeSize) -> Bool {
  @break_in(space_in(width, height, size), 0) is not none
}

// This is `fits`, unless a divided word's hyphen would be the balloon's only missing character.
// Then the words have to fit whole. Growth goes by this, since it may cause no flag.
pub fn Passage.fits_without_new_flag(self, width: Int, height: Int, size: TypeSize) -> Bool {
  if @lacks_only_hyphen { @fits_whole(width, height, size) } else { @fits(width, height, size) }
}

// Returns the lines for an oval of this many millimetres. If the text doesn't fit, they spill over.
pub fn Passage.lines(
  self,
  width: Int,
  height: Int,
  size: TypeSize,
  may_divide: Bool = true,
) -> List<Line> {
  spec is_fitting = @fits_whole(width, height, size) or (may_divide and @fits(width, height, size))
  claim rejoined(result) == @words and are_complete(result)
  claim if is_fitting { are_inside(result, width, height, size, @setting) }
  claim if @fits_whole(width, height, size) or not may_divide { are_whole(result) }

  space = space_in(width, height, size)
  divisions = if may_divide { @fewest_divisions(space) } else { 0 }
  ends = @break_snugly(space, divisions) else @wrap(space.width)
  lines = @lines_to(ends)
  prove every at, line in lines {
    if is_fitting {
      rules.is_line_inside(
        line.words, line.is_divided, at, lines.size, width, height, size, @setting,
      )
    }
  } by {
    length_is_of_words(self, start_of(ends, at), ends[at])
    inside_in_millimetres(line, at, lines.size, space, width, height, size, @setting)
  }

  lines
}

// Returns the widest word that doesn't fit the oval alone, even when divided, as it was typed. It
// needs another soft hyphen or another word, however short the rest of the text is made.
pub fn Passage.too_wide_word(self, width: Int, height: Int, size: TypeSize) -> Text? {
  widths = @words.map(word => @setting.width_of(word))
  widest_first = List.filled_by(widths.size, at => at).sorted_by(at => -widths[at])
  for at in widest_first {
    alone = Passage(@typed[at], @setting)
    if not alone.fits(width, height, size) { return @typed[at] }
    if alone.cut_count == 0 { break }  // It fits whole, so the narrower ones do too.
  }

  none
}
