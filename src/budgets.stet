// Finds how much of a text that's too long can be made to fit in a balloon's room.
import unicode
import ./geometry { Oval }
import ./growth { Room }
import ./hyphens
import ./lettering { Passage }
import ./seeds { Seed }

// This many characters from the start of a text fit in the oval.
pub data Start { characters: Size, oval: Oval }

// Finds a start that fits although one more character wouldn't. The search begins from one that
// fits, and a length that's known not to.
fn bisect(room: Room, seed: Seed, known: Start, limit: Size) -> Start {
  claim result.oval == known.oval or room.is_respected(seed.placed, seed.tail, result.oval)

  var fitting = known, too_many = limit
  while too_many - fitting.characters > 1 {
    middle = (fitting.characters + too_many) / 2
    if seed.grown_for(seed.passage.first_characters(middle), room) is some(oval) {
      fitting = Start { characters: middle, oval }
    } else {
      too_many = middle
    }
  }

  fitting
}

// Returns the fewest whole words that can't be made to fit, among the starts up to this one.
fn first_misfit(room: Room, seed: Seed, longest: Start) -> Size? {
  var found: Size? = none, oval = longest.oval
  within = unicode.first_graphemes(seed.passage.text(), longest.characters).words().count()
  for count in reverse 1..within {
    words = seed.passage.first_words(count)
    shrunk = room.shrink(seed.placed, seed.tail, words, seed.type_size, oval)
    if (shrunk else seed.grown_for(words, room)) is some(grown) {
      oval = grown
    } else {
      found = count
    }
  }

  found
}

// Lines are centered, so fewer words may not fit where more do: a long word can lose its place in
// the middle. People cut at a whole word, so this stops short of the first that won't do.
pub fn longest_start(room: Room, seed: Seed) -> Start {
  claim room.is_respected(seed.placed, seed.tail, result.oval)

  nothing = Start { characters: 0, oval: seed.placed }
  longest = bisect(room, seed, nothing, seed.passage.characters())
  count = first_misfit(room, seed, longest) else return longest
  words = seed.passage.first_words(count - 1)
  oval = seed.grown_for(words, room) else panic("no shorter start is a misfit")
  known = Start { characters: words.characters(), oval }
  bisect(room, seed, known, seed.passage.first_words(count).characters())
}

// A text that's cut just after a soft hyphen in the editor keeps the |, which does take room. If
// there's none for it, the budget leaves the soft hyphen out.
pub fn budget_for(room: Room, seed: Seed, longest: Start) -> Size {
  (text, fitting) = (seed.passage.text(), longest.characters)
  start = unicode.first_graphemes(text, fitting).strip_suffix(hyphens.soft) else return fitting
  if not hyphens.cuts_in(text).has(start.size) { return fitting }
  with_bar = Passage("{start}|", seed.passage.setting)
  if seed.grown_for(with_bar, room) is not none { fitting } else { fitting - 1 }
}
