// Says in words what's wrong with a balloon or a panel.
import unicode
import ./fit { BalloonFit, PanelFit }
import ./order

// An accent by itself is shown on a dotted circle.
fn visible(char: Char) -> Text {
  if unicode.char_width(char) == 0 { "◌{char}" } else { "{char}" }
}

pub fn of_balloon(fitted: BalloonFit) -> List<Text> {
  var found = List<Text>()
  if fitted.overflow is some(overflow) {
    found.push("is too long: shorten it from {fitted.characters} to {overflow.budget} characters")
  }

  missing = fitted.missing.map(char => visible(char)).join(" ")
  for flag in fitted.flags {
    found.push(
      if flag is :missing_characters { "{flag.message}:\n“{missing}”" } else { flag.message }
    )
  }

  // This comes last, since the word may be long enough to fill the screen.
  if fitted.overflow?.too_wide_word is some(word) {
    found.push("has no line wide enough for “{word}”")
  }

  found
}

pub fn of_panel(fitted: PanelFit) -> List<Text> {
  if not fitted.is_out_of_order { return [] }
  ovals = fitted.balloons.map(balloon => balloon.oval)
  (earlier, later) =
    order.reversed_pair(ovals) else return ["has two balloons that start at the same point"]
  places = order.as_read(ovals) else return [
    "is out of order: balloon {later + 1} is read before {earlier + 1}, and no reordering will do",
  ]
  ["is out of order: its balloons read {places.map(place => "{place + 1}").join(", ")}"]
}
