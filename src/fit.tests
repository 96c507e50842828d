// Examples of how a page is fitted and flagged.
import ./fitting { first_panel, german, one_panel, place, retype, stop_growth, text_of }
import ./hyphens
import ./samples { conversation, demo_german, long_german, rowing, saying, strip, short_german }
import ./shapes { oval, point, rect }

test "the original fits as it was placed" {
  panel = fit_page(conversation(), Language { code: "en" })[0]
  expect panel.balloons.map(balloon => balloon.oval) == [oval(14, 12, 22, 12), oval(50, 14, 20, 12)]
  expect not panel.is_out_of_order and not panel.balloons.any(balloon => balloon.needs_attention())
}

test "one translation grows to fit, and the other is kept whole and given a budget" {
  [first, second] = first_panel(conversation()).balloons else panic("there are two")
  expect first.oval != oval(14, 12, 22, 12) and not first.needs_attention()
  expect text_of(second) == long_german and second.characters == 150
  expect second.overflow == Overflow { budget: 91, too_wide_word: none }
  expect first.oval.box.top == 11 and second.oval.box.top == 10  // They're still on one row.
}

test "a balloon that may not grow gets the budget of its own oval" {
  var page = conversation()
  stop_growth(edit page, 0)
  fitted = first_panel(page).balloons[0]
  expect fitted.oval == oval(14, 12, 22, 12) and fitted.overflow?.budget == 37
}

test "a panel is flagged only in the language whose balloons are out of order" {
  var page = conversation()
  retype(edit page, 1, "Los!")
  place(edit page, 1, oval(50, 7, 20, 12))
  expect first_panel(page).is_out_of_order
  expect not fit_page(page, Language { code: "en" })[0].is_out_of_order
}

// Takes each balloon's left and top, in the order of the script.
fn fit_strip(corners: [(Int, Int)], text: Str = "Hi.") -> PanelFit {
  balloons =
    corners.map(((left, top)) => saying(oval(left, top, 24, 12), point(left + 12, 70), "", text))
  first_panel(strip(balloons))
}

test "balloons whose tops are less than 4 mm apart are read from the left" {
  expect fit_strip([(80, 20), (20, each(21, 23))]).is_out_of_order
  expect not fit_strip([(20, 21), (80, 20)]).is_out_of_order
  expect not fit_strip([(80, 20), (20, 24)]).is_out_of_order
  expect fit_strip([(20, 24), (80, 20)]).is_out_of_order
}

// Each is read before the next, but the third is read before the first.
test "three balloons that climb to the right are flagged in any order of the script" {
  var corners: List<(Int, Int)> = [(20, 26), (60, 23), (100, 20)]
  corners.swap(0, each(0..3))
  corners.swap(1, each(1..3))
  expect fit_strip(corners).is_out_of_order
}

test "two balloons on one row grow, and are still read from the left" {
  text = "Der Leuchtturm ist erloschen, und um neun Uhr soll die Fähre hier ankommen."
  panel = fit_strip([(20, 21), (80, 20)], text)
  [first, second] = panel.balloons else panic("there are two")
  expect first.oval != oval(20, 21, 24, 12) and second.oval != oval(80, 20, 24, 12)
  expect first.overflow is none and second.overflow is none
  expect not panel.is_out_of_order and second.oval.box.top >= first.oval.box.top - 3
}

fn flags_when_placed(shape: Oval, text: Str = "Ja.") -> List<Flag> {
  var page = conversation()
  retype(edit page, 0, text)
  place(edit page, 0, shape)
  first_panel(page).balloons[0].flags
}

test "a badly placed balloon is flagged" {
  expect flags_when_placed(oval(14, 12, 22, 12), " ") == [:no_text]
  expect flags_when_placed(oval(30, 23, 18, 14)) == [:covers_face, :tail_hidden]
  expect flags_when_placed(oval(9, 12, 22, 12)) == [:leaves_panel]
  expect flags_when_placed(oval(32, 12, 22, 12)) == [:overlaps_balloon]
  expect flags_when_placed(oval(14, 20, 22, 12)) == [:tail_hidden]
  expect flags_when_placed(oval(80, 35, 22, 12)) == [:leaves_panel, :tail_crosses_face]
}

fn lone_balloon(text: Str) -> Page {
  strip([saying(oval(20, 20, 24, 12), point(32, 70), "", text)])
}

test "a balloon that's placed over an inset's border has no flag" {
  var page = lone_balloon("Hi")
  page.panels.push(Panel { frame: rect(30, 15, 40, 40) })
  expect not first_panel(page).balloons[0].needs_attention()
}

test "a lone soft hyphen is a text, and a lone zero-width space isn't" {
  expect first_panel(lone_balloon("\u{ad}")).balloons[0].flags == []
  expect first_panel(lone_balloon("\u{200b}")).balloons[0].flags == [:no_text]
}

// Word processors put these where a line was broken with Shift-Enter.
test "a pasted line break counts as a space" {
  var page = conversation()
  retype(edit page, 0, short_german.replace(", ", each(",\u{b}", ",\u{2028}")))
  expect first_panel(page) == first_panel(conversation())
}

test "a balloon with nothing but a no-break space has no text" {
  expect flags_when_placed(oval(14, 12, 22, 12), "\u{a0}") == [:no_text]
}

// All of Unicode's white space is in its first plane.
fn chars_where(passes: fn(Char) -> Bool) -> List<Char> {
  List.filled_by(0x1_0000, code => u32(code)).filter_map(code => Char.of(code)).filter(passes)
}

test "every kind of white space parts two words, apart from no-break and thin spaces" {
  var page = conversation()
  for space in chars_where(char => char.is_space()) {
    retype(edit page, 0, "{space}Na{space}gut{space}")
    words = first_panel(page).balloons[0].lines.flat_map(line => line.words)
    if "\u{a0}\u{2007}\u{202f}\u{2009}\u{200a}".contains("{space}") {
      expect words == ["{space}Na{space}gut{space}"]
    } else {
      expect words == ["Na", "gut"]
    }
  }
}

test "every text that's blank is flagged" {
  for blank in chars_where(char => "{char}".is_blank()) {
    expect flags_when_placed(oval(14, 12, 22, 12), "{blank} {blank}") == [:no_text]
    expect flags_when_placed(oval(14, 12, 22, 12), "{blank} ! {blank}") == []
  }
}

test "a balloon doesn't grow over its own tail, however short that is" {
  balloons = [saying(oval(30, 20, 20, 10), point(48, 29), "", rowing)]
  fitted = first_panel(one_panel(rect(10, 10, 73, 77), balloons)).balloons[0]
  expect fitted.overflow is none and fitted.flags == []
}

test "a balloon doesn't grow over another's tail that passes just beside it" {
  balloons = [
    saying(oval(9, 1, 4, 15), point(0, 0), "", "déjà"),
    saying(oval(32, 1, 12, 12), point(0, 0), "", "Ja."),
  ]
  [first, second] =
    first_panel(one_panel(rect(1, 1, 70, 60), balloons)).balloons else panic("there are two")
  expect second.tail.path().all(point => balloons[0].oval.has(point) or not first.oval.has(point))
}

// Growing away from the face in its corner would lay bare the part of the tail that crosses it.
test "a balloon doesn't uncover a face that its tail runs across" {
  balloons = [saying(oval(30, 20, 20, 10), point(60, 40), "", rowing)]
  page = one_panel(rect(10, 0, 73, 77), balloons, [rect(44, 29, 1, 1)])
  expect not first_panel(page).balloons[0].flags.has(:tail_crosses_face)
}

test "a balloon grows less, and has a larger budget, for a word that may be divided" {
  var page = strip([saying(oval(40, 30, 24, 12), point(52, 70), "", "")])
  draft = "Donau|dampf|schiff|fahrts|gesell|schafts|kapitän"
  retype(edit page, 0, draft.replace("|", ""))
  expect first_panel(page).balloons[0].oval.box.width > 48
  retype(edit page, 0, hyphens.from_editor(draft))
  expect first_panel(page).balloons[0].oval.box.width < 28

  page.panels[0].frame = rect(40, 30, 24, 12)
  expect first_panel(page).balloons[0].overflow?.budget is some(budget) and budget > 28
  retype(edit page, 0, draft.replace("|", ""))
  expect first_panel(page).balloons[0].overflow?.budget == 17
}

test "a balloon takes more than its share where that lets every line fit" {
  page = one_panel(rect(10, 10, 56, 14), [
    saying(oval(10, 10, 20, 10), point(10, 40), "", "Der Donaudampfschifffahrtskapitän"),
    saying(oval(54, 12, 12, 10), point(60, 40), "", "Ja, ganz genau der!"),
  ])
  [first, second] = first_panel(page).balloons else panic("there are two")
  expect first.overflow is none and second.overflow is none
  expect first.oval.box.right() > 42 and second.oval != oval(54, 12, 12, 10)
}

test "an answer on the left stays well below the balloon that it answers" {
  balloons = [
    saying(oval(60, 10, 20, 10), point(70, 50), "", "Ja?"),
    saying(oval(15, 16, 20, 10), point(5, 21), "", long_german),
  ]
  page = Page { width: 90, height: 90, panels: [Panel { frame: rect(0, 0, 90, 60), balloons }] }
  fitted = first_panel(page).balloons[1]
  expect fitted.overflow is none and fitted.oval.box.top == 14
}

test "a balloon doesn't grow over an inset panel" {
  balloons = [saying(oval(20, 20, 20, 10), point(30, 58), "", long_german)]
  inset = Panel { frame: rect(41, 0, 40, 60) }
  page = Page {
    width: 90,
    height: 90,
    panels: [Panel { frame: rect(0, 0, 90, 60), balloons }, inset],
  }

  fitted = first_panel(page).balloons[0]
  expect fitted.overflow is none and fitted.oval.box.right() <= 41
}

test "a balloon in a corner stops growing early, and fits once it's moved further in" {
  cornered = first_panel(strip([saying(oval(10, 10, 20, 10), point(30, 85), "", demo_german)]))
  expect cornered.balloons[0].oval == oval(10, 10, 36, 25)
  expect cornered.balloons[0].overflow?.budget == 156

  moved = first_panel(strip([saying(oval(11, 11, 20, 10), point(30, 85), "", demo_german)]))
  expect moved.balloons[0].oval == oval(10, 10, 46, 23) and moved.balloons[0].overflow is none
}
