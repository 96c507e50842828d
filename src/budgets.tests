// Examples of the budget that a line gets, and of how it holds.
import random
import unicode
import ./comic { Page, Panel }
import ./fit { fit_page }
import ./fitting {
  cuts_within, expect_budgets_hold, first_panel, german, one_panel, retype, stop_growth, text_of,
}
import ./hyphens
import ./lettering { Passage }
import ./samples { rowing, saying, strip }
import ./shapes { oval, point, rect }
import ./speech { Word, sentence }

type Side = Int where 4 <= it <= 24

test "a budget stops short of a word at which the line would still be too long" {
  text = "Das ist selbstverständlich ausgeschlossen, Herr Kapitän."
  var page =
    one_panel(rect(10, 10, 73, 77), [saying(oval(20, 20, 22, 17), point(30, 60), "", text)])
  stop_growth(edit page, 0)
  expect first_panel(page).balloons[0].overflow?.budget == 25
  expect_budgets_hold(page, german)
}

test "a budget ends on a soft hyphen only if the | that's left in the editor fits" {
  var page = strip([saying(oval(40, 30, 24, 5), point(52, 70), "", "")]), kept = 0, left_out = 0
  stop_growth(edit page, 0)
  for count in 1..40 {
    draft = "{"i".repeat(count)}|{"W".repeat(20)}"
    retype(edit page, 0, hyphens.from_editor(draft))
    budget = first_panel(page).balloons[0].overflow?.budget else panic("it's too long")
    if budget == count + 1 { kept += 1 }
    if budget == count { left_out += 1 }
    for length in [budget, budget + 1] {
      retype(edit page, 0, hyphens.from_editor(draft[..length]))
      expect (first_panel(page).balloons[0].overflow is none) == (length == budget)
    }
  }

  expect kept > 0 and left_out > 0
}

test "cutting a line at any word within its budget leaves its neighbor fitting" {
  text = "Der Leuchtturm ist erloschen, und um neun Uhr soll die Fähre hier ankommen, wenn das Wetter es zulässt."
  page = one_panel(rect(10, 10, 44, 23), [
    saying(oval(12, 12, 20, 10), point(22, 33), "", text),
    saying(oval(38, 14, 16, 10), point(46, 33), "", rowing),
  ])
  [first, second] = first_panel(page).balloons else panic("there are two")
  expect first.overflow?.budget == 71 and second.overflow is none
  expect cuts_within(text, 71).any(cut => cut.ends_with("Fähre hier"))
  expect_budgets_hold(page, german)
}

test "a lone balloon's budget isn't a character lower than it has to be" (
  words: [Word; 20],
  height: Side,
) {
  var page = one_panel(rect(0, 0, 30, height), [
    saying(oval(2, 0, 12, 4), point(8, 60), "", sentence(words)),
  ])
  budget = first_panel(page).balloons[0].overflow?.budget else return
  retype(edit page, 0, unicode.first_graphemes(sentence(words), budget + 1))
  expect first_panel(page).balloons[0].overflow is not none
}

// The first balloon was placed across the inset's border, so the two compete for room.
test "cutting a line to its budget leaves an inset's balloon fitting" {
  text = "Geschwindigkeit, Kapitän, mehr Geschwindigkeit, sonst kommen wir vielleicht erst nach der Fähre beim Leuchtturm an!"
  inset = Panel {
    frame: rect(44, 15, 33, 29),
    balloons: [
      saying(
        oval(46, 30, 22, 10),
        point(64, 44),
        "",
        "Ist die Geschwindigkeit denn wirklich so wichtig?",
      ),
    ],
  }

  var page = one_panel(rect(10, 10, 80, 46), [saying(oval(69, 29, 13, 9), point(51, 56), "", text)])
  page.panels.push(inset)
  before = fit_page(page, german)
  expect before[0].balloons[0].overflow is not none and before[1].balloons[0].overflow is none
  expect_budgets_hold(page, german)
}

// Its first two words need a larger oval than all five do, and no smaller one gets past the faces.
fn believing() -> Page {
  text = "glaube selbstverständlich darüber nicht ist"
  balloons = [saying(oval(87, 167, 17, 10), point(112, 180), "", text)]
  Page {
    width: 170,
    height: 260,
    panels: [Panel { frame: rect(87, 155, 77, 31), balloons }],
    faces: [rect(104, 177, 10, 8), rect(101, 178, 10, 8)],
  }
}

test "a line that fits the oval that was grown for its start has no budget" {
  fitted = first_panel(believing()).balloons[0]
  expect fitted.oval == oval(87, 157, 22, 20)
  expect fitted.overflow is none and fitted.flags == []
}

// The first text only fits in the oval of one of its starts, and the other two are too long.
fn with_neighbor_at(left: Int, top: Int) -> Page {
  too_long = "Ja " + "W".repeat(40)
  balloons = [
    saying(oval(2, 6, 17, 9), point(24, 15), "", "glaube Geschwindigkeit ist darüber"),
    saying(oval(left, top, 12, 6), point(left + 14, top + 3), "", too_long),
    saying(oval(36, 50, 12, 6), point(50, 53), "", too_long),
  ]
  one_panel(rect(0, 0, 53, 58), balloons, [rect(19, 11, 10, 8)])
}

test "a balloon doesn't grow into a fit that cutting its neighbors would take away" {
  fitted = first_panel(with_neighbor_at(18, 38)).balloons[0]
  expect fitted.oval == oval(2, 6, 17, 9) and fitted.overflow is not none
}

test "budgets hold, and are needed, beside a line that fits in the oval of one of its starts" {
  var rng = random.new(1), fitting = 0
  for left in 0..40 by 4 {
    for top in 26..50 by 4 {
      var lasting = believing()
      lasting.panels[0].frame = rect(87, 155, 77, 80)
      lasting.panels[0].balloons.push(
        saying(oval(87 + left, 175 + top, 12, 6), point(160, 230), "", "Ja " + "W".repeat(40))
      )
      for page in [with_neighbor_at(left, top), lasting] {
        expect_budgets_hold(page, german, rng.below(1000))
        fitted = first_panel(page).balloons[0]
        expect (fitted.overflow is none)
          == Passage(text_of(fitted)).fits(fitted.oval.box.width, fitted.oval.box.height, 7)
        if fitted.overflow is none { fitting += 1 }
      }
    }
  }

  expect fitting >= 60
}
