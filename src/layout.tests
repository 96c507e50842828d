import ./samples { conversation }
import ./shapes { oval, point, rect }

const english = Edition { code: "en", is_original: true }
const german = Edition { code: "de", is_original: false }

test "new panels fill the page in rows" {
  var page = Page { width: 170, height: 260 }
  for _ in 0..3 { _ = add_panel(edit page) }
  expect page.panels.map(panel => panel.frame)
    == [rect(10, 10, 73, 77), rect(87, 10, 73, 77), rect(10, 91, 73, 77)]
}

test "a new balloon points at the selected face, or else the nearest" {
  var page = conversation()
  page.panels[0].balloons.clear()
  expect add_balloon(edit page, 0, :face(1), id: 0) == :balloon(0, 0)
  expect add_balloon(edit page, 0, :panel(0), id: 1) == :balloon(0, 1)
  expect page.panels[0].balloons.map(balloon => balloon.speaker) == [point(62, 39), point(62, 39)]
}

test "new things are on the page, however small it is" (
  width: geometry.Extent,
  height: geometry.Extent,
) {
  var page = Page { width, height }
  for _ in 0..4 {
    panel = add_panel(edit page)
    face = add_face(edit page, panel)
    for selected in [panel, face, panel, face] {
      _ = add_balloon(edit page, page.panels.size - 1, selected, id: items(page).size)
    }
  }

  expect page.holds_everything()
}

test "a tail goes round the panel's faces" {
  var page = conversation()
  expect next_face(page, 0, point(25, 40)) == point(62, 39)
  expect next_face(page, 0, point(62, 39)) == point(25, 40)
  page.faces.clear()
  expect next_face(page, 0, point(25, 40)) is none
}

test "a balloon that's moved in a translation stays where it was in the others" {
  moved = nudged(conversation(), :balloon(0, 0), german, :move, 2, 0) else panic("there's room")
  expect outline(moved, :balloon(0, 0), "de") == rect(16, 12, 22, 12)
  expect outline(moved, :balloon(0, 0), each("en", "fr")) == rect(14, 12, 22, 12)

  resized = nudged(moved, :balloon(0, 0), english, :size, 0, 3) else panic("there's room")
  expect outline(resized, :balloon(0, 0), "de") == rect(16, 12, 22, 12)
  expect outline(resized, :balloon(0, 0), each("en", "fr")) == rect(14, 12, 22, 15)
}

test "a tail that's aimed in a translation stays where it was in the others" {
  var page = nudged(conversation(), :balloon(0, 0), german, :tail, 2, 0) else panic("there's room")
  face = next_face(page, 0, point(62, 40)) else panic("it has faces")
  page.panels[0].balloons[1].aim(german, face)
  balloons = page.panels[0].balloons
  expect balloons.map(balloon => balloon.aimed_at("de")) == [point(27, 40), point(25, 40)]
  expect balloons.map(balloon => balloon.aimed_at("en")) == [point(25, 40), point(62, 40)]
}

test "nothing can be pushed off the page, or shrunk to nothing" {
  expect nudged(conversation(), :face(0), english, :move, -16, 0) is none
  expect nudged(conversation(), :face(0), english, :size, -20, 0) is none
  expect nudged(conversation(), :balloon(0, 0), german, :tail, 146, 0) is none
  expect nudged(conversation(), :page, english, :size, -96, 0) is none
  expect nudged(conversation(), :page, english, :size, -95, 0)?.width == 75
}

test "reordering changes the script, and leaves the balloons where they are" {
  var page = conversation()
  expect reorder(edit page, :balloon(0, 0), -1) is none
  expect reorder(edit page, :balloon(0, 0), 1) == :balloon(0, 1)
  expect page.panels[0].balloons.map(balloon => balloon.oval)
    == [oval(50, 14, 20, 12), oval(14, 12, 22, 12)]
}

test "removing an item selects the one before it" {
  var page = conversation()
  expect remove(edit page, :face(0)) == :balloon(0, 1)
  expect remove(edit page, :panel(0)) == :page
  expect items(page) == [:page, :face(0)]
}
