// The rules of growth, order and budgets, in generated panels.
import random
import ./comic { Page, Panel }
import ./fitting { expect_budgets_hold, first_panel, german, one_panel, stop_growth, text_of }
import ./geometry { Oval, Rect }
import ./samples { saying }
import ./shapes { any_point_in, is_in_ellipse, oval, point, rect }
import ./speech { Word, sentence }

// A generated panel is 70 by 60 mm. It's crowded, and some things stick out of it.
type Place = Int where 0 <= it <= 60
type Side = Int where 4 <= it <= 24
type Height = Int where 1 <= it <= 24
data Outline { left: Place, top: Place, width: Side, height: Height }
data Speech { outline: Outline, x: Place, y: Place, words: List<Word> }
data Scene { faces: [Outline?; 3], speeches: [Speech; 3] }

fn Outline.rect(self) -> Rect { rect(@left, @top, @width, @height) }

fn Scene.page(self) -> Page {
  balloons = @speeches.map(
    speech => saying(
      Oval { box: speech.outline.rect() },
      point(speech.x, speech.y),
      "",
      sentence(speech.words),
    )
  )
  faces = @faces.filter_map(face => face.map(outline => outline.rect()))
  Page { width: 90, height: 90, panels: [Panel { frame: rect(1, 1, 70, 60), balloons }], faces }
}

fn expect_harmless_growth(scene: Scene) {
  page = scene.page()
  fitted = first_panel(page).balloons
  for index, balloon in fitted {
    expect text_of(balloon) == sentence(scene.speeches[index].words)
    if balloon.oval.box == scene.speeches[index].outline.rect() { continue }

    box = balloon.oval.box
    expect box.left >= 1 and box.top >= 1 and box.right() <= 71 and box.bottom() <= 61
    expect not page.faces.any(
      face => any_point_in(face, (x, y) => is_in_ellipse(balloon.oval, x, y))
    )
    for at, other in fitted {
      expect at == index
        or not any_point_in(
          box,
          (x, y) => is_in_ellipse(balloon.oval, x, y) and is_in_ellipse(other.oval, x, y),
        )
    }
  }
}

// The panel is flagged just when its balloons were out of order before they grew.
fn expect_true_order_flag(scene: Scene) {
  is_in_order = [(0, 1), (1, 2), (0, 2)].all(((earlier, later)) => {
    (a, b) = (scene.speeches[earlier].outline, scene.speeches[later].outline)
    if (a.top - b.top).abs() < 4 { (a.left, a.top) < (b.left, b.top) } else { a.top < b.top }
  })

  expect first_panel(scene.page()).is_out_of_order == not is_in_order
}

// Each flag would be there with growth off too, and growth hides no part of another's tail.
fn expect_no_flag_from_growth(scene: Scene) {
  var page = scene.page()
  grown = first_panel(page).balloons
  for at in 0..grown.size { stop_growth(edit page, at) }
  for index, placed in first_panel(page).balloons {
    expect grown[index].flags.all(flag => placed.flags.has(flag))
    for at, other in grown {
      expect at == index
        or other.tail.path()
          .all(point => placed.oval.has(point) or not grown[index].oval.has(point))
    }
  }
}

fn expect_rules_hold(scene: Scene) {
  expect_harmless_growth(scene)
  expect_no_flag_from_growth(scene)
  expect_true_order_flag(scene)
  expect_budgets_hold(scene.page(), german)
}

test "the rules hold in any panel" (scene: Scene) { expect_rules_hold(scene) }

fn random_outline(edit rng: random.Rng) -> Outline {
  Outline {
    left: rng.below(56),
    top: rng.below(48),
    width: 8 + rng.below(12),
    height: 6 + rng.below(8),
  }
}

fn random_speech(edit rng: random.Rng) -> Speech {
  words = List.filled_by(rng.below(20), _ => Word.all[rng.below(Word.all.size)])
  Speech { outline: random_outline(edit rng), x: rng.below(61), y: rng.below(61), words }
}

// Generated scenes mostly pile everything into one corner, where nothing can grow.
test "the rules hold in panels where many balloons grow" {
  set_time_limit(120s)
  var rng = random.new(1), grown_to_fit = 0, grown_in_vain = 0
  for _ in 0..300 {
    scene = Scene {
      faces: [random_outline(edit rng), random_outline(edit rng), none],
      speeches: [random_speech(edit rng), random_speech(edit rng), random_speech(edit rng)],
    }

    expect_rules_hold(scene)
    for index, balloon in first_panel(scene.page()).balloons {
      if balloon.oval.box == scene.speeches[index].outline.rect() { continue }
      if balloon.overflow is none { grown_to_fit += 1 } else { grown_in_vain += 1 }
    }
  }

  expect grown_to_fit > 100 and grown_in_vain > 100
}

// Balloons in a row or a stack compete for room far more than scattered ones do.
test "the rules hold where balloons are close together" (seed: Size) {
  var rng = random.new(seed)
  (across, down) = if rng.below(2) == 0 { (17, 2) } else { (rng.below(17), 10) }
  speeches = List.filled_by(3, place => Speech {
    ..random_speech(edit rng),
    outline: Outline {
      left: 2 + across * place + rng.below(6),
      top: 2 + down * place + rng.below(4),
      width: 10 + rng.below(8),
      height: 6 + rng.below(5),
    },
    y: 60,
  })

  floor = Outline { left: rng.below(40), top: 20 + 2 * down, width: 24, height: 10 }
  expect_rules_hold(Scene {
    faces: [floor, none, none],
    speeches: [speeches[0], speeches[1], speeches[2]],
  })
}

// Most of these balloons lie where the two panels overlap.
fn page_with_inset(edit rng: random.Rng) -> Page {
  frames = [rect(0, 0, 70, 44), rect(14 + rng.below(16), rng.below(12), 44, 30)]
  var panels = List<Panel>()
  for frame in frames {
    balloons = List.filled_by(1 + rng.below(2), _ => {
      (width, height) = (8 + rng.below(10), 6 + rng.below(5))
      left = frame.left + rng.below(frame.width - width)
      top = frame.top + rng.below(frame.height - height)
      speaker = point(left + width / 2, top + height + 4)
      saying(oval(left, top, width, height), speaker, "", sentence(random_speech(edit rng).words))
    })

    panels.push(Panel { frame, balloons })
  }

  Page { width: 90, height: 90, panels }
}

test "budgets hold across panels that overlap" (seed: Size) {
  set_time_limit(120s)
  var rng = random.new(seed)
  for _ in 0..10 {
    expect_budgets_hold(page_with_inset(edit rng), german, rng.below(1000))
  }
}

// With a balloon that's under 4 mm high, one that's wholly above or below it can be on its row.
test "budgets hold where balloons were placed thin" {
  set_time_limit(120s)
  var rng = random.new(1)
  for _ in 0..1000 {
    balloons = List.filled_by(2, _ => {
      speech = random_speech(edit rng)
      shape = oval(4 + rng.below(12), 4 + rng.below(6), 6 + rng.below(10), 1 + rng.below(3))
      saying(shape, point(speech.x, speech.y), "", sentence(speech.words))
    })

    expect_budgets_hold(one_panel(rect(0, 0, 40, 24), balloons), german, rng.below(1000))
  }
}
