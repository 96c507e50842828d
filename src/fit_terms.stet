// The terms of fit.stet's claims. Those that look like its code are kept apart from it on purpose,
// so that one slip can't change both.
part of fit

spec fn has_every_word(fitted: BalloonFit, text: Str, setting: Typography) -> Bool {
  lettering.is_lettering_of(lettering.rejoined(fitted.lines), text, setting)
    and lettering.are_complete(fitted.lines)
}

// No word is divided if the text is too long anyway or fits with whole words, nor in a grown oval
// if the hyphen would get it flagged.
spec fn divides_only_to_fit(fitted: BalloonFit, balloon: Balloon, language: Language) -> Bool {
  passage = Passage(balloon.text_in(language.code), language.typography())
  has_grown = fitted.oval != balloon.placed(language.code)
  if fitted.overflow is not none
      or passage.fits_whole(fitted.oval.box.width, fitted.oval.box.height, fitted.type_size)
      or (has_grown and rules.lacks_only_hyphen(passage.words, passage.setting)) {
    lettering.are_whole(fitted.lines)
  } else {
    true
  }
}

// A line that's called too long doesn't fit its oval, however its words may be divided there.
spec fn is_too_long_if_said(fitted: BalloonFit, balloon: Balloon, language: Language) -> Bool {
  passage = Passage(balloon.text_in(language.code), language.typography())
  (box, has_grown) = (fitted.oval.box, fitted.oval != balloon.placed(language.code))
  if fitted.overflow is none {
    true
  } else if has_grown and rules.lacks_only_hyphen(passage.words, passage.setting) {
    not passage.fits_whole(box.width, box.height, fitted.type_size)
  } else {
    not passage.fits(box.width, box.height, fitted.type_size)
  }
}

// No word is divided, and no line called too long, without need.
spec fn is_sparing(fitted: PanelFit, panel: Panel, language: Language) -> Bool {
  fitted.balloons.size == panel.balloons.size and every at, balloon in panel.balloons {
    divides_only_to_fit(fitted.balloons[at], balloon, language)
      and is_too_long_if_said(fitted.balloons[at], balloon, language)
  }
}

// The promises in SPEC.md, for one panel.
spec fn is_faithful(fitted: PanelFit, panel: Panel, faces: [Rect], language: Language) -> Bool {
  code = language.code
  fitted.balloons.size == panel.balloons.size
    // No word is dropped or cut off.
    and every at, balloon in panel.balloons {
      has_every_word(fitted.balloons[at], balloon.text_in(code), language.typography())
    }
    // Each balloon has the size of type that was set for it.
    and every at, balloon in panel.balloons {
      fitted.balloons[at].type_size == balloon.type_size(language)
    }
    // Growth never covers a face or leaves the panel.
    and every at, balloon in panel.balloons {
      rules.grew_safely(balloon.placed(code), fitted.balloons[at].oval, panel.frame, faces)
    }
    // The panel is flagged just when its balloons aren't read in the order of the script.
    and fitted.is_out_of_order
      == not rules.is_in_script_order(fitted.balloons.map(balloon => balloon.oval))
    // Growth doesn't change who speaks first.
    and every a in 0..panel.balloons.size, b in 0..panel.balloons.size {
      rules.is_read_first(fitted.balloons[a].oval, fitted.balloons[b].oval)
        == rules.is_read_first(panel.balloons[a].placed(code), panel.balloons[b].placed(code))
    }
}

// When a line is said to fit, all of it is inside its oval.
spec fn is_inside_if_it_fits(fitted: BalloonFit, language: Language) -> Bool {
  fitted.overflow is not none
    or lettering.are_inside(
      fitted.lines,
      fitted.oval.box.width,
      fitted.oval.box.height,
      fitted.type_size,
      language.typography(),
    )
}

// The characters that are named, and flagged, are just those that the lines need and the font
// lacks.
spec fn names_what_is_missing(fitted: BalloonFit, setting: Typography) -> Bool {
  lettered = fitted.lines.map(line => line.text())
  fitted.flags.has(:missing_characters) == not fitted.missing.is_empty() and every char: Char {
    fitted.missing.has(char) == rules.is_missing(char, lettered, setting)
  }
}

// Returns whether the balloon would deserve the flag if nothing on the page had grown.
spec fn is_placed_so(flag: Flag, page: Page, code: Str, index: Size, at: Size) -> Bool {
  balloon = page.panels[index].balloons[at]
  (placed, tail) = (balloon.placed(code), seeds.tail_of(balloon, code, page.faces))
  match flag {
    :no_text => white_space.plain(balloon.text_in(code)).words().list().all(word => word.is_blank())
    :covers_face => any face in page.faces { placed.covers(face) }
    :leaves_panel => not rules.stays_inside(placed, page.panels[index].frame)
    :overlaps_balloon => any other_index, panel in page.panels {
      any other_at, other in panel.balloons {
        (other_index != index or other_at != at) and placed.overlaps(other.placed(code))
      }
    }
    :tail_hidden => placed.has(tail.tip)
    :tail_crosses_face => tail.crosses_face(placed, page.faces)
    // An oval only has a say in this one by a hyphen, which `divides_only_to_fit` covers.
    :missing_characters => true
  }
}

spec fn has_no_flag_from_growth(fitted: PanelFit, page: Page, code: Str, index: Size) -> Bool {
  every at, balloon in fitted.balloons {
    every flag in balloon.flags { is_placed_so(flag, page, code, index, at) }
  }
}

// An oval of another panel only overlaps a balloon of this one that was placed over some balloon.
spec fn intrudes_on_none(oval: Oval, page: Page, code: Str, index: Size) -> Bool {
  every at, balloon in page.panels[index].balloons {
    not balloon.placed(code).overlaps(oval)
      or is_placed_so(:overlaps_balloon, page, code, index, at)
  }
}

// Each oval of a fitted panel is as it was placed, or is off the balloons of all the later panels.
spec fn spares_later_panels(fitted: PanelFit, page: Page, code: Str, index: Size) -> Bool {
  fitted.balloons.size == page.panels[index].balloons.size
    and every at, balloon in page.panels[index].balloons {
      fitted.balloons[at].oval == balloon.placed(code)
        or every later in index + 1..page.panels.size {
          every other in page.panels[later].balloons {
            geometry.are_apart(fitted.balloons[at].oval, other.placed(code))
          }
        }
    }
}
