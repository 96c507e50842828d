// What the screen shows: the page on the left, and on the right its script and the selection.
import extra/term_ui as ui
import extra/tui { Run, Style }
import ./app { App, Cursor }
import ./comic { Balloon, Language }
import ./findings
import ./fit { BalloonFit }
import ./geometry { Rect }
import ./hyphens
import ./keys { Command }
import ./layout { Item }
import ./lettering { Passage }
import ./picture { flagged_style, selected_style }

const min_sidebar_width = 34

// With more of the original than this, a screen of 24 rows would have no room for the budget.
const max_original_rows = 7

const faint = Style { dim: true }

// This runs again after every key or timer, so change the state only inside a handler.
pub fn show(edit state: App) {
  title_bar(state)
  lettering_bar(state.language())
  ui.with_size((columns, _) => page_and_sidebar(edit state, max(min_sidebar_width, columns / 3)))
  status_bar(state)

  match state.dialog {
    none => ui.intercept_keys(
      event => event is :key(key, mods)
        and mods is :plain | :shift
        and keys.press(edit state, key, mods.has_shift)
    )
    some(:help) => help_dialog(edit state)
    some(:report(remarks)) => report_dialog(edit state, remarks)
    some(:wording) => wording_dialog(edit state)
    some(:new_language) => language_dialog(edit state)
    some(:font_name) => font_dialog(edit state)
  }
}

fn page_and_sidebar(edit state: App, sidebar_width: Size) {
  ui.row(height: :fill, gap: 1, () => {
    ui.canvas(
      (edit frame) => picture.draw(
        edit frame,
        state.page(),
        state.language(),
        state.fits.value,
        state.cursor.item,
        state.zoom,
      )
    )
    ui.column(width: :fixed(sidebar_width), height: :fill, () => {
      ui.panel("Script", height: :fill, () => item_list(edit state))

      // What doesn't fit is cut off at the end. In a plain panel, the warnings would be squeezed.
      ui.panel(name_of(state.cursor.item), height: :at_most(16), () => {
        ui.scroll("{state.cursor}", takes_focus: false, height: :fit, () => details(state))
      })
    })
  })
}

fn title_bar(state: App) {
  var runs: List<Run> = [
    Run {
      text: "Page {state.cursor.page + 1} of {state.book.pages.size}  ",
      style: Style { bold: true },
    },
  ]
  runs.push(Run { text: " {state.language().code} ", style: Style { reverse: true } })
  runs.push(Run { text: " {state.language().type_size} pt  view: {state.zoom.title}  " })
  codes = state.book.languages.map(language => Text(language.code))
  runs.push(Run { text: "languages: {codes.join(" ")}", style: faint })
  ui.styled_text(runs, wraps: false)
}

// The font comes last, since its name may be too long for the row.
fn lettering_bar(language: Language) {
  font_name = language.house_font?.name else "Helvetica"
  capitals = if language.capitals { "on" } else { "off" }
  spacing = language.line_spacing.text().without_trailing_zeros()
  ui.label("capitals: {capitals}  spacing: {spacing}  font: {font_name}")
}

fn status_bar(state: App) {
  if state.save_failure is some(reason) { ui.text("Not saved: {reason}", style: flagged_style) }
  if not state.notice.is_empty() { return ui.text(state.notice, style: Style { bold: true }) }
  action = match state.tool {
    :move => "move"
    :size => "resize"
    :tail => "aim the tail"
  }

  ui.styled_text(
    [
      Run { text: "Arrows {action} {state.step} mm", style: selected_style },
      Run { text: "  ? keys  Tab select  Enter text  l language  n next flag", style: faint },
    ],
    wraps: false,
  )
}

fn name_of(item: Item) -> Text {
  match item {
    :page => "Page"
    :panel(index) => "Panel {index + 1}"
    :balloon(panel, index) => "Panel {panel + 1}, balloon {index + 1}"
    :face(index) => "Face {index + 1}"
  }
}

fn item_list(edit state: App) {
  items = layout.items(state.page())
  current = items.find(state.cursor.item) else panic("the selection is on the page")
  chosen = ui.list("items", items.size, current, row => item_row(state, items[row]))
  if chosen != current { state.go_to(Cursor { ..state.cursor, item: items[chosen] }) }
}

fn item_row(state: App, item: Item) {
  match item {
    :panel(index) if state.fits[index].is_out_of_order =>
      ui.label("{name_of(item)} ! out of order", style: flagged_style)
    :balloon(panel, index) => {
      fitted = state.fits[panel].balloons[index]
      (mark, style) = if fitted.needs_attention() { ("!", flagged_style) } else { (" ", Style {}) }
      ui.label(
        " {index + 1}{mark} {hyphens.for_screen(lettering.run_on(fitted.lines))}",
        style: style,
      )
    }
    else => ui.label(name_of(item))
  }
}

fn measurements(box: Rect) -> Text { "{box.width} × {box.height} mm at {box.left}, {box.top}" }

fn details(state: App) {
  box = layout.outline(state.page(), state.cursor.item, state.language().code)
  ui.label(measurements(box))
  match state.cursor.item {
    :page => if state.page().panels.is_empty() {
      ui.text("Press p to outline a panel, f for a face, and b for a balloon.", style: faint)
    }
    :panel(index) => warnings(findings.of_panel(state.fits[index]))
    :balloon(panel, index) => balloon_details(
      state.fits[panel].balloons[index],
      state.page().panels[panel].balloons[index],
      state.language().code,
    )
    :face(_) => {}
  }
}

fn warnings(found: [Text]) {
  for finding in found { ui.text("It {finding}.", style: flagged_style) }
}

fn balloon_details(fitted: BalloonFit, balloon: Balloon, code: Str) {
  (version, percent) = (balloon.version(code), balloon.percent_in(code))
  if percent != 100 { ui.label("Type at {percent}%, {fitted.type_size} pt") }
  if version.oval is not none or version.speaker is not none or version.type_percent is not none {
    ui.label("Adjusted for this language", style: faint)
  }

  if not version.may_grow { ui.label("Growth is off", style: faint) }
  if fitted.oval.box != balloon.placed(code).box {
    ui.label("Grown to {fitted.oval.box.width} × {fitted.oval.box.height} mm", style: Style {
      color: :green,
    })
  }

  warnings(findings.of_balloon(fitted))
  for line in fitted.lines { ui.text(hyphens.for_screen(line.text()), align: :center) }
}

fn help_dialog(edit state: App) {
  entries =
    keys.other_keys + Command.all.map(command => (Text("{command.key}"), Text(command.help)))
  half = entries.size.ceil_div(2)
  ui.dialog("help", "Keys", width: :fixed(76), () => {
    ui.row(
      () => for part in [entries[..half], entries[half..]] {
        ui.column(
          width: :fill,
          () => for (key, help) in part { ui.label("{key.pad_start(9)}  {help}") },
        )
      }
    )
    if ui.is_pressed(:escape, help: "close")
        or ui.is_pressed(:char('?'))
        or ui.is_pressed(:char('q')) {
      state.dialog = none
    }

    ui.key_help()
  })
}

fn wording_dialog(edit state: App) {
  :balloon(panel, index) = state.cursor.item else panic("only a balloon has text")
  original = copy state.page().panels[panel].balloons[index].text_in(state.book.languages[0].code)
  overflow = state.fits[panel].balloons[index].overflow
  title = "{name_of(state.cursor.item)}, in {state.language().code}"
  ui.dialog("wording", title, width: :fixed(70), gap: 1, () => {
    if state.cursor.language != 0 {
      ui.column(height: :at_most(max_original_rows), () => ui.text(original, style: faint))
    }

    if ui.text_input("text", edit state.draft, max_rows: 8) { state.accept_wording() }

    characters = Passage(hyphens.from_editor(state.draft)).characters()
    length = characters.with_noun("character", "characters")
    if overflow is some(over) {
      style = if characters > over.budget { flagged_style } else { Style { color: :green } }
      ui.label("{length}, and the budget is {over.budget}", style: style)
    } else {
      ui.label(length)
    }

    ui.column(() => {
      ui.label("A | between two letters is a soft hyphen, where a line may end", style: faint)
      ui.label("Any other | stays as it is", style: faint)
      ui.label("Enter keeps it, and Esc cancels", style: faint)
    })

    if ui.is_pressed(:escape) { state.dialog = none }
  })
}

fn language_dialog(edit state: App) {
  ui.dialog("language", "Add a language", gap: 1, () => {
    if ui.text_input("code", edit state.draft, placeholder: "A code, such as de or pt-br") {
      state.add_drafted_language()
    }

    ui.label("Enter adds it, and Esc cancels", style: faint)
    if ui.is_pressed(:escape) { (state.dialog, state.notice) = (none, "") }
  })
}

fn font_dialog(edit state: App) {
  ui.dialog("font", "The font for {state.language().code}", width: :fixed(70), gap: 1, () => {
    ui.label("Name a TrueType or OpenType file in the comic's folder.")
    if ui.text_input("name", edit state.draft, placeholder: "No name means Helvetica") {
      state.accept_font_name()
    }

    ui.label("Enter reads it, and Esc cancels", style: faint)
    if ui.is_pressed(:escape) { state.dialog = none }
  })
}

fn report_dialog(edit state: App, remarks: [Text]) {
  ui.dialog("report", "About the sheet", width: :fixed(76), height: :percent(70), () => {
    ui.scroll_list("remarks", remarks.size, index => ui.text(remarks[index]))
    if ui.is_pressed(:escape, help: "close") or ui.is_pressed(:enter) { state.dialog = none }
    ui.key_help()
  })
}
