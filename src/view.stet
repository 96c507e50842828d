// What the screen shows: the page on the left, and on the right its script and the selection.
import extra/term_ui as ui
import extra/tui { Run, Style }
import ./app { App, Cursor }
import ./findings
import ./fit { BalloonFit }
import ./geometry { Rect }
import ./keys { Command }
import ./layout { Item }
import ./picture { flagged_style, selected_style }

const sidebar_width = 34
const faint = Style { dim: true }

// This runs again after every key or timer, so change the state only inside a handler.
pub fn show(edit state: App) {
  title_bar(state)
  ui.row(height: :fill, gap: 1, () => {
    ui.canvas(
      (edit frame) => picture.draw(
        edit frame,
        state.page(),
        state.language(),
        state.fits.value,
        state.cursor.item,
        state.zoom,
      )
    )
    ui.column(width: :fixed(sidebar_width), height: :fill, () => {
      ui.panel("Script", height: :fill, () => item_list(edit state))
      ui.panel(name_of(state.cursor.item), height: :at_most(16), () => details(state))
    })
  })

  status_bar(state)

  match state.dialog {
    none => ui.intercept_keys(
      event => event is :key(key, mods)
        and mods is :plain | :shift
        and keys.press(edit state, key, mods.has_shift)
    )
    some(:help) => help_dialog(edit state)
  }
}

fn title_bar(state: App) {
  var runs: List<Run> = [
    Run {
      text: "Page {state.cursor.page + 1} of {state.book.pages.size}  ",
      style: Style { bold: true },
    },
  ]
  runs.push(Run { text: " {state.language().code} ", style: Style { reverse: true } })
  runs.push(Run { text: "  {state.language().type_size} pt  view: {state.zoom.title}" })
  ui.styled_text(runs, wraps: false)
}

fn status_bar(state: App) {
  if not state.notice.is_empty() { return ui.text(state.notice, style: Style { bold: true }) }
  action = match state.tool {
    :move => "move"
    :size => "resize"
    :tail => "aim the tail"
  }

  ui.styled_text(
    [
      Run { text: "Arrows {action} {state.step} mm", style: selected_style },
      Run { text: "  ? keys  q quit  Tab select  p f b add  m s t tool  z zoom", style: faint },
    ],
    wraps: false,
  )
}

fn name_of(item: Item) -> Text {
  match item {
    :page => "Page"
    :panel(index) => "Panel {index + 1}"
    :balloon(panel, index) => "Panel {panel + 1}, balloon {index + 1}"
    :face(index) => "Face {index + 1}"
  }
}

fn item_list(edit state: App) {
  items = layout.items(state.page())
  current = items.find(state.cursor.item) else panic("the selection is on the page")
  chosen = ui.list("items", items.size, current, row => item_row(state, items[row]))
  if chosen != current { state.go_to(Cursor { ..state.cursor, item: items[chosen] }) }
}

fn item_row(state: App, item: Item) {
  match item {
    :panel(index) if state.fits[index].is_out_of_order =>
      ui.label("{name_of(item)} ! out of order", style: flagged_style)
    :balloon(panel, index) => {
      fitted = state.fits[panel].balloons[index]
      (mark, style) = if fitted.needs_attention() { ("!", flagged_style) } else { (" ", Style {}) }
      ui.label(" {index + 1}{mark} {fitted.lines.map(line => line.text()).join(" ")}", style: style)
    }
    else => ui.label(name_of(item))
  }
}

fn measurements(box: Rect) -> Text { "{box.width} × {box.height} mm at {box.left}, {box.top}" }

fn details(state: App) {
  box = layout.outline(state.page(), state.cursor.item, state.language().code)
  ui.label(measurements(box))
  match state.cursor.item {
    :page => if state.page().panels.is_empty() {
      ui.text("Press p to outline a panel, f for a face, and b for a balloon.", style: faint)
    }
    :panel(index) => warnings(findings.of_panel(state.fits[index]))
    :balloon(panel, index) => balloon_details(state.fits[panel].balloons[index], box)
    :face(_) => {}
  }
}

fn warnings(found: [Text]) {
  for finding in found { ui.text("It {finding}.", style: flagged_style) }
}

fn balloon_details(fitted: BalloonFit, placed: Rect) {
  if fitted.oval.box != placed {
    ui.label("Grown to {fitted.oval.box.width} × {fitted.oval.box.height} mm", style: Style {
      color: :green,
    })
  }

  warnings(findings.of_balloon(fitted))
  for line in fitted.lines { ui.text(line.text(), align: :center) }
}

fn help_dialog(edit state: App) {
  entries =
    keys.other_keys + Command.all.map(command => (Text("{command.key}"), Text(command.help)))
  half = entries.size.ceil_div(2)
  ui.dialog("help", "Keys", width: :fixed(76), () => {
    ui.row(
      () => for part in [entries[..half], entries[half..]] {
        ui.column(
          width: :fill,
          () => for (key, help) in part { ui.label("{key.pad_start(9)}  {help}") },
        )
      }
    )
    if ui.is_pressed(:escape, help: "close")
        or ui.is_pressed(:char('?'))
        or ui.is_pressed(:char('q')) {
      state.dialog = none
    }

    ui.key_help()
  })
}
