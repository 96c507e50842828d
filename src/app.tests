import ./samples { conversation, two_languages }
import ./shapes { point, rect }

fn on(item: Item) -> App {
  var app = App(two_languages())
  app.go_to(Cursor { item })
  app
}

test "a run of arrow keys is undone and redone as one change" {
  var app = on(:face(0))
  for _ in 0..3 { app.nudge(1, 0) }
  app.tool = :size
  app.nudge(0, 1)
  expect app.page().faces[0] == rect(30, 32, 20, 21)
  app.undo()
  expect app.page().faces[0] == rect(30, 32, 20, 16)
  app.undo()
  expect app.book == App(two_languages()).book
  app.redo()
  expect app.page().faces[0] == rect(30, 32, 20, 16)
}

test "a step stops at the edge of the page" {
  var app = on(:balloon(0, 0))
  for _ in 0..3 { app.nudge(-1, 0) }
  expect app.page().panels[0].balloons[0].oval.box.left == 0 and app.notice == ""
  app.nudge(-1, 0)
  expect app.notice == "That's as far as it can go."
}

test "a tail is aimed at each face in turn, in the language on the screen" {
  var app = on(:balloon(0, 0))
  app.aim_tail()
  expect app.page().panels[0].balloons[0].speaker == point(62, 39)
  app.switch_language(1)
  app.aim_tail()
  balloon = app.page().panels[0].balloons[0]
  expect balloon.aimed_at("de") == point(25, 40) and balloon.aimed_at("en") == point(62, 39)
}

test "the fit follows each change" {
  var app = on(:balloon(0, 0))
  app.reorder_selected(1)
  expect app.fits[0].is_out_of_order and app.cursor.item == :balloon(0, 1)
  app.undo()
  expect not app.fits[0].is_out_of_order
}

test "pages are added, reordered and removed, but one always stays" {
  var app = on(:page)
  app.add_page()
  app.reorder_selected(-1)
  expect app.cursor.page == 0 and app.book.pages[1].value == App(two_languages()).page()
  app.remove_selected()
  app.remove_selected()
  expect app.book == App(two_languages()).book and app.notice == "That's the only page."
}

// Each of these is about the first balloon, in German or in French.
type Errand = send | retype(is_french: Bool) | bring_back(which: u8, is_french: Bool)

// A translator changes only her own cell, in any of the sheets that were ever sent out.
test "each language has its newest wording, in whatever order sheets come back" (
  errands: List<Errand>,
) {
  var app = on(:balloon(0, 0))
  app.import_sheet("page,panel,balloon,de,fr\n1,1,1,(de),(fr)\n", :new_wordings)
  var newest: List<Text> = ["(de)", "(fr)"]
  var sent: List<(Text, List<Text>)> = [(sheet.write(app.book), newest)]
  for number, errand in errands {
    wording: Text = "({number})"
    match errand {
      :send => sent.push((sheet.write(app.book), newest))
      :retype(is_french) => {
        column = if is_french { 1 } else { 0 }
        app.go_to(Cursor { ..app.cursor, language: 1 + column })
        app.open(:wording, wording)
        app.accept_wording()
        newest[column] = wording
      }
      :bring_back(which, is_french) => {
        column = if is_french { 1 } else { 0 }
        (contents, cells) = sent[Int(which) % sent.size]
        app.import_sheet(contents.replace(cells[column], wording), :new_wordings)
        newest[column] = wording
      }
    }

    balloon = app.page().panels[0].balloons[0]
    expect ["de", "fr"].map(code => copy balloon.text_in(code)) == newest
  }
}
