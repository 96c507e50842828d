// The two examples that README.md takes a newcomer through.
import io
import system { FakeDisk }
import ./comic { Comic }
import ./desk { Desk }
import ./store

with Fs, Disk, FileInfo, FileControl = FakeDisk.new()

const demo_comic: [u8] = embed "../demo/comic.json"
const demo_script: [u8] = embed "../demo/script.csv"

fn demo() -> Desk {
  desk = Desk(store.decode(demo_comic))
  io.save("book/script.csv", demo_script)
  desk
}

test "the demo has one line that's too long, in German" {
  var desk = demo()
  expect desk.press("i").contains("21 texts have changed. Languages added: de, fr, pl.")
  screen = desk.press("ln")
  expect screen.contains("Panel 2, balloon 2") and screen.contains("Grown to 41 × 24 mm")
  expect screen.contains("166 to 160 characters")
  expect desk.press("e").contains("Exported to the folder export. Still flagged: 1 in de.")
  [_, row] = io.read_text("book/export/de.budgets.csv").lines() else panic("it has one line")
  expect row.starts_with("1,2,2,166,160,,I once read a very good book about it.,\"Ich habe vor")
}

test "the demo's line fits once it has come back shortened in its sheet of budgets" {
  var desk = demo()
  _ = desk.press("i")
  budgets = desk.exported("de.budgets.csv")
  desk.restart()
  clause = ", in dem sogar mehrere farbige Abbildungen von Ruderbooten und ihren Besatzungen waren"
  imported = desk.import_sheet(budgets.replace(clause, ""))
  expect imported.screen.contains("1 text has changed.")
  expect imported.report == ["characters", "budget", "too wide"].map(
    name => Text("The column “{name}” is left out, as that isn't a language code.")
  )
  expect desk.press("e").contains("Nothing is flagged.")
}

test "a new comic is outlined, sent out, translated and exported" {
  var desk = Desk(Comic("en"))
  _ = desk.press("pfb\rGive me the oars.\rAde\r")
  page = copy desk.work.state.page()
  expect page.panels[0].balloons[0].speaker == page.faces[0].center()
  sent = desk.exported("script.csv")
  expect desk.import_sheet(sent.trim_end() + "Gib mir die Ruder.").report == []
  expect desk.placed().fits and desk.placed().lines.join(" ") == "Gib mir die Ruder."
}
