// The demo, as README.md takes a newcomer through it.
import io
import system { FakeDisk }
import ./desk { Desk }
import ./store

with Fs, Disk, FileInfo, FileControl = FakeDisk.new()

const demo_comic: [u8] = embed "../demo/comic.json"
const demo_script: [u8] = embed "../demo/script.csv"

fn demo() -> Desk {
  desk = Desk(store.decode(demo_comic))
  io.save("book/script.csv", demo_script)
  desk
}

test "the demo has one line that's too long, in German" {
  var desk = demo()
  expect desk.press("i").contains("21 texts have changed. Languages added: de, fr, pl.")
  screen = desk.press("ln")
  expect screen.contains("Panel 2, balloon 2") and screen.contains("Grown to 41 × 24 mm")
  expect screen.contains("166 to 160 characters")
  expect desk.press("e").contains("Exported to the folder export. Still flagged: 1 in de.")
  [_, row] = io.read_text("book/export/de.budgets.csv").lines() else panic("it has one line")
  expect row.starts_with("1,2,2,166,160,,I once read a very good book about it.,\"Ich habe vor")
}
