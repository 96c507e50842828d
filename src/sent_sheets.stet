// The sheets that have been exported since the program started. Undo can't call a sheet back, so
// the comic that it restores has to be told of the wordings that are out.
import ./comic { Balloon, Comic, Page }

// `steps` is how many of the changes that can still be undone came before the export.
data SentSheet { pages: List<Frozen<Page>>, steps: Size }

pub type SentSheets { all: List<SentSheet> }

pub fn SentSheets.new() -> SentSheets { SentSheets { all: [] } }

pub fn SentSheets.add(edit self, book: Comic, steps: Size) {
  @all.push_unique(SentSheet { pages: book.pages, steps })
}

fn balloons_by_id(pages: [Frozen<Page>]) -> Map<Int, read Balloon> {
  var found = Map<Int, read Balloon>()
  for page in pages {
    for panel in page.panels {
      for balloon in panel.balloons { found[balloon.id] = balloon }
    }
  }

  found
}

// Undo has gone back to `book`, which had this many changes. Notes in it what went out after them.
pub fn SentSheets.rewind(edit self, edit book: Comic, steps: Size) {
  for edit sheet in @all {
    if sheet.steps <= steps { continue }
    sheet.steps = steps
    exported = balloons_by_id(sheet.pages)
    book.edit_balloons(balloon => if exported.get(balloon.id) is some(sent) {
      balloon.note_undone(sent)
    })
  }
}
