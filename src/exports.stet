// The sheets that have been exported since the program started. Undo can't call a sheet back, so
// the comic that it restores has to be told of the wordings that are out.
import ./comic { Balloon, Comic, Page }

// `steps` is how many of the changes that can still be undone came before the export.
data Export { pages: List<Frozen<Page>>, steps: Size }

pub type Exports { all: List<Export> }

pub fn Exports.new() -> Exports { Exports { all: [] } }

pub fn Exports.add(edit self, book: Comic, steps: Size) {
  @all.push_unique(Export { pages: book.pages, steps })
}

fn balloons_by_id(pages: [Frozen<Page>]) -> Map<Int, read Balloon> {
  var found = Map<Int, read Balloon>()
  for page in pages {
    for panel in page.panels {
      for balloon in panel.balloons { found[balloon.id] = balloon }
    }
  }

  found
}

// Undo has gone back to `book`, which had this many changes. Notes in it what went out after them.
pub fn Exports.rewind(edit self, edit book: Comic, steps: Size) {
  for edit export in @all {
    if export.steps <= steps { continue }
    export.steps = steps
    exported = balloons_by_id(export.pages)
    book.edit_balloons(balloon => if exported.get(balloon.id) is some(sent) {
      balloon.note_undone(sent)
    })
  }
}
