# Notes

## Rules that must always hold
1. No word is ever dropped or cut off to make a fit, in any font, capitals, spacing or size. A word is divided only at a soft hyphen between two letters, and joining each divided word again gives back every word of the text, in order. A line that's too long is kept whole, and flagged.
2. Automatic growth never covers a face, leaves the panel, changes who is read first or causes any of a balloon's flags.
3. A panel is flagged whenever any two of its balloons are read against the script.
4. When a line is said to fit, all of it is inside its oval. A line that's called too long doesn't fit its exported oval.
5. A line that's cut to its budget, or at any whole word within it, does fit, and the page's other balloons that fitted still do. That holds in any font, capitals, spacing and size, and however many lines are cut at once.
6. A balloon is flagged for missing characters exactly when its lettering needs one that the chosen font lacks.
7. Adjusting one translation, or importing its column with `I`, never changes another language. No lettering setting changes a stored wording.
8. If a sheet has the original's column, a balloon that has an original takes nothing from a row with a different one.
9. `i` never replaces a text with an earlier wording, and no import replaces the assistant's wording without saying so.
10. Saved work is never lost to a crash, a second copy of the program or a file that it can't read.
11. An export deletes nothing but a removed language's two files.

## Other rules

### The page
- Panels, faces, and the order and number of balloons are shared by all languages.
- A tail runs from the middle of the oval as it was placed, and stops 1 mm short of the face that it's aimed at. It doesn't follow a face that's moved. Only its middle line counts, so its edge can lie over a face or under a grown balloon with no flag.
- A balloon may be placed by hand over a face, its own panel's border or another balloon's oval, and is then flagged. So is one that has no text, hides its own tail or has its tail across a face. One over an inset's border or another's tail isn't. A lone soft hyphen counts as a text, and a lone zero-width space doesn't.
- The drawing can only set lines a whole number of rows apart, so it rounds their spacing down. A close-up goes by the selected balloon's type.

### Lettering
- Type is never shrunk automatically.
- `(` and `)` go on changing the percentage while the size is held at 4 or 72 points, since other languages may follow it.
- A line break in a text counts as a space. No line ends at a no-break or thin space, after a lone « or before a lone ! ? ; : or ».
- Characters are judged in Unicode's composed form (NFC), in the lettering and wherever an import compares two texts. An accent that's left over is a character of its own, which the screen shows on a dotted circle if it's missing.
- The codes tur and aze don't get the dotted capitals of tr and az. In tr and az, an i that's followed by a combining accent gets the same capital as the accented letter, so î is Î however it was typed.
- `F` takes a name in the comic's folder itself, without the spaces around it. It follows no link out of the folder. A collection (.ttc) or a web font (.woff) is refused.
- Only the parts of a font that give its widths are read, so damage to its outlines isn't noticed. A variable font has its default widths. A character whose glyph isn't in the font is one that it lacks.
- Enter in the editor turns even an imported | between two letters into a soft hyphen. The original above a translation and the script's list show no | for a soft hyphen.
- A word that's too wide is found by its lettering, and named as it was typed, with no | for its soft hyphens.

### Growth and budgets
- Balloons never shrink. They grow in the order of the script, so an earlier one gets the free space first, as long as all the panel's lines then fit.
- Otherwise each keeps to its share: halfway to the next balloon that may grow, and not rising past the placed top of one that's read before it. Of two whose boxes overlap, only the earlier grows. Those that don't fit in their shares then divide what the others have left, in the same way. That can flag a second line, which would have fitted in the first one's share.
- Where balloons of two panels were each placed over the other's panel, as when one reaches into an inset, they always keep to their shares.
- Growth stays off other balloons, their tails and inset panels, and 1 mm from faces, unless the balloon was placed closer or over them.
- Growth doesn't stretch a balloon past three times as wide as it's high, or twice as high as it's wide. It only tries ovals that are just large enough for the text, though a larger one might get past a face.
- A balloon whose text can't fit grows to hold as much as it can. If that oval holds the whole text after all, the text fits. But if cutting a neighbor to its budget would take that fit away, the balloon stays as it was placed, with a budget (rules 4 and 5).
- A budget counts spaces, and an accented letter as one character. It stops short of the first word at which the line couldn't end, even if a longer start would fit, and doesn't end on a soft hyphen if the | that a cut there leaves in the editor wouldn't fit (rule 5). A new wording may need a little more room or less, and is checked again.

### Importing and exporting
- A language is named by a code of two or three letters with optional parts, such as pt-br. Any column of script.csv with such a name is taken for a language, and others are left out. Those are reported, unless they have no name.
- script.csv has to be UTF-8. It's taken as it reads, even if it was cut short in its last column, or a stray quote has joined rows.
- A row is reported and left out if its balloon doesn't exist or has had a row, or if the balloon has an original and the row's is different or blank, even in a row with no other text. Without the original's column, rows go by their numbers alone.
- An original keeps its own soft hyphens, whatever its row has. In a translation, changed soft hyphens are a new wording.
- A blank cell erases nothing. Under `i`, a cell that hasn't changed since the last import is left out with no report, even if the text has been retyped since. Any other that has one of its balloon's earlier wordings is reported and left out, so translators' sheets can come back in any order.
- A wording that was exported and then undone is remembered through any undo, redo or restart. If the undo left its text blank and other words have been put there since, it's reported and left out like any earlier wording (rule 9). Removing a language forgets its wordings.
- A typed wording is the assistant's until different words replace it, however often it comes back in a sheet. It keeps its own spacing too.
- An export counts as sent once it has written script.csv, and is no step to undo. It goes ahead when things are flagged, and says how many. It replaces its earlier files. Only `X` removes a language, so the files of one whose import was undone stay.

### Saving and leaving
- A new comic isn't saved until it's changed. Changes are saved within 300 ms, or later if a page is still being fitted. If saving fails, q doesn't quit, and Ctrl-C prints the comic before it leaves. Undo lasts until the program ends.
- The exit code is 0 after q, 130 after Ctrl-C, 2 for a wrong command line and 1 for any other failure.
