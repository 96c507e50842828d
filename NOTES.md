# Notes

## Open questions
- If undoing an exported wording leaves a text blank, `i` still takes that wording. Should it also once the blank has been given other words? For now it's then reported and left out, since it would replace the corrected line (rule 14). `I` takes it.
- Very rarely, a balloon could grow to fit its line, but would stop fitting once a neighbor was cut to its budget. Is it right that it then stays as it was placed, with a budget? That keeps both rule 4 and rule 15.

## Rules that must always hold
1. No word is ever dropped or cut off to make a fit, in any font, capitals, spacing or size. Joining each divided word again gives back every word of the text, in order. A line that's too long is kept whole, and flagged.
2. Automatic growth never covers a face or leaves the panel.
3. A panel is flagged whenever any two of its balloons are read against the script, and growth never changes who is read first.
4. When a line is said to fit, all of it is inside its oval, and a line that's cut to its budget, or at any whole word within it, does fit. That holds in any font, capitals, spacing and size, and however many lines are cut at once, and a cut leaves the page's other balloons fitting.
5. Adjusting one translation never changes another language.
6. Saved work is never lost to a crash, a second copy of the program or a file that it can't read.
7. Growth causes none of a balloon's flags.
8. `I` changes no language but the one on the screen.
9. An export deletes nothing but a removed language's two files.
10. A balloon is flagged for missing characters exactly when its lettering needs one that the chosen font lacks.
11. No lettering setting changes a stored wording.
12. A word is divided only at a soft hyphen between two letters, so dividing has no say in a page that has none.
13. If a sheet has the original's column, a balloon that has an original takes nothing from a row with a different one.
14. `i` never replaces a text with an earlier wording, and no import replaces the assistant's wording without saying so.
15. A line that's called too long doesn't fit its exported oval.

## Other rules
- A line break in a text counts as a space. No line ends at a no-break or thin space, after a lone « or before a lone ! ? ; : or ».
- The hyphen of a divided word is a character like any other, so it's missing if the font lacks it. Where that would be a balloon's only missing character, its words are divided only in the oval as it was placed, and it grows for whole words (rule 7).
- A budget doesn't end on a soft hyphen if the | that a cut there leaves in the editor wouldn't fit (rule 4).
- Enter in the editor stores every | between two letters as a soft hyphen, even one that was imported. The original above a translation, the script's list and a word that's named as too wide show no |.
- `F` takes a name in the comic's folder itself, without the spaces around it. It follows no link out of the folder. A collection (.ttc) or a web font (.woff) is refused.
- Only the parts of a font that give its widths are read, so damage to its outlines isn't noticed. A variable font has its default widths. A character whose glyph isn't in the font is one that it lacks.
- Characters are judged in Unicode's composed form (NFC), in the lettering and wherever an import compares two texts. An accent that's left over is a character of its own, which the screen shows on a dotted circle if it's missing.
- Only tr and az have dotted capitals, not tur or aze. In those two, an i that's followed by a combining accent gets the same capital as the accented letter, so î is Î however it was typed.
- The drawing can only set lines a whole number of rows apart, so it rounds their spacing down. A close-up goes by the selected balloon's type.
- A word that's too wide is found by its lettering, and named as it was typed.
- `(` and `)` stop only at 50% and 300%. The percentage still changes while the size is held at 4 or 72 points, since other languages may follow it.
- Type is never shrunk automatically. It starts at 7 points, and goes from 4 to 72.
- A page starts at 170 by 260 mm and can be up to 1,000 mm each way. Nothing can be moved off it.
- No artwork is shown. Panels and faces are upright rectangles, in whole millimetres.
- Balloons never shrink. They grow in the order of the script, so an earlier one gets the free space first, as long as all the panel's lines then fit.
- Otherwise each keeps to its share: halfway to the next balloon that may grow, and not rising past the placed top of one that's read before it. Of two whose boxes overlap, only the earlier grows. Those that don't fit in their shares then divide what the others have left, in the same way. That can flag a second line, which would have fitted in the first one's share.
- Growth stays off other balloons, their tails and inset panels, and 1 mm from faces, unless the balloon was placed closer or over them.
- Growth doesn't stretch a balloon past three times as wide as it's high, or twice as high as it's wide.
- Growth only tries ovals that are just large enough for the text, though a larger one might get past a face.
- A tail runs from the middle of the oval as it was placed, and stops 1 mm short of the face that it's aimed at. It doesn't follow a face that's moved. Only its middle line counts, so its edge can lie over a face or under a grown balloon with no flag.
- A balloon may be placed by hand over a face, its own panel's border or another balloon's oval, and is then flagged. So is one that has no text, hides its own tail or has its tail across a face. One over an inset's border or another's tail isn't. A lone soft hyphen counts as a text.
- A balloon whose text can't fit grows to hold as much as it can within these limits. If that oval holds the whole text after all, the text fits (but see the open question). Otherwise its budget is how many characters of that text fit, counting spaces, and an accented letter as one. It stops short of the first word at which the line couldn't end, even if a longer start would fit. A new wording may need a little more room or less, and is checked again.
- Where balloons of two panels were each placed over the other's panel, as when one reaches into an inset, they always keep to their shares.
- Panels, faces, and the order and number of balloons are shared by all languages.
- A language is named by a code of two or three letters with optional parts, such as pt-br. Any column of script.csv with such a name is taken for a language, and others are left out. Those are reported, unless they have no name.
- script.csv has to be UTF-8. It's taken as it reads, even if it was cut short in its last column, or a stray quote has joined rows. A blank cell erases nothing, and under `i` a cell that hasn't changed since the last import doesn't replace a wording that was typed here.
- `i` reports and leaves out a cell that has one of its balloon's earlier wordings, so translators' sheets can come back in any order. A cell that hasn't changed since the last import is left out with no report. To go back to such a wording, type it or use `I`.
- A wording that was exported and then undone is an earlier one too, through any undo, redo or restart, unless the undo left that text blank. An export counts once it has written script.csv, and is no step to undo. Removing a language forgets its wordings.
- A typed wording is the assistant's until different words replace it, however often it comes back in a sheet. It keeps its own spacing too.
- A row is reported and left out if its balloon doesn't exist or has had a row, or if the balloon has an original and the row's is different or blank, even in a row with no other text. Without the original's column, rows go by their numbers alone.
- Originals that differ only in soft hyphens count as the same, and the balloon keeps its own. In a translation, changed soft hyphens are a new wording.
- An original is reworded only by typing, so its budgets.csv can't be imported.
- Export goes ahead when things are flagged, and says how many. It replaces its earlier files. Only `X` removes a language, so the files of one whose import was undone stay.
- The page is fitted again after each change, while keys and saving wait. With thousands of words in a balloon, that can take half a minute.
- A new comic isn't saved until it's changed.
- Changes are saved within 300 ms, or later if a page is still being fitted. If saving fails, q doesn't quit, and Ctrl-C prints the comic before it leaves. Undo lasts until the program ends.
- The exit code is 0 after q, 130 after Ctrl-C, 2 for a wrong command line and 1 for any other failure.
