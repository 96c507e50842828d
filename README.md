# Comic Balloon Refitter

This is a full-screen terminal program for preparing a comic in other languages that use the Latin alphabet. A translation is often longer than the original, and has to fit its speech balloon without covering a face or changing who speaks first.

You outline each page's panels and faces, and place its balloons. The program breaks each translation into lines that follow the oval, and grows the balloon into free space where it can. If a line still doesn't fit, the program keeps every word, flags the line and gives it a *budget*, which is how many characters would fit. You export the placements for the letterer, and the budgets for the translators.

## Try the demo
The demo is one page that's already outlined, with a sheet of translations. Run this in the project's folder:

    stet build
    cp -r demo tmp/lighthouse
    tmp/main tmp/lighthouse

You'll see the page on the left, and its script on the right. The program's messages appear in the bottom row.

1. Press `i` to import the translations. The program says "21 texts have changed. Languages added: de, fr, pl."
2. Press `l` to show the German, and `n` to go to the next flag. That selects panel 2, balloon 2. It has grown to 41 × 24 mm, and you're told to shorten it from 166 to 160 characters. `z` gives a closer look.
3. Press `e` to export. The program says "Exported to the folder export. Still flagged: 1 in de.", and export/de.budgets.csv has that one line. Press `q` to quit.

A translator would now shorten the line in that file and send it back. These commands do that for her, save her sheet as script.csv, and open the comic again:

    sed 's/, in dem .* waren//' tmp/lighthouse/export/de.budgets.csv > tmp/lighthouse/script.csv
    tmp/main tmp/lighthouse

4. Press `i`. The program says "1 text has changed.", and a report says that the columns “characters”, “budget” and “too wide” are left out, since they aren't languages. Press Esc to close it.
5. Press `e`. This time it ends with "Nothing is flagged."

## Refit your own comic
Name a new folder, and add `--original fr` if the comic was written in French and not English. Your work is saved there as you go, in comic.json.

    tmp/main tmp/my-comic

1. **Outline the page.** Press `p` to add a panel, and `f` to add a face in it. The arrows move whatever is selected. After `s` they resize it, and after `m` they move it again. Tab selects the next thing, and `P` adds another page.
2. **Place the balloons,** in the order that they're spoken. With the speaker's face selected, press `b`, and a balloon appears with its tail aimed at that face. Press Enter, type the original line, and press Enter again.
3. **Send out the script.** Press `A`, type a language's code such as `de`, and press Enter. Then press `e`, and send export/script.csv to the translator, who fills in her column.
4. **Import the translation.** Save the sheet that comes back as script.csv in the comic's folder, beside comic.json, and press `i`. A report opens if anything was left out, and Esc closes it.
5. **Look at what's flagged.** `l` shows the next language, and `n` goes to its next flag. You can move or resize the balloon, make the type smaller with `-`, or press Enter and shorten the line yourself. A balloon is where you put it in the original until you adjust it in a translation, and from then on that language keeps its own place for it.
6. **Export.** Press `e`. Send de.placements.json to the letterer, and de.budgets.csv to the translator if it lists any lines.
7. **Take the shortened lines back.** Save the de.budgets.csv that she returns as script.csv, press `i`, close the report on its other columns, and export again.

## Keys
`?` lists them all.

| Key | What it does |
|-|-|
| `p` `f` `b` `P` | Adds a panel, a face, a balloon or a page |
| Tab, Shift-Tab, `x` | Selects the next thing or the one before, and removes it |
| `m` `s` `t` | Makes the arrows move it, resize it or aim its tail. `1` to `9` set their step in millimetres |
| `a` | Aims the tail at the next face |
| `<` `>` | Puts a balloon, panel or page earlier or later in the script |
| Enter | Edits the balloon's text. A `\|` between two letters marks where a word may be divided |
| `l` `L`, `A` `X` | Goes to the next or previous language, and adds or removes one |
| `+` `-` | Changes this language's type size |
| `F` | Chooses this language's font |
| `C` | Turns this language's capitals on or off |
| `{` `}` | Changes this language's line spacing by 0.05 of the type size. It starts at 1.2 |
| `(` `)` | Changes the balloon's type by 10% of its language's size |
| `g`, `o` | Turns the balloon's growth off or on, and gives it back the original's place and percentage |
| `n` | Goes to the next flag |
| `[` `]`, `z` | Turns the page, and zooms |
| `u` `U` | Undoes and redoes |
| `i`, `I` | Imports the sheet's new wordings, or the whole column of this translation |
| `e`, `q` | Exports and quits |

## Lettering
Each language has its own lettering. A new one starts with the original's, and is independent afterward.

`F` asks for the name of a TrueType or OpenType file in the comic's folder, and an empty name goes back to Helvetica. Each character, the space too, takes that font's width. The comic keeps the widths, so nothing changes if the file is moved or replaced, until `F` reads it again.

A balloon whose lettering needs characters that the font lacks gets the flag `missing_characters`, and the screen names them. Each stays in its line, as wide as the type size. A letter and its accent are one character where Unicode has one. An invisible character takes no room, a no-break or thin space that the font lacks is as wide as its space, and neither is ever missing. Helvetica never gives this flag.

With capitals on, the lines on the screen and in the placements are in Unicode's capitals, so ß becomes SS, and in tr and az i becomes İ. The editor, the sheet and the budgets keep the wording as typed, and count the typed characters.

`(` and `)` make a balloon a whisper or a shout, whose size is rounded to a tenth of a point. It has the original's percentage until you change that in a translation, which doesn't stop it following the original's place.

## Dividing a word
A line may end at a soft hyphen (U+00AD) that stands between two letters, accented or not. That line then ends with an ordinary hyphen, on the screen and in the placements, and the word goes on in the next. Other soft hyphens stay in the lines and take no room. An ordinary hyphen gives no break, and the program adds no soft hyphens of its own.

The editor shows a soft hyphen that's between two letters as `|`, and stores a `|` between two letters as a soft hyphen, so type `Leuchtturm|wärter`. Any other `|` stays as it is. The two kinds of sheet carry the soft hyphen itself, and an import leaves a `|` alone. A soft hyphen counts as one character.

A text that fits when it's divided counts as fitting, for growth and budgets too. In the oval that a balloon ends up with, its text is divided as few times as will fit. A text that's still too long is lettered with whole words, and the word that's named as too wide is the widest one that doesn't fit the oval alone, even when divided.

If the font has no hyphen, a divided word gets its balloon the flag `missing_characters`. Growth never causes a flag, so unless the balloon has that one already, its words are divided only in the oval as you placed it, and it grows for whole words.

## Reading order
Two balloons whose tops are less than 4 mm apart are on one row. The one whose left edge is further left is read first, or the higher if those are equal. Of two that aren't on one row, the higher is read first. A panel is flagged if that order differs from the script's.

## Importing
`i` reads script.csv in the comic's folder, which has a row for each balloon and a column for each language:

    page,panel,balloon,en,de
    1,3,1,Give me the oars.,Gib mir sofort die Ruder.

`i` takes only new wordings. To put a wrong import right, show the translation and press `I`. That takes each cell of its column that isn't blank, even an earlier wording or one that hasn't changed since the last import, and no other column. Both keys check the rows, and report any wording of yours that they replace. A wording that you exported and then undid counts as an earlier one, unless the undo left the text blank and it still is.

If the sheet has the original's column, a balloon that has an original only takes a row with the one that it has now. White space, soft hyphens and how an accent is written make no difference to that.

A balloon with no original text may have been put in after the sheet went out. So its row is reported and left out if another balloon, on that page or a later one, already says the row's original, and no row has that other balloon's numbers and original.

An import names each language that it adds. One that you've removed with `X` stays out, and its column is reported, until `A` or undo brings it back.

## Exporting
`e` writes these files to export/ in the comic's folder:

| File | What it has |
|-|-|
| de.placements.json, for each language | The language's `font` (left out for Helvetica), `capitals` and `line_spacing`. Each balloon's oval, tail, `type_size` in points, lines, flags and `missing` characters, and whether each panel is out of order. Lengths are in millimetres from the page's top left corner. Lines are centered in the oval, `line_spacing` times the type size apart |
| de.budgets.csv, for each language | The lines that need shortening, and how many characters fit. Once a translation's are shortened, it can be imported as script.csv |
| script.csv | Every text, to send to translators |

It also deletes the two files of each removed language. If it can't, it says that the export isn't complete.

## Limits
- The terminal needs UTF-8 and 80 by 24 cells, and a larger one shows more.
- No artwork is shown. Panels and faces are upright rectangles, in whole millimetres. A page starts at 170 by 260 mm and can be up to 1,000 mm each way, and nothing can be moved off it.
- Type starts at 7 points and goes from 4 to 72, even in a whisper or a shout. A balloon's percentage goes from 50% to 300%, and line spacing from 1 to 2.
- Kerning and ligatures are ignored. Helvetica's widths are estimates for rarer characters, such as Vietnamese letters and hair spaces.
- A balloon in a corner of its panel can stop growing early. It can only grow away from the corner, and its tail starts at the middle of the oval as you placed it, which has to stay well inside the grown one. Moving it further in gives it more room.
- Three balloons that climb to the right can be out of order in any script, and then one has to be moved.
- The page is fitted again after each change, while keys and saving wait. With thousands of words in a balloon, that can take half a minute.
- An import never rewords the original, so the lines in its budgets.csv have to be retyped.
- Reordered balloons with the same original can't be told apart in an old sheet, so each takes the row that has its numbers.
- The check on a blank balloon's row goes by the original's words alone. The blank balloon still takes the row if that has no original, or if the balloon that it was meant for is blank too, or has since been reworded, removed or moved to an earlier page. And a new line that just happens to repeat another balloon's is only taken if the sheet has that balloon's row too.
- The program locks the comic's folder against a second copy of itself. That doesn't keep other programs from changing comic.json, and the next save overwrites what they wrote.
- A comic.json is refused if it has no page or no language, lists a language twice, has something off its page, has a font with no space, has a spacing or a percentage that's out of range, or has a language that's both in use and removed. That's checked each time that it's opened, and no language can become both while the program runs either.

## What's proved
`stet prove` shows that these hold for every input. The proofs don't rule out a crash or a long wait, and the next section says what they leave to tests.

**Fitting.** These hold for any page and language, in any font, capitals, spacing and size.
- No word is lost. Once each divided word is joined again, a balloon's lines hold exactly the words of its text, in order, whether or not they fit. With capitals on, they hold those words' capitals.
- A text that's said to fit is inside its oval, by the widths that its words were measured at. That goes for all four corners of each line, with any hyphen.
- If a text is called too long, the program's line breaking finds no way to fit it in the oval that its balloon ends up with, divided as it may be there.
- No word is divided in a text that's too long, or that the program can fit in its oval with whole words.
- A balloon is flagged and names a character exactly when its lines, with their hyphens, need one that isn't among the widths read from your font, and isn't excused as invisible or as a no-break space.
- A grown oval is inside its panel and off every face on the page. No side of it moves inward from where you placed it. An oval that hasn't grown is just as you placed it.
- A panel is flagged exactly when any two of its balloons are read against the script, or start at the same point. Growth changes no pair's order.
- A balloon that's flagged for a face, a border, another balloon or its tail would deserve that flag if nothing on the page had grown.
- If the hyphen is all that the font would lack, no word is divided in a grown oval.

**Exporting.**
- Each language's placements.json has that fit for every page, panel and balloon: the lines, oval, tail, type size, flags, missing characters and budget, whether the text fits, and whether the panel is out of order. It has the language's font name, capitals and spacing.
- An export that succeeds has saved each of its files, and an export deletes nothing but a removed language's two files.

**Storing a change.**
- Storing a balloon's text, oval, tail or percentage for one translation leaves the other languages as they were.
- Storing a language's font, capitals, spacing or size changes no wording and no other language.
- Storing a balloon's percentage changes no wording, oval or tail.
- A font file that's refused leaves the comic as it was.
- Nothing is saved until the program has locked the comic's folder, and has read comic.json or found it missing.

**Importing.** These hold for the rows and cells that an import has read.
- Importing a whole column, as `I` does, changes no language but the one on the screen.
- A balloon that has an original is left as it was if each row with its numbers has a different one.
- When only new wordings are imported, as `i` does, no cell replaces a text with a wording that's recorded as earlier or undone.
- A cell leaves a wording that's recorded as yours as it is, and yours, unless it adds to the report.

## What's only tested
`stet test --scripts` tries these on examples and on generated inputs, but they aren't proved.

**Fitting.** The tests check:
- that budgets hold, in any lettering. A line that's cut at its budget, or at any whole word within it, fits, and the page's other balloons that fitted still do, however many lines are cut at once.
- that the budget, and the word that's named as too wide, are the right ones.
- that balloons do grow when there's room, and keep off other balloons' tails and inset panels.
- that overlaps and tails across faces are found, and that a badly placed balloon does get its flags.
- that the line breaking misses no way to fit a text, divides words as few times as it can, and does so only between two letters.
- that soft hyphens change no line of a text that isn't divided.
- each word's width in the font, a balloon's type size for its percentage, what the capitals are, which kinds of white space part two words, and which characters are excused from being missing.
- that widths are read from a font's file, and that one that can't give them is refused.

**Exporting.** The tests check what's in the two kinds of CSV file, the files' names and folder, which languages count as removed, and that their files do get deleted.

**Storing a change.** The tests check:
- that each key stores the right thing under the right language, and does nothing more.
- that the editor turns `|` and soft hyphens into each other.
- that undo works, that saved work survives crashes and a full disk, and that the lock keeps a second copy of this program out.

**Importing.** The tests check:
- how a sheet is read, which texts count as the same, that new wordings do get taken, and what the report says.
- what happens if a sheet has both a right and a wrong row for a balloon.
- that wordings do get recorded as earlier, as undone, or as yours when you type them.
- that each language keeps its newest wording, in whatever order translators' sheets come back, and through exports, undo, redo and restarts.

**The screen.** The tests check that it shows the current fit, with a line's budget and flags on 80 by 24 cells however long the line is.
