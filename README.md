# Comic Balloon Refitter

A full-screen terminal program that fits translations into a comic's speech balloons. You outline the panels and faces and place the balloons. It breaks each translation into lines that follow the oval, grows balloons into free space, and gives a character budget for each line that still doesn't fit.

    stet build
    cp -r demo tmp/lighthouse
    tmp/main tmp/lighthouse

In the demo, press `i` to import the translations, `l` for German, `n` for the line that's too long, and `z` to look closer. Enter lets you shorten it, and `e` exports. The terminal needs UTF-8 and 80 by 24 cells, and a larger one shows more.

Name a new folder to start your own comic, with `--original fr` if it wasn't written in English. Your work is saved there as you go, in comic.json.

## Keys
`?` lists them all.

| Key | What it does |
|-|-|
| `p` `f` `b` `P` | Adds a panel, a face, a balloon or a page |
| Tab, Shift-Tab, `x` | Selects the next thing or the one before, and removes it |
| `m` `s` `t` | Makes the arrows move it, resize it or aim its tail. `1` to `9` set their step in millimetres |
| `a` | Aims the tail at the next face |
| `<` `>` | Puts a balloon, panel or page earlier or later in the script |
| Enter | Edits the balloon's text. A `\|` between two letters marks where a word may be divided |
| `l` `L`, `A` `X` | Goes to the next or previous language, and adds or removes one |
| `+` `-` | Changes this language's type size |
| `F` | Chooses this language's font |
| `C` | Turns this language's capitals on or off |
| `{` `}` | Changes this language's line spacing by 0.05 of the type size, from 1 to 2. It starts at 1.2 |
| `(` `)` | Changes the balloon's type by 10% of its language's size, from 50% to 300% |
| `g`, `o` | Turns the balloon's growth off or on, and gives it back the original's place and percentage |
| `n` | Goes to the next flag |
| `[` `]`, `z` | Turns the page, and zooms |
| `u` `U` | Undoes and redoes |
| `i`, `I` | Imports the sheet's new wordings, or the whole column of this translation |
| `e`, `q` | Exports and quits |

A balloon is where you put it in the original, until you adjust it in a translation. From then on that language keeps its own place for it.

A balloon in a corner of its panel can stop growing early. It can only grow away from the corner, and its tail starts at the middle of the oval as you placed it, which has to stay well inside the grown one. Moving it further in gives it more room.

## Lettering
Each language has its own lettering. A new one starts with the original's, and is independent afterward.

`F` asks for the name of a TrueType or OpenType file in the comic's folder, and an empty name goes back to Helvetica. Each character, the space too, takes that font's width. Kerning and ligatures are ignored. The comic keeps the widths, so nothing changes if the file is moved or replaced, until `F` reads it again.

Helvetica's widths are estimates for rarer characters, such as Vietnamese letters and hair spaces.

A balloon whose lettering needs characters that the font lacks gets the flag `missing_characters`, and the screen names them. Each stays in its line, as wide as the type size. A letter and its accent are one character where Unicode has one. An invisible character takes no room, a no-break or thin space that the font lacks is as wide as its space, and neither is ever missing. Helvetica never gives this flag.

With capitals on, the lines on the screen and in the placements are in Unicode's capitals, so ß becomes SS, and in tr and az i becomes İ. The editor, the sheet and the budgets keep the wording as typed, and count the typed characters.

A whisper or a shout is rounded to a tenth of a point, and kept within 4 to 72. It has the original's percentage until you change that in a translation, which doesn't stop it following the original's place.

## Dividing a word
A line may end at a soft hyphen (U+00AD) that stands between two letters, accented or not. That line then ends with an ordinary hyphen, on the screen and in the placements, and the word goes on in the next. Other soft hyphens stay in the lines and take no room. An ordinary hyphen gives no break, and the program adds no soft hyphens of its own.

The editor shows a soft hyphen that's between two letters as `|`, and stores a `|` between two letters as a soft hyphen, so type `Leuchtturm|wärter`. Any other `|` stays as it is. The two kinds of sheet carry the soft hyphen itself, and an import leaves a `|` alone. A soft hyphen counts as one character.

A text that fits when it's divided counts as fitting, for growth and budgets too. In the oval that a balloon ends up with, its text is divided as few times as will fit. A text that's still too long is lettered with whole words, and the word that's named as too wide is the widest one that doesn't fit the oval alone, even when divided.

If the font has no hyphen, a divided word gets its balloon the flag `missing_characters`. Growth never causes a flag, so unless the balloon has that one already, it grows for whole words.

## Reading order
Two balloons whose tops are less than 4 mm apart are on one row. The one whose left edge is further left is read first, or the higher if those are equal. Of two that aren't on one row, the higher is read first. So three balloons that climb to the right can be out of order in any script, and then one has to be moved.

## Files
`i` reads script.csv in the comic's folder, which has a row for each balloon and a column for each language:

    page,panel,balloon,en,de
    1,3,1,Give me the oars.,Gib mir sofort die Ruder.

`i` takes only new wordings. To put a wrong import right, show the translation and press `I`. That takes each cell of its column that isn't blank, even an earlier wording or one that hasn't changed since the last import, and no other column. Both keys check the rows, and report any wording of yours that they replace. A wording that you exported and then undid counts as an earlier one, unless the undo left the text blank.

If the sheet has the original's column, a balloon that has an original only takes a row with the one that it has now. Spacing, soft hyphens and how an accent is written make no difference to that. Reordered balloons with the same original can't be told apart in an old sheet, so each takes the row that has its numbers.

A balloon with no original text may have been put in after the sheet went out. So its row is reported and left out if another balloon, on that page or a later one, already says the row's original, and no row has that other balloon's numbers and original. The limit is that this goes by the original's words alone. The blank balloon still takes the row if that has no original, or if the balloon that it was meant for is blank too, or has since been reworded, removed or moved to an earlier page. And a new line that just happens to repeat such a balloon's is only taken if the sheet has that balloon's row too.

An import names each language that it adds. One that you've removed with `X` stays out, and its column is reported, until `A` or undo brings it back.

`e` writes these to export/ in that folder:

| File | What it has |
|-|-|
| de.placements.json, for each language | The language's `font` (left out for Helvetica), `capitals` and `line_spacing`. Each balloon's oval, tail, `type_size` in points, lines, flags and `missing` characters, and whether each panel is out of order. Lengths are in millimetres from the page's top left corner. Lines are centered in the oval, `line_spacing` times the type size apart |
| de.budgets.csv, for each language | The lines that need shortening, and how many characters fit. Once a translation's are shortened, it can be imported as script.csv. The original's have to be retyped |
| script.csv | Every text, to send to translators |

It also deletes the two files of each removed language. If it can't, it says that it isn't complete.

## What's proved
For any page and language, in any font, capitals, spacing and size, the fit that the program works out keeps these rules:
- **No word is lost.** Once each divided word is joined again, a balloon's lines hold exactly the words of its text, in order, whether or not they fit. With capitals on, they hold those words' capitals. What the capitals are, and which kinds of white space part two words, is only tested.
- **A text that's said to fit is inside its oval.** That goes for all four corners of each line, with any hyphen. Each word's width in the font, and working out a balloon's type size from its percentage, are only tested.
- **A text that's called too long doesn't fit its oval.** The program's line breaking finds no way to fit it in the oval that its balloon ends up with, divided as it may be there. That the line breaking misses no way is only tested.
- **Words are divided only to make a text fit.** None is divided in a text that's too long, or that the program can fit in its oval with whole words. That it divides as few times as it can, and only between two letters, is only tested.
- **Missing characters are flagged.** A balloon is flagged and names a character exactly when its lines, with their hyphens, need one that isn't among the widths read from your font. Which characters are excused as invisible or as no-break spaces is only tested.
- **A grown oval is inside its panel and off every face on the page.** No side of it moves inward from where you placed it. An oval that hasn't grown is just as you placed it.
- **Reading order is flagged.** A panel is flagged exactly when any two of its balloons are read against the script, or start at the same point. Growth changes no pair's order.
- **Growth causes no flag for bad placing.** A balloon that's flagged for a face, a border, another balloon or its tail would deserve that if nothing on the page had grown. Finding overlaps and tails across faces, and that a badly placed balloon does get its flags, are only tested.
- **Growth doesn't bring in a missing hyphen.** If the hyphen is all that the font would lack, no word is divided in a grown oval.

These are proved of exporting:
- Each language's placements.json has that fit for every page, panel and balloon: the lines, oval, tail, type size, flags, missing characters and budget, whether the text fits, and whether the panel is out of order. It has the language's font name, capitals and spacing. That the budget and the word named as too wide are the right ones is only tested.
- An export that succeeds has saved each of its files, and an export deletes nothing but a removed language's two files. The files' names and folder, which languages count as removed, and that their files do get deleted are only tested.

These are proved of storing a change. That each key stores the right thing under the right language, and does nothing more, is only tested.
- A balloon's text, oval, tail or percentage in one translation leaves the other languages as they were.
- A language's font, capitals, spacing or size changes no wording and no other language.
- A balloon's percentage changes no wording, oval or tail.
- A font file that's refused leaves the comic as it was.
- A column that `I` imports changes no language but the one on the screen.

These are proved of the rows and cells that an import has read. Reading them, which texts count as the same, and that new wordings do get taken are only tested.
- A balloon that has an original is left as it was if each row with its numbers has a different one. A sheet that has both a right and a wrong row for it is only tested.
- Under `i`, no cell replaces a text with a wording that's recorded as earlier or undone. Keeping that record is only tested.
- A cell leaves a wording that's recorded as yours as it is, and yours, unless it adds to the report. Recording it as you type, and what the report says, are only tested.

It's also proved that nothing is saved until the program has locked the comic's folder, and has read comic.json or found it missing. That the lock keeps a second copy of this program out is only tested. It doesn't keep other programs from changing the file, and the next save overwrites what they wrote.

The proofs don't rule out a crash or a long wait.

## What's only tested
- That balloons do grow when there's room, and keep off other balloons' tails and inset panels.
- That budgets hold, in any lettering. A line that's cut at its budget, or at any whole word within it, fits, and the page's other balloons that fitted still do, however many lines are cut at once.
- That the screen shows the current fit, with a line's budget and flags on 80 by 24 cells however long it is.
- That the editor turns `|` and soft hyphens into each other, and that soft hyphens change no line of a text that isn't divided.
- That each language keeps its newest wording, in whatever order translators' sheets come back, and through exports, undo, redo and restarts.
- Reading widths from a font's file, and refusing one that can't give them.
- The two kinds of CSV file, importing, undo, and saving through crashes and a full disk.

## What's checked as it runs
A comic.json is refused if it has no page or no language, lists a language twice, has something off its page, has a font with no space, or has a spacing or a percentage that's out of range. No language can be both in use and removed.
