# Comic Balloon Refitter

A full-screen terminal program that fits translations into a comic's speech balloons. You outline the panels and faces and place the balloons. It breaks each translation into lines that follow the oval, grows balloons into free space, and gives a character budget for each line that still doesn't fit.

    stet build
    cp -r demo tmp/lighthouse
    tmp/main tmp/lighthouse

In the demo, press `i` to import the translations, `l` for German, `n` for the line that's too long, and `z` to look closer. Enter lets you shorten it, and `e` exports. The terminal needs UTF-8 and 80 by 24 cells, and a larger one shows more.

Name a new folder to start your own comic, with `--original fr` if it wasn't written in English. Your work is saved there as you go, in comic.json.

## Keys
`?` lists them all.

| Key | What it does |
|-|-|
| `p` `f` `b` `P` | Adds a panel, a face, a balloon or a page |
| Tab, Shift-Tab, `x` | Selects the next thing or the one before, and removes it |
| `m` `s` `t` | Makes the arrows move it, resize it or aim its tail. `1` to `9` set their step in millimetres |
| `a` | Aims the tail at the next face |
| `<` `>` | Puts a balloon, panel or page earlier or later in the script |
| Enter | Edits the balloon's text |
| `l` `L`, `A` `X` | Goes to the next or previous language, and adds or removes one |
| `+` `-` | Changes this language's type size |
| `g`, `o` | Turns the balloon's growth off or on, and puts it back where the original has it |
| `n` | Goes to the next flag |
| `[` `]`, `z` | Turns the page, and zooms |
| `u` `U` | Undoes and redoes |
| `i`, `e`, `q` | Imports, exports and quits |

A balloon is where you put it in the original, until you adjust it in a translation. From then on that language keeps its own place for it.

## Files
`i` reads script.csv in the comic's folder, which has a row for each balloon and a column for each language:

    page,panel,balloon,en,de
    1,3,1,Give me the oars.,Gib mir sofort die Ruder.

`e` writes these to export/ in that folder:

| File | What it has |
|-|-|
| de.placements.json, for each language | Each balloon's oval, tail, lines and flags, and whether each panel is out of order. Lengths are in millimetres from the page's top left corner. Lines are centered in the oval, 1.2 times the type size apart |
| de.budgets.csv, for each language | The lines that need shortening, and how many characters fit. Once they're shortened, it can be imported as script.csv |
| script.csv | Every text, to send to translators |

## What's proved
For any page and language, the fit that the program works out keeps these rules:
- A balloon's lines hold exactly the words of its text, whole and in order, whether or not they fit.
- An oval is either just as you placed it, or it's inside its panel and off every face on the page.
- A panel is flagged exactly when its balloons' top-to-bottom, left-to-right order differs from the script. Growth never changes that order.

Storing a balloon's text, oval or tail for one translation leaves the other languages' as they were. That the keys store it under the right language is only tested.

## What's only tested
- That balloons do grow when there's room, and keep off each other and each other's tails.
- That a line which is said to fit is inside its oval, and that a line cut to its budget fits.
- Showing and exporting the fit, importing, undo, and saving through crashes and a full disk.
