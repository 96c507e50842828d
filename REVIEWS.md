# Reviews

## 2027-01-07, of 4db47f9

### What was tried
All of it was run through the built program, on a terminal.
- **Dividing words:** the ticket's texts in its 24 × 12 oval, split accents, doubled marks, and a font with no hyphen. A marked text of 2,000 words exported in a second.
- **Budgets:** about 240,000 drawn pages with marked words, overlapping panels, capitals and drawn fonts. Lines were cut at their budgets or at earlier words, all at once or only some. Every cut line fitted, no other balloon stopped fitting, and every word joined up again. In the drawn fonts, each fitting line was inside its oval by separate arithmetic.
- **Sheets:** formulas, control characters and line breaks there and back, files cut short, odd columns, and sheets coming back in different orders.
- **Files:** real fonts, whole and cut short, a damaged comic.json, links, a second copy, a folder that's moved while in use, SIGTERM and SIGHUP.
- **The screen:** 24 runs of 3,000 random keys, sizes from 1 × 1 up, a paste, and clicks behind the editor. Nothing panicked.

### Bugs
Each starts from a comic in en with one blank balloon.

**1. The translation of an old original is taken with no warning, if that original was imported.**
1. Import `page,panel,balloon,en` / `1,1,1,Give me the oars.` with `i`.
2. In the editor, reword the original to "Keep the oars."
3. Import `page,panel,balloon,en,de` / `1,1,1,Give me the oars.,Gib mir die Ruder.` with `i`.

The row should be reported and left out, as NOTES.md says of any row whose "original differs from the balloon's". The program says "1 text has changed. Languages added: de." and reports nothing. The balloon now says "Keep the oars." in English and the opposite in German. `I` takes the row too. The same row is rightly left out if the first original was typed, or if a sheet with the new original happened to come back first.

**2. An import replaces the assistant's own wording without reporting it, once another translator's sheet has come back.**
1. Import `page,panel,balloon,en,de,fr` / `1,1,1,Give me the oars.,Gib mir sofort die Ruder.,` with `i`.
2. In the editor, shorten the German to "Ruder her!", and export.
3. Fill in only the French cell of export/script.csv, and import that with `i`.
4. Import the sheet of step 1 with its German changed to "Gib mir bitte sofort die Ruder.", by `i` or `I`.

It should say "Row 2 replaces your own wording in de: “Ruder her!”", as it does without step 3. README.md says that both keys "report any wording of yours that they replace". The program says only "1 text has changed.", and her wording is gone from the balloon.

**3. A Vietnamese tone mark makes ơ and ư narrower in Helvetica (small).** In a 40 × 6 oval at 7 points with growth off, "Người thường được thưởng" is said to fit. "Ngươi thương đươc thương", the same letters without their tone marks, is too long there, and even in 41 × 6. An accent can't make these letters narrower, so both should get the same answer.

### For the owner to decide
Each of these was seen. Most are gaps that README.md or NOTES.md already names.
- **Should marking a word in the original count as rewording it?** After a typed "The lighthouse!" becomes "The light|house!", its row in a sheet that's already out is refused: "its original isn't what that balloon says". The two look the same in a sheet. Mending bug 1 would bring this to imported originals too.
- **Should the screen say when a missing hyphen is why a line is too long?** In a font with no hyphen and every character 0.55 of the type size, "Leuchtturm|wärter|gehilfe!" in a 20 × 10 oval and a 30 × 40 panel grows to 30 × 25, and is still too long. No word is named and nothing is said to be missing. With a hyphen, it fits in 26 × 11.
- **May a new blank balloon take a reworded neighbor's row?** With a blank balloon put in ahead of "Give me those oars.", the row for "Give me the oars." fills the blank one in both languages, with no report.
- **Should `i` report a translator's going back to the last imported wording?** Import "Hallo", type "Tag", and import "Hallo" again. "Tag" stays, with no report.
- **Should a sheet that's cut short be questioned?** One that ends in its last column, as in `1,1,1,Hal`, is taken as "Hal". Cuts in an earlier column or inside quotes were refused.
- **Should a column such as `max` or `to-do` become a language?** Each does, though the import says so.
- **Should a tail's edge count?** A 40 × 32 balloon's tail lies about 1.7 mm over a face that its middle line misses by 1 mm, with no flag.
- **Should a save notice that comic.json was replaced?** If another program, such as one that syncs folders, replaces it while the comic is open, the next change overwrites it with no warning.
- **Is a lone soft hyphen a text?** A balloon that holds nothing else prints empty and isn't flagged, while one with only a zero-width space gets `no_text`.

## 2027-01-07, a second review, of 6575ea0

### What was tried
This looked where the review above didn't. All of it was run through the built program, on a terminal.
- **Undo and restarts:** 150 runs of 400 random commands on the demo, with odd text and a real font. Undoing everything gave back the first comic, and redoing gave back the last. The export was the same after a restart, and importing the exported sheet changed no text. No panic was shown or printed, which was looked for since one in the view doesn't end the program.
- **Sheets:** ones that come back after an undo, a removal or a reordering, and ones with blank or repeated originals, unnamed columns, split accents, leading apostrophes and odd numbers.
- **Growth into free space:** balloons in corners, and about 1,300 drawn panels with a line that's too long, each searched by a separate script for an oval that would have held it.
- **The editor and the screen:** line breaks, pastes, keys typed ahead, the wheel, and a balloon with five flags and a budget on 80 by 24 cells.
- **Saving and size:** closing the terminal straight after a change lost nothing, and saves went on under a held key. 200 pages in 25 languages exported in 6 seconds.

### Bugs
Each starts from a comic in en, in Helvetica at 7 points, with one 150 × 80 panel at 10, 10 and no faces.

**1. A row with a blank original overwrites another balloon's translation.** Start with two blank balloons. The first is for a sound that only the German has.
1. Import `page,panel,balloon,en,de` / `1,1,1,,Platsch!` / `1,1,2,Give me the oars.,Gib mir die Ruder.` with `i`.
2. Select the first balloon, and press `>`.
3. Import the same sheet again with `i`.

Both rows should be reported and left out, as NOTES.md says of a row whose "original differs from the balloon's". Its exception is for a sheet with no such column, and README.md's is for a blank balloon. The program reports only row 3, and says "1 text has changed." The German of "Give me the oars." is now "Platsch!". The same happens with the program's own exported sheet, by `i` or `I`, if the first balloon is removed in step 2.

**2. A wording that was undone comes back with another translator's sheet, with no report.** Start with one blank balloon.
1. Import `page,panel,balloon,en,de,fr` / `1,1,1,Give me the oars.,Gib mir die Ruder.,` with `i`.
2. Import it again with the wrong German, "Behalt die Ruder.", and export.
3. Press `u`. The German is right again.
4. Fill in only the French cell of export/script.csv, and import that with `i`.

The German should stay, since NOTES.md says that `i` leaves out "one of its balloon's earlier wordings, so translators' sheets can come back in any order". It does stay if step 3 is done by `I` or by retyping. The program says only "2 texts have changed.", and the German is "Behalt die Ruder." again. After that, `i` refuses the right German as an earlier wording. A wording that was typed, exported and undone comes back in the same way.

**3. A balloon in a corner is called too long, although its panel is empty.** Place a 20 × 10 oval at 10, 10, aimed at 30, 85. Give it the demo's German for page 1, panel 2, balloon 2, "Ich habe vor vielen Jahren … waren."

It should grow and fit, as SPEC.md says that balloons grow "into free space where it can", and none of the limits in NOTES.md applies. A 46 × 23 oval at 10, 10 holds the text with no flag, and that's just what it grows to if it's placed at 11, 11. The program stops at 36 × 25, and says "shorten it from 166 to 156 characters". A 16 × 8 oval at 11, 11 gets a budget of 135. If such a limit is meant, NOTES.md doesn't give it.

**4. A column of text with no name is dropped with no report (small).** Import `page,panel,balloon,en,de,` / `1,1,1,Hello,Hallo,Bonjour` into one blank balloon. NOTES.md says that columns without a language's name "are reported and left out". The program says "2 texts have changed. Languages added: de.", and nothing of the last column.

**5. In Helvetica a hair space is wider than a no-break space (small).** In an 18 × 6 oval with growth off, "« Quoi ? »" fits if its three spaces are no-break (U+00A0) or thin (U+2009). With hair spaces (U+200A), which are narrower than either, it should fit too. It's too long, with a budget of 8.

### For the owner to decide
Each of these was seen.
- **Should an old sheet swap the translations of two balloons that have the same original?** Two say "Yes.", imported as "Oui." and "Si.". After `>` on the first, the same sheet gives each the other's French, and reports nothing.
- **Should an import take a letter and its split accent for the accented letter?** The lettering does, but an import doesn't. An old sheet whose "schön" has become o and U+0308 counts as a new wording, and puts back a line that a translator had shortened, with no report. A row whose original differs only in that way is left out.
- **Should a cell that has swallowed other rows be questioned?** In a sheet with tabs and unescaped quotes, a speech that opens with `"` in one row and closes two rows later is taken as one text, numbers and all. The other two balloons get nothing, with no report.
- **Should a balloon be flagged over an inset's border, or over another's tail?** A 24 × 12 oval that's placed 14 mm into an inset has no flag, and nor has one that's placed over the tip of another's tail. NOTES.md says that one over "a border or another balloon" is flagged.
- **Should growth try an oval that's larger than the text needs, to get past a face?** Of the 1,300 lines that were too long, 73 had an oval that keeps the rules and would have held them. Most of those had one very long word.
- **Should a letter that Helvetica's table lacks be as wide as the type size?** Uzbek's "Oʻzbekiston goʻzal" (U+02BB) is too long for a 28 × 6 oval, and fits with ‘ in its place.
- **Should `tur` get Turkish capitals?** Three-letter codes are allowed, but "iyi" is "İYİ" in tr and "IYI" in tur.
